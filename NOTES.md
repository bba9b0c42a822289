# Notes

## Rules that must always hold
1. Counting spans, every row covers the same number of columns, with no gaps and no overlaps.
2. Every figure, subtotals included, is combined from exactly the records under its headings, each once, and never from other figures. So is every base, from its own records. Nothing is totalled across measures.
3. A combination with no records is shown as empty, and never as zero. That goes for every measure, and none of its functions is called for that cell.
4. Every record is in the table, and no heading is shown that has no records under it.
5. A merged heading spans all of its own children and nothing else, but no cell spans more than 1,000 columns or 65,534 rows, where a browser would cut it. A longer heading, even a total's over its measures, is repeated in pieces that fit, and no other is split. A cell names the piece in its own row or column. An inner heading that lies across the cut stays whole, and names the piece where it begins.
6. Each data cell names exactly the headings to its left and above it, so it names its own measure and no other.
7. Nothing in the caller's data can become markup.
8. No heading in the markup is blank, as README.md defines that. A heading shows its own label or its own measure's name, unless that's blank. Then a total reads `Total`, and any other row or column heading reads `(blank)`, even a measure's name under a total. Such a stand-in changes only the heading's text: never a figure, an order, a span, an id or the headings that a cell names.
9. The markup never holds a NUL. Each one in a heading, title, caption or figure is written as one U+FFFD.
10. A table's `rows` and `columns` keep the labels just as they were given, with measures' names last, and are in step with its `figures`.
11. Each side has at most 1,000 levels, not counting the measures' names. Adding another panics.
12. A measure's figures and bases don't depend on the other measures, on the side that the names are on, or on which totals are shown.
13. The measures' names fill the last row or column of headings. Every column or row on that side, totals included, becomes one for each measure, in the order given.
14. A ready-made percentage is rounded exactly to one decimal place, with halves away from zero. It never reads `-0.0%`, and reads `n/a` where the base is zero.
15. No id is used twice in a table, and every id that a cell names is there.
16. A heading's id comes from its place, unless the caller asks for named ids, which changes nothing but the ids. A named id's *stem* is spelled as README.md says, from the prefix, the heading's side and its labels as given, and never from a stand-in. Where headings share a stem, the totals and the measures' names under them come first, and then the others, each in the markup's order. The first has the stem as its id, and the rest add `:2`, `:3` and so on. Nothing else about the other headings affects an id, so a heading that isn't a total never changes a total's.
17. Two tables never share an id, whichever kind each has, if their prefixes differ and neither has `row`, `col` or `title` as one of its hyphen-separated parts.

## Other rules
- A table of no records keeps only its caption and its corner, in one row. Every branch is empty, so all are pruned, totals too.
- The lone "Total" of a side with no levels doesn't get the class `total`. If the measures' names are on that side they replace it, and don't get the class either.
- On a side with no levels, the one row or column has no keys, so it's its own parent.
- A total is shown even if it has only one heading to add up.
- A key that reads "Total" isn't a total. Two `Labeled` keys are the same only if both their key and their label are.
- A data cell names its row headings and then its column headings, each from the outermost inward. A heading names the headings that it's nested in, and a row heading also names its level's title.
- An empty caption is left out.
- Measures with equal names stay separate. Under a total, their names and figures have the class `total`.
- A measure whose function fails isn't added, and those before it stay.
