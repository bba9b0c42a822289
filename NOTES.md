# Notes

## Open questions
None.

## Rules that must always hold
1. Counting spans, every row covers the same number of columns, with no gaps and no overlaps.
2. Every figure, subtotals included, is combined from exactly the records under its headings, each once, and never from other figures. So is every base, from its own records. Nothing is totalled across measures.
3. A combination with no records is shown as empty, and never as zero. That goes for every measure, and none of its functions is called for that cell.
4. Every record is in the table, and no heading is shown that has no records under it.
5. A merged heading spans all of its own children, in pieces only if rule 8 requires it, and nothing else.
6. Each data cell names exactly the headings to its left and above it, so it names its own measure and no other.
7. Nothing in my data can become markup.
8. No cell spans more than 1,000 columns or 65,534 rows.
9. A heading shows its own key's label or its own measure's name, except as rules 11 and 12 say. A table's `rows` and `columns` keep the labels just as they were given, with names last, and are in step with its `figures`.
10. No id is used twice in a table, and every id that a cell names is there.
11. No heading in the markup is blank: each has a character that's neither whitespace nor one of the default ignorable code points that README.md lists. A row or column heading whose label is blank reads `(blank)`, or `Total` if it's a total. A blank name reads `(blank)`, even under a total.
12. The markup never holds a NUL. Each one in a heading, title, caption or figure is written as one U+FFFD.
13. A stand-in changes only a heading's text: never a figure, an order, a span, an id or the headings that a cell names.
14. Each side has at most 1,000 levels, not counting the measures' names. Adding another panics.
15. A measure's figures and bases don't depend on the other measures, on the side that the names are on, or on which totals are shown.
16. The measures' names fill the last row or column of headings. Every column or row on that side, totals included, becomes one for each measure, in the order given.
17. A ready-made percentage is rounded exactly to one decimal place, with halves away from zero. It never reads `-0.0%`, and reads `n/a` where the base is zero.
18. A heading's id comes from its place, unless the caller asks for named ids. Asking changes only the ids: never a text, a figure, an order, a span, a class, or which headings a cell names and in what order.
19. A named id is the prefix, then `row` or `col`, then the labels from the outermost heading to its own, joined by hyphens. A title's is the prefix, `title` and its text. Where headings share a name, the totals come first, with the measures' names under them, and then the others, each in the markup's order. The first has exactly that id, and the rest add `:2`, `:3` and so on. Nothing else about the other headings affects it.
20. A label goes into a named id as it was given, and never as its stand-in. A to Z become lower case, each space becomes a hyphen, and the rest is written as in a prefix.
21. A heading that isn't a total never changes a total's named id.
22. Two tables never share an id, whichever kind each has, if their prefixes differ and neither has `row`, `col` or `title` as one of its hyphen-separated parts.

## Other rules
- A table of no records keeps only its corner titles. Every branch is empty, so all are pruned, totals too.
- A side with no levels has the single heading "Total", which doesn't get the class `total`. To word it yourself, add a level with a constant key. If the measures' names are on that side they replace it, and don't get the class either.
- A total is shown even if it has only one heading to add up.
- `:as_found` goes by where a key first appears among all the records, so a level has the same order under every parent.
- Headings are told apart by their keys, and not their text. A key that reads "Total" isn't a total, and an empty key, a key of spaces and the key `(blank)` are three headings. Two `Labeled` keys are the same only if both their key and their label are.
- A data cell names its row headings and then its column headings, each from the outermost inward. A heading names the headings that it's nested in, and a row heading also names its level's title.
- A heading that's longer than HTML's limits on spans is repeated in pieces that fit. A browser would cut it, which would shift the cells after it. That includes a total's heading over more measures than one cell can span.
- Where a long heading is repeated in pieces, a cell names the piece that's in its own row or column. An inner heading that lies across the cut stays whole, and names the piece where it begins.
- Whitespace includes Unicode's spaces and line breaks. A NUL isn't blank. Text that isn't blank is never trimmed.
- Any text is accepted as an id prefix, even one that rule 22 doesn't cover. Spaces and other awkward characters in it are percent-encoded.
- An empty caption is left out.
- Equal names stay separate measures. Under a total, names and figures have the class `total`.
- A table of measures needs at least one. Asking for it with none panics.
- A measure whose function fails isn't added, and those before it stay.
- On a side with no levels, the one row or column has no keys, so it's its own parent.
