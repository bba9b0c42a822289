# Notes

## Open questions
- The spec doesn't say what a table of no records looks like. Every branch is empty, so all are pruned, totals too, and only the titles of the row levels remain.
- The spec wants a merged heading to span its children, but browsers cut a `colspan` at 1,000 and a `rowspan` at 65,534, which would shift the cells after it. A longer heading is repeated in pieces that fit.
- Should a blank key get a stand-in label, such as "(blank)"? Today its heading is empty, so a screen reader has nothing to say for it. The caller can choose a label in the key function.
- Should a NUL be shown as U+FFFD? Today it's written as it is, and a browser drops it, so keys that differ only by a NUL get separate headings that look the same.
- Should fewer levels of columns be allowed? 65,534 are accepted and can be tabulated, but their markup would take hours and some 20 GB.

## Rules that must always hold
1. Counting spans, every row covers the same number of columns, with no gaps and no overlaps.
2. Every figure, subtotals included, is combined from exactly the records under its headings, each once, and never from other figures.
3. A combination with no records is shown as empty, and never as zero.
4. Every record is in the table, and no heading is shown that has no records under it.
5. A merged heading spans all of its own children, in pieces only if rule 8 requires it, and nothing else.
6. Each data cell names exactly the headings to its left and above it.
7. Nothing in my data can become markup.
8. No cell spans more than 1,000 columns or 65,534 rows.
9. A heading shows its own key's label, and a table's `rows` and `columns` are in step with its `figures`.
10. No id is used twice in a table, and every id that a cell names is there.

## Other rules
- A side with no levels has the single heading "Total", which doesn't get the class `total`. To word it yourself, add a level with a constant key.
- A total is shown even if it has only one heading to add up.
- `:as_found` goes by where a key first appears among all the records, so a level has the same order under every parent.
- Headings are told apart by their keys, and not their text. A key that reads "Total" isn't a total. Two `Labeled` keys are the same only if both their key and their label are.
- A data cell names its row headings and then its column headings, each from the outermost inward. A heading names the headings that it's nested in, and a row heading also names its level's title.
- Where a long heading is repeated in pieces, a cell names the piece that's in its own row or column. An inner heading that lies across the cut stays whole, and names the piece where it begins.
- A blank title gives a plain corner cell, and not a heading.
- Any text will do as an id prefix. Spaces and other awkward characters in it are percent-encoded.
- An empty caption is left out.
