# Notes

## Open questions
- The spec doesn't say what a table of no records looks like. Every branch is empty, so all are pruned, totals too, and only the titles of the row levels remain.
- The spec wants a merged heading to span its children, but browsers cut a `colspan` at 1,000 and a `rowspan` at 65,534, which would shift the cells after it. A longer heading is repeated in pieces that fit.

## Rules that must always hold
1. Counting spans, every row covers the same number of columns, with no gaps and no overlaps.
2. Every figure, subtotals included, is combined from exactly the records under its headings, each once, and never from other figures.
3. A combination with no records is shown as empty, and never as zero.
4. Every record is in the table, and no heading is shown that has no records under it.
5. A merged heading spans its own children, and nothing else.
6. Each data cell names exactly the headings to its left and above it.
7. Nothing in my data can become markup.
