# Reviews

## 2027-01-07, at f120254 (named ids)
**No bug found.**

What I tried, through callers that aren't committed:
- 12,000 generated tables against a separate model in Python, comparing every cell's text, spans, id, `headers`, `scope` and class. They mixed orders, totals, measures on either side, all five bases, both kinds of id and no records. Labels were blank, equal, alike but for case or a hyphen, or looked like markup or ids.
- Every Unicode character in a label, as text and in its named id.
- Headings just under, at and over 1,000 columns and 65,534 rows, and a total over 1,001 measures. The cells tile the grid, no id repeats, and each figure names just its own headings.
- README.md's three examples in a new project, and a release there with dates, decimals, durations, tuples and other types as keys.
- A million records in 70,000 rows, 70,000 columns or 1,000 of each, with named ids. Changing the keys, the base or the way to combine (sums, medians, distinct counts) kept each run under 1.5 seconds.

### For the owner to decide
README.md or NOTES.md names or implies each of these gaps. I saw them all, and the likeliest to hurt is first.
1. **A named link can still move to another heading, with no warning.** This is the open question in NOTES.md. With the region "North East", `sales-row-north-east` is that region. Add a record for the city "East" in "North", and the id is that city's. Likewise, a new customer called "Total" takes `sales-row-total` from a grand total that's last, and a stray `OSLO` takes Oslo's id. A reader who follows the link sees other figures than the author meant.
2. **Two tables with different prefixes can share a named id,** so a cell could name the other table's heading. With the prefix `sales`, the subtotal "Total" under the row "COL" is `sales-row-col-total`. So is the lone column of a table whose prefix is `sales-row`. README.md warns of that prefix, but longer ones do it too: `sales-row-americas` clashes in the same way if "COL" is under "Americas".
3. **A heading can be invisible without counting as blank.** A label that's only a direction mark (U+200E), a soft hyphen or a Hangul filler (U+3164) gets no `(blank)`.
4. **The limit on levels allows huge markup.** Two records in 1,000 levels of rows, each with a total, give 2 GB with named ids, in 4 seconds. No real report is likely to be that deep.
