# Reviews

## 2027-01-07, at f120254 (named ids)
**No bug found.**

What I tried, through callers that aren't committed:
- 12,000 generated tables against a separate model in Python, comparing every cell's text, spans, id, `headers`, `scope` and class. They mixed orders, totals, measures on either side, all five bases, both kinds of id and no records. Labels were blank, equal, alike but for case or a hyphen, or looked like markup or ids.
- Every Unicode character in a label, as text and in its named id.
- Headings just under, at and over 1,000 columns and 65,534 rows, and a total over 1,001 measures. The cells tile the grid, no id repeats, and each figure names just its own headings.
- README.md's three examples in a new project, and a release there with dates, decimals, durations, tuples and other types as keys.
- A million records in 70,000 rows, 70,000 columns or 1,000 of each, with named ids. Changing the keys, the base or the way to combine (sums, medians, distinct counts) kept each run under 1.5 seconds.

### For the owner to decide
README.md or NOTES.md names or implies each of these gaps. I saw them all, and the likeliest to hurt is first.
1. **A named link can still move to another heading, with no warning.** This is the open question in NOTES.md. With the region "North East", `sales-row-north-east` is that region. Add a record for the city "East" in "North", and the id is that city's. Likewise, a new customer called "Total" takes `sales-row-total` from a grand total that's last, and a stray `OSLO` takes Oslo's id. A reader who follows the link sees other figures than the author meant.
2. **Two tables with different prefixes can share a named id,** so a cell could name the other table's heading. With the prefix `sales`, the subtotal "Total" under the row "COL" is `sales-row-col-total`. So is the lone column of a table whose prefix is `sales-row`. README.md warns of that prefix, but longer ones do it too: `sales-row-americas` clashes in the same way if "COL" is under "Americas".
3. **A heading can be invisible without counting as blank.** A label that's only a direction mark (U+200E), a soft hyphen or a Hangul filler (U+3164) gets no `(blank)`.
4. **The limit on levels allows huge markup.** Two records in 1,000 levels of rows, each with a total, give 2 GB with named ids, in 4 seconds. No real report is likely to be that deep.

## 2027-01-07, at fdd1d3a (a second look at the same code)
**No bug found.**

I tried what the first review didn't, through callers that aren't committed:
- 4,000 generated tables, read only through each cell's `headers`, as a screen reader would. Every figure matched its records. None changed when I shuffled the records, changed the orders, showed more totals, moved the measures' names or swapped the sides. With no two names alike, every named id also survived new records, orders and totals.
- A caller built for JavaScript, WebAssembly and Python. All three gave the same markup for 8,000 tables, and matched exact fractions on 100,000 percentages from the whole range of Int.
- Keys that are borrowed, nested `Labeled`s, extreme integers or a caller's own types, in a run and in a release. Figures that are floats, optionals, sets or lists. A caller's own claims were also proved with `Labeled` dates, texts and tuples as keys.
- Carrying on after a key or a measure fails, adding a measure after `tabulate`, and 16 tasks sharing one sheet.
- Shapes that might be slow: one base of 300,000 items shared by 70,000 rows, 100,000 keys of 1,000 bytes, 300,000 keys that differ only in their high bits or their labels, 150,000 columns with one name, 17 levels with totals, and a nearly empty table of 3,000 by 3,000. Each took under 4 seconds.
- Asking for no measures, or for 1,001 levels. Both panic, as README.md says.

There was no browser to try, so neither review has used a real one, or a screen reader.

### For the owner to decide
These follow from rules in TICKET.md, README.md or NOTES.md, and add to the four above. I saw them all, and the likeliest to hurt is first.
1. **A named link can move without any new record.** README.md and NOTES.md warn only of new ones. With `:as_found`, the records (Oslo, 100) and (OSLO, 5) give `sales-row-oslo` to the row with 100. The same two in the other order give it to the row with 5. Removing records does it too: with `OSLO`, `Oslo` and `oslo` ascending, `sales-row-oslo:2` is Oslo's, and becomes oslo's once `OSLO` is gone.
2. **What a reader takes for one heading can be two, each with part of the figure.** `Oslo` with and without a trailing space or carriage return are separate rows that read alike. So are `Ålesund` with U+00C5 and with A and U+030A, and the second has the id `sales-row-a%CC%8Alesund`, which an author couldn't work out by eye. Likewise, customer 7 as a `Labeled` key has two rows if it's renamed from "Acme" to "Acme Ltd".
3. **A share of a negative base has the opposite sign to its figure.** A profit of 100 beside a loss of 300 reads `-50.0%` of all, and the loss reads `150.0%`. That's the right quotient, but it's easy to misread.
4. **Named ids can multiply the size of an ordinary table whose labels aren't ASCII.** With Russian labels of about 30 characters, in two levels of rows and one of columns, a table of 5,021 by 101 grows from 30 MB to 438 MB.
