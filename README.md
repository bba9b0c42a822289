# crosstab
A Stet package that arranges records into an HTML table with nested row and column headings. It builds both heading trees, leaves out empty branches, places totals where you ask, merges headings over their children, and has each cell name its headings for screen readers. A table can show several measures side by side, and shares of a total, and a page can link to a heading by name.

## Using it
Add it with `stet add PATH/TO/crosstab local/crosstab`. It writes markup, so put the line `may use Html` below its entry in your package.stet.

```stet
import local/crosstab { Crosstab, Labeled }

data Sale { region: Text, city: Text, year: Int, quarter: Int, amount: Int }

const sales: List<Sale> = [
  Sale { region: "North", city: "Oslo", year: 2025, quarter: 4, amount: 1200 },
  Sale { region: "North", city: "Bergen", year: 2026, quarter: 1, amount: 300 },
  Sale { region: "South", city: "Rome", year: 2026, quarter: 1, amount: 2000 },
]

fn main() {
  var sheet = Crosstab(sales)
  sheet.add_rows("Region", sale => sale.region, total: :last("All regions"))
  sheet.add_rows("City", sale => sale.city, total: :last("Subtotal"))
  sheet.add_columns(sale => sale.year, total: :last("All years"))
  sheet.add_columns(sale => Labeled { key: sale.quarter, label: "Q{sale.quarter}" })

  sums = sheet.tabulate(sale => sale.amount, amounts => amounts.sum())
  Console.print(sums.html("sales", sum => sum.with_commas(), caption: "Sales").text())
}
```

That prints the markup for this table:

```text
+-------------+----------+-------+-------+-----------+
| Region      | City     | 2025  | 2026  | All years |
|             |          +-------+-------+           |
|             |          | Q4    | Q1    |           |
+-------------+----------+-------+-------+-----------+
| North       | Bergen   |       |   300 |       300 |
|             | Oslo     | 1,200 |       |     1,200 |
|             | Subtotal | 1,200 |   300 |     1,500 |
+-------------+----------+-------+-------+-----------+
| South       | Rome     |       | 2,000 |     2,000 |
|             | Subtotal |       | 2,000 |     2,000 |
+-------------+----------+-------+-------+-----------+
| All regions            | 1,200 | 2,300 |     3,500 |
+------------------------+-------+-------+-----------+
```

demo/main.stet prints a whole page, with styles. Build it with `stet build demo/main.stet -o tmp/demo`, and run `tmp/demo > tmp/sales.html`.

| Call | What it does |
|-|-|
| `Crosstab(records)` | Starts from a list of records of any type. |
| `add_rows(title, key, total:, order:)` | Adds a level of headings down the side, inside those added before. The title goes in the corner. |
| `add_columns(key, total:, order:)` | Adds a level of headings across the top. |
| `tabulate(value, combine)` | Returns a `Table`. Each cell that has records gets `combine` of their values, in the records' order. Totals do too, so a mean, a median or a count of distinct values comes out right. |
| `table.html(id_prefix, format, caption:, ids:)` | Returns the `<table>` as an `Html`, with all text escaped. `ids` is `:positional` (the default) or [`:named`](#linking-to-a-heading). |
| `table.rows`, `columns`, `figures` | Hold the labels, just as you gave them, and the figures, for other uses. `figures[row][column]` is none where there are no records. |

- **Keys** can be text, integers, decimals, dates, or anything else that can be ordered, printed and used in a Map. `Labeled { key, label }` sorts by one thing and shows another. Keys that merely read alike, such as `Oslo` with and without a trailing space, are separate headings unless your key function cleans them.
- **`order`** is `:ascending` (the default), `:descending` or `:as_found`. Text is ordered by its bytes.
- **`total`** is `:omitted` (the default), `:first(label)` or `:last(label)`. It adds a heading that stands for all the others on its level. On the outermost level that's the grand total, and on an inner level it's a subtotal for each parent.
- **`id_prefix`** begins each heading's id. With several tables on a page, **give each a different prefix, and never use `row`, `col` or `title` as one of a prefix's hyphen-separated parts.** Then no two tables share an id, whichever kind each has. So `sales`, `sales-americas` and `sales-colombia` can go together, but `sales-row-americas` breaks the rule. The package doesn't check this for you.
- **A blank label** reads `(blank)` in the markup, or `Total` if it's a total's. Headings are still grouped and ordered by their keys. A blank title gives a plain corner cell, which no heading names. A figure or a caption gets no stand-in.
- **A label, a measure's name or a title is blank** if it's empty, or if every character in it is whitespace or one of Unicode's default ignorable code points, such as a direction mark or a soft hyphen. Those are U+00AD, 034F, 061C, 115F–1160, 17B4–17B5, 180B–180F, 200B–200F, 202A–202E, 2060–206F, 3164, FE00–FE0F, FEFF, FFA0, FFF0–FFF8, 1BCA0–1BCA3, 1D173–1D17A and E0000–E0FFF. Nothing else counts, whatever a font draws. Text that has any other character keeps its invisible ones.
- **A NUL** in a heading, title, caption or figure is written as U+FFFD, since a browser would drop it.
- **Styles** can use the class `crosstab` on the table, and `total` on totals and their headings. A cell with no records matches `tbody td:empty`. Without `tbody`, so does a corner that has no title.
- If one of your functions fails, the call fails in the same way.

## Several measures, and shares
Each measure has its own name, value, way to combine and format, so their types may differ. With `percent` added to the import, and the same `sales`:

```stet
fn main() {
  var sheet = Crosstab(sales)
  sheet.add_rows("Region", sale => sale.region)
  sheet.add_rows("City", sale => sale.city, total: :last("Subtotal"))

  var measures = sheet.measures()
  measures.add("Revenue", sale => sale.amount, all => all.sum(), sum => sum.with_commas())
  measures.add("Sales", _ => 1, ones => ones.size, count => "{count}")
  measures.add_with_base("Share", sale => sale.amount, all => all.sum(), :parent_row, percent)
  Console.print(measures.tabulate().html("report", text => text).text())
}
```

```text
+--------+----------+---------+-------+--------+
| Region | City     | Revenue | Sales | Share  |
+--------+----------+---------+-------+--------+
| North  | Bergen   |     300 |     1 |  20.0% |
|        | Oslo     |   1,200 |     1 |  80.0% |
|        | Subtotal |   1,500 |     2 |  42.9% |
+--------+----------+---------+-------+--------+
| South  | Rome     |   2,000 |     1 | 100.0% |
|        | Subtotal |   2,000 |     1 |  57.1% |
+--------+----------+---------+-------+--------+
```

| Call | What it does |
|-|-|
| `sheet.measures()` | Starts a list of measures, for the levels that the sheet has so far. |
| `measures.add(name, value, combine, format)` | Adds a measure after the others. |
| `measures.add_with_base(name, value, combine, base, format)` | Adds one whose `format` is given the figure and its base, to show a share, a difference or an index. |
| `measures.tabulate(names:)` | Returns a `Table<Text>`. Its `figures` are the formatted texts, so its `html` only needs `text => text`. Its `rows` or `columns` have the names last. |
| `percent`, `decimal_percent` | Format two Ints, or two Decimals, as in `66.7%`. Halves round away from zero, and a base of zero gives `n/a`. A share of a negative base is the plain quotient, so 100 of -200 is `-50.0%`. |

**`names`** is `:across` (the default) or `:down(title)`. The names are the innermost headings on that side, so each of its columns or rows, totals included, becomes one for each measure. A blank name reads `(blank)`.

**`base`** says which records the base is combined from, in their original order. It's the same whether or not any total is shown.

| `base` | Its records |
|-|-|
| `:row` | Those of the cell's row, in all columns. |
| `:column` | Those of its column, in all rows. |
| `:all` | All the records. |
| `:parent_row` | Those of its column that are under its row's parent. |
| `:parent_column` | Those of its row that are under its column's parent. |

Dropping a row's or column's innermost key gives its parent. So Oslo's is North, and that of North's subtotal is all regions. A grand total is its own parent.

## Linking to a heading
By default a heading's id comes from its place, as in `sales-r2c1`, so it changes when the table gains a row. With `ids: :named` it comes from its labels, in a plain table or a table of measures. With `import markup` added, and the same `sales`:

```stet
fn main() {
  var sheet = Crosstab(sales)
  sheet.add_rows("Region", sale => sale.region)
  sheet.add_rows("City", sale => sale.city)

  sums = sheet.tabulate(sale => sale.amount, amounts => amounts.sum())
  report = sums.html("sales", sum => sum.with_commas(), ids: :named)
  page: Html = "<p>See <a href='#sales-row-north-oslo'>Oslo</a>.</p>{report}"
  Console.print(page.text())
}
```

To work out an id, join these with hyphens:
1. **The prefix.** It keeps ASCII letters, digits and `-._~`. Any other character is percent-encoded, as `%` and two upper-case hex digits for each of its UTF-8 bytes. So `Q4 Report` is `Q4%20Report`.
2. **`row` or `col`** for the heading's side, or `title` for a title in the corner.
3. **The labels** of the headings that it's nested in, from the outermost inward, and then its own. A title has just its own text. In each, A to Z become lower case, each space becomes a hyphen, and the rest is written as in the prefix.

| Heading | Its id |
|-|-|
| The row Oslo, in North | `sales-row-north-oslo` |
| North's total, "Subtotal" | `sales-row-north-subtotal` |
| The column of quarter 4, shown as Q4, in 2025 | `sales-col-2025-q4` |
| The measure Revenue, under the total "All years" | `sales-col-all-years-revenue` |
| The lone "Total", if there are no levels of columns | `sales-col-total` |
| The title "Cost Centre" | `sales-title-cost-centre` |
| The rows R&D and Ålesund | `sales-row-r%26d` and `sales-row-%C3%85lesund` |

- **Labels are taken as you gave them,** untrimmed and with no stand-in. An empty city in North is `sales-row-north-`, and a NUL is `%00`. A corner with a blank title has no id.
- **If headings would share an id,** the first keeps it, and the rest add `:2`, `:3` and so on. Totals come first, wherever they stand, and a measure's name under a total counts as one. So beside the total "Total", a customer called "Total" is `sales-row-total:2`. Among the totals, and then among the others, the markup's order decides, which is row by row, from left to right. So the rows `OSLO` and `Oslo` are `sales-row-oslo` and `sales-row-oslo:2`. The same goes for equal labels, for "East" in "North" beside "North East", and for the pieces of a heading that spans over 1,000 columns or 65,534 rows. The headings inside a numbered one don't take its number.
- **A link can move to another heading with the same name** whenever one of them is added or removed, or their order changes. Without `OSLO`, Oslo's id is `sales-row-oslo`, and `sales-row-oslo:2` leads nowhere. `:descending` swaps the two ids, and under `:as_found` so can reordering the records. A total's link moves only if it shares its name with another total, as the subtotals of `OSLO` and `Oslo` do.
- **Named ids make the markup much larger** where labels are long, deep or not ASCII, since each cell repeats the ids of all its headings.
- **In a link,** write the id as it is after the `#`. In a style, `[id="sales-row-r%26d"]` works for any id, whereas a `#` selector needs `%`, `:`, `.` and `~` to be escaped.
- **With several tables on a page,** follow [the rule for `id_prefix`](#using-it). Otherwise one's labels can spell out another's prefix: `sales` and `sales-row-americas` can both give `sales-row-americas-col-total`.

## What's proved
Of the rows, columns and figures:
- A level groups two records together exactly if their keys are equal, and each heading's label, before any stand-in, is its own key's text. Adding a level leaves the others as they were.
- There's one row or column for each combination of headings that has records, and for each requested total that has records. There are no others.
- Those under one heading are next to each other. They're in the order that you asked for, and a total is at the end that you asked for.
- Each figure, totals included, is combined from exactly the records under its row and its column, each once and in order. There's no figure exactly if there are no such records.
- `table.rows` and `table.columns` are in step with `table.figures`. Each has its own records' labels, and then a total's label if it's a total.

Of measures:
- They start from the same rows and columns. Each one on the names' side becomes one for each measure, in order, with that measure's name after its labels and that measure's texts. The texts are the same on either side.
- A measure's format is given the figure of exactly its cell's records, and the base of exactly the records listed above, each once and in order. There's no text exactly if the cell has no records.
- Adding a measure leaves the others as they were.
- A percentage is rounded exactly to one decimal place, with halves away from zero. It reads `n/a` exactly if the base is zero, and never reads `-0.0%`. Writing its sign and digits is only tested, and so is how `percent` and `decimal_percent` pass your numbers to that code.

Of the layout that the markup is written from:
- If there are any records, it has one column of headings for each level of rows, and one row for each level of columns. The measures' names get one more row or column, the last, and each covers one place in it.
- Counting spans, its cells cover every place in every row, with no overlaps, and each row lists its cells from left to right.
- No cell spans more than 1,000 columns or 65,534 rows, which is where a browser would cut it.
- A heading spans all of its children and nothing else. It's split only after a piece that has reached that limit.
- Each cell points to the title, label, name or figure of the places that it covers.
- A data cell's headings are exactly those to its left and above it. A heading's are exactly those that it's nested in, or the piece where it begins if one is split. None is named twice.
- Cells that begin in different places get different positional ids.

Of the named ids that are chosen for one table, before they're written into the markup:
- No two headings get the same one, whatever their labels are, and none has a space, a tab or another ASCII whitespace character.
- An id gets a number, such as `:2`, exactly if another heading already has it without one.

Of the text that's chosen for the markup, before it's escaped:
- Text counts as blank exactly if every character in it is whitespace or in the list above.
- Given a label, and whether it's a total's, the heading's text is never blank and has no NUL. A blank label gives `(blank)`, or `Total` for a total.
- In any other label, and in a title, caption or figure, replacing NULs turns each into one U+FFFD, and changes no other character.

Where the proofs stop:
- They cover calls that return, and don't show that a call can't panic.
- The ones about keys hold for the key types that this project uses: integers, text and `Labeled<Int>`.
- The ones about `add_rows` and `add_columns` are for one key function, which reads an Int field. Those about a `Table`'s rows, columns, figures and number of levels are for Int records, each its own value, with a `combine` that keeps all it's given. So are those about measures, with a `format` that prints all it's given. They're all in proved.stet. Other types run the same code.
- None is about the finished HTML.

## What's only tested
Writing the layout as HTML is only tested. That covers the elements, the caption, the titles, escaping, empty cells, and the spans, ids, `scope`, `headers` and classes as they appear in the markup. It also covers which headings count as totals, that every heading gets its stand-in and nothing else changes for it, that a blank title gives a plain corner, and that no NUL gets into the markup. Also only tested are showing a `Labeled` key as its label, the order in which a cell names its headings, that a row heading names its title, how often your functions are called, and passing on their failures.

That a link to a named id reaches the right heading, and moves only as described above, is only tested. That covers how an id is made from the labels, which heading keeps a shared id, which numbers the others get, and that only another total can take a total's id. It's also only tested that asking for named ids changes nothing else in the table, and that tables whose prefixes follow the rule share no id.

The tests in tests/ read the markup back as a browser would place it. No real browser or screen reader is involved.
- model.tests compares generated tables with a slow model, with and without measures, bases and named ids.
- named.tests has worked examples of named ids, and of headings that share a name.
- links.tests adds records to generated tables, and checks that the totals keep their ids.
- prefixes.tests tries to give one table another's ids.
- measures.tests, shares.tests and percent.tests have worked examples, and count the calls of your functions.
- limits.tests has tables that pass HTML's limits on spans, and tries the limits on levels.
- readable.tests has blank and invisible labels, and keys that differ only by a NUL.
- text.tests puts generated text everywhere that yours can go.
- types.tests has dates and decimals as keys, and figures that are optional.

test/large.stet runs a million records into 70,000 rows, in about 1.5 seconds and 280 MB. test/large_measures.stet does that with three measures, two of them shares, which takes about four times as long and 700 MB. test/large_named.stet gives named ids to 140,000 rows, half of them with the same name, in about a second and 270 MB. test/importer.sh adds the package to a new project, and proves a user's own claims about a table.

## What's checked at run time
Each side can have at most 1,000 levels, not counting the measures' names. Adding one more panics. The proof about the limits on spans rests on that check.

`measures.tabulate` panics if no measure has been added.
