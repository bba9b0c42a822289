# crosstab
This Stet package arranges records into an HTML table with nested headings, such as sales by region and city down the side, and by year and quarter across the top. It adds the totals that you ask for, leaves a cell empty if it has no records, and has each cell name its headings for screen readers.

## Making a table
Add the package to your project with `stet add PATH/TO/crosstab local/crosstab`. It writes markup, so put the line `may use Html` below its entry in your package.stet. Each example here is a whole program, which you can save as src/main.stet and run with `stet run src/main.stet`.

```stet
import local/crosstab { Crosstab, Labeled }

data Sale { region: Text, city: Text, year: Int, quarter: Int, amount: Int }

const sales: List<Sale> = [
  Sale { region: "North", city: "Oslo", year: 2025, quarter: 4, amount: 1200 },
  Sale { region: "North", city: "Bergen", year: 2026, quarter: 1, amount: 300 },
  Sale { region: "South", city: "Rome", year: 2026, quarter: 1, amount: 2000 },
]

fn main() {
  var sheet = Crosstab(sales)
  sheet.add_rows("Region", sale => sale.region, total: :last("All regions"))
  sheet.add_rows("City", sale => sale.city, total: :last("Subtotal"))
  sheet.add_columns(sale => sale.year, total: :last("All years"))
  sheet.add_columns(sale => Labeled { key: sale.quarter, label: "Q{sale.quarter}" })

  sums = sheet.tabulate(sale => sale.amount, amounts => amounts.sum())
  Console.print(sums.html("sales", sum => sum.with_commas(), caption: "Sales").text())
}
```

That prints the markup for this table:

```text
+-------------+----------+-------+-------+-----------+
| Region      | City     | 2025  | 2026  | All years |
|             |          +-------+-------+           |
|             |          | Q4    | Q1    |           |
+-------------+----------+-------+-------+-----------+
| North       | Bergen   |       |   300 |       300 |
|             | Oslo     | 1,200 |       |     1,200 |
|             | Subtotal | 1,200 |   300 |     1,500 |
+-------------+----------+-------+-------+-----------+
| South       | Rome     |       | 2,000 |     2,000 |
|             | Subtotal |       | 2,000 |     2,000 |
+-------------+----------+-------+-------+-----------+
| All regions            | 1,200 | 2,300 |     3,500 |
+------------------------+-------+-------+-----------+
```

1. `Crosstab` takes a list of records of any type.
2. `add_rows` and `add_columns` each add a level of headings, inside those added before. A level of rows also has a title, which goes in the corner.
   - `total` is `:omitted` (the default), `:first(label)` or `:last(label)`. On the outermost level it gives the grand total, and on an inner level a subtotal for each parent.
   - `order` is `:ascending` (the default), `:descending` or `:as_found`. A `Labeled` key sorts by one thing and shows another.
3. `tabulate(value, combine)` returns a `Table`. Each cell that has records gets `combine` of their values, in the records' order. Totals do too, so a mean or a median comes out right.
4. `html(id_prefix, format, caption:, ids:)` returns the `<table>`, with all text escaped. Each heading's id begins with the prefix.

**With several tables on a page, give each a different prefix, and never use `row`, `col` or `title` as one of a prefix's hyphen-separated parts.** Then no two tables share an id. So `sales` and `sales-americas` can go together, but `sales` and `sales-row-americas` can both give the id `sales-row-americas-col-total`. The package doesn't check this for you.

demo/main.stet prints a whole page, with styles. Build it with `stet build demo/main.stet -o tmp/demo`, and run `tmp/demo > tmp/sales.html`.

## Several measures, and shares
A table can show several measures. Each has its own name, value, way to combine and format, so their types may differ.

```stet
import local/crosstab { Crosstab, percent }

data Sale { region: Text, city: Text, amount: Int }

const sales: List<Sale> = [
  Sale { region: "North", city: "Oslo", amount: 1200 },
  Sale { region: "North", city: "Bergen", amount: 300 },
  Sale { region: "South", city: "Rome", amount: 2000 },
]

fn main() {
  var sheet = Crosstab(sales)
  sheet.add_rows("Region", sale => sale.region)
  sheet.add_rows("City", sale => sale.city, total: :last("Subtotal"))

  var measures = sheet.measures()
  measures.add("Revenue", sale => sale.amount, all => all.sum(), sum => sum.with_commas())
  measures.add("Sales", _ => 1, ones => ones.size, count => "{count}")
  measures.add_with_base("Share", sale => sale.amount, all => all.sum(), :parent_row, percent)
  Console.print(measures.tabulate().html("report", text => text).text())
}
```

```text
+--------+----------+---------+-------+--------+
| Region | City     | Revenue | Sales | Share  |
+--------+----------+---------+-------+--------+
| North  | Bergen   |     300 |     1 |  20.0% |
|        | Oslo     |   1,200 |     1 |  80.0% |
|        | Subtotal |   1,500 |     2 |  42.9% |
+--------+----------+---------+-------+--------+
| South  | Rome     |   2,000 |     1 | 100.0% |
|        | Subtotal |   2,000 |     1 |  57.1% |
+--------+----------+---------+-------+--------+
```

`sheet.measures()` uses the levels that the sheet has so far. `measures.tabulate()` returns a table of formatted texts, with the measures' names as its innermost column headings. To put them down the side, pass `names: :down(title)`.

`add_with_base` gives your format both the figure and a base, so that it can show a share, a difference or an index. `percent` is such a format for Ints, and `decimal_percent` is one for Decimals. The base is combined from these records, in their original order, whether or not any total is shown:

| `base` | Its records |
|-|-|
| `:row` | Those of the cell's row, in all columns. |
| `:column` | Those of its column, in all rows. |
| `:all` | All the records. |
| `:parent_row` | Those of its column that are under its row's parent. |
| `:parent_column` | Those of its row that are under its column's parent. |

Dropping a row's or column's innermost key gives its parent. So Oslo's is North, and that of North's subtotal is all regions. A grand total is its own parent.

## Linking to a heading
By default a heading's id is `:positional`, as in `sales-r2c1`, so it changes when the table gains a row. With `ids: :named` it [comes from its labels](#named-ids), so a page can link to it.

```stet
import local/crosstab { Crosstab }
import markup

data Sale { region: Text, city: Text, amount: Int }

const sales: List<Sale> = [
  Sale { region: "North", city: "Oslo", amount: 1200 },
  Sale { region: "North", city: "Bergen", amount: 300 },
  Sale { region: "South", city: "Rome", amount: 2000 },
]

fn main() {
  var sheet = Crosstab(sales)
  sheet.add_rows("Region", sale => sale.region)
  sheet.add_rows("City", sale => sale.city)

  sums = sheet.tabulate(sale => sale.amount, amounts => amounts.sum())
  report = sums.html("sales", sum => sum.with_commas(), ids: :named)
  page: Html = "<p>See <a href='#sales-row-north-oslo'>Oslo</a>.</p>{report}"
  Console.print(page.text())
}
```

**A link can still move if two headings would have the same id.** The rows `OSLO` and `Oslo` get `sales-row-oslo` and `sales-row-oslo:2`, and those ids can change hands whenever such a heading is added or removed, or their order changes. Without `OSLO`, the first leads to `Oslo` and the second leads nowhere. `:descending` swaps them, and under `:as_found` so can reordering the records. A total's link moves only if it competes with another total, as the subtotals of `OSLO` and `Oslo` do.

## What's proved
Stet checks a proof for all the data that it covers, where a test tries only some. Here it's proved that each figure, totals included, comes from exactly the records under its row and its column, each counted once, and that a cell with no records gets no figure. It's also proved that the planned cells fill the table with no gaps or overlaps, and that each figure has the right headings. **No proof is about the finished HTML.** Writing that plan as markup is only tested.

These are the proved rules, and their limits follow:
- **Rows and columns.** A level groups records exactly if their keys are equal, and adding one leaves the others alone. There's one row or column for each combination of keys, and each requested total, that has records, and there are no others. They're grouped under their headings, in the order that you asked for. `table.rows` and `table.columns` have their own records' labels, in step with `table.figures`.
- **Measures.** Each row or column on the names' side becomes one for each measure, in order, with that measure's name and texts. A format is given the figure and the base of exactly the right records, in order. Adding a measure leaves the others alone.
- **Percentages.** They're rounded exactly, read `n/a` exactly if the base is zero, and never read `-0.0%`.
- **The layout.** If there are records, each level has one row or column of headings, and the measures' names have the last. A heading spans its children and nothing else, and is split only at HTML's limits on spans, which no cell passes. Each cell points to the right title, label, name or figure. A figure's headings are exactly those to its left and above it, and a heading's are those that it's nested in, each once.
- **Ids.** Cells that begin in different places get different positional ids. No two headings of a table get the same named id, and none has ASCII whitespace. A named id gets a number exactly if another heading already has it without one.
- **Text.** Text counts as blank exactly as [described below](#blank-text). Given a label, and whether it's a total's, the heading's text is the label or its proper stand-in, and is never blank. Replacing NULs turns each into one U+FFFD, and changes no other character.

The proofs have these limits:
- They cover calls that return, and don't show that a call can't panic.
- Those about keys hold for the key types that this project uses: integers, text and `Labeled<Int>`.
- Those about `add_rows` and `add_columns` are for one key function, which reads an Int field. Those about a table's rows, columns, figures, number of levels and measures are for Int records, each its own value, with a `combine` that keeps all it's given and a `format` that prints it all. They're in proved.stet. Other types run the same code.
- The one about the limits on spans rests on the limit of 1,000 levels, which is checked on every call that adds one.

## What's only tested
- Everything about the markup itself is only tested: its elements, caption, titles, escaping, empty cells, spans, ids, `scope`, `headers` and classes. That includes which headings count as totals, that stand-ins and replaced NULs reach it, that a blank title gives a plain corner, and that a row heading names its title.
- It's only tested that a link reaches the right heading, and moves only as described. That covers how a named id is spelled, which heading keeps a shared one, that asking for named ids changes nothing else, and the rule for prefixes.
- So are showing a `Labeled` key as its label, passing your numbers to the rounding of a percentage, writing its sign and digits, how often your functions are called, and passing on their failures.

The tests read the markup back as a browser would place it, and compare generated tables with a slow model. No real browser or screen reader is involved.

## Fine points
### Keys and figures
- A key can be text, an integer, a decimal, a date, or anything else that can be ordered, printed and used in a Map. Text is ordered by its bytes. `:as_found` goes by where a key first appears among all the records, so a level has the same order under every parent.
- Headings are told apart by their keys. Keys that merely read alike, such as `Oslo` with and without a trailing space, are separate headings unless your key function cleans them.
- `table.rows` and `table.columns` hold the labels just as you gave them, with a measure's name last. `table.figures[row][column]` is none where there are no records.
- A side with neither levels nor measures' names has the lone heading "Total". To word it yourself, add a level with a constant key.
- A percentage has one decimal place, with halves rounded away from zero. A share of a negative base is the plain quotient, so 100 of -200 is `-50.0%`.
- If one of your functions fails, the call fails in the same way.

### Styles
The table has the class `crosstab`, and totals and their headings have `total`. A cell with no records matches `tbody td:empty`. Without `tbody`, so does a corner that has no title.

### Named ids
To work out an id's *stem*, join these with hyphens:
1. The prefix comes first. It can be any text, and keeps ASCII letters, digits and `-._~`. Each UTF-8 byte of any other character becomes `%` and two upper-case hex digits, so `Q4 Report` is `Q4%20Report`.
2. Next is `row` or `col` for the heading's side, or `title` for a title in the corner.
3. Last are the labels, from the outermost heading to its own, or just a title's text. A to Z become lower case, each space becomes a hyphen, and the rest is written as in the prefix. Labels are untrimmed and get no stand-in, so an empty city in North is `sales-row-north-`.

| Heading | Its id |
|-|-|
| The row Oslo, in North | `sales-row-north-oslo` |
| North's total, "Subtotal" | `sales-row-north-subtotal` |
| The column of quarter 4, shown as Q4, in 2025 | `sales-col-2025-q4` |
| The measure Revenue, under the total "All years" | `sales-col-all-years-revenue` |
| The lone "Total", if there are no levels of columns | `sales-col-total` |
| The title "Cost Centre" | `sales-title-cost-centre` |
| The rows R&D and Ålesund | `sales-row-r%26d` and `sales-row-%C3%85lesund` |

The first heading with a stem has it as its id, and the rest add `:2`, `:3` and so on. Totals come first, with the measures' names under them, and then the others. Within each group the markup's order decides, row by row from left to right. So beside the total "Total", a customer called "Total" is `sales-row-total:2`. "East" in "North" shares a stem with "North East", and so do the pieces of a long heading with each other. The headings inside a numbered one don't take its number.

In a link, write the id as it is after the `#`. In a style, `[id="sales-row-r%26d"]` needs no escaping. Named ids make the markup much larger where labels are long, deep or not ASCII, since each cell repeats the ids of all its headings.

### Blank text
A blank label or measure's name gets the stand-in `(blank)`, and a total's blank label gets `Total`. A blank title gives a plain corner cell with no id. A figure or a caption gets no stand-in, and text that isn't blank is never trimmed. A NUL isn't blank, and is shown as U+FFFD, since a browser would drop it.

Text is blank if it's empty, or has only Unicode's whitespace and default ignorable code points, such as a direction mark or a soft hyphen. Those code points are U+00AD, 034F, 061C, 115F–1160, 17B4–17B5, 180B–180F, 200B–200F, 202A–202E, 2060–206F, 3164, FE00–FE0F, FEFF, FFA0, FFF0–FFF8, 1BCA0–1BCA3, 1D173–1D17A and E0000–E0FFF. Nothing else counts, whatever a font draws.

### Limits
Each side can have at most 1,000 levels, not counting the measures' names, and adding one more panics. So does `measures.tabulate` if no measure has been added. A heading that would span more than 1,000 columns or 65,534 rows is repeated in pieces, since a browser would cut it.

A million records in 70,000 rows take about a second and 280 MB. With three measures, two of them shares, they take about four times as long and 700 MB.

## Working on the package
Run `stet prove --thorough` and then `stet test --thorough --scripts`. crosstab.stet has all that callers use, and each other module begins by saying what it's for. The tests share the helpers in tests/helpers.tests, tests/sales.tests and tests/browser.tests. The scripts in test/ run the examples above, try three large tables, and prove a caller's own claims.
