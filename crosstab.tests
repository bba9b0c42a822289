import ./tests/helpers { Refused }
import ./tests/sales { Sale, Totals, by_city_and_year, sums_of, three_sales }

const unsorted_sales: List<Sale> = [
  Sale { region: "South", city: "Rome", year: 2026, quarter: 1, amount: 70 },
  Sale { region: "North", city: "Oslo", year: 2025, quarter: 4, amount: 10 },
  Sale { region: "North", city: "Oslo", year: 2025, quarter: 4, amount: 20 },
  Sale { region: "North", city: "Bergen", year: 2025, quarter: 4, amount: 60 },
  Sale { region: "North", city: "Oslo", year: 2026, quarter: 2, amount: 0 },
]

const row_totals = Totals { regions: :last("World"), cities: :last("All"), years: :omitted }

test "a cell with no records is none, and one whose records add up to zero is zero" {
  sums = sums_of(by_city_and_year(unsorted_sales, row_totals))
  expect sums.rows.map(labels => labels.join("/"))
    == ["North/Bergen", "North/Oslo", "North/All", "South/Rome", "South/All", "World"]
  expect sums.columns == [["2025"], ["2026"]]
  expect sums.figures == [[60, none], [30, 0], [90, 0], [none, 70], [none, 70], [90, 70]]
}

test "a subtotal is the mean of the records, and not of the cities' means" {
  means = by_city_and_year(unsorted_sales, row_totals)
    .tabulate(sale => sale.amount, amounts => amounts.sum() / amounts.size)
  expect means.figures[..3].map(row => row[0]) == [60, 15, 30]
}

test "a side with no levels has one heading, over all the records" {
  sums = sums_of(Crosstab(unsorted_sales))
  expect sums.rows == [["Total"]] and sums.columns == [["Total"]] and sums.figures == [[160]]
}

test "keys are as found among all the records, and not among those of their parent" {
  var sheet = Crosstab(three_sales)
  sheet.add_rows("Region", sale => sale.region, order: :as_found)
  sheet.add_rows("City", sale => sale.city, total: :first("All"), order: :as_found)
  sums = sums_of(sheet)
  expect sums.rows.map(labels => labels.join("/"))
    == ["South/All", "South/Rome", "North/All", "North/Rome", "North/Oslo"]
  expect sums.figures == [[10], [10], [90], [60], [30]]
}

test "a labeled key is sorted by its key, and shown as its label" {
  seasons = ["Winter", "Spring", "Summer", "Autumn"]
  var sheet = Crosstab(unsorted_sales)
  sheet.add_columns(sale => Labeled { key: sale.quarter, label: seasons[sale.quarter - 1] })
  expect sums_of(sheet).columns == [["Winter"], ["Spring"], ["Autumn"]]
}

test "labeled keys are the same only if both their keys and their labels are" {
  var sheet = Crosstab(unsorted_sales)
  sheet.add_rows("", sale => Labeled { key: sale.year, label: "Year" })
  sheet.add_columns(sale => Labeled { key: 1, label: sale.region })
  sums = sums_of(sheet)
  expect sums.rows == [["Year"], ["Year"]] and sums.columns == [["North"], ["South"]]
  expect sums.figures == [[90, none], [0, 70]]
}

test "a key that reads like the total isn't mistaken for it" {
  var sheet = Crosstab(unsorted_sales)
  sheet.add_rows("Region", sale => sale.region, total: :first("North"))
  expect sums_of(sheet).figures == [[160], [90], [70]]
}

test "a failure in the caller's function is passed on, and adds no level" {
  var sheet = Crosstab(unsorted_sales)
  expect sheet.add_rows("City", sale => if sale.amount > 0 {
    sale.city
  } else {
    fail Refused {}
  }) fails Refused {}

  expect sheet.row_titles.is_empty() and sums_of(sheet).rows == [["Total"]]
  expect sheet.tabulate(
    sale => sale.amount,
    amounts => if amounts.size < 2 { 0 } else { fail Refused {} },
  ) fails Refused {}
}

fn amount_or_refuse(amount: Int) -> Int {
  if amount > 0 { amount } else { fail Refused {} }
}

test "a failure in a column's key, a value or a format is passed on too" {
  var sheet = Crosstab(unsorted_sales)
  expect sheet.add_columns(sale => amount_or_refuse(sale.amount)) fails Refused {}
  expect sums_of(sheet).columns == [["Total"]]
  expect sheet.tabulate(sale => amount_or_refuse(sale.amount), all => all.sum()) fails Refused {}

  sums = sums_of(by_city_and_year(unsorted_sales, row_totals))
  expect sums.html("t", sum => "{amount_or_refuse(sum)}") fails Refused {}
}

fn markup_of(sheet: Crosstab<Sale>) -> Text { sums_of(sheet).html("t", sum => "{sum}").into_text() }

test "headings span their children, and each cell names its headings" {
  var sheet = Crosstab(unsorted_sales[1..])
  sheet.add_rows("Region", sale => sale.region)
  sheet.add_rows("City", sale => sale.city, total: :last("All"))
  sheet.add_columns(sale => sale.year)
  expect markup_of(sheet).lines() == [
    `<table class="crosstab">`,
    `<thead>`,
    `<tr><th id="t-r0c0" scope="col">Region</th><th id="t-r0c1" scope="col">City</th>`
      + `<th id="t-r0c2" scope="col">2025</th><th id="t-r0c3" scope="col">2026</th></tr>`,
    `</thead>`,
    `<tbody>`,
    `<tr><th id="t-r1c0" scope="row" headers="t-r0c0" rowspan="3">North</th>`
      + `<th id="t-r1c1" scope="row" headers="t-r1c0 t-r0c1">Bergen</th>`
      + `<td headers="t-r1c0 t-r1c1 t-r0c2">60</td><td headers="t-r1c0 t-r1c1 t-r0c3"></td></tr>`,
    `<tr><th id="t-r2c1" scope="row" headers="t-r1c0 t-r0c1">Oslo</th>`
      + `<td headers="t-r1c0 t-r2c1 t-r0c2">30</td><td headers="t-r1c0 t-r2c1 t-r0c3">0</td></tr>`,
    `<tr><th id="t-r3c1" scope="row" headers="t-r1c0 t-r0c1" class="total">All</th>`
      + `<td headers="t-r1c0 t-r3c1 t-r0c2" class="total">90</td>`
      + `<td headers="t-r1c0 t-r3c1 t-r0c3" class="total">0</td></tr>`,
    `</tbody>`,
    `</table>`,
  ]
}

test "a table of no records has only its titles" {
  var sheet = by_city_and_year([], row_totals)
  sheet.add_columns(sale => sale.quarter, total: :last("All"))
  expect markup_of(sheet).lines()[1..6] == [
    `<thead>`,
    `<tr><th id="t-r0c0" scope="col">Region</th><th id="t-r0c1" scope="col">City</th></tr>`,
    `</thead>`,
    `<tbody>`,
    `</tbody>`,
  ]
}

test "a blank corner isn't a heading" {
  // An Html keeps the space before an attribute that's left out, if the tag has no other.
  expect markup_of(Crosstab(unsorted_sales))
    .contains(`<tr><td ></td><th id="t-r0c1" scope="col">Total</th>`)
  expect markup_of(Crosstab(unsorted_sales)).contains(`<tr><th id="t-r1c0" scope="row">Total</th>`)
}

test "no text that's passed in becomes markup" {
  attack = `"><script>`
  var sheet = Crosstab(unsorted_sales)
  sheet.add_rows(attack, _ => attack, total: :first(attack))
  sheet.add_columns(_ => attack, total: :last(attack))
  text = sums_of(sheet).html(attack, _ => attack, caption: attack).into_text()
  expect not text.contains("<script") and text.count("&lt;script") == 10
}

test "an id prefix can have spaces" {
  text = sums_of(Crosstab(unsorted_sales)).html("New York", sum => "{sum}").into_text()
  expect text.contains(`<td headers="New%20York-r1c0 New%20York-r0c1">160</td>`)
}

test "combine and format are called once for each cell that has records, and for no other" {
  var sizes = List<Int>(), formatted = 0
  counts = by_city_and_year(unsorted_sales, row_totals).tabulate(
    _ => 1,
    ones => {
      sizes.push(ones.size)
      ones.size
    },
  )

  _ = counts.html("t", count => {
    formatted += 1
    "{count}"
  })

  expect sizes == [1, 2, 1, 3, 1, 1, 1, 3, 2] and formatted == sizes.size
}

test "each key and value is asked for once for each record" {
  var down = List<Int>(), across = List<Int>(), values = List<Int>()
  var sheet = Crosstab(unsorted_sales)
  sheet.add_rows("Year", sale => noted_year(edit down, sale), total: :last("All"))
  sheet.add_columns(sale => noted_year(edit across, sale), total: :last("All"))
  _ = sheet.tabulate(sale => noted_year(edit values, sale), years => years.size)
  expect down == [70, 10, 20, 60, 0] and across == down and values == down
}

fn noted_year(edit amounts: List<Int>, sale: Sale) -> Int {
  amounts.push(sale.amount)
  sale.year
}
