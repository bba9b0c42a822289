// How a named id is spelled from a heading's labels. Examples of headings that would share an id go
// in links.tests.

import crosstab { Crosstab, Labeled }
import ./helpers { shown }
import ./sales {
  Sale, add_count, add_revenue, by_city_and_year, every_total, five_sales, ids_of_cities, sales_in,
  sums_of, with_named_ids,
}

const thirteen_ids: List<Text> = [
  "sales-title-region",
  "sales-title-city",
  "sales-col-2025",
  "sales-col-2026",
  "sales-col-all-years",
  "sales-row-north",
  "sales-row-north-bergen",
  "sales-row-north-oslo",
  "sales-row-north-subtotal",
  "sales-row-south",
  "sales-row-south-rome",
  "sales-row-south-subtotal",
  "sales-row-all-regions",
]

test "a named id has the heading's side and its labels, and cells name their headings by it" {
  grid = with_named_ids(by_city_and_year(five_sales, every_total))
  expect grid.ids() == thirteen_ids
  expect grid.cell_with("700").headers
    == ["sales-row-north", "sales-row-north-oslo", "sales-col-2026"]
  expect grid.cell_with("Oslo").headers == ["sales-row-north", "sales-title-city"]
}

test "a new record moves positional ids, and leaves named ones alone" {
  six_sales = five_sales + [Sale { region: "East", city: "Riga", year: 2024, amount: 50 }]
  grid = with_named_ids(by_city_and_year(six_sales, every_total))
  expect grid.ids().filter(id => thirteen_ids.has(id)) == thirteen_ids
  expect grid.ids().filter(id => not thirteen_ids.has(id))
    == ["sales-col-2024", "sales-row-east", "sales-row-east-riga", "sales-row-east-subtotal"]
  expect grid.cell_with("Oslo").id == "sales-row-north-oslo"
  for (records, id) in [(five_sales, "sales-r2c1"), (six_sales, "sales-r4c1")] {
    expect shown(sums_of(by_city_and_year(records, every_total)), "sales").cell_with("Oslo").id
      == id
  }
}

test "a measure's name counts as a label, on either side" {
  sheet = by_city_and_year(five_sales, every_total)
  var measures = sheet.measures()
  add_revenue(edit measures)
  add_count(edit measures, "Number of sales")

  across = shown(measures.tabulate(:across), "sales", :named)
  expect across.cell_with("700").headers
    == ["sales-row-north", "sales-row-north-oslo", "sales-col-2026", "sales-col-2026-revenue"]
  expect across.at(1, across.width() - 1).id == "sales-col-all-years-number-of-sales"

  down = shown(measures.tabulate(:down("Measure")), "sales", :named)
  expect down.at(3, 2).id == "sales-row-north-oslo-revenue"
  expect down.at(3, 2).headers == ["sales-row-north", "sales-row-north-oslo", "sales-title-measure"]
  expect down.ids().last() == "sales-row-all-regions-number-of-sales"
}

test "the lone total counts as a label, and a corner with no title has no id" {
  sheet = Crosstab(five_sales)
  grid = with_named_ids(sheet)
  expect grid.cell_with("1600").headers == ["sales-row-total", "sales-col-total"]
  expect grid.at(0, 0).id is none

  var measures = sheet.measures()
  add_revenue(edit measures)
  expect shown(measures.tabulate(:across), "sales", :named).at(1, 1).headers
    == ["sales-row-total", "sales-col-revenue"]
}

test "a prefix is written as ever, and a label is encoded like one after its case and spaces" {
  records = sales_in([`"><b>`, "New York", "R&D", "Ålesund"])
  var sheet = Crosstab(records)
  sheet.add_rows("Cost Centre", sale => sale.city)
  sheet.add_columns(sale => sale.year)
  sheet.add_columns(_ => Labeled { key: 4, label: "Q4" })
  expect with_named_ids(sheet, prefix: "Q4 Report").ids() == [
    "Q4%20Report-title-cost-centre",
    "Q4%20Report-col-2025",
    "Q4%20Report-col-2025-q4",
    "Q4%20Report-row-%22%3E%3Cb%3E",
    "Q4%20Report-row-new-york",
    "Q4%20Report-row-r%26d",
    "Q4%20Report-row-%C3%85lesund",
  ]
}

test "a label goes into an id untrimmed, and not as its stand-in" {
  expect ids_of_cities(["", " ", "(blank)", "\t\u{a0}", " A  b ", "\x00", "\u{fffd}", "1.5_~%2F"])
    == [
      "t-row-",
      "t-row--",
      "t-row-%28blank%29",
      "t-row-%09%C2%A0",
      "t-row--a--b-",
      "t-row-%00",
      "t-row-%EF%BF%BD",
      "t-row-1.5_~%252f",
    ]

  expect ids_of_cities(["Total"], :first("")) == ["t-row-", "t-row-total"]
}
