// Which heading a link leads to, where several named ids have the same stem. Examples of how a stem
// is spelled go in named.tests, and those of a long heading's pieces in limits.tests.

import crosstab { Crosstab, Order, Total }
import ./browser { Grid }
import ./helpers { Place, shown, total_at }
import ./sales {
  Sale, add_count, add_revenue, by_city_and_year, every_total, five_sales, ids_of_cities, sales_in,
  with_named_ids,
}

test "a total, or else the first heading with a stem, keeps it, and the rest are numbered" {
  expect ids_of_cities(["New York", "Oslo", "new-york", "NEW YORK"])
    == ["t-row-new-york", "t-row-oslo", "t-row-new-york:2", "t-row-new-york:3"]
  expect ids_of_cities(["All"], :last("All")) == ["t-row-all:2", "t-row-all"]
}

test "a link moves if a heading with the same stem is removed, or if their order changes" {
  records = sales_in(["OSLO", "Oslo", "OSLO"])
  for (start, end, id) in [(0, 2, "t-row-oslo:2"), (1, 2, "t-row-oslo"), (1, 3, "t-row-oslo")] {
    var sheet = Crosstab(records[start..end])
    sheet.add_rows("", sale => sale.city, order: :as_found)
    expect with_named_ids(sheet, prefix: "t").cell_with("Oslo").id == id
  }
}

test "a numbered repeat never takes another heading's stem" {
  expect ids_of_cities(["Oslo", "OSLO", "Oslo 2", "Oslo:2"])
    == ["t-row-oslo", "t-row-oslo:2", "t-row-oslo-2", "t-row-oslo%3A2"]
}

test "headings on different levels can share a stem, and a parent's number isn't passed on" {
  records: List<Sale> = [
    Sale { region: "North", city: "East", year: 2025, amount: 1 },
    Sale { region: "North East", city: "Hull", year: 2025, amount: 2 },
  ]

  expect with_named_ids(by_city_and_year(records, every_total)).cells
      .filter(cell => cell.column == 2)[1..4]
      .map(cell => cell.headers)
    == [
      ["sales-row-north", "sales-row-north-east", "sales-col-2025"],
      ["sales-row-north", "sales-row-north-subtotal", "sales-col-2025"],
      ["sales-row-north-east:2", "sales-row-north-east-hull", "sales-col-2025"],
    ]
}

test "equal titles and measures are numbered, and a blank title doesn't count" {
  var sheet = Crosstab(five_sales)
  for title in [" ", "-"] { sheet.add_rows(title, _ => 1) }
  var measures = sheet.measures()
  add_revenue(edit measures, "Sales")
  add_count(edit measures, "Sales")
  grid = shown(measures.tabulate(:down("-")), "sales", :named)
  expect grid.cells[..3].map(cell => cell.id) == [none, "sales-title--", "sales-title--:2"]
  expect grid.ids().last_items(2) == ["sales-row-1-1-sales", "sales-row-1-1-sales:2"]
  expect grid.at(2, 2).headers == ["sales-row-1", "sales-row-1-1", "sales-title--:2"]
}

fn by_customer(sales: [Sale], total: Total) -> Grid {
  var sheet = Crosstab(sales)
  sheet.add_rows("Customer", sale => sale.customer, total)
  with_named_ids(sheet)
}

const acme_and_total: List<Sale> = [
  Sale { customer: "Acme", amount: 100 },
  Sale { customer: "Total", amount: 5 },
]

test "a customer called Total doesn't take the total's id, wherever the total stands" {
  total = each(Total.last("Total"), Total.first("Total"))
  two = by_customer(acme_and_total, total)
  expect two.cell_with("105").headers == ["sales-row-total", "sales-col-total"]
  expect two.cell_with("5").headers == ["sales-row-total:2", "sales-col-total"]

  three = by_customer(acme_and_total + [Sale { customer: "TOTAL", amount: 2 }], total)
  expect three.cell_with("107").headers == ["sales-row-total", "sales-col-total"]
  expect three.cell_with("2").headers == ["sales-row-total:2", "sales-col-total"]
  expect three.cell_with("5").headers == ["sales-row-total:3", "sales-col-total"]
}

test "a measure's name under a total keeps its id too" {
  var sheet = Crosstab(acme_and_total)
  sheet.add_columns(sale => sale.region)
  sheet.add_columns(sale => sale.customer, total: :last("Total"))
  var measures = sheet.measures()
  add_revenue(edit measures)
  grid = shown(measures.tabulate(), "sales", :named)
  expect grid.cell_with("105").headers == [
    "sales-row-total", "sales-col-north", "sales-col-north-total", "sales-col-north-total-revenue",
  ]
  expect grid.cell_with("5").headers == [
    "sales-row-total", "sales-col-north", "sales-col-north-total:2",
    "sales-col-north-total-revenue:2",
  ]
}

test "a heading on an outer level doesn't take a subtotal's id" {
  sales: List<Sale> = [
    Sale { region: "North", customer: "Oslo", amount: 1 },
    Sale { region: "North Total", customer: "Rome", amount: 2 },
  ]

  var sheet = Crosstab(sales)
  sheet.add_rows("Region", sale => sale.region, order: :descending)
  sheet.add_rows("City", sale => sale.customer, total: :last("Total"))
  expect with_named_ids(sheet).cells
      .filter(cell => cell.scope == "row")
      .map(cell => (cell.text, cell.id))
    == [
      ("North Total", "sales-row-north-total:2"),
      ("Rome", "sales-row-north-total-rome"),
      ("Total", "sales-row-north-total-total"),
      ("North", "sales-row-north"),
      ("Oslo", "sales-row-north-oslo"),
      ("Total", "sales-row-north-total"),
    ]
}

// There are few labels, and some are made of others, so that headings often share a stem.
table AlikeLabel | text: Str {
  lower          | "a"
  upper          | "A"
  twice          | "a a"
  thrice         | "a-a-a"
  empty          | ""
}

data AlikeLevel { order: Order, total: Place, total_label: AlikeLabel }

type AlikeLevels = List<AlikeLevel> where it.size <= 3
type AlikeNames = List<AlikeLabel> where it.size <= 2

// With no measures, it's a plain table.
data Shape { down: AlikeLevels, across: AlikeLevels, measures: AlikeNames, are_names_down: Bool }

// The ids of the totals and of the names under them, in the markup's order. A record has a key for
// each level.
fn ids_of_totals(records: [[AlikeLabel; 3]], shape: Shape) -> List<Text> {
  var sheet = Crosstab(records)
  for at, level in shape.down {
    total = total_at(level.total, level.total_label.text)
    sheet.add_rows("", keys => Text(keys[at].text), total, level.order)
  }

  for at, level in shape.across {
    total = total_at(level.total, level.total_label.text)
    sheet.add_columns(keys => Text(keys[at].text), total, level.order)
  }

  var measures = sheet.measures()
  for name in shape.measures { measures.add(name.text, _ => 1, ones => ones.size, _ => "1") }
  texts = if shape.measures.is_empty() {
    sheet.tabulate(_ => 1, _ => Text("1"))
  } else {
    measures.tabulate(if shape.are_names_down { :down("") } else { :across })
  }

  grid = shown(texts, ids: :named)
  grid.cells.filter(cell => cell.is_total).filter_map(cell => cell.id)
}

test "only another total can take a total's id" (records: List<[AlikeLabel; 3]>, shape: Shape) {
  var before = List<Text>()
  for count in 0..=records.size {
    after = ids_of_totals(records[..count], shape)
    expect Set.of(after).has_all(Set.of(before))
    expect after == before or after.size > before.size
    before = after
  }
}
