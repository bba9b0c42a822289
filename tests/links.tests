// Checks that a link to a named id leads where its author meant it to.

import crosstab { Crosstab, Order, Total }
import ./browser { Grid }
import ./helpers { shown }
import ./sales { Sale, add_revenue, with_named_ids }

fn by_customer(sales: [Sale], total: Total) -> Grid {
  var sheet = Crosstab(sales)
  sheet.add_rows("Customer", sale => sale.customer, total)
  with_named_ids(sheet)
}

const acme_and_total: List<Sale> = [
  Sale { customer: "Acme", amount: 100 },
  Sale { customer: "Total", amount: 5 },
]

test "a customer called Total doesn't take the total's id, wherever the total stands" {
  total = each(Total.last("Total"), Total.first("Total"))
  two = by_customer(acme_and_total, total)
  expect two.cell_with("105").headers == ["sales-row-total", "sales-col-total"]
  expect two.cell_with("5").headers == ["sales-row-total:2", "sales-col-total"]

  three = by_customer(acme_and_total + [Sale { customer: "TOTAL", amount: 2 }], total)
  expect three.cell_with("107").headers == ["sales-row-total", "sales-col-total"]
  expect three.cell_with("2").headers == ["sales-row-total:2", "sales-col-total"]
  expect three.cell_with("5").headers == ["sales-row-total:3", "sales-col-total"]
}

test "a measure's name under a total keeps its id too" {
  var sheet = Crosstab(acme_and_total)
  sheet.add_columns(sale => sale.region)
  sheet.add_columns(sale => sale.customer, total: :last("Total"))
  var measures = sheet.measures()
  add_revenue(edit measures)
  grid = shown(measures.tabulate(), "sales", :named)
  expect grid.cell_with("105").headers == [
    "sales-row-total", "sales-col-north", "sales-col-north-total", "sales-col-north-total-revenue",
  ]
  expect grid.cell_with("5").headers == [
    "sales-row-total", "sales-col-north", "sales-col-north-total:2",
    "sales-col-north-total-revenue:2",
  ]
}

test "a heading on an outer level doesn't take a subtotal's id" {
  sales: List<Sale> = [
    Sale { region: "North", customer: "Oslo", amount: 1 },
    Sale { region: "North Total", customer: "Rome", amount: 2 },
  ]

  var sheet = Crosstab(sales)
  sheet.add_rows("Region", sale => sale.region, order: :descending)
  sheet.add_rows("City", sale => sale.customer, total: :last("Total"))
  expect with_named_ids(sheet).cells
      .filter(cell => cell.scope == "row")
      .map(cell => (cell.text, cell.id))
    == [
      ("North Total", "sales-row-north-total:2"),
      ("Rome", "sales-row-north-total-rome"),
      ("Total", "sales-row-north-total-total"),
      ("North", "sales-row-north"),
      ("Oslo", "sales-row-north-oslo"),
      ("Total", "sales-row-north-total"),
    ]
}

// There are few labels, and some are made of others, so that headings often share a name.
table Label | text: Str {
  lower     | "a"
  upper     | "A"
  twice     | "a a"
  thrice    | "a-a-a"
  empty     | ""
}

data Choice { order: Order, total: Label?, is_total_first: Bool }

type Side = List<Choice> where it.size <= 3
type MeasureNames = List<Label> where it.size <= 2

// With no measures, it's a plain table.
data Shape { down: Side, across: Side, measures: MeasureNames, are_names_down: Bool }

fn total_of(choice: Choice) -> Total {
  label = choice.total else return :omitted
  if choice.is_total_first { :first(label.text) } else { :last(label.text) }
}

// The ids of the totals and of the names under them, in the markup's order. A record has a key for
// each level.
fn ids_of_totals(records: [[Label; 3]], shape: Shape) -> List<Text> {
  var sheet = Crosstab(records)
  for level, choice in shape.down {
    sheet.add_rows("", keys => Text(keys[level].text), total_of(choice), choice.order)
  }

  for level, choice in shape.across {
    sheet.add_columns(keys => Text(keys[level].text), total_of(choice), choice.order)
  }

  var measures = sheet.measures()
  for name in shape.measures { measures.add(name.text, _ => 1, ones => ones.size, _ => "1") }
  texts = if shape.measures.is_empty() {
    sheet.tabulate(_ => 1, _ => Text("1"))
  } else {
    measures.tabulate(if shape.are_names_down { :down("") } else { :across })
  }

  grid = shown(texts, ids: :named)
  grid.cells.filter(cell => cell.is_total).filter_map(cell => cell.id)
}

test "only another total can take a total's id" (records: List<[Label; 3]>, shape: Shape) {
  var before = List<Text>()
  for count in 0..=records.size {
    after = ids_of_totals(records[..count], shape)
    expect Set.of(after).has_all(Set.of(before))
    expect after == before or after.size > before.size
    before = after
  }
}
