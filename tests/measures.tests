// Tables of several measures, whose names are the innermost headings.

import crosstab { Crosstab, Names, Table }
import sim
import tasks
import ./helpers { shown }
import ./sales {
  Sale, add_count, add_mean, add_revenue, by_region_and_year, five_sales, three_sales,
}

test "measures of different types stand side by side under each column, totals included" {
  sheet = by_region_and_year(:last("All regions"), :last("All years"))
  var measures = sheet.measures()
  add_revenue(edit measures)
  add_count(edit measures)
  add_mean(edit measures)
  grid = shown(measures.tabulate())
  expect grid.picture() == [
    "Region|2025|2025|2025|2026|2026|2026|All years|All years|All years",
    "Region|Revenue|Sales|Mean|Revenue|Sales|Mean|Revenue|Sales|Mean",
    "North|100|1|100.00|1,000|3|333.33|1,100|4|275.00",
    "South||||500|1|500.00|500|1|500.00",
    "All regions|100|1|100.00|1,500|4|375.00|1,600|5|320.00",
  ]

  for x in [1, 4, 7] {
    expect grid.at(0, x).width == 3 and grid.at(0, x).height == 1
  }

  expect grid.at(2, 6).names([grid.at(2, 0), grid.at(0, 4), grid.at(1, 6)])
}

fn down_by_city(records: [Sale]) -> Table<Text> {
  var sheet = Crosstab(records)
  sheet.add_rows("Region", sale => sale.region, total: :last("All regions"))
  sheet.add_rows("City", sale => sale.city)
  var measures = sheet.measures()
  add_revenue(edit measures)
  add_count(edit measures)
  measures.tabulate(names: :down("Measure"))
}

test "names down the side have a title, and a total's heading stops short of them" {
  grid = shown(down_by_city(five_sales))
  expect grid.picture() == [
    "Region|City|Measure|Total",
    "North|Bergen|Revenue|300",
    "North|Bergen|Sales|1",
    "North|Oslo|Revenue|800",
    "North|Oslo|Sales|3",
    "South|Rome|Revenue|500",
    "South|Rome|Sales|1",
    "All regions|All regions|Revenue|1,600",
    "All regions|All regions|Sales|5",
  ]

  expect grid.at(1, 0).height == 4
  expect grid.at(7, 0).height == 2 and grid.at(7, 0).width == 2
  expect grid.at(4, 2).names([grid.at(1, 0), grid.at(3, 1), grid.at(0, 2)])
}

test "measures of no records leave only the titles" {
  expect shown(down_by_city([])).picture() == ["Region|City|Measure"]
}

test "with no records and no levels of rows, the corner is one cell, however deep the columns are" {
  records = List<Sale>()
  var sheet = Crosstab(records)
  sheet.add_columns(sale => sale.region, total: :last("All regions"))
  sheet.add_columns(sale => sale.city, total: :last("Subtotal"))
  var measures = sheet.measures()
  add_revenue(edit measures)

  (names, corner) = each(
    (Names.across, `<td ></td>`),
    (Names.down("Measure"), `<th id="sales-title-measure" scope="col">Measure</th>`),
  )

  texts = measures.tabulate(names)
  expect texts.rows.is_empty() and texts.columns.is_empty() and texts.figures.is_empty()
  markup = texts.html("sales", text => text, caption: "No sales", ids: :named).into_text()
  expect markup.lines() == [
    `<table class="crosstab">`,
    `<caption>No sales</caption>`,
    `<thead>`,
    "<tr>{corner}</tr>",
    `</thead>`,
    `<tbody>`,
    `</tbody>`,
    `</table>`,
  ]
}

test "on a side with no levels, the names replace the lone total" {
  sheet = Crosstab(five_sales)
  var measures = sheet.measures()
  add_revenue(edit measures)
  across = shown(measures.tabulate())
  down = shown(measures.tabulate(names: :down("Measure")))
  expect across.picture() == ["|Revenue", "Total|1,600"]
  expect down.picture() == ["Measure|Total", "Revenue|1,600"]
  expect not (across.cells + down.cells).any(cell => cell.is_total)
}

test "a measure called Total is still a measure" {
  sheet = Crosstab(three_sales)
  var measures = sheet.measures()
  add_revenue(edit measures, "Total")
  add_count(edit measures, "")
  grid = shown(measures.tabulate(names: :down("")), "sales", :named)
  expect not grid.at(0, 0).is_heading
  expect grid.picture() == ["|Total", "Total|100", "(blank)|3"]
  expect grid.ids() == ["sales-col-total", "sales-row-total", "sales-row-"]
  expect not grid.cells.any(cell => cell.is_total)
}

test "a name is a heading like any other, and equal names stay separate" {
  var sheet = Crosstab(five_sales)
  sheet.add_columns(sale => sale.year, total: :last(""))
  var measures = sheet.measures()
  add_revenue(edit measures, "")
  add_count(edit measures, "<b>")
  add_mean(edit measures, "<b>")
  texts = measures.tabulate()
  grid = shown(texts)
  expect grid.picture()[..2] == [
    "|2025|2025|2025|2026|2026|2026|Total|Total|Total",
    "|(blank)|<b>|<b>|(blank)|<b>|<b>|(blank)|<b>|<b>",
  ]

  names = grid.cells.filter(cell => cell.row == 1)
  expect Set.of(names.filter_map(cell => cell.id)).size == 9
  expect names.filter(cell => cell.is_total) == names[6..]
  expect texts.columns[6] == ["", ""] and texts.figures[0][6] == "1,600"
}

test "a measure takes each value once, and does nothing for a cell that has no records" {
  var values = List<Int>(), combined = List<List<Int>>(), formatted = List<Int>()
  sheet = by_region_and_year()
  var measures = sheet.measures()
  measures.add(
    "Revenue",
    sale => {
      values.push(sale.amount)
      sale.amount
    },
    amounts => {
      combined.push(amounts)
      amounts.sum()
    },
    sum => {
      formatted.push(sum)
      "{sum}"
    },
  )

  expect measures.tabulate().figures == [["100", "1000"], [none, "500"]]
  expect values == [300, 100, 200, 500, 500]
  expect combined == [[100], [300, 200, 500], [500]] and formatted == [100, 1000, 500]
}

data BadValue {}
data BadCombine {}
data BadFormat {}

test "each function's failure is passed on as it is, and adds no measure" {
  sheet = by_region_and_year()
  var measures = sheet.measures()
  add_count(edit measures)
  failing = each("value", "combine", "format")
  var caught = ""
  measures.add(
    "Revenue",
    sale => if failing == "value" { fail BadValue {} } else { sale.amount },
    amounts => if failing == "combine" { fail BadCombine {} } else { amounts.sum() },
    sum => if failing == "format" { fail BadFormat {} } else { "{sum}" },
  ) catch failure {
    caught = match failure {
      BadValue(_) => "value"
      BadCombine(_) => "combine"
      BadFormat(_) => "format"
    }
  }

  expect caught == failing
  expect measures.tabulate().columns == [["2025", "Sales"], ["2026", "Sales"]]
}

test "a table of measures needs at least one" {
  sim.allow_panics(1)
  sheet = by_region_and_year()
  expect tasks.isolated(() => { _ = sheet.measures().tabulate() }) fails tasks.StopReport {
    reason: :panic,
    ..,
  }
}
