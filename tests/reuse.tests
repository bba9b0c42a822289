// A sheet, its measures and a table can each be used again, and what came before stays as it was.

import crosstab { Crosstab, percent }
import ./helpers { shown }
import ./sales { add_revenue, sums_of, three_sales }

test "a sheet can get another level after it's tabulated" {
  var sheet = Crosstab(three_sales)
  sheet.add_rows("Region", sale => sale.region)
  first = sums_of(sheet)
  sheet.add_columns(sale => sale.city)
  second = sums_of(sheet)

  expect second.rows == [["North"], ["South"]] and first.rows == second.rows
  expect second.columns == [["Oslo"], ["Rome"]] and second.figures == [[30, 60], [none, 10]]
  expect first.columns == [["Total"]] and first.figures == [[90], [10]]
}

test "a table can be written again, with either kind of id and any prefix" {
  var sheet = Crosstab(three_sales)
  sheet.add_rows("Region", sale => sale.region)
  sheet.add_columns(sale => sale.city)
  sums = sums_of(sheet)
  first = sums.html("Q4 é", sum => "{sum}", ids: :named).into_text()
  second = sums.html("Q4 é", sum => "{sum}", ids: :positional).into_text()
  third = sums.html("Q4 é", sum => "{sum}", ids: :named).into_text()

  expect third == first and not first.contains(":2")
  expect first.contains(`<td headers="Q4%20%C3%A9-row-north Q4%20%C3%A9-col-rome">60</td>`)
  expect second.contains(`<td headers="Q4%20%C3%A9-r1c0 Q4%20%C3%A9-r0c2">60</td>`)
  expect shown(sums, "", :named).cell_with("60").headers == ["-row-north", "-col-rome"]
  expect shown(sums, "", :positional).cell_with("60").headers == ["-r1c0", "-r0c2"]
}

test "a measure can be added after the others are tabulated" {
  var sheet = Crosstab(three_sales)
  sheet.add_rows("Region", sale => sale.region)
  var measures = sheet.measures()
  add_revenue(edit measures)
  first = measures.tabulate(:across)
  measures.add_with_base("Share", sale => sale.amount, amounts => amounts.sum(), :all, percent)
  second = measures.tabulate(:down("Measure"))

  expect second.rows
    == [["North", "Revenue"], ["North", "Share"], ["South", "Revenue"], ["South", "Share"]]
  expect second.columns == [["Total"]] and second.figures == [["90"], ["90.0%"], ["10"], ["10.0%"]]
  expect first.columns == [["Revenue"]] and first.figures == [["90"], ["10"]]
}
