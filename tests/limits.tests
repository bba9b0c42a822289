// Tables at HTML's limits on spans, which generated ones never reach. The limits are written out
// here, and not taken from the code that's tested.

import crosstab { Crosstab }
import ./browser { Grid, read_table }

fn shown(sheet: Crosstab<Int>) -> Grid {
  read_table(sheet.tabulate(number => number, all => all.sum()).html("t", sum => "{sum}").text())
}

test "a heading too wide for a browser is repeated, and each cell names the piece above it" {
  numbers = List.filled_by(1001, number => number)
  var sheet = Crosstab(numbers)
  sheet.add_columns(_ => "wide", total: :last("all"))
  sheet.add_columns(number => number)
  grid = shown(sheet)
  expect grid.cells.filter(cell => cell.text == "wide").map(cell => cell.width) == [1000, 1]
  for x in 1..=1001 {
    expect grid.at(1, x).names([grid.at(0, x)])
    expect grid.at(2, x).names([grid.at(2, 0), grid.at(0, x), grid.at(1, x)])
  }
}

test "a heading too tall for a browser is repeated, and each cell names the piece beside it" {
  set_time_limit(120s)
  numbers = List.filled_by(65_537, number => number)
  var sheet = Crosstab(numbers)
  sheet.add_rows("", _ => "tall", total: :last("all"))
  sheet.add_rows("", number => number)
  grid = shown(sheet)
  expect grid.cells.filter(cell => cell.text == "tall").map(cell => cell.height) == [65_534, 3]
  for y in 1..=65_537 {
    expect grid.at(y, 1).names([grid.at(y, 0)])
    expect grid.at(y, 2).names([grid.at(y, 0), grid.at(y, 1), grid.at(0, 2)])
  }
}
