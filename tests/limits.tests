// Tables at HTML's limits on spans, which generated ones never reach. The limits are written out
// here, and not taken from the code that's tested.

import crosstab { Crosstab, Ids, Names }
import sim
import tasks
import ./browser { Grid }
import ./helpers { shown, sums_of_numbers }

test "a heading too wide for a browser is repeated, and each cell names the piece above it" {
  numbers = List.filled_by(1001, number => number)
  var sheet = Crosstab(numbers)
  sheet.add_columns(_ => "wide", total: :last("all"))
  sheet.add_columns(number => number)
  grid = shown(sums_of_numbers(sheet))
  expect grid.cells.filter(cell => cell.text == "wide").map(cell => cell.width) == [1000, 1]
  for x in 1..=1001 {
    expect grid.at(1, x).names([grid.at(0, x)])
    expect grid.at(2, x).names([grid.at(2, 0), grid.at(0, x), grid.at(1, x)])
  }
}

test "a heading too tall for a browser is repeated, and each cell names the piece beside it" {
  set_time_limit(120s)
  numbers = List.filled_by(65_537, number => number)
  var sheet = Crosstab(numbers)
  sheet.add_rows("", _ => "tall", total: :last("all"))
  sheet.add_rows("", number => number)
  grid = shown(sums_of_numbers(sheet))
  expect grid.cells.filter(cell => cell.text == "tall").map(cell => cell.height) == [65_534, 3]
  for y in 1..=65_537 {
    expect grid.at(y, 1).names([grid.at(y, 0)])
    expect grid.at(y, 2).names([grid.at(y, 0), grid.at(y, 1), grid.at(0, 2)])
  }
}

test "a heading that lies across a cut in its parent stays whole, and names the first piece" {
  numbers = List.filled_by(1008, number => number)
  var sheet = Crosstab(numbers)
  sheet.add_columns(_ => "wide")
  sheet.add_columns(number => number / 12)
  sheet.add_columns(number => number % 12)
  grid = shown(sums_of_numbers(sheet))
  last_dozen = grid.at(1, 997)
  expect last_dozen.text == "83" and last_dozen.width == 12
  expect grid.at(0, 1000) != grid.at(0, 1001) and last_dozen.names([grid.at(0, 1000)])
  for x in 997..=1008 {
    expect grid.at(2, x).names([grid.at(0, x), last_dozen])
    expect grid.at(3, x).names([grid.at(3, 0), grid.at(0, x), last_dozen, grid.at(2, x)])
  }
}

const just_seven: List<Int> = [7]

// The outermost level of each side has a total, whose heading spans all of that side's levels.
fn with_levels(rows: Int, columns: Int) -> Crosstab<Int> {
  var sheet = Crosstab(just_seven)
  sheet.add_rows("", number => number, total: :last("all"))
  sheet.add_columns(number => number, total: :last("all"))
  for _ in 1..rows { sheet.add_rows("", number => number) }
  for _ in 1..columns { sheet.add_columns(number => number) }
  sheet
}

fn accepts_levels(rows: Int, columns: Int) -> Bool {
  sim.allow_panics(1)
  tasks.isolated(() => { _ = with_levels(rows, columns) }) catch stop {
    expect stop.reason is :panic
    return false
  }

  true
}

test "a side may have 1,000 levels, and no more" {
  expect accepts_levels(1000, 1000)
  expect not accepts_levels(1001, 1)
  expect not accepts_levels(1, 1001)
}

test "a total's heading spans all of the most levels of rows" {
  set_time_limit(120s)
  grid = shown(sums_of_numbers(with_levels(1000, 1)))
  expect grid.at(2, 0).text == "all" and grid.at(2, 0).width == 1000
  expect grid.at(2, 1000).names([grid.at(2, 0), grid.at(0, 1000)])
}

test "a table with the most levels on both sides can be written" {
  set_time_limit(120s)
  grid = shown(sums_of_numbers(with_levels(1000, 1000)))
  expect grid.places.size == 1002 and grid.width() == 1002
  expect grid.at(0, 1001).text == "all" and grid.at(0, 1001).height == 1000

  beside = List.filled_by(1000, x => copy grid.at(1000, x))
  above = List.filled_by(1000, y => copy grid.at(y, 1000))
  expect grid.at(1000, 1000).text == "7" and grid.at(1000, 1000).names(beside + above)
}

fn with_measures(sheet: Crosstab<Int>, count: Int, names: Names, ids: Ids = :positional) -> Grid {
  var measures = sheet.measures()
  for at in 0..count {
    measures.add("m{at}", number => number, all => all.sum(), sum => "{sum}")
  }

  shown(measures.tabulate(names), ids: ids)
}

test "a cut can fall among one heading's measures, whose figures name their own pieces" {
  numbers = List.filled_by(334, number => number)
  var sheet = Crosstab(numbers)
  sheet.add_columns(_ => "wide")
  sheet.add_columns(number => number)
  grid = with_measures(sheet, 3, :across)
  pieces = grid.cells.filter(cell => cell.text == "wide")
  last = grid.at(1, 1000)
  expect pieces.map(cell => cell.width) == [1000, 2]
  expect last.text == "333" and last.column == 1000 and last.width == 3
  for (x, piece) in [(1000, 0), (1001, 1), (1002, 1)] {
    expect grid.at(3, x).names([grid.at(3, 0), pieces[piece], last, grid.at(2, x)])
  }
}

test "a total's heading over more measures than a cell can span is repeated" {
  grid = with_measures(with_levels(1, 2), 1001, :across)
  pieces = grid.cells.filter(cell => cell.text == "all" and cell.scope == "col")
  expect pieces.map(cell => (cell.width, cell.height)) == [(1000, 2), (1, 2)]
  expect grid.at(2, 2001).names([pieces[0]]) and grid.at(2, 2002).names([pieces[1]])
}

test "names down the side don't count toward the limit on levels" {
  set_time_limit(120s)
  grid = with_measures(with_levels(1000, 1), 2, :down("Measure"))
  total = grid.at(3, 0)
  expect total.text == "all" and total.width == 1000 and total.height == 2
  expect grid.at(4, 1001).names([total, grid.at(4, 1000), grid.at(0, 1001)])
}

test "names across the top don't count toward the limit on levels" {
  set_time_limit(120s)
  grid = with_measures(with_levels(1, 1000), 2, :across)
  total = grid.at(0, 3)
  expect total.text == "all" and total.width == 2 and total.height == 1000
  expect grid.at(1001, 4).names([grid.at(1001, 0), total, grid.at(1000, 4)])
}

test "each piece of a long heading has its own named id, and its children's aren't numbered" {
  numbers = List.filled_by(2001, number => number)
  var sheet = Crosstab(numbers)
  sheet.add_columns(_ => "wide")
  sheet.add_columns(number => number / 12)
  sheet.add_columns(number => number % 12)
  grid = shown(sums_of_numbers(sheet), ids: :named)
  expect grid.ids()[..3] == ["t-col-wide", "t-col-wide:2", "t-col-wide:3"]
  expect grid.at(3, 1001).headers
    == ["t-row-total", "t-col-wide:2", "t-col-wide-83", "t-col-wide-83-4"]
  expect grid == shown(sums_of_numbers(sheet)).with_ids(grid.ids())
}

test "each piece of a total's heading has its own named id" {
  sheet = with_levels(1, 2)
  grid = with_measures(sheet, 1001, :across, :named)
  expect grid.at(3, 2001).headers == ["t-row-7", "t-col-all", "t-col-all-m999"]
  expect grid.at(3, 2002).headers == ["t-row-7", "t-col-all:2", "t-col-all-m1000"]
  expect grid == with_measures(sheet, 1001, :across).with_ids(grid.ids())
}

test "every piece of a total's heading is numbered before any of a key with its stem" {
  var sheet = Crosstab(just_seven)
  sheet.add_columns(_ => "all", total: :last("all"))
  expect with_measures(sheet, 1001, :across, :named).ids()[..4]
    == ["t-col-all:3", "t-col-all:4", "t-col-all", "t-col-all:2"]
}
