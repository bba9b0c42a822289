// Compares the markup, as a browser would read it, with a slow model that's written from the spec.

import crosstab { Crosstab, Order, Table }
import ./browser { Cell, Grid, read_table }

// There are few keys, so that records often share them.
type Digit = Int where 0 <= it <= 2
type Place = omitted | first | last

data Choice {
  field: Digit,
  order: Order,
  total: Place,
  title: Title = :region,
  wording: Wording = :digits,
}

type Side = List<Choice> where it.size <= 3
data Record { number: Int, keys: [Digit; 3] }

table Title    | text: Str    | is_heading: Bool {
  region       | "Region"     | true
  padded       | " City "     | true
  empty        | ""           | false
  spaces       | "  "         | false
  other_spaces | "\t\u{a0}\n" | false
}

// The labels of a level's three keys, in ascending order, and then of its total. `read_as` has what
// their headings should read.
table Wording | labels: [Str; 4]                 | read_as: [Str; 4] {
  digits      | ["0", "1", "2", "all"]           | ["0", "1", "2", "all"]
  missing     | ["", " ", "(blank)", ""]         | ["(blank)", "(blank)", "(blank)", "Total"]
  padded      | [" a ", "Total", "\u{a0}", "\t"] | [" a ", "Total", "(blank)", "Total"]
  nuls        | ["\x00", "a", "a\x00", " \x00"]  | ["\u{fffd}", "a", "a\u{fffd}", " \u{fffd}"]
}

// A total has no key.
data Heading { key: Int?, label: Text, text: Text }

fn heading_of(choice: Choice, key: Int?) -> Heading {
  at = key else 3
  Heading { key, label: choice.wording.labels[at], text: choice.wording.read_as[at] }
}

// A row or a column, with the numbers of its records.
data Leaf { path: List<Heading>, numbers: List<Int> }

fn leaves(all: [Record], records: [Record], side: [Choice], path: [Heading]) -> List<Leaf> {
  if records.is_empty() { return [] }
  numbers = records.map(record => record.number)
  choice = side.first() else return [Leaf { path, numbers }]
  keys: List<Int> = match choice.order {
    :ascending => [0, 1, 2]
    :descending => [2, 1, 0]
    :as_found => Set.of(all.map(record => Int(record.keys[choice.field]))).keys()
  }

  children = keys.flat_map(key => {
    leaves(
      all,
      records.filter(record => record.keys[choice.field] == key),
      side[1..],
      path + [heading_of(choice, key)],
    )
  })

  total = Leaf { path: path + [heading_of(choice, none)], numbers }
  match choice.total {
    :omitted => children
    :first => [total] + children
    :last => children + [total]
  }
}

// A side with no levels has one heading.
fn model(records: [Record], side: [Choice]) -> List<Leaf> {
  only = Heading { key: 0, label: "Total", text: "Total" }
  leaves(records, records, side, if side.is_empty() { [only] } else { [] })
}

fn total_of(choice: Choice) -> crosstab.Total {
  match choice.total {
    :omitted => :omitted
    :first => :first(choice.wording.labels[3])
    :last => :last(choice.wording.labels[3])
  }
}

fn key_of(choice: Choice, record: Record) -> Text {
  choice.wording.labels[record.keys[choice.field]]
}

// Each figure lists the records that it was combined from.
fn tabulated(records: [Record], down: [Choice], across: [Choice]) -> Table<Text> {
  var sheet = Crosstab(records)
  for choice in down {
    sheet.add_rows(
      choice.title.text,
      record => key_of(choice, record),
      total_of(choice),
      choice.order,
    )
  }

  for choice in across {
    sheet.add_columns(record => key_of(choice, record), total_of(choice), choice.order)
  }

  sheet.tabulate(record => record.number, numbers => "{numbers}")
}

fn distinct(cells: [Cell]) -> List<Cell> {
  var kept = copy cells
  kept.dedup()
  kept
}

// Neighbors have the same heading cell exactly as far in as they have the same keys.
fn check_headings(lines: [Leaf], headings: [List<Cell>]) {
  for at, line in lines {
    expect headings[at].map(cell => cell.text) == line.path.map(heading => heading.text)
    expect headings[at].map(cell => cell.is_total) == line.path.map(heading => heading.key is none)
    expect headings[at].all(cell => cell.is_heading)
    if at == 0 { continue }
    for level in 0..min(line.path.size, lines[at - 1].path.size) {
      is_merged = headings[at][level] == headings[at - 1][level]
      expect is_merged == (line.path[..=level] == lines[at - 1].path[..=level])
    }
  }
}

// Each level of rows has a corner cell, which is a heading unless its title is blank.
fn check_corner(grid: Grid, titles: [Title]) {
  for x, title in titles {
    cell = grid.at(0, x)
    expect cell.height == grid.head_height and cell.width == 1
    expect cell.is_heading == title.is_heading and not cell.is_total and cell.headers.is_empty()
    expect cell.text == if title.is_heading { title.text } else { "" }
    expect if title.is_heading { cell.scope == "col" } else { cell.scope is none }
  }
}

// A heading names those that it's nested in, and a row heading then names its level's title.
fn check_nesting(grid: Grid, beside: [List<Cell>], above: [List<Cell>]) {
  for headings in beside {
    for level, heading in headings {
      title: List<Cell> = if grid.at(0, level).is_heading { [grid.at(0, level)] } else { [] }
      expect heading.scope == "row" and heading.names(headings[..level] + title)
    }
  }

  for headings in above {
    for level, heading in headings {
      expect heading.scope == "col" and heading.names(headings[..level])
    }
  }
}

fn check_table(keys: [[Digit; 3]], down: [Choice], across: [Choice]) {
  records = List.filled_by(keys.size, number => Record { number, keys: keys[number] })
  rows = model(records, down)
  columns = model(records, across)
  figures = tabulated(records, down, across)
  expect figures.rows == rows.map(row => row.path.map(heading => heading.label))
  expect figures.columns == columns.map(column => column.path.map(heading => heading.label))

  grid = read_table(figures.html("t", text => text).text())
  top = grid.head_height
  left = max(down.size, 1)
  expect grid.places.size == top + rows.size and grid.width() == left + columns.size

  beside = List.filled_by(rows.size, y => distinct(List.filled_by(left, x => grid.at(top + y, x))))
  above =
    List.filled_by(columns.size, x => distinct(List.filled_by(top, y => grid.at(y, left + x))))
  check_headings(rows, beside)
  check_headings(columns, above)
  check_corner(grid, if down.is_empty() { [Title.empty] } else { down.map(choice => choice.title) })
  check_nesting(grid, beside, above)

  for y, row in rows {
    for x, column in columns {
      cell = grid.at(top + y, left + x)
      numbers = row.numbers.filter(number => column.numbers.has(number))
      expect cell.text == if numbers.is_empty() { "" } else { "{numbers}" }
      expect not cell.is_heading and cell.width == 1 and cell.height == 1
      expect cell.is_total == (row.path + column.path).any(heading => heading.key is none)
      expect cell.names(beside[y] + above[x])
    }
  }
}

test "any table agrees with the model" (keys: List<[Digit; 3]>, down: Side, across: Side) {
  check_table(keys, down, across)
}

test "a deep table agrees with the model, wherever its totals are" {
  keys: List<[Digit; 3]> = [[2, 0, 1], [0, 0, 1], [0, 0, 0], [0, 1, 1], [2, 1, 2], [0, 0, 1]]
  side: List<Choice> = [
    Choice { field: 0, order: :ascending, total: each(Place.all) },
    Choice { field: 1, order: :descending, total: each(Place.all) },
    Choice { field: 2, order: :as_found, total: each(Place.all) },
  ]

  check_table(keys, side, side.reversed())
}

test "a title is a heading, and its level's headings name it, unless it's blank" {
  side: List<Choice> = [
    Choice { field: 0, order: :ascending, total: :last, title: each(Title.all) },
    Choice { field: 1, order: :ascending, total: :first, title: each(Title.all) },
  ]

  check_table([[0, 0, 0], [0, 1, 0], [1, 1, 0]], side, side)
}

test "blank labels and NULs agree with the model, on outer and inner levels of both sides" {
  side: List<Choice> = [
    Choice { field: 0, order: :ascending, total: :last, wording: each(Wording.all) },
    Choice { field: 1, order: :descending, total: :first, wording: each(Wording.all) },
  ]

  check_table([[0, 0, 0], [0, 1, 0], [1, 1, 0], [1, 2, 0], [2, 0, 0]], side, side)
}
