// Compares the markup, as a browser would read it, with a slow model that's written from the spec.

import crosstab { Crosstab, Order }
import ./browser { Cell, Grid, read_table }

// There are few keys, so that records often share them.
type Digit = Int where 0 <= it <= 2
type Place = omitted | first | last
data Choice { field: Digit, order: Order, total: Place, title: Title = :region }
type Side = List<Choice> where it.size <= 3
data Record { number: Int, keys: [Digit; 3] }

table Title    | text: Str    | is_heading: Bool {
  region       | "Region"     | true
  padded       | " City "     | true
  empty        | ""           | false
  spaces       | "  "         | false
  other_spaces | "\t\u{a0}\n" | false
}

// A row or a column, with the numbers of its records.
data Leaf { labels: List<Text>, numbers: List<Int> }

fn leaves(all: [Record], records: [Record], side: [Choice], labels: [Text]) -> List<Leaf> {
  if records.is_empty() { return [] }
  numbers = records.map(record => record.number)
  choice = side.first() else return [Leaf { labels, numbers }]
  keys: List<Int> = match choice.order {
    :ascending => [0, 1, 2]
    :descending => [2, 1, 0]
    :as_found => Set.of(all.map(record => Int(record.keys[choice.field]))).keys()
  }

  children = keys.flat_map(key => {
    leaves(
      all,
      records.filter(record => record.keys[choice.field] == key),
      side[1..],
      labels + ["{key}"],
    )
  })

  total = Leaf { labels: labels + ["all"], numbers }
  match choice.total {
    :omitted => children
    :first => [total] + children
    :last => children + [total]
  }
}

// A side with no levels has one heading.
fn model(records: [Record], side: [Choice]) -> List<Leaf> {
  leaves(records, records, side, if side.is_empty() { ["Total"] } else { [] })
}

fn total_of(choice: Choice) -> crosstab.Total {
  match choice.total {
    :omitted => :omitted
    :first => :first("all")
    :last => :last("all")
  }
}

// Each figure lists the records that it was combined from.
fn shown(records: [Record], down: [Choice], across: [Choice]) -> Grid {
  var sheet = Crosstab(records)
  for choice in down {
    sheet.add_rows(
      choice.title.text,
      record => record.keys[choice.field],
      total_of(choice),
      choice.order,
    )
  }

  for choice in across {
    sheet.add_columns(record => record.keys[choice.field], total_of(choice), choice.order)
  }

  figures = sheet.tabulate(record => record.number, numbers => "{numbers}")
  read_table(figures.html("t", text => text).text())
}

fn distinct(cells: [Cell]) -> List<Cell> {
  var kept = copy cells
  kept.dedup()
  kept
}

// Neighbors have the same heading cell exactly as far in as they have the same labels.
fn check_headings(lines: [Leaf], headings: [List<Cell>]) {
  for at, line in lines {
    expect headings[at].map(cell => cell.text) == line.labels
    expect headings[at].all(cell => cell.is_heading and cell.is_total == (cell.text == "all"))
    if at == 0 { continue }
    for level in 0..min(line.labels.size, lines[at - 1].labels.size) {
      is_merged = headings[at][level] == headings[at - 1][level]
      expect is_merged == (line.labels[..=level] == lines[at - 1].labels[..=level])
    }
  }
}

// Each level of rows has a corner cell, which is a heading unless its title is blank.
fn check_corner(grid: Grid, titles: [Title]) {
  for x, title in titles {
    cell = grid.at(0, x)
    expect cell.height == grid.head_height and cell.width == 1
    expect cell.is_heading == title.is_heading and not cell.is_total and cell.headers.is_empty()
    expect cell.text == if title.is_heading { title.text } else { "" }
    expect if title.is_heading { cell.scope == "col" } else { cell.scope is none }
  }
}

// A heading names those that it's nested in, and a row heading then names its level's title.
fn check_nesting(grid: Grid, beside: [List<Cell>], above: [List<Cell>]) {
  for headings in beside {
    for level, heading in headings {
      title: List<Cell> = if grid.at(0, level).is_heading { [grid.at(0, level)] } else { [] }
      expect heading.scope == "row" and heading.names(headings[..level] + title)
    }
  }

  for headings in above {
    for level, heading in headings {
      expect heading.scope == "col" and heading.names(headings[..level])
    }
  }
}

fn check_table(keys: [[Digit; 3]], down: [Choice], across: [Choice]) {
  records = List.filled_by(keys.size, number => Record { number, keys: keys[number] })
  rows = model(records, down)
  columns = model(records, across)
  grid = shown(records, down, across)
  top = grid.head_height
  left = max(down.size, 1)
  expect grid.places.size == top + rows.size and grid.width() == left + columns.size

  beside = List.filled_by(rows.size, y => distinct(List.filled_by(left, x => grid.at(top + y, x))))
  above =
    List.filled_by(columns.size, x => distinct(List.filled_by(top, y => grid.at(y, left + x))))
  check_headings(rows, beside)
  check_headings(columns, above)
  check_corner(grid, if down.is_empty() { [Title.empty] } else { down.map(choice => choice.title) })
  check_nesting(grid, beside, above)

  for y, row in rows {
    for x, column in columns {
      cell = grid.at(top + y, left + x)
      numbers = row.numbers.filter(number => column.numbers.has(number))
      expect cell.text == if numbers.is_empty() { "" } else { "{numbers}" }
      expect not cell.is_heading and cell.width == 1 and cell.height == 1
      expect cell.is_total == (row.labels + column.labels).has("all")
      expect cell.names(beside[y] + above[x])
    }
  }
}

test "any table agrees with the model" (keys: List<[Digit; 3]>, down: Side, across: Side) {
  check_table(keys, down, across)
}

test "a deep table agrees with the model, wherever its totals are" {
  keys: List<[Digit; 3]> = [[2, 0, 1], [0, 0, 1], [0, 0, 0], [0, 1, 1], [2, 1, 2], [0, 0, 1]]
  side: List<Choice> = [
    Choice { field: 0, order: :ascending, total: each(Place.all) },
    Choice { field: 1, order: :descending, total: each(Place.all) },
    Choice { field: 2, order: :as_found, total: each(Place.all) },
  ]

  check_table(keys, side, side.reversed())
}

test "a title is a heading, and its level's headings name it, unless it's blank" {
  side: List<Choice> = [
    Choice { field: 0, order: :ascending, total: :last, title: each(Title.all) },
    Choice { field: 1, order: :ascending, total: :first, title: each(Title.all) },
  ]

  check_table([[0, 0, 0], [0, 1, 0], [1, 1, 0]], side, side)
}
