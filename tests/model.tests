// Compares the markup, as a browser would read it, with a slow model that's written from the spec.

import crosstab { Base, Crosstab, Order, Table, Total }
import ./browser { Cell, Grid }
import ./helpers { Place, shown, total_at }

// There are few keys, so that records often share them.
type Digit = Int where 0 <= it <= 2

data LevelChoice {
  field: Digit,
  order: Order,
  total: Place,
  title: Title = :region,
  wording: Wording = :digits,
}

type LevelChoices = List<LevelChoice> where it.size <= 3
data Record { number: Int, keys: [Digit; 3] }

table Title    | text: Str    | is_heading: Bool {
  region       | "Region"     | true
  padded       | " City "     | true
  empty        | ""           | false
  spaces       | "  "         | false
  other_spaces | "\t\u{a0}\n" | false
  invisible    | "\u{200e} "  | false
}

// The labels of a level's three keys, in ascending order, and then of its total. `read_as` has what
// their headings should read.
table Wording | labels: [Str; 4]                     | read_as: [Str; 4] {
  digits      | ["0", "1", "2", "all"]               | ["0", "1", "2", "all"]
  missing     | ["", " ", "(blank)", ""]             | ["(blank)", "(blank)", "(blank)", "Total"]
  padded      | [" a ", "Total", "\u{a0}", "\t"]     | [" a ", "Total", "(blank)", "Total"]
  nuls        | ["\x00", "a", "a\x00", " \x00"]      | ["\u{fffd}", "a", "a\u{fffd}", " \u{fffd}"]
  alike       | ["A", "A a", "a", "a-2"]             | ["A", "A a", "a", "a-2"]
  invisible   | ["", "\u{ad}", "\u{ad}a", "\u{61c}"] | ["(blank)", "(blank)", "\u{ad}a", "Total"]
  like_total  | ["A", "A a", "a", "a"]               | ["A", "A a", "a", "a"]
}

// A measure is named by one of a wording's labels for keys.
data MeasureChoice { wording: Wording = :digits, name: Digit = 0, base: Base? = none }

type MeasureChoices = List<MeasureChoice> where it.size <= 5

// With no measures, it's a plain table. The names go down the side if they have a title.
data Measuring { measures: MeasureChoices = [], title: Title? = none }

// A total has no key. A name's key is its measure's position.
data Heading { key: Int?, label: Text, text: Text }

fn heading_of(choice: LevelChoice, key: Int?) -> Heading {
  at = key else 3
  Heading { key, label: choice.wording.labels[at], text: choice.wording.read_as[at] }
}

// A row or a column, with the numbers of its records and of its parent's, and the position of its
// measure if it has one.
data Leaf { path: List<Heading>, numbers: List<Int>, parent: List<Int>, measure: Int? = none }

// `parent` has the numbers of the records from before the path's last key narrowed them.
fn leaves(
  all: [Record],
  records: [Record],
  side: [LevelChoice],
  path: [Heading],
  parent: [Int],
) -> List<Leaf> {
  if records.is_empty() { return [] }
  numbers = records.map(record => record.number)
  choice = side.first() else return [Leaf { path, numbers, parent }]
  keys: List<Int> = match choice.order {
    :ascending => [0, 1, 2]
    :descending => [2, 1, 0]
    :as_found => Set.of(all.map(record => Int(record.keys[choice.field]))).keys()
  }

  children = keys.flat_map(key => {
    leaves(
      all,
      records.filter(record => record.keys[choice.field] == key),
      side[1..],
      path + [heading_of(choice, key)],
      numbers,
    )
  })

  total = Leaf { path: path + [heading_of(choice, none)], numbers, parent }
  match choice.total {
    :omitted => children
    :first => [total] + children
    :last => children + [total]
  }
}

// Each leaf becomes one for each measure on its side. A side with no levels and no measures has one
// heading.
fn leaves_of_side(records: [Record], side: [LevelChoice], measures: [MeasureChoice]) -> List<Leaf> {
  numbers = records.map(record => record.number)
  if measures.is_empty() {
    only = Heading { key: 0, label: "Total", text: "Total" }
    return leaves(records, records, side, if side.is_empty() { [only] } else { [] }, numbers)
  }

  leaves(records, records, side, [], numbers).flat_map(leaf => {
    List.filled_by(measures.size, at => {
      Leaf { ..leaf, path: leaf.path + [name_of(measures[at], at)], measure: at }
    })
  })
}

fn name_of(measure: MeasureChoice, at: Int) -> Heading {
  Heading {
    key: at,
    label: measure.wording.labels[measure.name],
    text: measure.wording.read_as[measure.name],
  }
}

fn figure_of(row: Leaf, column: Leaf, all: [Record], measures: [MeasureChoice]) -> Text? {
  numbers = row.numbers.filter(number => column.numbers.has(number))
  if numbers.is_empty() { return none }
  at = row.measure else column.measure else return "{numbers}"
  base = measures[at].base else return "{at}: {numbers}"
  whole: List<Int> = match base {
    :row => row.numbers
    :column => column.numbers
    :all => all.map(record => record.number)
    :parent_row => column.numbers.filter(number => row.parent.has(number))
    :parent_column => row.numbers.filter(number => column.parent.has(number))
  }

  "{at}: {numbers} of {whole}"
}

// What a table should have. `figures[row][column]` is none where there are no records.
data Model {
  titles: List<Title>,
  rows: List<Leaf>,
  columns: List<Leaf>,
  figures: List<List<Text?>>,
}

fn model_of(
  records: [Record],
  down: [LevelChoice],
  across: [LevelChoice],
  measuring: Measuring,
) -> Model {
  measures = measuring.measures
  rows = leaves_of_side(records, down, if measuring.title is none { [] } else { measures })
  columns = leaves_of_side(records, across, if measuring.title is none { measures } else { [] })
  figures = rows.map(row => columns.map(column => figure_of(row, column, records, measures)))

  var titles = down.map(choice => choice.title)
  if measuring.title is some(title) and not measures.is_empty() { titles.push(title) }
  if titles.is_empty() { titles.push(:empty) }
  Model { titles, rows, columns, figures }
}

fn total_of(choice: LevelChoice) -> Total { total_at(choice.total, choice.wording.labels[3]) }

fn key_of(choice: LevelChoice, record: Record) -> Text {
  choice.wording.labels[record.keys[choice.field]]
}

// Each figure lists the records that it was combined from, after its measure's position. So does
// each base.
fn tabulated(
  records: [Record],
  down: [LevelChoice],
  across: [LevelChoice],
  measuring: Measuring,
) -> Table<Text> {
  var sheet = Crosstab(records)
  for choice in down {
    sheet.add_rows(
      choice.title.text,
      record => key_of(choice, record),
      total_of(choice),
      choice.order,
    )
  }

  for choice in across {
    sheet.add_columns(record => key_of(choice, record), total_of(choice), choice.order)
  }

  if measuring.measures.is_empty() {
    return sheet.tabulate(record => record.number, numbers => "{numbers}")
  }

  var measures = sheet.measures()
  for at, measure in measuring.measures {
    name = name_of(measure, at).label
    if measure.base is some(base) {
      measures.add_with_base(
        name,
        record => record.number,
        numbers => "{numbers}",
        base,
        (figure, whole) => "{at}: {figure} of {whole}",
      )
    } else {
      measures.add(
        name,
        record => record.number,
        numbers => "{numbers}",
        figure => "{at}: {figure}",
      )
    }
  }

  measures.tabulate(if measuring.title is some(title) { :down(title.text) } else { :across })
}

// The heading cells beside each row and above each column, from the outermost inward.
data Margins { beside: List<List<Cell>>, above: List<List<Cell>> }

fn margins_of(model: Model, grid: Grid) -> Margins {
  top = grid.head_height
  left = model.titles.size
  Margins {
    beside: List.filled_by(
      model.rows.size,
      y => distinct(List.filled_by(left, x => grid.at(top + y, x))),
    ),
    above: List.filled_by(
      model.columns.size,
      x => distinct(List.filled_by(top, y => grid.at(y, left + x))),
    ),
  }
}

fn distinct(cells: [Cell]) -> List<Cell> {
  var kept = copy cells
  kept.dedup()
  kept
}

fn check_lists(model: Model, texts: Table<Text>) {
  expect texts.figures == model.figures
  expect texts.rows == model.rows.map(row => row.path.map(heading => heading.label))
  expect texts.columns == model.columns.map(column => column.path.map(heading => heading.label))
}

fn check_size(model: Model, grid: Grid) {
  expect grid.places.size == grid.head_height + model.rows.size
  expect grid.width() == model.titles.size + model.columns.size
}

// Neighbors have the same heading cell exactly as far in as they have the same keys.
fn check_headings(lines: [Leaf], headings: [List<Cell>]) {
  for at, line in lines {
    expect headings[at].map(cell => cell.text) == line.path.map(heading => heading.text)
    expect headings[at].all(cell => cell.is_heading)
    for level, cell in headings[at] {
      expect cell.is_total == line.path[..=level].any(heading => heading.key is none)
    }

    // A name has just the last place, so a total's heading has all the rest.
    last = headings[at][line.path.size - 1]
    expect line.measure is none or (last.width == 1 and last.height == 1)
    if at == 0 { continue }
    for level in 0..min(line.path.size, lines[at - 1].path.size) {
      is_merged = headings[at][level] == headings[at - 1][level]
      expect is_merged == (line.path[..=level] == lines[at - 1].path[..=level])
    }
  }
}

// Each level of rows has a corner cell, which is a heading unless its title is blank.
fn check_corner(model: Model, grid: Grid) {
  for x, title in model.titles {
    cell = grid.at(0, x)
    expect cell.height == grid.head_height and cell.width == 1
    expect cell.is_heading == title.is_heading and not cell.is_total and cell.headers.is_empty()
    expect cell.text == if title.is_heading { title.text } else { "" }
    expect if title.is_heading { cell.scope == "col" } else { cell.scope is none }
  }
}

// A heading names those that it's nested in, and a row heading then names its level's title.
fn check_nesting(grid: Grid, margins: Margins) {
  for headings in margins.beside {
    for level, heading in headings {
      corner = grid.at(0, heading.column)
      title: List<Cell> = if corner.is_heading { [corner] } else { [] }
      expect heading.scope == "row" and heading.names(headings[..level] + title)
    }
  }

  for headings in margins.above {
    for level, heading in headings {
      expect heading.scope == "col" and heading.names(headings[..level])
    }
  }
}

fn check_figures(model: Model, grid: Grid, margins: Margins) {
  for y, row in model.rows {
    for x, column in model.columns {
      cell = grid.at(grid.head_height + y, model.titles.size + x)
      expect cell.text == (model.figures[y][x] else "")
      expect not cell.is_heading and cell.width == 1 and cell.height == 1
      expect cell.is_total == (row.path + column.path).any(heading => heading.key is none)
      expect cell.names(margins.beside[y] + margins.above[x])
    }
  }
}

fn spelled(label: Str) -> Text {
  var text = ""
  for char in label.chars {
    text.add(match char {
      'A'..='Z' => "{char.lower_ascii()}"
      ' ' => "-"
      else => "{char}".percent_encode()
    })
  }

  text
}

// The stem of each heading, by the row and the column where it begins.
type Stems = Map<(Int, Int), Text>

fn add_stems(edit stems: Stems, side: Str, lines: [Leaf], headings: [List<Cell>]) {
  for at, line in lines {
    var stem = "t-{side}"
    for level, cell in headings[at] {
      stem.add("-{spelled(line.path[level].label)}")
      stems[(cell.row, cell.column)] = stem
    }
  }
}

// The named ids, in the markup's order. Of those with one stem, the totals are numbered first.
fn named_ids(grid: Grid, stems: Stems) -> List<Text> {
  headings = grid.cells.filter(cell => cell.is_heading)
  all = headings.map(cell => (stems[(cell.row, cell.column)], cell.is_total))
  List.filled_by(all.size, at => {
    (stem, is_total) = all[at]
    totals_ahead = if is_total { 0 } else { all.count(other => other == (stem, true)) }
    ahead = totals_ahead + all[..at].count(other => other == all[at])
    if ahead == 0 { stem } else { "{stem}:{ahead + 1}" }
  })
}

// With named ids, nothing else is different.
fn check_named_ids(model: Model, grid: Grid, margins: Margins, named: Grid) {
  var stems: Stems = Map()
  for x, title in model.titles { stems[(0, x)] = "t-title-{spelled(title.text)}" }
  add_stems(edit stems, "row", model.rows, margins.beside)
  add_stems(edit stems, "col", model.columns, margins.above)
  expect named == grid.with_ids(named_ids(grid, stems))
}

fn check_table(
  keys: [[Digit; 3]],
  down: [LevelChoice],
  across: [LevelChoice],
  measuring: Measuring = Measuring {},
) {
  records = List.filled_by(keys.size, number => Record { number, keys: keys[number] })
  model = model_of(records, down, across, measuring)
  texts = tabulated(records, down, across, measuring)
  check_lists(model, texts)

  grid = shown(texts)
  check_size(model, grid)
  check_corner(model, grid)

  margins = margins_of(model, grid)
  check_headings(model.rows, margins.beside)
  check_headings(model.columns, margins.above)
  check_nesting(grid, margins)
  check_figures(model, grid, margins)
  check_named_ids(model, grid, margins, shown(texts, ids: :named))
}

test "any table agrees with the model" (
  keys: List<[Digit; 3]>,
  down: LevelChoices,
  across: LevelChoices,
) {
  check_table(keys, down, across)
}

test "a deep table agrees with the model, wherever its totals are" {
  keys: List<[Digit; 3]> = [[2, 0, 1], [0, 0, 1], [0, 0, 0], [0, 1, 1], [2, 1, 2], [0, 0, 1]]
  side: List<LevelChoice> = [
    LevelChoice { field: 0, order: :ascending, total: each(Place.all) },
    LevelChoice { field: 1, order: :descending, total: each(Place.all) },
    LevelChoice { field: 2, order: :as_found, total: each(Place.all) },
  ]

  check_table(keys, side, side.reversed())
}

test "a title is a heading, and its level's headings name it, unless it's blank" {
  side: List<LevelChoice> = [
    LevelChoice { field: 0, order: :ascending, total: :last, title: each(Title.all) },
    LevelChoice { field: 1, order: :ascending, total: :first, title: each(Title.all) },
  ]

  check_table([[0, 0, 0], [0, 1, 0], [1, 1, 0]], side, side)
}

test "blank labels and NULs agree with the model, on outer and inner levels of both sides" {
  side: List<LevelChoice> = [
    LevelChoice { field: 0, order: :ascending, total: :last, wording: each(Wording.all) },
    LevelChoice { field: 1, order: :descending, total: :first, wording: each(Wording.all) },
  ]

  check_table([[0, 0, 0], [0, 1, 0], [1, 1, 0], [1, 2, 0], [2, 0, 0]], side, side)
}

test "any table of measures agrees with the model" (
  keys: List<[Digit; 3]>,
  down: LevelChoices,
  across: LevelChoices,
  measuring: Measuring,
) {
  check_table(keys, down, across, measuring)
}

test "measures agree with the model on either side, however many levels it has" {
  side: List<LevelChoice> = [
    LevelChoice { field: 0, order: :ascending, total: each(Place.all), wording: :missing },
    LevelChoice { field: 1, order: :descending, total: each(Place.all) },
  ]

  measuring = Measuring {
    measures: [
      MeasureChoice { wording: :missing },
      MeasureChoice { wording: :nuls },
      MeasureChoice { wording: :nuls },
    ],
    title: each(none, some(Title.region), some(Title.spaces)),
  }

  depth = each(0..=2)
  check_table([[0, 0, 0], [0, 1, 0], [1, 1, 0]], side[..depth], side[..depth], measuring)
}

test "every base agrees with the model, whichever totals are shown and wherever the names are" {
  keys: List<[Digit; 3]> = [[2, 0, 1], [0, 0, 1], [0, 0, 0], [0, 1, 1], [2, 1, 2], [0, 0, 1]]
  side: List<LevelChoice> = [
    LevelChoice { field: 0, order: :ascending, total: each(Place.omitted, Place.last) },
    LevelChoice { field: 1, order: :descending, total: each(Place.omitted, Place.first) },
    LevelChoice { field: 2, order: :as_found, total: each(Place.omitted, Place.last) },
  ]

  bases: List<Base> = [:row, :column, :all, :parent_row, :parent_column]
  measuring = Measuring {
    measures: bases.map(base => MeasureChoice { base }),
    title: each(none, some(Title.region)),
  }

  check_table(keys, side[..each(0, 3)], side.reversed()[..each(0, 2)], measuring)
}

test "any label is spelled in a named id as the model spells it" (prefix: Text, label: Text) {
  records = [1]
  var sheet = Crosstab(records)
  sheet.add_rows("", _ => label)
  counts = sheet.tabulate(_ => 1, ones => ones.size)
  grid = shown(counts, prefix, :named)
  expect grid.at(1, 0).id == "{prefix.percent_encode()}-row-{spelled(label)}"
}
