// Reads a table's markup back, and places its cells as the HTML standard says a browser does. It
// fails the test if cells overlap, leave a gap or reach out of their row group, if an id is
// repeated or missing, if there's a NUL or a blank heading, or if there's an element or a text
// where a table can't have one.

import html

pub data Cell {
  is_heading: Bool,
  is_total: Bool,
  id: Text?,
  scope: Text?,
  headers: List<Text>,
  text: Text,
  row: Int,
  column: Int,
  height: Int,
  width: Int,
}

// Whether the cell names just these headings, in this order.
pub fn Cell.names(self, headings: [Cell]) -> Bool {
  @headers.map(id => some(id)) == headings.map(heading => heading.id)
}

// `places[row][column]` is the position in `cells` of the one that covers that place.
pub data Grid { caption: Text?, cells: List<Cell>, places: List<List<Int>>, head_height: Int }

pub fn Grid.at(self, row: Int, column: Int) -> read Cell { @cells[@places[row][column]] }

pub fn Grid.width(self) -> Int { @places[0].size }

// The first cell in the markup that has this text.
pub fn Grid.cell_with(self, text: Str) -> read Cell {
  @cells.first_where(cell => cell.text == text) else panic("no cell has that text")
}

// All the ids, in the markup's order.
pub fn Grid.ids(self) -> List<Text> { @cells.filter_map(cell => cell.id) }

// The same table, with these ids in place of its own, wherever they're used.
pub fn Grid.with_ids(self, ids: [Text]) -> Grid {
  var renamed = Map<Text, Text>()
  for at, id in @ids() { renamed[id] = ids[at] }
  cells = @cells.map(cell => {
    Cell {
      ..cell,
      id: cell.id.map(id => renamed[id]),
      headers: cell.headers.map(id => renamed[id]),
    }
  })

  Grid { ..self, cells }
}

// The text at each place, a row at a time, with bars between. A merged cell's is repeated.
pub fn Grid.picture(self) -> List<Text> {
  @places.map(row => row.map(at => @cells[at].text).join("|"))
}

// The first and last of each range of Unicode's default ignorable code points.
pub const ignorable_ranges: List<(Int, Int)> = [
  (0xad, 0xad),
  (0x34f, 0x34f),
  (0x61c, 0x61c),
  (0x115f, 0x1160),
  (0x17b4, 0x17b5),
  (0x180b, 0x180f),
  (0x200b, 0x200f),
  (0x202a, 0x202e),
  (0x2060, 0x206f),
  (0x3164, 0x3164),
  (0xfe00, 0xfe0f),
  (0xfeff, 0xfeff),
  (0xffa0, 0xffa0),
  (0xfff0, 0xfff8),
  (0x1bca0, 0x1bca3),
  (0x1d173, 0x1d17a),
  (0xe0000, 0xe0fff),
]

pub fn is_invisible(text: Str) -> Bool {
  text.chars.all(char => {
    "{char}".is_blank() or ignorable_ranges.any(((first, last)) => first <= Int(char) <= last)
  })
}

// A browser would move anything else out of the table, or drop it.
table can_contain(parent: Str, child: Str) -> Bool {
  "body"             | "table"                         => true
  "table"            | "caption" or "thead" or "tbody" => true
  "thead" or "tbody" | "tr"                            => true
  "tr"               | "th" or "td"                    => true
  _                  | _                               => false
}

// Checks that the markup is one table with its parts in order, and returns its caption.
fn read_outline(source: Str) -> Text? {
  var open: List<Text> = ["body"], parts = List<Text>(), caption = ""
  for token in html.tokens(source) {
    parent = open[open.size - 1]
    match token {
      :start(tag) => {
        expect can_contain(parent, tag.name)
        if parent is "body" | "table" { parts.push(tag.name) }
        open.push(tag.name)
      }
      :end(name) => expect open.pop() == name
      :text(text) if parent == "caption" => caption.add(text)
      :text(text) => expect parent is "th" | "td" or text.trim().is_empty()
      :comment(_) => panic("the table has a comment")
    }
  }

  expect open == ["body"]
  if parts == ["table", "thead", "tbody"] { return none }
  expect parts == ["table", "caption", "thead", "tbody"]
  caption
}

pub fn read_table(source: Str) -> Grid {
  expect not source.bytes.has(0)
  caption = read_outline(source)
  var cells = List<Cell>(), covered = Map<(Int, Int), Int>()
  var row = 0, column = 0, head_height = 0, is_in_cell = false
  for token in html.tokens(source) {
    match token {
      :start(tag) if tag.name == "th" or tag.name == "td" => {
        while covered.has((row, column)) { column += 1 }
        cell = cell_of(tag, row, column)
        for y in row..row + cell.height {
          for x in column..column + cell.width {
            expect not covered.has((y, x))
            covered[(y, x)] = cells.size
          }
        }

        cells.push(cell)
        is_in_cell = true
      }
      :text(text) if is_in_cell => cells[cells.size - 1].text.add(text)
      :end("th" | "td") => is_in_cell = false
      :end("tr") => {
        expect cells.last()?.row == row  // HTML wants a cell to begin in every row.
        row += 1
        column = 0
      }
      :end(name) if name == "thead" or name == "tbody" => {
        expect cells.all(cell => cell.row + cell.height <= row)
        if name == "thead" { head_height = row }
      }
      else => expect not is_in_cell
    }
  }

  width = cells.map(cell => cell.column + cell.width).max() else 0
  expect covered.size == row * width
  expect not cells.any(cell => cell.is_heading and is_invisible(cell.text))
  check_ids(cells)
  places = List.filled_by(row, y => List.filled_by(width, x => covered[(y, x)]))
  Grid { caption, cells, places, head_height }
}

// No two cells have the same id, and each id that a cell names is another's.
fn check_ids(cells: [Cell]) {
  ids = Set.of(cells.filter_map(cell => cell.id))
  expect ids.size == cells.count(cell => cell.id is not none)
  for cell in cells { expect cell.headers.all(id => ids.has(id) and id != cell.id) }
}

fn cell_of(tag: html.Tag, row: Int, column: Int) -> Cell {
  Cell {
    is_heading: tag.name == "th",
    is_total: tag.get("class") == "total",
    id: tag.get("id"),
    scope: tag.get("scope"),
    headers: (tag.get("headers") else "").words().map(id => Text(id)),
    text: "",
    row,
    column,
    height: min(span_of(tag, "rowspan"), 65_534),
    width: min(span_of(tag, "colspan"), 1000),
  }
}

fn span_of(tag: html.Tag, name: Str) -> Int {
  (tag.get(name) else "1").to_int() else panic("a span is a number")
}
