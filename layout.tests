// North has two cities and a subtotal. 2025 has two quarters. Each side ends with a grand total.
fn sample() -> Layout {
  Layout(
    Headings([[0, 0], [0, 1], [0], []], 2, max_rowspan),
    Headings([[0, 0], [0, 1], []], 2, max_colspan),
  )
}

fn sizes_in(row: Size) -> Text {
  sample().cells_in(row).map(cell => "{cell.rows.size()}x{cell.columns.size()}").join(" ")
}

test sizes_in {
  0 => "2x1 2x1 1x2 2x1"
  1 => "1x1 1x1"
  2 => "3x1 1x1 1x1 1x1 1x1"
  3 => "1x1 1x1 1x1 1x1"
  4 => "1x1 1x1 1x1 1x1"
  5 => "1x2 1x1 1x1 1x1"
}

// Each heading is given as the row and the column where it begins.
fn headings_at(row: Size, column: Size) -> Text {
  layout = sample()
  headings = layout.headings_of(layout.cell_at(row, column))
  headings.map(heading => "{heading.rows.start},{heading.columns.start}").join(" ")
}

test headings_at {
  3, 3 => "2,0 3,1 0,2 1,3"  // a figure
  4, 2 => "2,0 4,1 0,2 1,2"  // a subtotal
  5, 4 => "5,0 0,4"          // the grand total
  3, 1 => "2,0"              // a city
  1, 3 => "0,2"              // a quarter
  5, 1 => ""                 // the heading of the grand total
  0, 1 => ""                 // a title
}

test "the last level holds names, which count as a total's if they're under one" {
  paths: List<List<Int>> = [[0], [0], [], []]
  layout = Layout(Headings([[0]], 1, max_rowspan), Headings(paths, 1, max_colspan, has_names: true))
  names = layout.cells_in(1)
  expect names.map(cell => layout.role_of(cell))
    == [:column_name(0), :column_name(1), :column_name(2), :column_name(3)]
  expect names.map(cell => layout.is_total(cell)) == [false, false, true, true]
}

test "the lone Total is a heading, and neither a measure's name nor a total" {
  layout = Layout(Headings([[]], 0, max_rowspan), Headings([[]], 0, max_colspan))
  cells = layout.cells_in(0) + layout.cells_in(1)
  expect cells.map(cell => layout.role_of(cell))
    == [:title(0), :column_heading(0, 0), :row_heading(0, 0), :figure(0, 0)]
  expect not cells.any(cell => layout.is_total(cell))
}
