// North has two cities and a subtotal. 2025 has two quarters. Each side ends with a grand total.
fn sample() -> Layout {
  Layout(
    Headings([[0, 0], [0, 1], [0], []], 2, max_rowspan),
    Headings([[0, 0], [0, 1], []], 2, max_colspan),
  )
}

fn sizes_in(row: Size) -> Text {
  sample().cells_in(row).map(cell => "{cell.rows.size()}x{cell.columns.size()}").join(" ")
}

test sizes_in {
  0 => "2x1 2x1 1x2 2x1"
  1 => "1x1 1x1"
  2 => "3x1 1x1 1x1 1x1 1x1"
  3 => "1x1 1x1 1x1 1x1"
  4 => "1x1 1x1 1x1 1x1"
  5 => "1x2 1x1 1x1 1x1"
}
