// Says what's in each cell of a layout. The ids and the markup both go by this, so they agree on
// which cells are headings.

import ./layout { Cell, Layout }
import ./readable { heading_text, is_blank }

// A layout, and the text to fill it with. `rows` and `columns` have the labels of each one's
// headings, with a measure's name last.
pub data Contents {
  layout: read Layout,
  titles: [Text],
  rows: [List<Text>],
  columns: [List<Text>],
  figures: [List<Text?>],
}

// A figure has its row and its column in `Contents.figures`.
pub type CellContent = heading(HeadingCell) | plain_corner | figure(Size, Size)

pub type HeadingKind = title | row | column

// `labels` has those of the headings that it's nested in, and then its own. A measure's name under
// a total is styled like the total, but doesn't stand for it.
pub data HeadingCell {
  cell: Cell,
  kind: HeadingKind,
  labels: [Text],
  stands_for_total: Bool = false,
}

pub fn HeadingCell.text(self) -> Text { heading_text(@labels[@labels.size - 1], @stands_for_total) }

pub fn Contents.at(self, cell: Cell) -> CellContent {
  heading = match @layout.role_of(cell) {
    :figure(row, column) => return :figure(row, column)
    // A screen reader shouldn't announce a blank title as a heading.
    :title(level) if is_blank(@titles[level]) => return :plain_corner
    :title(level) => HeadingCell { cell, kind: :title, labels: @titles[level..=level] }
    :row_heading(line, level) => HeadingCell {
      cell,
      kind: :row,
      labels: @rows[line][..=level],
      stands_for_total: @layout.is_total(cell),
    }
    :column_heading(line, level) => HeadingCell {
      cell,
      kind: :column,
      labels: @columns[line][..=level],
      stands_for_total: @layout.is_total(cell),
    }
    :row_name(line) => HeadingCell { cell, kind: :row, labels: @rows[line] }
    :column_name(line) => HeadingCell { cell, kind: :column, labels: @columns[line] }
  }

  :heading(heading)
}

// Returns the title above a row heading, if its level has one.
pub fn Contents.title_of(self, heading: HeadingCell) -> Cell? {
  if heading.kind is not :row { return none }
  corner = @layout.cell_at(0, heading.cell.columns.start)
  if @at(corner) is :heading(_) { corner } else { none }
}
