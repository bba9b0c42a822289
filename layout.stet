// Places the cells on the table's grid, and finds the headings of each.
//
//     titles        | column headings
//     --------------+----------------
//     row headings  | figures

import ./headings { Headings, Span }

// The HTML standard has browsers cut longer spans down to these, which would shift other cells.
pub const max_colspan = 1000
pub const max_rowspan = 65_534

// The part of the grid that a cell covers.
pub data Cell { rows: Span, columns: Span }

pub spec fn Cell.covers(self, row: Int, column: Int) -> Bool {
  @rows.has(row) and @columns.has(column)
}

// What a cell is for. The heading of a key, of a total or of the lone "Total" has its first line
// and its level, a measure's name has its line, and a figure has its two lines.
pub type Role =
  | title(Size)
  | row_heading(Size, Size)
  | column_heading(Size, Size)
  | row_name(Size)
  | column_name(Size)
  | figure(Size, Size)

pub type Layout { pub readonly down: Headings, pub readonly across: Headings }
  claim fit_html(@down, @across)

pub fn Layout.new(take down: Headings, take across: Headings) -> Layout {
  proved require fit_html(down, across)

  Layout { down, across }
}

// Each side's headings are cut at HTML's limit, and a total's can span all of that side's levels of
// keys. A title spans the names across the top too.
pub spec fn fit_html(down: Headings, across: Headings) -> Bool {
  down.max_span == max_rowspan
    and across.max_span == max_colspan
    and down.key_depth <= max_colspan
    and across.depth <= max_rowspan
}

// The number of rows of column headings.
pub fn Layout.head_height(self) -> Size { @across.depth }

// The number of columns of row headings.
pub fn Layout.stub_width(self) -> Size { @down.depth }

pub fn Layout.height(self) -> Size { @head_height() + @down.paths.size }

pub fn Layout.width(self) -> Size { @stub_width() + @across.paths.size }

// Returns the cells that begin in a row, from left to right, as HTML lists them.
pub fn Layout.cells_in(self, row: Size) -> List<Cell> {
  require row < @height()

  claim every cell in result {
    cell.rows.start == row
      and cell.columns.start < @width()
      and cell == @cell_at(row, cell.columns.start)
  }

  claim every column in 0..@width() {
    cell = @cell_at(row, column)
    if cell.rows.start == row and cell.columns.start == column { result.has(cell) }
  }

  claim every i in 0..result.size {
    every j in 0..i { result[j].columns.start < result[i].columns.start }
  }

  var cells = List<Cell>()
  for column in 0..@width() {
    cell = @cell_at(row, column)
    if cell.rows.start == row and cell.columns.start == column { cells.push(cell) }
  }

  cells
}

// Returns the cell that covers a place on the grid.
pub fn Layout.cell_at(self, row: Size, column: Size) -> Cell {
  require row < @height(), column < @width()
  claim result.covers(row, column)
    and result.rows.end <= @height()
    and result.columns.end <= @width()

  top = @head_height()
  left = @stub_width()
  if row < top and column < left {
    Cell { rows: Span { start: 0, end: top }, columns: Span.at(column) }
  } else if row < top {
    block = @across.block_at(column - left, row)
    Cell { rows: block.levels, columns: block.lines.shifted(left) }
  } else if column < left {
    block = @down.block_at(row - top, column)
    Cell { rows: block.lines.shifted(top), columns: block.levels }
  } else {
    Cell { rows: Span.at(row), columns: Span.at(column) }
  }
}

pub fn Layout.role_of(self, cell: Cell) -> Role {
  row = cell.rows.start
  column = cell.columns.start
  match (Size.of(row - @head_height()), Size.of(column - @stub_width())) {
    (none, none) => :title(column)
    (some(line), none) if @down.has_names and column == @down.key_depth => :row_name(line)
    (some(line), none) => :row_heading(line, column)
    (none, some(line)) if @across.has_names and row == @across.key_depth => :column_name(line)
    (none, some(line)) => :column_heading(line, row)
    (some(row_line), some(column_line)) => :figure(row_line, column_line)
  }
}

// Whether a cell is a total's heading, or one of its names or figures.
pub fn Layout.is_total(self, cell: Cell) -> Bool {
  match @role_of(cell) {
    :title(_) => false
    :row_heading(line, level) => @down.is_total_at(line, level)
    :column_heading(line, level) => @across.is_total_at(line, level)
    :row_name(line) => @down.is_total(line)
    :column_name(line) => @across.is_total(line)
    :figure(row, column) => @down.is_total(row) or @across.is_total(column)
  }
}

// Returns the headings that a cell belongs to: those to its left, and then those above it, each
// from the outermost inward. A heading belongs only to the headings that it's nested in.
pub fn Layout.headings_of(self, cell: Cell) -> List<Cell> {
  require cell.rows.start < @height(), cell.columns.start < @width()
  spec row_at = cell.rows.start
  spec column_at = cell.columns.start

  // A figure has every heading in its row and in its column, and no other.
  claim if row_at >= @head_height() and column_at >= @stub_width() {
    (every left in 0..@stub_width() { result.has(@cell_at(row_at, left)) })
      and (every above in 0..@head_height() { result.has(@cell_at(above, column_at)) })
      and every heading in result {
        (heading.columns.start < @stub_width()
            and heading == @cell_at(row_at, heading.columns.start))
          or (heading.rows.start < @head_height()
            and heading == @cell_at(heading.rows.start, column_at))
      }
  }

  // A heading has every heading that's outside it on its own side, and no other.
  claim if row_at < @head_height() and column_at >= @stub_width() {
    (every above in 0..row_at { result.has(@cell_at(above, column_at)) })
      and every heading in result {
        heading.rows.start < row_at and heading == @cell_at(heading.rows.start, column_at)
      }
  }

  claim if row_at >= @head_height() and column_at < @stub_width() {
    (every left in 0..column_at { result.has(@cell_at(row_at, left)) })
      and every heading in result {
        heading.columns.start < column_at and heading == @cell_at(row_at, heading.columns.start)
      }
  }

  // None is named twice, though a total's heading covers several places in a row or a column.
  claim result.all_distinct(heading => heading)

  row = cell.rows.start
  column = cell.columns.start
  var found = List<Cell>()
  if row >= @head_height() {
    for left in 0..min(column, @stub_width()) {
      // The headings so far are all there.
      invariant every done in 0..left { found.has(@cell_at(row, done)) }

      found.push_unique(@cell_at(row, left))
    }
  }

  if column >= @stub_width() {
    spec beside = found
    for above in 0..min(row, @head_height()) {
      // Those to the left stay, and the ones above so far are all there.
      invariant beside.is_prefix_of(found)
        and every done in 0..above { found.has(@cell_at(done, column)) }

      found.push_unique(@cell_at(above, column))
    }
  }

  found
}

// Counting spans, every row covers the same columns, with no gaps and no overlaps.
pub proof fn cells_tile_the_grid(layout: Layout, row: Size, column: Size) {
  require row < layout.height(), column < layout.width()

  spec owner = layout.cell_at(row, column)

  // One of the listed cells covers this place.
  claim owner.covers(row, column) and layout.cells_in(owner.rows.start).has(owner)

  // No other does, and none reaches outside the grid.
  claim every other_row in 0..layout.height() {
    every cell in layout.cells_in(other_row) {
      cell.rows.end <= layout.height()
        and cell.columns.end <= layout.width()
        and (cell == owner or not cell.covers(row, column))
    }
  }

  cell_is_whole(layout, row, column, owner.rows.start, owner.columns.start)
}

// A browser takes every span as it's written. The numbers are the HTML standard's, and are repeated
// here so that the claim doesn't rest on the constants. To a browser, a span of 0 isn't empty.
pub proof fn spans_are_within_limits(layout: Layout, row: Size) {
  require row < layout.height()
  claim every cell in layout.cells_in(row) {
    1 <= cell.rows.size() <= 65_534 and 1 <= cell.columns.size() <= 1000
  }
}

// A row heading spans the rows under it and no others, and is cut only where HTML requires it.
pub proof fn row_headings_span_their_children(
  layout: Layout,
  line: Size,
  later: Size,
  level: Size,
) {
  require line < later < layout.down.paths.size, level < layout.stub_width()

  spec cell = layout.cell_at(layout.head_height() + line, level)
  spec is_merged = cell == layout.cell_at(layout.head_height() + later, level)

  claim if layout.down.should_merge(line, later, level) {
    is_merged or cell.rows.size() == 65_534
  } else {
    not is_merged
  }
}

pub proof fn column_headings_span_their_children(
  layout: Layout,
  line: Size,
  later: Size,
  level: Size,
) {
  require line < later < layout.across.paths.size, level < layout.head_height()

  spec cell = layout.cell_at(level, layout.stub_width() + line)
  spec is_merged = cell == layout.cell_at(level, layout.stub_width() + later)

  claim if layout.across.should_merge(line, later, level) {
    is_merged or cell.columns.size() == 1000
  } else {
    not is_merged
  }
}

// A cell's role says which title, label, name or figure it shows. That's the right one for every
// place that the cell covers.
pub proof fn roles_match_places(layout: Layout, row: Size, column: Size) {
  require row < layout.height(), column < layout.width()

  spec row_line = row - layout.head_height()
  spec column_line = column - layout.stub_width()

  claim match layout.role_of(layout.cell_at(row, column)) {
    :title(level) => row_line < 0 and column_line < 0 and level == column
    :row_heading(line, level) =>
      column_line < 0 and is_label_for(layout.down, line, level, row_line, column)
    :column_heading(line, level) =>
      row_line < 0 and is_label_for(layout.across, line, level, column_line, row)
    :row_name(line) =>
      line == row_line and layout.down.has_names and column == layout.stub_width() - 1
    :column_name(line) =>
      line == column_line and layout.across.has_names and row == layout.head_height() - 1
    :figure(down, across) => down == row_line and across == column_line
  }
}

// Whether a line's label at a level is the one for a place among the headings. A total's label also
// stands for the levels of keys inside its own.
spec fn is_label_for(side: Headings, line: Int, level: Int, at_line: Int, at_level: Int) -> Bool {
  0 <= line <= at_line < side.paths.size
    and not (side.has_names and at_level == side.depth - 1)
    and level == min(at_level, side.paths[at_line].size)
    and (line == at_line or side.should_merge(line, at_line, level))
}

// Every place that a cell covers leads back to that cell.
proof fn cell_is_whole(
  layout: Layout,
  row: Size,
  column: Size,
  other_row: Size,
  other_column: Size,
) {
  require row < layout.height(), column < layout.width()
  require layout.cell_at(row, column).covers(other_row, other_column)
  claim layout.cell_at(other_row, other_column) == layout.cell_at(row, column)
}
