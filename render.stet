// Writes a layout as HTML. All text goes through Html literals, which escape it. They let a NUL
// through, so it goes through `without_nuls` first.

import markup
import ./layout { Cell, Layout }
import ./naming { NamedIds }
import ./readable { heading_text, is_blank, without_nuls }

// Whether a heading's id comes from its place, as in "sales-r2c1", or from its labels, as in
// "sales-row-north-oslo".
pub type Ids = positional | named

// What's written in the table. `rows` and `columns` have the labels of each one's headings, with a
// measure's name last.
pub data Contents {
  caption: Str,
  titles: [Text],
  rows: [List<Text>],
  columns: [List<Text>],
  figures: [List<Text?>],
}

type Writer { layout: read Layout, contents: Contents, id_prefix: Text, named_ids: NamedIds? }

pub fn html(layout: Layout, contents: Contents, id_prefix: Str, ids: Ids) -> Html {
  named_ids: NamedIds? = match ids {
    :positional => none
    :named => name_headings(layout, contents, id_prefix)
  }

  // Spaces separate the ids in a `headers` attribute, so an id can't have one.
  writer = Writer { layout, contents, id_prefix: id_prefix.percent_encode(), named_ids }
  caption: Html = if contents.caption.is_empty() {
    ""
  } else {
    "<caption>{without_nuls(contents.caption)}</caption>\n"
  }

  head = writer.rows(0, layout.head_height())
  body = writer.rows(layout.head_height(), layout.height())
  "<table class=\"crosstab\">\n{caption}<thead>\n{head}</thead>\n<tbody>\n{body}</tbody>\n</table>"
}

fn name_headings(layout: Layout, contents: Contents, prefix: Str) -> NamedIds {
  var ids = NamedIds(prefix)
  for cell in naming_order(layout) {
    match layout.role_of(cell) {
      :title(level) if is_blank(contents.titles[level]) => {}
      :title(level) => ids.add(cell, "title", [contents.titles[level]])
      :row_heading(line, level) => ids.add(cell, "row", contents.rows[line][..=level])
      :column_heading(line, level) => ids.add(cell, "col", contents.columns[line][..=level])
      :row_name(line) => ids.add(cell, "row", contents.rows[line])
      :column_name(line) => ids.add(cell, "col", contents.columns[line])
      :figure(_, _) => {}
    }
  }

  ids
}

// A shared name goes to the first heading that asks for it. So the totals come first, where no key
// can take their links, and then the others, each in the markup's order.
fn naming_order(layout: Layout) -> List<Cell> {
  var totals = List<Cell>(), others = List<Cell>()
  for row in 0..layout.height() {
    for cell in layout.cells_in(row) {
      if layout.role_of(cell) is :figure(_, _) { continue }
      if layout.is_total(cell) { totals.push(cell) } else { others.push(cell) }
    }
  }

  totals + others
}

fn Writer.rows(self, start: Size, end: Size) -> List<Html> {
  var rows = List<Html>()
  for row in start..end {
    cells = @layout.cells_in(row).map(cell => @cell(cell))
    rows.push("<tr>{cells}</tr>\n")
  }

  rows
}

fn Writer.cell(self, cell: Cell) -> Html {
  match @layout.role_of(cell) {
    :title(level) => @title(cell, @contents.titles[level])
    :row_heading(line, level) => @heading(cell, "row", @contents.rows[line][level])
    :column_heading(line, level) => @heading(cell, "col", @contents.columns[line][level])
    :row_name(line) => @heading(cell, "row", name_in(@contents.rows[line]))
    :column_name(line) => @heading(cell, "col", name_in(@contents.columns[line]))
    :figure(row, column) => {
      text = without_nuls(@contents.figures[row][column] else "")
      "<td headers=\"{@headers(cell)}\" class=\"{@class(cell)}\">{text}</td>"
    }
  }
}

fn name_in(labels: [Text]) -> Str { labels[labels.size - 1] }

// A blank title isn't a heading, so a screen reader shouldn't announce it as one.
fn Writer.title(self, cell: Cell, title: Str) -> Html {
  if is_blank(title) { return "<td rowspan=\"{span(cell.rows.size())}\"></td>" }
  @heading(cell, "col", title)
}

fn Writer.heading(self, cell: Cell, scope: Str, label: Str) -> Html {
  // A name under a total is styled like it, but doesn't stand for it.
  is_name = @layout.role_of(cell) is :row_name(_) | :column_name(_)
  text = heading_text(label, @layout.is_total(cell) and not is_name)
  "<th id=\"{@id(cell)}\" scope=\"{scope}\" headers=\"{@headers(cell)}\" rowspan=\"{span(cell.rows.size())}\" colspan=\"{span(cell.columns.size())}\" class=\"{@class(cell)}\">{text}</th>"
}

fn Writer.id(self, heading: Cell) -> Text {
  if @named_ids is some(ids) { ids.by_cell[heading] } else { id_of(@id_prefix, heading) }
}

// The attributes below are left out where they're none.

fn Writer.headers(self, cell: Cell) -> Text? {
  var headings = @layout.headings_of(cell)
  level = cell.columns.start
  if @layout.role_of(cell) is :row_heading(_, _) | :row_name(_)
      and not is_blank(@contents.titles[level]) {
    headings.push(@layout.cell_at(0, level))
  }

  if headings.is_empty() { none } else { headings.map(heading => @id(heading)).join(" ") }
}

fn Writer.class(self, cell: Cell) -> Str? {
  if @layout.is_total(cell) { "total" } else { none }
}

fn span(size: Int) -> Int? {
  if size > 1 { size } else { none }
}

fn id_of(prefix: Str, cell: Cell) -> Text { "{prefix}-r{cell.rows.start}c{cell.columns.start}" }

// A positional id tells where its cell begins, so no two of a table's cells have the same one.
pub proof fn ids_are_distinct(prefix: Str, a: Cell, b: Cell) {
  claim if id_of(prefix, a) == id_of(prefix, b) {
    a.rows.start == b.rows.start and a.columns.start == b.columns.start
  }
}
