// Writes a layout as HTML. All text goes through Html literals, which escape it. They let a NUL
// through, so it goes through `without_nuls` first.

import markup
import ./contents { Contents, HeadingCell, HeadingKind }
import ./layout { Cell, Layout }
import ./naming { NamedIds }
import ./readable { without_nuls }

// Whether a heading's id comes from its place, as in "sales-r2c1", or from its labels, as in
// "sales-row-north-oslo".
pub type Ids = positional | named

type Writer { contents: Contents, id_prefix: Text, named_ids: NamedIds? }

pub fn html(contents: Contents, caption: Str, id_prefix: Str, ids: Ids) -> Html {
  named_ids: NamedIds? = match ids {
    :positional => none
    :named => name_headings(contents, id_prefix)
  }

  // Spaces separate the ids in a `headers` attribute, so an id can't have one.
  writer = Writer { contents, id_prefix: id_prefix.percent_encode(), named_ids }
  layout = contents.layout
  head = writer.rows(0, layout.head_height())
  body = writer.rows(layout.head_height(), layout.height())
  "<table class=\"crosstab\">\n{caption_of(caption)}<thead>\n{head}</thead>\n<tbody>\n{body}</tbody>\n</table>"
}

fn caption_of(text: Str) -> Html {
  if text.is_empty() { "" } else { "<caption>{without_nuls(text)}</caption>\n" }
}

fn name_headings(contents: Contents, prefix: Str) -> NamedIds {
  var ids = NamedIds(prefix)
  for cell in naming_order(contents.layout) {
    if contents.at(cell) is :heading(heading) {
      ids.add(cell, word_for(heading.kind), heading.labels)
    }
  }

  ids
}

table word_for(kind: HeadingKind) -> Str {
  :title  => "title"
  :row    => "row"
  :column => "col"
}

// A shared name goes to the first heading that asks for it. So the totals come first, where no key
// can take their links, and then the others, each in the markup's order.
fn naming_order(layout: Layout) -> List<Cell> {
  var totals = List<Cell>(), others = List<Cell>()
  for row in 0..layout.height() {
    for cell in layout.cells_in(row) {
      if layout.role_of(cell) is :figure(_, _) { continue }
      if layout.is_total(cell) { totals.push(cell) } else { others.push(cell) }
    }
  }

  totals + others
}

fn Writer.rows(self, start: Size, end: Size) -> List<Html> {
  var rows = List<Html>()
  for row in start..end {
    cells = @contents.layout.cells_in(row).map(cell => @cell(cell))
    rows.push("<tr>{cells}</tr>\n")
  }

  rows
}

fn Writer.cell(self, cell: Cell) -> Html {
  match @contents.at(cell) {
    :heading(heading) => @heading(heading)
    :plain_corner => "<td rowspan=\"{span(cell.rows.size())}\"></td>"
    :figure(row, column) => {
      text = without_nuls(@contents.figures[row][column] else "")
      "<td headers=\"{@headers(cell)}\" class=\"{@class(cell)}\">{text}</td>"
    }
  }
}

fn Writer.heading(self, heading: HeadingCell) -> Html {
  cell = heading.cell
  headers = @headers(cell, @contents.title_of(heading))
  "<th id=\"{@id(cell)}\" scope=\"{scope_of(heading.kind)}\" headers=\"{headers}\" rowspan=\"{span(cell.rows.size())}\" colspan=\"{span(cell.columns.size())}\" class=\"{@class(cell)}\">{heading.text()}</th>"
}

table scope_of(kind: HeadingKind) -> Str {
  :row              => "row"
  :column or :title => "col"
}

fn Writer.id(self, heading: Cell) -> Text {
  if @named_ids is some(ids) { ids.by_cell[heading] } else { id_of(@id_prefix, heading) }
}

// The attributes below are left out where they're none.

fn Writer.headers(self, cell: Cell, title: Cell? = none) -> Text? {
  var headings = @contents.layout.headings_of(cell)
  if title is some(corner) { headings.push(corner) }
  if headings.is_empty() { none } else { headings.map(heading => @id(heading)).join(" ") }
}

fn Writer.class(self, cell: Cell) -> Str? {
  if @contents.layout.is_total(cell) { "total" } else { none }
}

fn span(size: Int) -> Int? {
  if size > 1 { size } else { none }
}

fn id_of(prefix: Str, cell: Cell) -> Text { "{prefix}-r{cell.rows.start}c{cell.columns.start}" }

// A positional id tells where its cell begins, so no two of a table's cells have the same one.
pub proof fn ids_are_distinct(prefix: Str, a: Cell, b: Cell) {
  claim if id_of(prefix, a) == id_of(prefix, b) {
    a.rows.start == b.rows.start and a.columns.start == b.columns.start
  }
}
