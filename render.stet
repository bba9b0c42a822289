// Writes a layout as HTML. All text goes through Html literals, which escape it. They let a NUL
// through, so it goes through `without_nuls` first.

import markup
import ./contents { Contents, HeadingCell, HeadingKind }
import ./ids { HeadingIds }
import ./layout { Cell }
import ./readable { without_nuls }

type Writer { contents: Contents, ids: read HeadingIds }

pub fn html(contents: Contents, ids: HeadingIds, caption: Str) -> Html {
  writer = Writer { contents, ids }
  layout = contents.layout
  head = writer.rows(0, layout.head_height())
  body = writer.rows(layout.head_height(), layout.height())
  "<table class=\"crosstab\">\n{caption_of(caption)}<thead>\n{head}</thead>\n<tbody>\n{body}</tbody>\n</table>"
}

fn caption_of(text: Str) -> Html {
  if text.is_empty() { "" } else { "<caption>{without_nuls(text)}</caption>\n" }
}

fn Writer.rows(self, start: Size, end: Size) -> List<Html> {
  var rows = List<Html>()
  for row in start..end {
    cells = @contents.layout.cells_in(row).map(cell => @cell(cell))
    rows.push("<tr>{cells}</tr>\n")
  }

  rows
}

fn Writer.cell(self, cell: Cell) -> Html {
  match @contents.at(cell) {
    :heading(heading) => @heading(heading)
    :plain_corner => "<td rowspan=\"{span(cell.rows.size())}\"></td>"
    :figure(row, column) => {
      text = without_nuls(@contents.figures[row][column] else "")
      "<td headers=\"{@headers(cell)}\" class=\"{@class(cell)}\">{text}</td>"
    }
  }
}

fn Writer.heading(self, heading: HeadingCell) -> Html {
  cell = heading.cell
  headers = @headers(cell, @contents.title_of(heading))
  "<th id=\"{@ids.of(cell)}\" scope=\"{scope_of(heading.kind)}\" headers=\"{headers}\" rowspan=\"{span(cell.rows.size())}\" colspan=\"{span(cell.columns.size())}\" class=\"{@class(cell)}\">{heading.text()}</th>"
}

table scope_of(kind: HeadingKind) -> Str {
  :row              => "row"
  :column or :title => "col"
}

// The attributes below are left out where they're none.

fn Writer.headers(self, cell: Cell, title: Cell? = none) -> Text? {
  var headings = @contents.layout.headings_of(cell)
  if title is some(corner) { headings.push(corner) }
  if headings.is_empty() { none } else { headings.map(heading => @ids.of(heading)).join(" ") }
}

fn Writer.class(self, cell: Cell) -> Str? {
  if @contents.layout.is_total(cell) { "total" } else { none }
}

fn span(size: Int) -> Int? {
  if size > 1 { size } else { none }
}
