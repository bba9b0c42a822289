// One side of a table: its heading tree, and the rows or the columns that come from it. `names` is
// the measures' names if they're on this side, and is empty if they aren't.

import ./axis { Axis, Line }
import ./headings { Headings }
import ./layout { max_colspan, max_rowspan }
import ./level { Level }
import ./measure { per_measure }

// A side with no levels has one line, with an empty path, for all the records.
pub type Side { pub readonly axis: Axis, pub readonly lines: List<Line> }
  claim @lines == @axis.lines()

pub fn Side.new(levels: [Level], record_count: Size) -> Side {
  tree = Axis(levels, record_count)
  lines = tree.lines()
  Side { axis: tree, lines }
}

// The label of a side that has neither levels nor names, so that every cell has a heading in each
// direction.
const lone_total: Text = "Total"

// Returns the labels of each row's or column's headings, from the outermost inward.
pub fn Side.labels(self, names: [Text]) -> List<List<Text>> {
  if names.is_empty() and @axis.levels.is_empty() { return List.filled(@lines.size, [lone_total]) }

  labels = @lines.map(line => @axis.labels(line.path))
  if names.is_empty() { return labels }
  per_measure(labels.size, names.size, (line, at) => labels[line] + [names[at]])
}

pub fn Side.row_headings(self, names: [Text]) -> Headings { @headings(names, max_rowspan) }

pub fn Side.column_headings(self, names: [Text]) -> Headings {
  // With no columns, a second row of headings would have no cells, which HTML doesn't allow.
  if @lines.is_empty() { return Headings([], 0, max_colspan) }
  @headings(names, max_colspan)
}

fn Side.headings(self, names: [Text], max_span: Size) -> Headings {
  if names.is_empty() {
    return Headings(@lines.map(line => line.path), @axis.levels.size, max_span)
  }

  paths = per_measure(@lines.size, names.size, (line, _) => @lines[line].path)
  Headings(paths, @axis.levels.size, max_span, has_names: true)
}
