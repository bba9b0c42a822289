// One side of a table: its heading tree, and the rows or the columns that come from it. `names` is
// the measures' names if they're on this side, and is empty if they aren't.

import ./axis { Axis, Line }
import ./headings { Headings }
import ./level { Level }

// A side with no levels has one line, with an empty path, for all the records.
pub type Side { pub readonly axis: Axis, pub readonly lines: List<Line> }
  claim @lines == @axis.lines()

pub fn Side.new(levels: [Level], record_count: Size) -> Side {
  tree = Axis(levels, record_count)
  lines = tree.lines()
  Side { axis: tree, lines }
}

// Returns the labels of each row's or column's headings, from the outermost inward.
pub fn Side.labels(self, names: [Text]) -> List<List<Text>> {
  labels = @lines.map(line => @axis.labels(line.path))
  shown = @names_shown(names)
  if shown.is_empty() { return labels }
  List.filled_by(labels.size * shown.size, at => labels[at / shown.size] + [shown[at % shown.size]])
}

pub fn Side.headings(self, names: [Text], max_span: Size) -> Headings {
  count = @names_shown(names).size
  if count == 0 {
    return Headings(@lines.map(line => line.path), @axis.levels.size, max_span)
  }

  paths = List.filled_by(@lines.size * count, at => @lines[at / count].path)
  Headings(paths, @axis.levels.size + 1, max_span, has_names: true)
}

// A side with neither levels nor names gets a single heading where the names would be, so that
// every cell has a heading in each direction.
fn Side.names_shown(self, names: [Text]) -> List<Text> {
  if names.is_empty() and @axis.levels.is_empty() { ["Total"] } else { names }
}
