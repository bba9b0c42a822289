// One side of a table: its heading tree, and the rows or the columns that come from it.

import ./axis { Axis, Line }
import ./headings { Headings }
import ./level { Level }

pub type Side { pub readonly axis: Axis, pub readonly lines: List<Line> }
  claim @lines == @axis.lines()

pub fn Side.new(levels: [Level], record_count: Size) -> Side {
  tree = axis_of(levels, record_count)
  lines = tree.lines()
  Side { axis: tree, lines }
}

// A side with no levels gets a single heading for all the records, so that every cell has a heading
// in each direction.
pub fn axis_of(levels: [Level], record_count: Size) -> Axis {
  claim result.paths.size == record_count
  claim if levels.is_empty() {
    result.levels.size == 1
      and result.levels[0].total is :omitted
      and every record in 0..record_count {
        result.paths[record] == result.paths[0] and result.levels[0].label_of(record) == "Total"
      }
  } else {
    result.levels == levels
  }

  if not levels.is_empty() { return Axis(levels, record_count) }
  Axis([Level(List.filled(record_count, "Total"), :ascending, :omitted)], record_count)
}

// Returns the labels of each line's headings, from the outermost inward.
pub fn Side.labels(self) -> List<List<Text>> { @lines.map(line => @axis.labels(line.path)) }

pub fn Side.headings(self, max_span: Size) -> Headings {
  Headings(@lines.map(line => line.path), @axis.levels.size, max_span)
}
