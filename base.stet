// Finds the records that a figure is compared with. They're those of a wider row and a wider
// column, which needn't be shown.

import ./axis { Axis, Line, Path }

// Dropping a row's or a column's innermost key gives its parent. One with no keys is its own.
pub type Base = row | column | all | parent_row | parent_column

// How far a base reaches on one side of the table.
pub type Reach = own | parent | all

// A base's reach among the rows, and then among the columns.
pub table reaches_of(base: Base) -> (Reach, Reach) {
  :row           => (:own, :all)
  :column        => (:all, :own)
  :all           => (:all, :all)
  :parent_row    => (:parent, :own)
  :parent_column => (:own, :parent)
}

// The wider lines that some lines reach, each listed once. `positions` has where each one's is.
pub data Widened { lines: List<Line>, positions: List<Int> }

pub fn widen(tree: Axis, lines: [Line], reach: Reach) -> Widened {
  claim result.positions.size == lines.size and result.lines.all_distinct(line => line.path)
  claim every at, position in result.positions {
    0 <= position < result.lines.size
      and result.lines[position].path == reached(lines[at].path, reach)
  }

  claim every line in result.lines {
    line.records == tree.under(range_list(0, tree.paths.size), line.path)
  }

  var paths = List<Path>(), position_of = Map<Path, Int>(), positions = List<Int>()
  for line in lines {
    invariant every known, at in position_of { 0 <= at < paths.size and paths[at] == known }
    invariant every at, known in paths { position_of.get(known) == at }
    invariant every at, position in positions {
      0 <= position < paths.size and paths[position] == reached(lines[at].path, reach)
    }

    path = reached(line.path, reach)
    if not position_of.has(path) {
      position_of[path] = paths.size
      paths.push(path)
    }

    positions.push(position_of[path])
  }

  Widened { lines: tree.lines_at(paths), positions }
}

fn reached(path: [Int], reach: Reach) -> [Int] {
  match reach {
    :own => path
    :parent => if path.is_empty() { path } else { path[..path.size - 1] }
    :all => path[..0]
  }
}
