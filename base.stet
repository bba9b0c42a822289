// Works out the base that a figure is compared with. Its records are those of a wider row and a
// wider column, which needn't be shown.

import ./axis { Axis, Line, Path }
import ./figures { combine_cells }
import ./side { Side }

// Dropping a row's or a column's innermost key gives its parent. One with no keys is its own.
pub type Base = row | column | all | parent_row | parent_column

// Returns `format` of each cell's figure and its base, or none where the cell has no records.
// `values` has each record's value. A base is combined once, however many cells share it.
pub fn compare_with_bases<V: Copy, F: Owned, E>(
  down: Side,
  across: Side,
  values: [V],
  combine: fn([V]) -> F fails E,
  base: Base,
  format: fn(F, F) -> Text fails E,
) -> List<List<Text?>> fails E {
  figures = combine_cells(down.lines, across.lines, across.axis, values, combine)
  (row_reach, column_reach) = reaches_of(base)
  rows = widen(down.axis, down.lines, row_reach)
  columns = widen(across.axis, across.lines, column_reach)
  wholes = combine_cells(rows.lines, columns.lines, across.axis, values, combine)
  List.filled_by(down.lines.size, row => {
    List.filled_by(across.lines.size, column => {
      figures[row][column].map(figure => {
        whole = wholes[rows.positions[row]][columns.positions[column]]
          else panic("a base has at least its cell's records")
        format(figure, whole)
      })
    })
  })
}

// How far a base reaches on one side of the table.
type Reach = own | parent | all

// A base's reach among the rows, and then among the columns.
table reaches_of(base: Base) -> (Reach, Reach) {
  :row           => (:own, :all)
  :column        => (:all, :own)
  :all           => (:all, :all)
  :parent_row    => (:parent, :own)
  :parent_column => (:own, :parent)
}

// The wider lines that some lines reach, each listed once. `positions` has where each one's is.
data Widened { lines: List<Line>, positions: List<Int> }

fn widen(tree: Axis, lines: [Line], reach: Reach) -> Widened {
  claim result.positions.size == lines.size and result.lines.all_distinct(line => line.path)
  claim every at, position in result.positions {
    0 <= position < result.lines.size
      and result.lines[position].path == reached(lines[at].path, reach)
  }

  claim every line in result.lines {
    line.records == tree.under(range_list(0, tree.paths.size), line.path)
  }

  var paths = List<Path>(), position_of = Map<Path, Int>(), positions = List<Int>()
  for line in lines {
    invariant every known, at in position_of { 0 <= at < paths.size and paths[at] == known }
    invariant every at, known in paths { position_of.get(known) == at }
    invariant every at, position in positions {
      0 <= position < paths.size and paths[position] == reached(lines[at].path, reach)
    }

    path = reached(line.path, reach)
    if not position_of.has(path) {
      position_of[path] = paths.size
      paths.push(path)
    }

    positions.push(position_of[path])
  }

  Widened { lines: tree.lines_at(paths), positions }
}

fn reached(path: [Int], reach: Reach) -> [Int] {
  match reach {
    :own => path
    :parent => if path.is_empty() { path } else { path[..path.size - 1] }
    :all => path[..0]
  }
}
