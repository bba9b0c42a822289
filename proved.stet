// This file is only here for its proofs, and the package's users can't import it. The claims are
// here, and not on the generic functions, so that they aren't proved again for each type that's
// used.

import ./crosstab { Crosstab, Table, axis_of }

// This `combine` keeps all that it's given, so the claims say exactly which values reach each cell.
pub fn values_in_each_cell(sheet: Crosstab<Int>) -> Table<List<Int>> {
  spec down = axis_of(sheet.row_levels, sheet.records.size)
  spec across = axis_of(sheet.column_levels, sheet.records.size)

  // The table has all the lines of both heading trees, and no others.
  claim result.layout.down.paths == down.lines().map(line => line.path)
  claim result.layout.across.paths == across.lines().map(line => line.path)

  // Each figure comes from just the records that are under both its row and its column, and is none
  // exactly if there aren't any.
  claim every row, row_path in result.layout.down.paths {
    every column, column_path in result.layout.across.paths {
      own = across.under(down.under(range_list(0, sheet.records.size), row_path), column_path)
      match result.figures[row][column] {
        none => own.size == 0
        some(values) => own.size > 0 and values == own.map(at => sheet.records[at])
      }
    }
  }

  // `rows` and `columns` are in step with `figures`, and have the labels of their own records.
  claim result.rows.size == result.figures.size == result.layout.down.paths.size
  claim result.columns.size == result.layout.across.paths.size
  claim every row in result.figures { row.size == result.columns.size }
  claim every row, path in result.layout.down.paths { down.are_labels_of(result.rows[row], path) }
  claim every column, path in result.layout.across.paths {
    across.are_labels_of(result.columns[column], path)
  }

  sheet.tabulate(record => record, values => copy values)
}
