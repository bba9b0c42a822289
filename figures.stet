// Combines the values of the records where rows and columns cross.

import ./axis { Axis, Line }

// Returns a figure for each row and column, or none where they share no records. `values` has each
// record's value, and the columns are from the axis `across`.
pub fn combine_cells<V: Copy, F: Owned, E>(
  rows: [Line],
  columns: [Line],
  across: Axis,
  values: [V],
  combine: fn([V]) -> F fails E,
) -> List<List<F?>> fails E {
  paths = columns.map(column => column.path)
  rows.map(row => {
    across.share_out(row.records, paths).map(own => {
      if own.is_empty() { none } else { some(combine(own.map(record => values[record]))) }
    })
  })
}
