// This file is only here for its proofs, and the package's users can't import it.

import ./crosstab { Crosstab, Table }

// A generic function is proved for the closures that the package gives it. This `combine` keeps all
// that it's given, so the proof shows exactly which values reach each cell.
pub fn values_in_each_cell(sheet: Crosstab<Int>) -> Table<List<Int>> {
  sheet.tabulate(record => record, values => copy values)
}
