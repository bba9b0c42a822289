// What several files of tests have in common, whatever their records are. sales.tests has the
// helpers for sales.

import crosstab { Crosstab, Ids, Table, Total }
import ./browser { Grid, read_table }

// The table as a browser would read it, with each figure written as it prints.
pub fn shown<F: Owned + Shown>(
  figures: Table<F>,
  prefix: Str = "t",
  ids: Ids = :positional,
) -> Grid {
  read_table(figures.html(prefix, figure => "{figure}", ids: ids).text())
}

pub fn sums_of_numbers(sheet: Crosstab<Int>) -> Table<Int> {
  sheet.tabulate(number => number, numbers => numbers.sum())
}

// Where a drawn level's total goes. Each test has its own few labels to give it.
pub type Place = omitted | first | last

pub fn total_at(place: Place, label: Str) -> Total {
  match place {
    :omitted => :omitted
    :first => :first(label)
    :last => :last(label)
  }
}

// What a caller's function fails with.
pub data Refused {}
