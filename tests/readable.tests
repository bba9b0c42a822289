// Checks that every heading has something to read, and that nothing else changes for it.

import crosstab { Crosstab, Table }
import ./browser { Grid, read_table }

data Sale { city: Text, amount: Int }

fn sums_of(sheet: Crosstab<Sale>) -> Table<Int> {
  sheet.tabulate(sale => sale.amount, amounts => amounts.sum())
}

fn shown(sums: Table<Int>) -> Grid { read_table(sums.html("t", sum => "{sum}").text()) }

// The text at each place below the column headings.
fn body_of(grid: Grid) -> List<List<Text>> {
  grid.places[grid.head_height..].map(row => row.map(at => grid.cells[at].text))
}

test "keys that differ only by a NUL look different, and keep it in the table's rows" {
  sales: List<Sale> = [
    Sale { city: "Oslo", amount: 1 },
    Sale { city: "Oslo\x00", amount: 2 },
    Sale { city: "\x00", amount: 4 },
  ]

  var sheet = Crosstab(sales)
  sheet.add_rows("City", sale => sale.city)
  sums = sums_of(sheet)
  expect body_of(shown(sums)) == [["\u{fffd}", "4"], ["Oslo", "1"], ["Oslo\u{fffd}", "2"]]
  expect sums.rows == [["\x00"], ["Oslo"], ["Oslo\x00"]]
}
