// Keys and figures of the types that README.md offers, and that the proofs don't cover.

import crosstab { Crosstab }
import time
import ./browser { read_table }
import ./sales { Usd }

test "dates and decimals are ordered by value, and shown as they print" {
  prices: List<(Int, Usd)> = [(10, 10.00), (9, 9.50), (10, -0.25), (9, 9.5)]
  var sheet = Crosstab(prices)
  sheet.add_rows("Day", ((month, _)) => time.Date.of(2026, month, 1) else panic("it's a date"))
  sheet.add_columns(((_, price)) => price, order: :descending)
  counts = sheet.tabulate(_ => 1, ones => ones.size)
  expect counts.rows == [["2026-09-01"], ["2026-10-01"]]
  expect counts.columns == [["10.00"], ["9.50"], ["-0.25"]]
  expect counts.figures == [[none, 2, none], [1, none, 1]]
}

test "a figure that's itself none isn't mistaken for a cell with no records" {
  amounts = [0, 5]
  var sheet = Crosstab(amounts)
  sheet.add_rows("Amount", amount => amount)
  sheet.add_columns(amount => amount)
  least = sheet.tabulate(amount => amount, all => all.filter(amount => amount > 0).min())
  page = least.html("t", figure => figure.map(amount => "{amount}") else "n/a")
  figures = read_table(page.text()).cells.filter(cell => not cell.is_heading)
  expect figures.map(cell => cell.text) == ["n/a", "", "", "5"]
}
