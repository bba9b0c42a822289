// Tabulates a million records into a table that has a heading too tall for one cell.

import crosstab { Crosstab }

const record_count = 1_000_000
const shop_count = 70_001

fn main() -> u8 {
  records = List.filled_by(record_count, number => number)
  var sheet = Crosstab(records)
  sheet.add_rows("Region", _ => "North", total: :last("All regions"))
  sheet.add_rows("Shop", number => number % shop_count, total: :last("All shops"))
  sheet.add_columns(number => 2025 + number % 2, total: :last("All years"))
  sheet.add_columns(number => 1 + number / 2 % 4, total: :last("Full year"))
  counts = sheet.tabulate(_ => 1, ones => ones.sum())
  page = counts.html("t", count => "{count}").into_text()

  // North has its shops and its subtotal, which is 65,534 rows and 4,468 more.
  is_right = counts.figures[shop_count + 1][10] == record_count
    and page.count("<tr>") == 2 + shop_count + 2
    and page.count(">North</th>") == 2
    and page.contains(`rowspan="65534">North</th>`)
    and page.contains(`rowspan="4468">North</th>`)
    and page.count(`<td headers="t-r65536c0 `) == 4468 * 11
  if is_right { return 0 }

  Log.line("the large table is wrong")
  1
}
