// Gives named ids to a million records' table, where half of its 140,000 rows have one label.

import crosstab { Crosstab, Labeled }

const record_count = 1_000_000
const shop_count = 140_000

fn shop_of(number: Int) -> Labeled<Int> {
  key = number % shop_count
  Labeled { key, label: if key % 2 == 0 { "Shop {key}" } else { "Kiosk" } }
}

fn main() -> u8 {
  records = List.filled_by(record_count, number => number)
  var sheet = Crosstab(records)
  sheet.add_rows("Region", _ => "North", total: :last("All regions"))
  sheet.add_rows("Shop", shop_of, total: :last("All shops"))
  sheet.add_columns(number => 2024 + number % 3, total: :last("All years"))
  counts = sheet.tabulate(_ => 1, ones => ones.sum())
  page = counts.html("t", count => "{count}", ids: :named).into_text()

  // North has its shops and its subtotal, which is 2 * 65,534 rows and 8,933 more.
  is_right = page.count(`id="t-row-north-shop-`) == 70_000
    and page.count(`id="t-row-north-kiosk"`) == 1
    and page.count(`id="t-row-north-kiosk:70000"`) == 1
    and page.count(`<td headers="t-row-north:3 `) == 8933 * 4
    and page.contains(`<td headers="t-row-north:3 t-row-north-shop-139998 t-col-2024">`)
  if is_right { return 0 }

  Log.line("the large table with named ids is wrong")
  1
}
