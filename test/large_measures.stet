// Tabulates three measures of a million records, where 70,000 rows share each base and one heading.

import crosstab { Crosstab, percent }

const record_count = 1_000_000
const shop_count = 70_001

fn main() -> u8 {
  records = List.filled_by(record_count, number => number)
  var sheet = Crosstab(records)
  sheet.add_rows("Region", _ => "North", total: :last("All regions"))
  sheet.add_rows("Shop", number => number % shop_count, total: :last("All shops"))
  sheet.add_columns(number => 2025 + number % 2, total: :last("All years"))
  sheet.add_columns(number => 1 + number / 2 % 4, total: :last("Full year"))

  var measures = sheet.measures()
  measures.add("Sales", _ => 1, ones => ones.sum(), count => "{count}")
  measures.add_with_base("Of region", _ => 1, ones => ones.sum(), :parent_row, percent)
  measures.add_with_base("Of all", _ => 1, ones => ones.sum(), :all, percent)
  texts = measures.tabulate(names: :down("Measure"))
  page = texts.html("t", text => text).into_text()

  // North has three rows for each shop and for its subtotal, which is 3 * 65,534 and 13,404 more.
  is_right = texts.figures.last_items(3).map(row => row[0]) == ["125000", "100.0%", "12.5%"]
    and page.count("<tr>") == 2 + 3 * (shop_count + 2)
    and page.count(`rowspan="65534">North</th>`) == 3
    and page.count(`rowspan="13404">North</th>`) == 1
  if is_right { return 0 }

  Log.line("the large table of measures is wrong")
  1
}
