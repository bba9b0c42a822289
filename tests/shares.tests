// Measures that are compared with a base.

import crosstab { Base, Crosstab, Names, Table, decimal_percent, percent }
import ./helpers { Refused, shown }
import ./sales { Sale, Usd, by_region_and_year, five_sales, mean_of }

fn shares_of(sheet: Crosstab<Sale>, bases: [Base], names: Names = :across) -> Table<Text> {
  var measures = sheet.measures()
  for base in bases {
    measures.add_with_base("Share", sale => sale.amount, amounts => amounts.sum(), base, percent)
  }

  measures.tabulate(names)
}

test "shares of the row, the column and all don't depend on the totals or the names' side" {
  bases: List<Base> = [:row, :column, :all]
  expected: List<List<Text?>> = [
    ["9.1%", "100.0%", "6.3%", "90.9%", "66.7%", "62.5%"],
    [none, none, none, "100.0%", "33.3%", "31.3%"],
  ]

  sheet = if each(false, true) {
    by_region_and_year(:last("All"), :last("All"))
  } else {
    by_region_and_year()
  }

  across = shares_of(sheet, bases).figures
  down = shares_of(sheet, bases, :down("Measure")).figures
  for region, texts in expected {
    expect across[region][..6] == texts
    expect List.filled_by(6, at => down[region * 3 + at % 3][at / 3]) == texts
  }
}

test "a city's parent is its region, and a subtotal's is all the regions" {
  var down = Crosstab(five_sales)
  down.add_rows("Region", sale => sale.region, total: :last("All regions"))
  down.add_rows("City", sale => sale.city, total: :last("Subtotal"))
  down.add_columns(sale => sale.year)
  by_row = shares_of(down, [:parent_row])
  expect shown(by_row).picture() == [
    "Region|City|2025|2026",
    "Region|City|Share|Share",
    "North|Bergen||30.0%",
    "North|Oslo|100.0%|70.0%",
    "North|Subtotal|100.0%|66.7%",
    "South|Rome||100.0%",
    "South|Subtotal||33.3%",
    "All regions|All regions|100.0%|100.0%",
  ]

  var across = Crosstab(five_sales)
  across.add_columns(sale => sale.region, total: :last("All regions"))
  across.add_columns(sale => sale.city, total: :last("Subtotal"))
  across.add_rows("Year", sale => sale.year)
  expect shares_of(across, [:parent_column]).figures[1] == by_row.figures.map(row => row[1])
}

test "a base is the mean of its records, and not of the regions' means" {
  sheet = by_region_and_year()
  var measures = sheet.measures()
  measures.add_with_base(
    "Gap",
    sale => sale.amount,
    mean_of,
    :column,
    (mean, base) => "{mean - base}",
  )
  expect measures.tabulate().figures == [["0.00", "-41.67"], [none, "125.00"]]
}

// Each amount has a row of its own, and the texts are joined by spaces.
fn shares_of_all<N: Number>(amounts: [N], format: fn(N, N) -> Text) -> Text {
  positions = List.filled_by(amounts.size, at => at)
  var sheet = Crosstab(positions)
  sheet.add_rows("Position", at => at)
  var measures = sheet.measures()
  measures.add_with_base("Share", at => amounts[at], all => all.sum(), :all, format)
  shares = measures.tabulate()
  expect shares.columns == [["Share"]] and shown(shares).picture()[0] == "Position|Share"
  shares.figures.filter_map(row => row[0]).join(" ")
}

test "shares can be negative or over 100%, and there are none of zero" {
  cents: List<Usd> = [-0.01, 0.00, 0.17]
  expect shares_of_all(cents, decimal_percent) == "-6.3% 0.0% 106.3%"
  expect shares_of_all([-1, 0, 17], percent) == "-6.3% 0.0% 106.3%"
  expect shares_of_all([-1, 10_001], percent) == "0.0% 100.0%"
  expect shares_of_all([5, -5], percent) == "n/a n/a"
  expect shares_of_all([11, -12], percent) == "-1100.0% 1200.0%"
}

// With totals on both sides, eight cells have records. The other calls of `combine` are for bases.
fn bases_combined(base: Base) -> Int {
  var values = 0, combined = 0, formatted = 0
  sheet = by_region_and_year(:last("All"), :first("All"))
  var measures = sheet.measures()
  measures.add_with_base(
    "Share",
    _ => counted(edit values),
    _ => counted(edit combined),
    base,
    (_, _) => "{counted(edit formatted)}",
  )

  expect values == 5 and formatted == 8
  combined - 8
}

fn counted(edit calls: Int) -> Int {
  calls += 1
  calls
}

test bases_combined {
  :row           => 3
  :column        => 3
  :all           => 1
  :parent_row    => 3
  :parent_column => 3
}

test "a failure to combine a base, or to format one, is passed on and adds no measure" {
  sheet = by_region_and_year()
  var measures = sheet.measures()
  expect measures.add_with_base(
    "A",
    _ => 1,
    ones => if ones.size == 5 { fail Refused {} } else { ones.size },
    :all,
    percent,
  ) fails Refused {}
  expect measures.add_with_base(
    "B",
    _ => 1,
    ones => ones.size,
    :all,
    (count, base) => if count == 3 { fail Refused {} } else { percent(count, base) },
  ) fails Refused {}
  measures.add_with_base("C", _ => 1, ones => ones.size, :all, percent)
  expect measures.tabulate().columns == [["2025", "C"], ["2026", "C"]]
}

test "a base that's itself none is still given to the format" {
  sheet = by_region_and_year()
  var measures = sheet.measures()
  measures.add_with_base(
    "Least large sale",
    sale => sale.amount,
    amounts => amounts.filter(amount => amount > 250).min(),
    :column,
    (least, base) => "{least else 0}/{base else 0}",
  )

  expect measures.tabulate().figures == [["0/0", "300/300"], [none, "500/300"]]
}
