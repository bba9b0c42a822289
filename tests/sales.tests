// The records and measures that the tests of measures and of shares have in common.

import crosstab { Crosstab, Measures, Table, Total }
import ./browser { Grid, read_table }

pub type Usd = Decimal(2)

pub data Sale { region: Text, city: Text, year: Int, amount: Int }

pub const five_sales: List<Sale> = [
  Sale { region: "North", city: "Bergen", year: 2026, amount: 300 },
  Sale { region: "North", city: "Oslo", year: 2025, amount: 100 },
  Sale { region: "North", city: "Oslo", year: 2026, amount: 200 },
  Sale { region: "North", city: "Oslo", year: 2026, amount: 500 },
  Sale { region: "South", city: "Rome", year: 2026, amount: 500 },
]

pub fn by_region_and_year(regions: Total = :omitted, years: Total = :omitted) -> Crosstab<Sale> {
  var sheet = Crosstab(five_sales)
  sheet.add_rows("Region", sale => sale.region, regions)
  sheet.add_columns(sale => sale.year, years)
  sheet
}

pub fn mean_of(amounts: [Int]) -> Usd { Usd(amounts.sum()).div(amounts.size, :half_up) }

pub fn add_revenue(edit measures: Measures<Sale>, name: Str = "Revenue") {
  measures.add(name, sale => sale.amount, amounts => amounts.sum(), sum => sum.with_commas())
}

pub fn add_count(edit measures: Measures<Sale>, name: Str = "Sales") {
  measures.add(name, _ => true, all => all.size, count => "{count}")
}

pub fn add_mean(edit measures: Measures<Sale>, name: Str = "Mean") {
  measures.add(name, sale => sale.amount, mean_of, mean => "{mean}")
}

pub fn shown(texts: Table<Text>) -> Grid { read_table(texts.html("t", text => text).text()) }
