// The records, sheets and measures that the worked examples have in common.

import crosstab { Crosstab, Measures, Table, Total }
import ./browser { Grid }
import ./helpers { shown }

pub type Usd = Decimal(2)

// A test gives only the fields that matter to it.
pub data Sale {
  region: Text = "North",
  city: Text = "Oslo",
  customer: Text = "Acme",
  year: Int = 2025,
  quarter: Int = 1,
  amount: Int = 1,
}

pub const three_sales: List<Sale> = [
  Sale { region: "South", city: "Rome", amount: 10 },
  Sale { region: "North", city: "Oslo", amount: 30 },
  Sale { region: "North", city: "Rome", amount: 60 },
]

pub const five_sales: List<Sale> = [
  Sale { region: "North", city: "Bergen", year: 2026, amount: 300 },
  Sale { region: "North", city: "Oslo", year: 2025, amount: 100 },
  Sale { region: "North", city: "Oslo", year: 2026, amount: 200 },
  Sale { region: "North", city: "Oslo", year: 2026, amount: 500 },
  Sale { region: "South", city: "Rome", year: 2026, amount: 500 },
]

pub fn sales_in(cities: [Str]) -> List<Sale> { cities.map(city => Sale { city }) }

pub fn by_region_and_year(regions: Total = :omitted, years: Total = :omitted) -> Crosstab<Sale> {
  var sheet = Crosstab(five_sales)
  sheet.add_rows("Region", sale => sale.region, regions)
  sheet.add_columns(sale => sale.year, years)
  sheet
}

pub data Totals { regions: Total, cities: Total, years: Total }

pub const every_total = Totals {
  regions: :last("All regions"),
  cities: :last("Subtotal"),
  years: :last("All years"),
}

pub fn by_city_and_year(records: [Sale], totals: Totals) -> Crosstab<Sale> {
  var sheet = Crosstab(records)
  sheet.add_rows("Region", sale => sale.region, totals.regions)
  sheet.add_rows("City", sale => sale.city, totals.cities)
  sheet.add_columns(sale => sale.year, totals.years)
  sheet
}

pub fn sums_of(sheet: Crosstab<Sale>) -> Table<Int> {
  sheet.tabulate(sale => sale.amount, amounts => amounts.sum())
}

// The sheet's sums as a browser would read them.
pub fn with_named_ids(sheet: Crosstab<Sale>, prefix: Str = "sales") -> Grid {
  shown(sums_of(sheet), prefix, :named)
}

// The named ids of these cities' rows, which are in the order given.
pub fn ids_of_cities(cities: [Str], total: Total = :omitted) -> List<Text> {
  records = sales_in(cities)
  var sheet = Crosstab(records)
  sheet.add_rows("", sale => sale.city, total, :as_found)
  with_named_ids(sheet, prefix: "t").ids()[1..]
}

pub fn mean_of(amounts: [Int]) -> Usd { Usd(amounts.sum()).div(amounts.size, :half_up) }

pub fn add_revenue(edit measures: Measures<Sale>, name: Str = "Revenue") {
  measures.add(name, sale => sale.amount, amounts => amounts.sum(), sum => sum.with_commas())
}

pub fn add_count(edit measures: Measures<Sale>, name: Str = "Sales") {
  measures.add(name, _ => true, all => all.size, count => "{count}")
}

pub fn add_mean(edit measures: Measures<Sale>, name: Str = "Mean") {
  measures.add(name, sale => sale.amount, mean_of, mean => "{mean}")
}
