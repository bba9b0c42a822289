// Prints a web page of sales, by region and city down the side and by year and quarter across the
// top. A second table has several measures side by side, one of them a share.

import crosstab { Crosstab, Labeled, decimal_percent }
import markup

type Usd = Decimal(2)

data Sale { region: Text, city: Text, year: Int, quarter: Int, amount: Usd }

const style: Html = embed "style.html"

const sales: List<Sale> = [
  Sale { region: "North", city: "Oslo", year: 2025, quarter: 3, amount: 1200.00 },
  Sale { region: "North", city: "Oslo", year: 2025, quarter: 4, amount: 860.50 },
  Sale { region: "North", city: "Oslo", year: 2025, quarter: 4, amount: 415.25 },
  Sale { region: "North", city: "Bergen", year: 2025, quarter: 4, amount: 310.00 },
  Sale { region: "North", city: "Bergen", year: 2026, quarter: 1, amount: 745.75 },
  Sale { region: "South", city: "Rome", year: 2025, quarter: 3, amount: 2040.00 },
  Sale { region: "South", city: "Rome", year: 2026, quarter: 2, amount: 1580.10 },
  // This sale was refunded, so its cell shows zero, unlike the cells that have no sales.
  Sale { region: "South", city: "Naples", year: 2026, quarter: 1, amount: 99.00 },
  Sale { region: "South", city: "Naples", year: 2026, quarter: 1, amount: -99.00 },
]

fn sales_table() -> Html {
  var sheet = Crosstab(sales)
  sheet.add_rows("Region", sale => sale.region, total: :last("All regions"))
  sheet.add_rows("City", sale => sale.city, total: :last("Subtotal"))
  sheet.add_columns(sale => sale.year, total: :last("All years"))
  sheet.add_columns(
    sale => Labeled { key: sale.quarter, label: "Q{sale.quarter}" },
    total: :last("Full year"),
  )

  sums = sheet.tabulate(sale => sale.amount, amounts => amounts.sum())
  sums.html("sales", sum => sum.text().with_commas(), caption: "Sales in dollars")
}

fn measures_table() -> Html {
  var sheet = Crosstab(sales)
  sheet.add_rows("Region", sale => sale.region, total: :last("All regions"))
  sheet.add_rows("City", sale => sale.city, total: :last("Subtotal"))
  sheet.add_columns(sale => sale.year, total: :last("All years"))

  var measures = sheet.measures()
  measures.add("Revenue", sale => sale.amount, all => all.sum(), sum => sum.text().with_commas())
  measures.add("Sales", _ => 1, ones => ones.size, count => "{count}")
  measures.add_with_base(
    "Share",
    sale => sale.amount,
    all => all.sum(),
    :parent_row,
    decimal_percent,
  )
  measures.tabulate().html(
    "measures",
    text => text,
    caption: "Each city's share of its region, and each region's of the whole",
  )
}

fn main() {
  page: Html = "<!doctype html><html lang='en'><meta charset='utf-8'><title>Sales</title>{style}{sales_table()}{measures_table()}"
  Console.print(page.text())
}
