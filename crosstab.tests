data Sale { region: Text, city: Text, year: Int, quarter: Int, amount: Int }

const sales: List<Sale> = [
  Sale { region: "South", city: "Rome", year: 2026, quarter: 1, amount: 70 },
  Sale { region: "North", city: "Oslo", year: 2025, quarter: 4, amount: 10 },
  Sale { region: "North", city: "Oslo", year: 2025, quarter: 4, amount: 20 },
  Sale { region: "North", city: "Bergen", year: 2025, quarter: 4, amount: 60 },
  Sale { region: "North", city: "Oslo", year: 2026, quarter: 2, amount: 0 },
]

fn by_place_and_year(records: [Sale]) -> Crosstab<Sale> {
  var sheet = Crosstab(records)
  sheet.add_rows("Region", sale => sale.region, total: :last("World"))
  sheet.add_rows("City", sale => sale.city, total: :last("All"))
  sheet.add_columns(sale => sale.year)
  sheet
}

fn sums_of(sheet: Crosstab<Sale>) -> Table<Int> {
  sheet.tabulate(sale => sale.amount, amounts => amounts.sum())
}

test "a cell with no records is none, and one whose records add up to zero is zero" {
  sums = sums_of(by_place_and_year(sales))
  expect sums.rows.map(labels => labels.join("/"))
    == ["North/Bergen", "North/Oslo", "North/All", "South/Rome", "South/All", "World"]
  expect sums.columns == [["2025"], ["2026"]]
  expect sums.figures == [[60, none], [30, 0], [90, 0], [none, 70], [none, 70], [90, 70]]
}

test "a subtotal is the mean of the records, and not of the cities' means" {
  means =
    by_place_and_year(sales).tabulate(sale => sale.amount, amounts => amounts.sum() / amounts.size)
  expect means.figures[..3].map(row => row[0]) == [60, 15, 30]
}

test "a side with no levels has one heading, over all the records" {
  sums = sums_of(Crosstab(sales))
  expect sums.rows == [["Total"]] and sums.columns == [["Total"]] and sums.figures == [[160]]
}

test "a labeled key is sorted by its key, and shown as its label" {
  seasons = ["Winter", "Spring", "Summer", "Autumn"]
  var sheet = Crosstab(sales)
  sheet.add_columns(sale => Labeled { key: sale.quarter, label: seasons[sale.quarter - 1] })
  expect sums_of(sheet).columns == [["Winter"], ["Spring"], ["Autumn"]]
}

test "a key that reads like the total isn't mistaken for it" {
  var sheet = Crosstab(sales)
  sheet.add_rows("Region", sale => sale.region, total: :first("North"))
  expect sums_of(sheet).figures == [[160], [90], [70]]
}

data Refused {}

test "a failure in the caller's function is passed on, and adds no level" {
  var sheet = Crosstab(sales)
  expect sheet.add_rows("City", sale => if sale.amount > 0 {
    sale.city
  } else {
    fail Refused {}
  }) fails Refused {}

  expect sheet.row_titles.is_empty() and sums_of(sheet).rows == [["Total"]]
  expect sheet.tabulate(
    sale => sale.amount,
    amounts => if amounts.size < 2 { 0 } else { fail Refused {} },
  ) fails Refused {}
}
