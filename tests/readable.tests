// Checks that every heading has something to read, and that nothing else changes for it.

import crosstab { Crosstab, Ids, Labeled }
import ./browser { Grid, read_table }
import ./helpers { shown, sums_of_numbers }
import ./sales { Sale, sums_of }

// The text at each place below the column headings.
fn body_of(grid: Grid) -> List<List<Text>> {
  grid.places[grid.head_height..].map(row => row.map(at => grid.cells[at].text))
}

test "keys that differ only by a NUL look different, and keep it in the table's rows" {
  sales: List<Sale> = [
    Sale { city: "Oslo", amount: 1 },
    Sale { city: "Oslo\x00", amount: 2 },
    Sale { city: "\x00", amount: 4 },
  ]

  var sheet = Crosstab(sales)
  sheet.add_rows("City", sale => sale.city)
  sums = sums_of(sheet)
  expect body_of(shown(sums, "sales")) == [["\u{fffd}", "4"], ["Oslo", "1"], ["Oslo\u{fffd}", "2"]]
  expect sums.rows == [["\x00"], ["Oslo"], ["Oslo\x00"]]
}

test "a sale with no city doesn't sound like the figure for its whole region" {
  sales: List<Sale> = [Sale { city: "Oslo", amount: 1200 }, Sale { city: "", amount: 50 }]
  var sheet = Crosstab(sales)
  sheet.add_rows("Region", _ => "North")
  sheet.add_rows("City", sale => sale.city, total: :last("Subtotal"))
  sheet.add_columns(_ => 2026)
  sums = sums_of(sheet)
  grid = shown(sums, "sales")
  expect body_of(grid)
    == [["North", "(blank)", "50"], ["North", "Oslo", "1200"], ["North", "Subtotal", "1250"]]
  expect grid.at(0, 2).text == "2026"
  expect grid.at(1, 2).names([grid.at(1, 0), grid.at(1, 1), grid.at(0, 2)])
  expect sums.rows[0] == ["North", ""]
}

test "headings that read alike are still ordered and told apart by their keys" {
  sales: List<Sale> = [
    Sale { city: "Oslo", amount: 1 },
    Sale { city: "(blank)", amount: 2 },
    Sale { city: "#1", amount: 4 },
    Sale { city: "  ", amount: 8 },
    Sale { city: "", amount: 16 },
  ]

  var sheet = Crosstab(sales)
  sheet.add_columns(sale => sale.city)
  sums = sums_of(sheet)
  grid = shown(sums, "sales")
  headings = grid.cells.filter(cell => cell.scope == "col")
  expect headings.map(cell => cell.text) == ["(blank)", "(blank)", "#1", "(blank)", "Oslo"]
  expect Set.of(headings.filter_map(cell => cell.id)).size == 5
  expect body_of(grid) == [["Total", "16", "8", "4", "2", "1"]]
  expect sums.columns == [[""], ["  "], ["#1"], ["(blank)"], ["Oslo"]]
}

test "a labeled key's blank label gets a stand-in, and other labels aren't trimmed" {
  sales: List<(Labeled<Int>, Sale)> = [
    (Labeled { key: 1, label: "Q1" }, Sale { city: "Oslo", amount: 5 }),
    (Labeled { key: 2, label: "\t" }, Sale { city: "Oslo", amount: 6 }),
    (Labeled { key: 2, label: "\t" }, Sale { city: " Rome ", amount: 7 }),
  ]

  var sheet = Crosstab(sales)
  sheet.add_rows("Quarter", ((quarter, _)) => quarter)
  sheet.add_rows("City", ((_, sale)) => sale.city)
  grid = shown(sheet.tabulate(((_, sale)) => sale.amount, amounts => amounts.sum()), "sales")
  expect body_of(grid)
    == [["Q1", "Oslo", "5"], ["(blank)", " Rome ", "7"], ["(blank)", "Oslo", "6"]]
  expect grid.at(2, 0).height == 2
}

test "a total with a blank label isn't taken for the missing value" {
  sales: List<Sale> = [Sale { city: "", amount: 3 }, Sale { city: "Oslo", amount: 4 }]
  var sheet = Crosstab(sales)
  sheet.add_rows("", sale => sale.city, total: :last(""))
  sums = sums_of(sheet)
  grid = shown(sums, "sales")
  expect not grid.at(0, 0).is_heading and grid.at(0, 0).text == ""
  expect body_of(grid) == [["(blank)", "3"], ["Oslo", "4"], ["Total", "7"]]
  expect grid.cells.filter(cell => cell.is_total) == [grid.at(3, 0), grid.at(3, 1)]
  expect sums.rows[2] == [""]
}

// Both sides have a total, and an outer heading that's too wide for one cell across the top.
fn with_every_label(label: Str) -> Grid {
  numbers = List.filled_by(1001, number => number)
  var sheet = Crosstab(numbers)
  sheet.add_rows("Parity", number => Labeled { key: number % 2, label }, total: :first(label))
  sheet.add_columns(_ => Text(label), total: :last(label))
  sheet.add_columns(number => Labeled { key: number, label })
  shown(sums_of_numbers(sheet), "sales")
}

test "a stand-in changes only a heading's text, and is in each piece of a long heading" {
  var expected = with_every_label("x")
  for edit cell in expected.cells {
    if cell.text == "x" {
      cell.text = if cell.is_total { "Total" } else { "(blank)" }
    }
  }

  expect with_every_label(" ") == expected
}

test "an invisible label gets a stand-in, and stays as given in its id and the table's rows" {
  sales: List<Sale> = [
    Sale { city: "\u{ad}", amount: 1 },
    Sale { city: "\u{200e}", amount: 2 },
    Sale { city: "\u{2068} \u{2069}", amount: 4 },
    Sale { city: "\u{3164}", amount: 8 },
  ]

  var sheet = Crosstab(sales)
  sheet.add_rows("City", sale => sale.city, total: :last("\u{200f}"))
  sums = sums_of(sheet)
  expect body_of(shown(sums, "sales", each(Ids.all)))
    == [["(blank)", "1"], ["(blank)", "2"], ["(blank)", "4"], ["(blank)", "8"], ["Total", "15"]]
  expect shown(sums, "sales", :named).ids()[2..] == [
    "sales-row-%C2%AD",
    "sales-row-%E2%80%8E",
    "sales-row-%E2%81%A8-%E2%81%A9",
    "sales-row-%E3%85%A4",
    "sales-row-%E2%80%8F",
  ]

  expect sums.rows == [["\u{ad}"], ["\u{200e}"], ["\u{2068} \u{2069}"], ["\u{3164}"], ["\u{200f}"]]
}

test "an invisible title or name is blank, and other text keeps its invisible characters" {
  cities: List<Text> = ["\u{200e}\x00", "\u{200e}Oslo"]
  var sheet = Crosstab(cities)
  sheet.add_rows("\u{200e}", city => city, total: :last("All"))
  var measures = sheet.measures()
  measures.add("\u{fe0f}\u{e0001}", _ => 1, ones => ones.size, _ => "\u{200e}")
  markup = measures.tabulate().html("sales", text => text, "\u{200e}", each(Ids.all))
  grid = read_table(markup.text())

  corner = grid.at(0, 0)
  expect not corner.is_heading and corner.text == "" and corner.id is none
  expect grid.cells.all(cell => cell.scope != "row" or cell.headers.is_empty())
  expect grid.at(0, 1).text == "(blank)"
  expect body_of(grid)
    == [["\u{200e}\u{fffd}", "\u{200e}"], ["\u{200e}Oslo", "\u{200e}"], ["All", "\u{200e}"]]
  expect grid.caption == "\u{200e}"
}
