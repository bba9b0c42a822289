#!/bin/sh
# Adds the package to a new project as README.md says, and proves a user's own claims about a table.
# An importer proves our claims again for its own key types, and that can fail even if they pass here.
set -e

package=$PWD
project=$(mktemp -d)
trap 'rm -rf "$project"' EXIT
cd "$project"

stet new . tool empty
stet add "$package" local/crosstab | grep 'may use Html' >grant
cat grant >>package.stet

cat >src/main.stet <<'END'
import local/crosstab { Crosstab, Table, decimal_percent }
import time

type Usd = Decimal(2)

pub data Sale { day: time.Date, price: Usd }

pub fn count(sales: [Sale]) -> Table<Int> {
  claim result.rows.size == result.figures.size
  claim every row in result.figures { row.size == result.columns.size }

  var sheet = Crosstab(sales)
  sheet.add_rows("Day", sale => sale.day)
  sheet.add_columns(sale => sale.price)
  sheet.tabulate(_ => 1, ones => ones.size)
}

pub fn report(sales: [Sale]) -> Table<Text> {
  claim result.rows.size == result.figures.size
  claim every row in result.figures { row.size == result.columns.size }

  var sheet = Crosstab(sales)
  sheet.add_rows("Day", sale => sale.day)
  var measures = sheet.measures()
  measures.add("Sales", _ => 1, ones => ones.size, size => "{size}")
  measures.add_with_base("Share", sale => sale.price, all => all.sum(), :all, decimal_percent)
  measures.tabulate(names: :down("Measure"))
}

fn main() { Console.print("{count([]).figures} {report([]).figures}") }
END

stet prove
