// This file is only here for its proofs, and the package's users can't import it. The claims are
// here, and not on the generic functions, so that they aren't proved again for each type that's
// used.

import ./axis { Axis }
import ./crosstab { Crosstab, Order, Table, Total }
import ./level { Level, is_found_before }

pub data Sale { year: Int, amount: Int }

// Adding a level of rows keeps the others, and gives each record the label of its own key.
pub fn add_years_down(edit sheet: Crosstab<Sale>, title: Text, total: Total, order: Order) {
  claim sheet.row_titles == old sheet.row_titles + [title]
  claim sheet.column_levels == old sheet.column_levels
  claim adds_years(old sheet.row_levels, sheet.row_levels, sheet.records, total, order)

  sheet.add_rows(title, sale => sale.year, total, order)
}

pub fn add_years_across(edit sheet: Crosstab<Sale>, total: Total, order: Order) {
  claim sheet.row_titles == old sheet.row_titles and sheet.row_levels == old sheet.row_levels
  claim adds_years(old sheet.column_levels, sheet.column_levels, sheet.records, total, order)

  sheet.add_columns(sale => sale.year, total, order)
}

spec fn adds_years(
  before: [Level],
  after: [Level],
  sales: [Sale],
  total: Total,
  order: Order,
) -> Bool {
  added = after.last() else return false
  years = sales.map(sale => sale.year)
  after == before + [added]
    and added.total == total
    and added.ranks.size == sales.size
    and every i, sale in sales {
      added.label_of(i) == "{sale.year}" and every j, other in sales {
        (added.ranks[i] == added.ranks[j]) == (sale.year == other.year) and match order {
          :ascending => (added.ranks[i] < added.ranks[j]) == (sale.year < other.year)
          :descending => (added.ranks[i] < added.ranks[j]) == (sale.year > other.year)
          :as_found =>
            (added.ranks[i] < added.ranks[j]) == is_found_before(years, sale.year, other.year)
        }
      }
    }
}

// This `combine` keeps all that it's given, so the claims say exactly which values reach each cell.
pub fn values_in_each_cell(sheet: Crosstab<Int>) -> Table<List<Int>> {
  spec down = Axis(sheet.row_levels, sheet.records.size)
  spec across = Axis(sheet.column_levels, sheet.records.size)

  // The table has all the lines of both heading trees, and no others.
  claim result.layout.down.paths == down.lines().map(line => line.path)
  claim result.layout.across.paths == across.lines().map(line => line.path)

  // Each level has a column or a row for its headings, so the layout leaves none of them out.
  claim result.layout.stub_width() == max(down.levels.size, 1)
  claim if not sheet.records.is_empty() {
    result.layout.head_height() == max(across.levels.size, 1)
  }

  // Each figure comes from just the records that are under both its row and its column, and is none
  // exactly if there aren't any.
  claim every row, row_path in result.layout.down.paths {
    every column, column_path in result.layout.across.paths {
      own = across.under(down.under(range_list(0, sheet.records.size), row_path), column_path)
      match result.figures[row][column] {
        none => own.size == 0
        some(values) => own.size > 0 and values == own.map(at => sheet.records[at])
      }
    }
  }

  // `rows` and `columns` are in step with `figures`, and have the labels of their own records.
  claim result.rows.size == result.figures.size == result.layout.down.paths.size
  claim result.columns.size == result.layout.across.paths.size
  claim every row in result.figures { row.size == result.columns.size }
  claim every row, path in result.layout.down.paths { are_labels_on(down, result.rows[row], path) }
  claim every column, path in result.layout.across.paths {
    are_labels_on(across, result.columns[column], path)
  }

  sheet.tabulate(record => record, values => copy values)
}

spec fn are_labels_on(side: Axis, labels: [Text], path: [Int]) -> Bool {
  if side.levels.is_empty() { labels == ["Total"] } else { side.are_labels_of(labels, path) }
}
