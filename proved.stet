// This file is only here for its proofs, and the package's users can't import it. The claims are
// here, and not on the generic functions, so that they aren't proved again for each type that's
// used.

import ./axis { Axis }
import ./crosstab { Base, Crosstab, Measures, Order, Table, Total }
import ./headings { Headings }
import ./level { Level, is_found_before }
import ./measure { Measure }
import ./side { Side }

pub data Sale { year: Int, amount: Int }

// Adding a level of rows keeps the others, and gives each record the label of its own key.
pub fn add_years_down(edit sheet: Crosstab<Sale>, title: Text, total: Total, order: Order) {
  claim sheet.row_titles == old sheet.row_titles + [title]
  claim sheet.column_levels == old sheet.column_levels
  claim adds_years(old sheet.row_levels, sheet.row_levels, sheet.records, total, order)

  sheet.add_rows(title, sale => sale.year, total, order)
}

pub fn add_years_across(edit sheet: Crosstab<Sale>, total: Total, order: Order) {
  claim sheet.row_titles == old sheet.row_titles and sheet.row_levels == old sheet.row_levels
  claim adds_years(old sheet.column_levels, sheet.column_levels, sheet.records, total, order)

  sheet.add_columns(sale => sale.year, total, order)
}

spec fn adds_years(
  before: [Level],
  after: [Level],
  sales: [Sale],
  total: Total,
  order: Order,
) -> Bool {
  added = after.last() else return false
  years = sales.map(sale => sale.year)
  after == before + [added]
    and added.total == total
    and added.ranks.size == sales.size
    and every i, sale in sales {
      added.label_of(i) == "{sale.year}" and every j, other in sales {
        (added.ranks[i] == added.ranks[j]) == (sale.year == other.year) and match order {
          :ascending => (added.ranks[i] < added.ranks[j]) == (sale.year < other.year)
          :descending => (added.ranks[i] < added.ranks[j]) == (sale.year > other.year)
          :as_found =>
            (added.ranks[i] < added.ranks[j]) == is_found_before(years, sale.year, other.year)
        }
      }
    }
}

// This `combine` keeps all that it's given, so the claims say exactly which values reach each cell.
pub fn values_in_each_cell(sheet: Crosstab<Int>) -> Table<List<Int>> {
  spec down = Axis(sheet.row_levels, sheet.records.size)
  spec across = Axis(sheet.column_levels, sheet.records.size)

  // The table has all the lines of both heading trees, and no others.
  claim result.layout.down.paths == down.lines().map(line => line.path)
  claim result.layout.across.paths == across.lines().map(line => line.path)

  // Each level has a column or a row for its headings, so the layout leaves none of them out.
  claim result.layout.stub_width() == max(down.levels.size, 1)
  claim if not sheet.records.is_empty() {
    result.layout.head_height() == max(across.levels.size, 1)
  }

  // Every level is one of keys, and a plain table has no measures' names.
  claim not result.layout.down.has_names and not result.layout.across.has_names
  claim result.layout.down.key_depth == down.levels.size
  claim if not sheet.records.is_empty() { result.layout.across.key_depth == across.levels.size }

  // Each figure comes from just the records that are under both its row and its column, and is none
  // exactly if there aren't any.
  claim every row, row_path in result.layout.down.paths {
    every column, column_path in result.layout.across.paths {
      own = across.under(down.under(range_list(0, sheet.records.size), row_path), column_path)
      match result.figures[row][column] {
        none => own.size == 0
        some(values) => own.size > 0 and values == own.map(at => sheet.records[at])
      }
    }
  }

  // `rows` and `columns` are in step with `figures`, and have the labels of their own records.
  claim result.rows.size == result.figures.size == result.layout.down.paths.size
  claim result.columns.size == result.layout.across.paths.size
  claim every row in result.figures { row.size == result.columns.size }
  claim every row, path in result.layout.down.paths { are_labels_on(down, result.rows[row], path) }
  claim every column, path in result.layout.across.paths {
    are_labels_on(across, result.columns[column], path)
  }

  sheet.tabulate(record => record, values => copy values)
}

spec fn are_labels_on(side: Axis, labels: [Text], path: [Int]) -> Bool {
  if side.levels.is_empty() { labels == ["Total"] } else { side.are_labels_of(labels, path) }
}

// Measures have the rows and columns that a plain table of the same levels has.
pub fn start_measures(sheet: Crosstab<Int>) -> Measures<Int> {
  claim result.records == sheet.records and result.added.is_empty()
  claim result.down.axis == Axis(sheet.row_levels, sheet.records.size)
  claim result.across.axis == Axis(sheet.column_levels, sheet.records.size)

  sheet.measures()
}

// A measure's texts come from just their cells' own records, and the other measures stay as they
// were.
pub fn add_values(edit measures: Measures<Int>, name: Text) {
  claim adds_measure(old measures, measures, name)
  claim every y, row in measures.down.lines {
    every x, column in measures.across.lines {
      own = values_under(measures, row.path, column.path)
      match measures.added[measures.added.size - 1].texts[y][x] {
        none => own.size == 0
        some(text) => own.size > 0 and text == listed(own)
      }
    }
  }

  measures.add(name, record => record, values => copy values, values => listed(values))
}

// So do its bases. They depend only on the cell's keys, and not on which other lines are shown.
pub fn add_values_with_base(edit measures: Measures<Int>, name: Text, base: Base) {
  claim adds_measure(old measures, measures, name)
  claim every y, row in measures.down.lines {
    every x, column in measures.across.lines {
      own = values_under(measures, row.path, column.path)
      whole = match base {
        :row => values_under(measures, row.path, [])
        :column => values_under(measures, [], column.path)
        :all => values_under(measures, [], [])
        :parent_row => values_under(measures, parent_of(row.path), column.path)
        :parent_column => values_under(measures, row.path, parent_of(column.path))
      }

      match measures.added[measures.added.size - 1].texts[y][x] {
        none => own.size == 0
        some(text) => own.size > 0 and text == compared(own, whole)
      }
    }
  }

  prove every row in measures.down.lines {
    row.records == measures.down.axis.under(range_list(0, measures.records.size), row.path)
  }

  measures.add_with_base(
    name,
    record => record,
    values => copy values,
    base,
    (own, whole) => compared(own, whole),
  )
}

fn listed(values: [Int]) -> Text { "{values}" }

fn compared(values: [Int], whole: [Int]) -> Text { "{values} of {whole}" }

spec fn values_under(measures: Measures<Int>, row: [Int], column: [Int]) -> [Int] {
  in_row = measures.down.axis.under(range_list(0, measures.records.size), row)
  measures.across.axis.under(in_row, column).map(at => measures.records[at])
}

spec fn parent_of(path: [Int]) -> [Int] { path[..max(path.size - 1, 0)] }

spec fn adds_measure(before: Measures<Int>, after: Measures<Int>, name: Text) -> Bool {
  last = after.added.last() else return false
  after.added == before.added + [last]
    and last.name == name
    and after.records == before.records
    and after.down == before.down
    and after.across == before.across
}

// Each column becomes one for each measure, in order, with that measure's name and its texts.
pub fn names_across(measures: Measures<Int>) -> Table<Text> {
  spec count = measures.added.size

  claim has_each_line(measures.down, result.rows, result.layout.down)
  claim has_each_measure(measures.across, measures.added, result.columns, result.layout.across)
  claim result.figures.size == result.rows.size
  claim every y, row in result.figures {
    row.size == result.columns.size
      and every x, text in row { text == measures.added[x % count].texts[y][x / count] }
  }

  measures.tabulate(names: :across)
}

// The same texts are shown if the names go down the side.
pub fn names_down(measures: Measures<Int>, title: Text) -> Table<Text> {
  spec count = measures.added.size

  claim has_each_measure(measures.down, measures.added, result.rows, result.layout.down)
  claim has_each_line(measures.across, result.columns, result.layout.across)
  claim result.figures.size == result.rows.size
  claim every y, row in result.figures {
    row.size == result.columns.size
      and every x, text in row { text == measures.added[y % count].texts[y / count][x] }
  }

  measures.tabulate(names: :down(title))
}

spec fn has_each_line(side: Side, labels: [List<Text>], headings: Headings) -> Bool {
  headings.paths == side.lines.map(line => line.path)
    and labels.size == side.lines.size
    and (side.lines.is_empty() or headings.depth == max(side.axis.levels.size, 1))
    and (side.lines.is_empty() or headings.key_depth == side.axis.levels.size)
    and not headings.has_names
    and every at, line in side.lines { are_labels_on(side.axis, labels[at], line.path) }
}

spec fn has_each_measure(
  side: Side,
  measures: [Measure],
  labels: [List<Text>],
  headings: Headings,
) -> Bool {
  count = measures.size
  count > 0
    and labels.size == headings.paths.size == side.lines.size * count
    and (side.lines.is_empty()
      or (headings.has_names and headings.depth == side.axis.levels.size + 1))
    and every at, own in labels {
      headings.paths[at] == side.lines[at / count].path
        and own.last() == measures[at % count].name
        and side.axis.are_labels_of(own[..own.size - 1], headings.paths[at])
    }
}
