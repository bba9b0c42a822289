// Arranges records into an HTML table with nested row and column headings.
//
//     var sheet = Crosstab(sales)
//     sheet.add_rows("Region", sale => sale.region, total: :last("All regions"))
//     sheet.add_columns(sale => sale.year)
//     figures = sheet.tabulate(sale => sale.amount, amounts => amounts.sum())
//     page = figures.html("sales", sum => sum.with_commas())
//
// A table can also show several measures, and compare one with a base.
//
//     var measures = sheet.measures()
//     measures.add("Sales", _ => 1, ones => ones.size, count => "{count}")
//     measures.add_with_base("Share", sale => sale.amount, all => all.sum(), :column, percent)
//     report = measures.tabulate().html("report", text => text)

pub module

import markup
import ./base { compare_with_bases }
import ./contents { Contents }
import ./figures { combine_cells }
import ./ids { HeadingIds }
import ./layout { Layout }
import ./level { Level }
import ./measure { Measure, texts_across, texts_down }
import ./percentage
import ./render
import ./side { Side }

pub type Base = base.Base
pub type Ids = ids.Ids
pub type Order = level.Order
pub type Total = level.Total

// A key that's sorted by one thing and shown as another, such as a month's number and its name.
pub data Labeled<K> { key: K, label: Text }

Labeled is Ordered

Labeled<K> is Shown {
  fn text(self) -> Text { @label }
}

// The most levels on each side. A total's heading may have to span them all, and each heading names
// all those outside it, so the markup grows with the square of their number, or with its cube if
// the ids are named.
const max_levels = 1000

// Some records, and the levels of headings to arrange them by. It borrows the records.
pub type Crosstab<R> {
  internal records: [R],
  internal readonly row_titles: List<Text> = [],
  internal readonly row_levels: List<Level> = [],
  internal readonly column_levels: List<Level> = [],
}
  claim @row_levels.size <= max_levels and @column_levels.size <= max_levels

pub fn Crosstab.new(records: [R]) -> Crosstab<R> { Crosstab { records } }

// Adds a level of headings down the side, inside those that were added before. `key` is called once
// for each record. A total on the outermost level is the grand total, and one on an inner level is
// a subtotal for each heading of the level outside it.
pub fn Crosstab.add_rows<R, K: Ordered + Key + Shown + Copy, E>(
  edit self,
  take title: Text,
  key: fn(R) -> K fails E,
  take total: Total = :omitted,
  order: Order = :ascending,
) fails E {
  require @row_levels.size < max_levels

  @row_levels.push(Level(@records.map(key), order, total))
  @row_titles.push(title)
}

// Adds a level of headings across the top, as `add_rows` does down the side.
pub fn Crosstab.add_columns<R, K: Ordered + Key + Shown + Copy, E>(
  edit self,
  key: fn(R) -> K fails E,
  take total: Total = :omitted,
  order: Order = :ascending,
) fails E {
  require @column_levels.size < max_levels

  @column_levels.push(Level(@records.map(key), order, total))
}

// Works out every figure. `value` is called once for each record. `combine` is called once for each
// cell that has records, totals included, with the values of those records in their original order.
// It's never given an empty list.
pub fn Crosstab.tabulate<R, V: Copy, F: Owned, E>(
  self,
  value: fn(R) -> V fails E,
  combine: fn([V]) -> F fails E,
) -> Table<F> fails E {
  values = @records.map(value)
  down = Side(@row_levels, @records.size)
  across = Side(@column_levels, @records.size)
  figures = combine_cells(down.lines, across.lines, across.axis, values, combine)
  Table(down, across, @row_titles, figures)
}

// Where the measures' names go: across the top, or down the side under a title in the corner.
pub type Names = across | down(Text)

// The measures to show in one table. Each is worked out and formatted as it's added, so their types
// may differ. It borrows the records.
pub type Measures<R> {
  internal readonly records: [R],
  internal readonly titles: List<Text>,
  internal readonly down: Side,
  internal readonly across: Side,
  internal readonly added: List<Measure> = [],
}
  claim @down.axis.levels.size <= max_levels and @across.axis.levels.size <= max_levels
  claim @down.axis.paths.size == @records.size and @across.axis.paths.size == @records.size

// Starts a table of several measures, with the levels that have been added so far.
pub fn Crosstab.measures(self) -> Measures<R> {
  Measures {
    records: @records,
    titles: @row_titles,
    down: Side(@row_levels, @records.size),
    across: Side(@column_levels, @records.size),
  }
}

// Adds a measure after the others. `value` and `combine` are called as `Crosstab.tabulate` calls
// them, and `format` is called once for each figure.
pub fn Measures.add<R, V: Copy, F: Owned, E>(
  edit self,
  take name: Text,
  value: fn(R) -> V fails E,
  combine: fn([V]) -> F fails E,
  format: fn(F) -> Text fails E,
) fails E {
  figures = combine_cells(@down.lines, @across.lines, @across.axis, @records.map(value), combine)
  texts = figures.map(row => row.map(figure => figure.map(format)))
  @added.push(Measure { name, texts })
}

// Adds a measure whose `format` is given each figure and then its base, as `percent` expects. The
// base is combined from the records of the cell's `:row`, of its `:column`, from `:all` of them,
// from those of its column under its `:parent_row`, or from those of its row under its
// `:parent_column`. `combine` is called once for each figure, and once for each base, however many
// cells share it.
pub fn Measures.add_with_base<R, V: Copy, F: Owned, E>(
  edit self,
  take name: Text,
  value: fn(R) -> V fails E,
  combine: fn([V]) -> F fails E,
  base: Base,
  format: fn(F, F) -> Text fails E,
) fails E {
  texts = compare_with_bases(@down, @across, @records.map(value), combine, base, format)
  @added.push(Measure { name, texts })
}

// Returns a table whose figures are the measures' formatted texts. Their names are its innermost
// headings, so each column, or each row if they go down the side, becomes one for each measure.
pub fn Measures.tabulate(self, names: Names = :across) -> Table<Text> {
  require not @added.is_empty()

  labels = @added.map(measure => measure.name)
  match names {
    :across => {
      texts = texts_across(@added, @down.lines.size, @across.lines.size)
      Table(@down, @across, @titles, texts, column_names: labels)
    }
    :down(title) => {
      texts = texts_down(@added, @down.lines.size, @across.lines.size)
      Table(@down, @across, @titles + [title], texts, row_names: labels)
    }
  }
}

// `rows` and `columns` have the labels of each one's headings, from the outermost inward, just as
// they were given, with a measure's name last. `figures[row][column]` is none where there are no
// records.
pub type Table<F: Owned> {
  pub readonly rows: List<List<Text>>,
  pub readonly columns: List<List<Text>>,
  pub readonly figures: List<List<F?>>,
  titles: List<Text>,
  internal layout: Layout,
}

fn Table.new<F: Owned>(
  down: Side,
  across: Side,
  titles: [Text],
  take figures: List<List<F?>>,
  row_names: [Text] = [],
  column_names: [Text] = [],
) -> Table<F> {
  proved require down.axis.levels.size <= max_levels, across.axis.levels.size <= max_levels

  Table {
    rows: down.labels(row_names),
    columns: across.labels(column_names),
    figures,
    // The lone "Total" takes a column too, and its corner has no title.
    titles: if titles.is_empty() { [""] } else { titles },
    layout: Layout(down.row_headings(row_names), across.column_headings(column_names)),
  }
}

// Returns a <table> element. `format` gives the text of each figure, and isn't called for a cell
// that has no records. A blank label reads "(blank)", or "Total" if it's a total's, and a NUL is
// written as U+FFFD. Text is blank if it has only whitespace and Unicode's default ignorable code
// points. Nothing else counts, whatever a font draws.
//
// The headings' ids begin with `id_prefix`. Two tables never share an id if their prefixes differ,
// and neither has "row", "col" or "title" as one of its hyphen-separated parts.
//
// With `ids: :named`, an id is made from labels, so that a page can link to it. Hyphens join the
// prefix, "row", "col" or "title", and the labels from the outermost heading inward, as in
// "sales-row-north-new-york". In a label, A to Z become lower case, a space becomes a hyphen, and
// the rest is percent-encoded. If headings would share an id, totals come first, and then the
// markup's order decides. The first keeps the id, and the rest add ":2", ":3" and so on. So a link
// can move if one of those headings is added or removed, or if their order changes.
pub fn Table.html<F: Owned, E>(
  self,
  id_prefix: Str,
  format: fn(F) -> Text fails E,
  caption: Str = "",
  ids: Ids = :positional,
) -> Html fails E {
  figures = @figures.map(row => row.map(figure => figure.map(format)))
  contents = Contents { layout: @layout, titles: @titles, rows: @rows, columns: @columns, figures }
  render.html(contents, HeadingIds(contents, id_prefix, ids), caption)
}

// Formats a figure as a percentage of its base, as in "66.7%". It's rounded exactly, with halves
// away from zero, and is "n/a" if the base is zero.
pub fn percent(figure: Int, base: Int) -> Text { percentage.text(figure, base) }

// Does for decimals what `percent` does for integers.
pub fn decimal_percent<D: Decimal>(figure: D, base: D) -> Text { percent(figure.units, base.units) }
