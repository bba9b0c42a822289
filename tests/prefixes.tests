// Checks README.md's rule for choosing the prefixes of several tables on a page.

import crosstab { Crosstab, Ids }
import ./helpers { shown, sums_of_numbers }

fn follow_the_rule(prefix: Str, other: Str) -> Bool {
  prefix != other and not has_reserved_part(prefix) and not has_reserved_part(other)
}

fn has_reserved_part(prefix: Str) -> Bool {
  prefix.split('-').any(word => word is "row" | "col" | "title")
}

const just_one: List<Int> = [1]

fn ids_of(sheet: Crosstab<Int>, prefix: Str, ids: Ids = :named) -> List<Text> {
  shown(sums_of_numbers(sheet), prefix, ids).ids()
}

test "the rule forbids a pair of prefixes that share an id, and allows one that don't" {
  var by_city = Crosstab(just_one)
  by_city.add_rows("Continent", _ => "Americas")
  by_city.add_rows("Country", _ => "COL")
  by_city.add_rows("City", _ => "Bogota", total: :last("Total"))
  ids = ids_of(by_city, "sales")
  plain = Crosstab(just_one)

  expect ids_of(plain, "sales-row-americas").filter(id => ids.has(id))
    == ["sales-row-americas-col-total"]
  expect not follow_the_rule("sales", "sales-row-americas")

  expect not ids_of(plain, "sales-americas").any(id => ids.has(id))
  expect follow_the_rule("sales", "sales-americas")
}

// The ids of both kinds for a title, a row and a column that all have this label.
fn ids_with(prefix: Str, label: Str) -> List<Text> {
  var sheet = Crosstab(just_one)
  sheet.add_rows(label, _ => Text(label))
  sheet.add_columns(_ => Text(label))
  ids_of(sheet, prefix, :positional) + ids_of(sheet, prefix, :named)
}

// Whether a table with this prefix can get an id of one with the other. Drawn labels would seldom
// do it, so this tries each ending of that id as a label.
fn can_imitate(prefix: Str, other: Str) -> Bool {
  ids_with(other, "a").any(id => {
    parts = id.split('-').list()
    endings = List.filled_by(parts.size, start => parts[start..].join("-"))
    endings.any(ending => {
      label = ending.percent_decode() else panic("an id is percent-encoded")
      ids_with(prefix, label).has(id)
    })
  })
}

// What could be taken for a piece of an id, or be written like another of these.
const pieces: List<Text> = [
  "", "-", "-a", "-row", "-col", "-title", "-Row", "-rows", " row", "%20row", "%2Drow", "-r1c0",
  ":2",
]

test "prefixes that follow the rule share no id, even if they begin alike" {
  common = each("", "a")
  prefix = "{common}{each("", "-", " row")}"
  other = "{common}{each(pieces)}{each(pieces)}"
  if follow_the_rule(prefix, other) {
    expect not can_imitate(prefix, other) and not can_imitate(other, prefix)
  }
}

// `can_imitate` writes tables for each hyphen, so thousands of them would take minutes.
type Short = Text where it.size <= 40

test "any two prefixes that follow the rule share no id" (
  common: Short,
  end: Short,
  other_end: Short,
) {
  if follow_the_rule(common + end, common + other_end) {
    expect not can_imitate(common + end, common + other_end)
  }
}

test "each part of the rule is needed" {
  other = each("a", "a-row", "a-col", "a-title", "a-row-b", "a-col-b", "a-title-b")
  expect can_imitate("a", other) and not follow_the_rule("a", other)
}
