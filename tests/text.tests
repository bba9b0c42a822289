// Checks that the caller's text reaches a browser as text, and in the right place.

import crosstab { Crosstab, Ids }
import ./browser { Grid, ignorable_ranges, is_invisible, read_table }

// The table has one title, and a key and a total on each side. Every text in it is the given one.
fn with_text_everywhere(text: Str, ids: Ids = :positional) -> Grid {
  records = [1]
  var sheet = Crosstab(records)
  sheet.add_rows(text, _ => Text(text), total: :first(text))
  sheet.add_columns(_ => Text(text), total: :last(text))
  counts = sheet.tabulate(_ => 1, ones => ones.size)
  read_table(counts.html(text, _ => Text(text), caption: text, ids: ids).text())
}

fn check_reads_back(text: Str) {
  grid = with_text_everywhere(text)
  written = text.split(0).list().join("\u{fffd}")
  expect grid.caption == if text.is_empty() { none } else { some(written) }
  expect grid.cells[0].text == if is_invisible(text) { "" } else { written }
  key: Text = if is_invisible(text) { "(blank)" } else { written }
  total: Text = if is_invisible(text) { "Total" } else { written }
  expect grid.cells[1..].map(cell => cell.text)
    == [key, total, total, written, written, key, written, written]
  expect grid.at(2, 1).headers.map(id => some(id)) == [grid.at(2, 0).id, grid.at(0, 1).id]

  named = with_text_everywhere(text, :named)
  expect named == grid.with_ids(named.ids())
}

test "the caption is the table's own, and is left out if it's empty" {
  expect with_text_everywhere("Sales").caption == "Sales"
  expect with_text_everywhere("").caption is none
}

test "text that looks like markup reads back as it was given" {
  check_reads_back(
    each(`"><script>`, `' onclick='x`, "</caption></td>", "<!--", "&amp;", "a\tb\r\n")
  )
}

test "only a row or column heading gets a stand-in for blank text" {
  check_reads_back(each("", "  ", "\t\u{a0}\n", "\u{200b}", "\u{3000}\u{feff}"))
}

test "the ignorable characters are blank, alone or among others, and their neighbors aren't" {
  (first, last) = each(ignorable_ranges)
  char = Char.of(u32(each(first - 1, first, last, last + 1))) else panic("it isn't a surrogate")
  for text in ["{char}", " {char}\u{200e}\u{a0}", "{char}a{char}"] { check_reads_back(text) }
}

test "text isn't blank just because a font may draw nothing for it" {
  text = each("\u{2800}", "\u{fffc}", "\u{1d159}", "\x01")
  expect with_text_everywhere(text).cells.all(cell => cell.text == text)
}

test "each NUL reads back as one U+FFFD" {
  check_reads_back(each("\x00", "<\x00b>", "\x00\x00", " \x00 ", "\x00é\u{fffd}\x01\x00"))
}

test "a NUL makes no element, and is percent-encoded in an id" {
  records = [1]
  var sheet = Crosstab(records)
  sheet.add_rows("<\x00b>", number => number)
  counts = sheet.tabulate(_ => 1, ones => ones.size)
  grid = read_table(counts.html("s\x00", _ => "<\x00b>", caption: "<\x00b>").text())
  expect grid.caption == "<\u{fffd}b>"
  expect grid.cells.map(cell => cell.text) == ["<\u{fffd}b>", "Total", "1", "<\u{fffd}b>"]
  expect grid.cells.filter_map(cell => cell.id) == ["s%00-r0c0", "s%00-r0c1", "s%00-r1c0"]
}

test "any text reads back as it was given, apart from stand-ins and NULs" (text: Text) {
  check_reads_back(text)
}
