// Chooses the id of each heading. A positional id comes from its place. A named id comes from its
// labels, so that a link to it still works when the table gains a row. The labels give it a stem,
// such as "sales-row-oslo", and a number follows if another heading already has that stem.

import ./contents { Contents, HeadingKind }
import ./layout { Cell, Layout }

// Whether a heading's id comes from its place, as in "sales-r2c1", or from its labels, as in
// "sales-row-north-oslo".
pub type Ids = positional | named

// The ids of one table's headings. Positional ones need only the encoded prefix.
pub type HeadingIds = positional(Text) | named(NamedIds)

pub fn HeadingIds.new(contents: Contents, id_prefix: Str, ids: Ids) -> HeadingIds {
  // Spaces separate the ids in a `headers` attribute, so an id can't have one.
  prefix = id_prefix.percent_encode()
  match ids {
    :positional => :positional(prefix)
    :named => :named(named_ids(contents, prefix))
  }
}

pub fn HeadingIds.of(self, heading: Cell) -> Text {
  match self {
    :positional(prefix) => positional_id(prefix, heading)
    :named(ids) => ids.by_cell[heading]
  }
}

fn positional_id(prefix: Str, cell: Cell) -> Text {
  "{prefix}-r{cell.rows.start}c{cell.columns.start}"
}

// A positional id tells where its cell begins, so no two of a table's cells have the same one.
pub proof fn ids_are_distinct(prefix: Str, a: Cell, b: Cell) {
  claim if positional_id(prefix, a) == positional_id(prefix, b) {
    a.rows.start == b.rows.start and a.columns.start == b.columns.start
  }
}

fn named_ids(contents: Contents, take prefix: Text) -> NamedIds {
  proved require is_plain(prefix)

  var ids = NamedIds { prefix }
  for cell in totals_first(contents.layout) {
    if contents.at(cell) is :heading(heading) {
      ids.add(cell, word_for(heading.kind), heading.labels)
    }
  }

  ids
}

// A shared stem goes to the first heading that asks for it. So the totals come first, where no key
// can take their links, and then the others, each in the markup's order.
fn totals_first(layout: Layout) -> List<Cell> {
  var totals = List<Cell>(), others = List<Cell>()
  for row in 0..layout.height() {
    for cell in layout.cells_in(row) {
      if layout.role_of(cell) is :figure(_, _) { continue }
      if layout.is_total(cell) { totals.push(cell) } else { others.push(cell) }
    }
  }

  totals + others
}

table word_for(kind: HeadingKind) -> Str {
  :title  => "title"
  :row    => "row"
  :column => "col"
}

// The named ids given so far. `counts` has the number of headings that have each stem.
type NamedIds { prefix: Text, by_cell: Map<Cell, Text> = Map(), counts: Map<Text, Int> = Map() }
  // No two headings have the same id, whatever their labels are.
  claim every cell, id in @by_cell {
    every other, other_id in @by_cell { cell == other or id != other_id }
  }

  // Whitespace would make one id into two in a `headers` attribute.
  claim every _, id in @by_cell {
    every byte in id.bytes { byte > ' ' }
  }

  // The numbers that a stem hasn't reached yet are still free.
  claim every stem: Text {
    every number: Int {
      if is_plain(stem) and number > (@counts.get(stem) else 0) {
        every _, id in @by_cell { not is_numbered(id, stem, number) }
      }
    }
  }

  // A stem that has been counted is some heading's id.
  claim every stem, count in @counts {
    count >= 1 and any _, id in @by_cell { id == stem }
  }
  claim is_plain(@prefix)

spec fn is_plain(text: [u8]) -> Bool {
  every byte in text { byte > ' ' and byte != ':' }
}

spec fn is_numbered(id: Str, stem: Str, number: Int) -> Bool {
  if number == 1 { id == stem } else { id == "{stem}:{number}" }
}

// Gives a heading its stem as its id. Headings can share a stem, as "Oslo" and "OSLO" or the pieces
// of a long heading do, so repeats are numbered. No stem has a colon, whereas "oslo-2" could be
// that of another heading.
fn NamedIds.add(edit self, cell: Cell, kind: Str, labels: [Text]) {
  require not @by_cell.has(cell)
  spec wanted = stem_of(old @prefix, kind, labels)

  // It gets just its stem unless another heading already has that id, and no other id changes.
  claim (@by_cell[cell] == wanted) == every _, id in old @by_cell { id != wanted }
  claim every other: Cell {
    other == cell or @by_cell.get(other) == (old @by_cell).get(other)
  }

  stem = stem_of(@prefix, kind, labels)
  count = (@counts.get(stem) else 0) + 1
  prove every _, id in @by_cell { not is_numbered(id, stem, count) }
  @counts[stem] = count
  @by_cell[cell] = if count == 1 { stem } else { "{stem}:{count}" }
}

fn stem_of(prefix: Str, kind: Str, labels: [Text]) -> Text {
  claim if is_plain(prefix) { is_plain(result) }

  words = "{kind}-{labels.join("-")}"
  "{prefix}-{words.lower_ascii().replace(" ", "-").percent_encode()}"
}
