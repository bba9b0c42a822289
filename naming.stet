// Makes ids from headings' labels, so that a link to one still works when the table gains a row.

import ./layout { Cell }

// The ids of one table's headings. `counts` has the number of headings that have each name.
pub type NamedIds {
  prefix: Text,
  pub readonly by_cell: Map<Cell, Text> = Map(),
  counts: Map<Text, Int> = Map(),
}
  // No two headings have the same id, whatever their labels are.
  claim every cell, id in @by_cell {
    every other, other_id in @by_cell { cell == other or id != other_id }
  }

  // Whitespace would make one id into two in a `headers` attribute.
  claim every _, id in @by_cell {
    every byte in id.bytes { byte > ' ' }
  }

  // The numbers that a name hasn't reached yet are still free.
  claim every name: Text {
    every number: Int {
      if is_plain(name) and number > (@counts.get(name) else 0) {
        every _, id in @by_cell { not is_numbered(id, name, number) }
      }
    }
  }

  // A name that has been counted is some heading's id.
  claim every name, count in @counts {
    count >= 1 and any _, id in @by_cell { id == name }
  }
  claim is_plain(@prefix)

spec fn is_plain(text: [u8]) -> Bool {
  every byte in text { byte > ' ' and byte != ':' }
}

spec fn is_numbered(id: Str, name: Str, number: Int) -> Bool {
  if number == 1 { id == name } else { id == "{name}:{number}" }
}

pub fn NamedIds.new(prefix: Str) -> NamedIds { NamedIds { prefix: prefix.percent_encode() } }

// Gives a heading its name as its id. Headings can share a name, as "Oslo" and "OSLO" or the pieces
// of a long heading do, so repeats are numbered. No name has a colon, whereas "oslo-2" could be
// that of another heading.
pub fn NamedIds.add(edit self, cell: Cell, kind: Str, labels: [Text]) {
  require not @by_cell.has(cell)
  spec wanted = name_of(old @prefix, kind, labels)

  // It gets just its name unless another heading already has that id, and no other id changes.
  claim (@by_cell[cell] == wanted) == every _, id in old @by_cell { id != wanted }
  claim every other: Cell {
    other == cell or @by_cell.get(other) == (old @by_cell).get(other)
  }

  name = name_of(@prefix, kind, labels)
  count = (@counts.get(name) else 0) + 1
  prove every _, id in @by_cell { not is_numbered(id, name, count) }
  @counts[name] = count
  @by_cell[cell] = if count == 1 { name } else { "{name}:{count}" }
}

fn name_of(prefix: Str, kind: Str, labels: [Text]) -> Text {
  claim if is_plain(prefix) { is_plain(result) }

  words = "{kind}-{labels.join("-")}"
  "{prefix}-{words.lower_ascii().replace(" ", "-").percent_encode()}"
}
