// Makes ids from headings' labels, so that a link to one still works when the table gains a row.

import ./layout { Cell }

// The ids of one table's headings. `counts` has the number of headings that have each name.
pub type NamedIds {
  pub readonly prefix: Text,
  pub readonly by_cell: Map<Cell, Text> = Map(),
  counts: Map<Text, Int> = Map(),
}

// The prefix has to be percent-encoded already.
pub fn NamedIds.new(take prefix: Text) -> NamedIds { NamedIds { prefix } }

// Gives a heading its name as its id. Headings can share a name, as "Oslo" and "OSLO" or the pieces
// of a long heading do, so repeats are numbered. No name has a colon, whereas "oslo-2" could be
// that of another heading.
pub fn NamedIds.add(edit self, cell: Cell, kind: Str, labels: [Text]) {
  name = name_of(@prefix, kind, labels)
  @counts.increment(name)
  count = @counts[name]
  @by_cell[cell] = if count == 1 { name } else { "{name}:{count}" }
}

fn name_of(prefix: Str, kind: Str, labels: [Text]) -> Text {
  words = "{kind}-{labels.join("-")}"
  "{prefix}-{words.lower_ascii().replace(" ", "-").percent_encode()}"
}
