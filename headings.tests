// Draws a row of text for each level, in which a letter marks what one heading cell covers.
fn picture(headings: Headings) -> List<Text> {
  var seen = List<Block>()
  List.filled_by(headings.depth, level => {
    var row = ""
    for line in 0..headings.paths.size {
      block = headings.block_at(line, level)
      seen.push_unique(block)
      row.push('a' + u8(seen.find(block) else panic("it was just added")))
    }

    row
  })
}

test "a heading spans its children, and a total spans the levels inside it" {
  paths: List<Path> = [[0, 0, 0], [0, 0, 1], [0, 1, 0], [0], [1, 1, 0], []]
  expect picture(Headings(paths, 3, 9)) == ["aaaabc", "ddefgc", "hijfkc"]
}

test "neighbors with the same key aren't merged if their parents differ" {
  expect picture(Headings([[0, 5], [1, 5]], 2, 9)) == ["ab", "cd"]
}

test "a heading that's too long is cut, and only that one" {
  paths: List<Path> = [[0, 0], [0, 1], [0, 2], [0, 3], [0, 4], [1, 0], [1, 1]]
  expect picture(Headings(paths, 2, 2))[0] == "aabbcdd"
}

test "a total spans its measures, and stops short of their names" {
  paths: List<Path> = [[0, 0], [0, 0], [0], [0], [], []]
  expect picture(Headings(paths, 2, 9, has_names: true)) == ["aaaabb", "ccddbb", "efghij"]
}

test "a total over too many measures is cut" {
  expect picture(Headings([[], [], []], 2, 2, has_names: true)) == ["aab", "aab", "cde"]
}

test "names can be the only level, and then aren't under a total" {
  names = Headings([[], []], 0, 9, has_names: true)
  expect picture(names) == ["ab"] and not names.is_total(0)
}
