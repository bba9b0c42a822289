import ./level { Total }

// The records are Oslo, Rome, Bergen and Oslo again.
fn places(region_total: Total, city_total: Total) -> Axis {
  regions = Level(["North", "South", "North", "North"], :ascending, region_total)
  cities = Level(["Oslo", "Rome", "Bergen", "Oslo"], :ascending, city_total)
  Axis([regions, cities], 4)
}

fn outline(axis: Axis) -> List<Text> {
  axis.lines().map(line => "{axis.labels(line.path).join("/")} {line.records}")
}

test "a city is listed only under the regions where it has records" {
  expect outline(places(:omitted, :omitted))
    == ["North/Bergen [2]", "North/Oslo [0, 3]", "South/Rome [1]"]
}

test "totals go where they were asked for, and have the records beneath them" {
  expect outline(places(:first("World"), :last("All"))) == [
    "World [0, 1, 2, 3]",
    "North/Bergen [2]",
    "North/Oslo [0, 3]",
    "North/All [0, 2, 3]",
    "South/Rome [1]",
    "South/All [1]",
  ]

  expect outline(places(:last("World"), :first("All"))) == [
    "North/All [0, 2, 3]",
    "North/Bergen [2]",
    "North/Oslo [0, 3]",
    "South/All [1]",
    "South/Rome [1]",
    "World [0, 1, 2, 3]",
  ]
}

test "with no records, even the total is pruned" {
  expect Axis([Level(List<Int>(), :ascending, :last("All"))], 0).lines().is_empty()
}
