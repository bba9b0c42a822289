test "each distinct key gets one heading, in the order that was asked for" {
  keys = ["pear", "apple", "plum", "pear"]
  expect Level(keys, :ascending, :omitted).labels == ["apple", "pear", "plum"]
  expect Level(keys, :descending, :omitted).labels == ["plum", "pear", "apple"]
  expect Level(keys, :as_found, :omitted).labels == ["pear", "apple", "plum"]
}

test "numbers are ordered by value, and not by their text" {
  expect Level([10, 9, -1], :ascending, :omitted).labels == ["-1", "9", "10"]
}

test "a record's heading shows its own key" (keys: List<Int>, order: Order) {
  level = Level(keys, order, :omitted)
  expect level.ranks.map(rank => level.labels[rank]) == keys.map(key => "{key}")
}
