// Why sorting the lines puts those under one heading next to each other, and in order.

part of axis

proof fn sorting_groups_paths(axis: Axis, paths: [Path]) {
  require every path in paths { axis.is_path(path) }
  require paths.sorted((a, b) => axis.sort_key(a) < axis.sort_key(b))
  claim are_grouped(paths)

  prove every last in 0..paths.size {
    every between in 0..last {
      every first in 0..between {
        every level in 0..paths[first].size {
          if is_under_heading(paths[last], paths[first], level) {
            is_under_heading(paths[between], paths[first], level)
          }
        }
      }
    }
  } by {
    path_between(axis, paths[first], paths[between], paths[last], level)
  }
}

// The rank that's added to a total's key is no heading's, so it can't put the total under one.
proof fn path_between(axis: Axis, first: Path, between: Path, last: Path, level: Int) {
  require axis.is_path(first)
  require not axis.sort_key(between) < axis.sort_key(first)
  require not axis.sort_key(last) < axis.sort_key(between)
  claim if is_under_heading(last, first, level) { is_under_heading(between, first, level) }

  key_between(axis.sort_key(first), axis.sort_key(between), axis.sort_key(last), level)
}

// A list that sorts between two others begins with whatever they both begin with.
proof fn key_between(first: Path, between: Path, last: Path, level: Int) {
  require not between < first, not last < between
  claim if is_under_heading(last, first, level) { is_under_heading(between, first, level) }
}

proof fn sorting_places_totals(axis: Axis, a: Path, b: Path) {
  require axis.is_path(a), axis.is_path(b), not axis.sort_key(b) < axis.sort_key(a)
  claim axis.may_precede(a, b)
}

// A sort promises an order only if its comparison is a valid one.
proof fn sort_keys_are_ordered(axis: Axis, lines: [Line]) {
  claim is_strict_weak_order(lines, (a, b) => axis.sort_key(a.path) < axis.sort_key(b.path))

  prove every a: Path {
    every b: Path {
      every c: Path { not (a < b and b < a) and (not a < c or a < b or b < c) }
    }
  } by {
    paths_are_ordered(a, b, c)
  }
}

proof fn paths_are_ordered(a: Path, b: Path, c: Path) {
  claim not (a < b and b < a)
  claim not a < c or a < b or b < c
}
