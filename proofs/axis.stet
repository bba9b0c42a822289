// Why sorting the lines puts those under one heading next to each other, and in order.

part of axis

// A key that sorts between two others begins with whatever they both begin with. The rank that's
// added to a total's key is no heading's, so it can't put the total under one.
proof fn sorting_groups_paths(axis: Axis, paths: [Path]) {
  require every path in paths { axis.is_path(path) }
  require paths.sorted((a, b) => axis.sort_key(a) < axis.sort_key(b))
  claim are_grouped(paths)
}

proof fn sorting_places_totals(axis: Axis, a: Path, b: Path) {
  require axis.is_path(a), axis.is_path(b), not axis.sort_key(b) < axis.sort_key(a)
  claim axis.may_precede(a, b)
}

// A sort promises an order only if its comparison is a valid one.
proof fn sort_keys_are_ordered(axis: Axis, lines: [Line]) {
  claim is_strict_weak_order(lines, (a, b) => axis.sort_key(a.path) < axis.sort_key(b.path))
}
