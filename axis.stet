// The heading tree of one side of the table. The tree is kept as the list of its leaves, each with
// the path that leads to it. Paths come only from records, so no branch is ever empty.

part proofs/axis

import ./level { Level }

// The ranks of some nested headings, from the outermost level inward.
pub type Path = List<Int>

// Whether `other` is under the heading that `path` has at this level.
pub spec fn is_under_heading(other: [Int], path: [Int], level: Int) -> Bool {
  0 <= level < path.size
    and level < other.size
    and every outer in 0..level + 1 { other[outer] == path[outer] }
}

// Whether two lines have the same heading at this level, which may be a total's. Lines have the
// same path if they're for different measures.
pub spec fn have_same_heading(other: [Int], path: [Int], level: Int) -> Bool {
  if level < path.size { is_under_heading(other, path, level) } else { other == path }
}

// The paths under each heading, a total's included, are next to each other.
pub spec fn are_grouped(paths: [Path]) -> Bool {
  every last in 0..paths.size {
    every between in 0..last {
      every first in 0..between {
        every level in 0..paths[first].size + 1 {
          if have_same_heading(paths[last], paths[first], level) {
            have_same_heading(paths[between], paths[first], level)
          }
        }
      }
    }
  }
}

// A row or a column. A total's path stops short of the level that it totals. `records` has the
// positions of the records under the path, in order.
pub data Line { path: Path, records: List<Int> }

// `paths` has each record's path through all of the levels.
pub type Axis { pub readonly levels: List<Level>, pub readonly paths: List<Path> }
  claim every record, path in @paths {
    path.size == @levels.size and every depth, rank in path {
      @levels[depth].ranks.get(record) == rank and 0 <= rank < @levels[depth].labels.size
    }
  }

pub fn Axis.new(take levels: List<Level>, record_count: Size) -> Axis {
  claim result.levels == old levels and result.paths.size == record_count

  paths = List.filled_by(record_count, record => levels.map(level => level.ranks[record]))
  Axis { levels, paths }
}

// Whether the headings of `path` are the record's own.
pub spec fn Axis.is_under(self, record: Int, path: [Int]) -> Bool {
  0 <= record < @paths.size and path.is_prefix_of(@paths[record])
}

pub spec fn Axis.under(self, records: [Int], path: [Int]) -> [Int] {
  records.filter(record => @is_under(record, path))
}

// Whether paths of this size are lines: those that reach the innermost level, and the totals.
pub fn Axis.has_lines_of_size(self, size: Size) -> Bool {
  claim result == match @levels.get(size) {
    some(level) => level.total is :first(_) | :last(_)
    none => size == @levels.size
  }

  size == @levels.size or (size < @levels.size and @levels[size].total is not :omitted)
}

fn Axis.line_sizes(self) -> List<Int> {
  claim result.all_distinct(size => size)
  claim every size: Size { result.has(size) == @has_lines_of_size(size) }

  var sizes = List<Int>()
  for size in 0..@levels.size + 1 {
    invariant every other: Size {
      sizes.has(other) == (other < size and @has_lines_of_size(other))
    }

    if @has_lines_of_size(size) { sizes.push(size) }
  }

  sizes
}

// Sorts some records into the paths of these sizes that they're under. A path that has none is left
// out.
fn Axis.group(self, records: [Int], sizes: [Int]) -> Map<Path, List<Int>> {
  proved require sizes.all_distinct(size => size)
  claim every _, group in result { not group.is_empty() }
  claim every path: Path {
    (result.get(path) else []) == if sizes.has(path.size) { @under(records, path) } else { [] }
  }

  var groups = Map<Path, List<Int>>()
  for at, record in records {
    invariant every path: Path {
      (groups.get(path) else [])
        == if sizes.has(path.size) { @under(records[..at], path) } else { [] }
    }

    for done, size in sizes {
      invariant every path: Path {
        (groups.get(path) else [])
          == if sizes.has(path.size) {
            @under(records[..at], path)
              + if sizes[..done].has(path.size) and @is_under(record, path) { [record] } else { [] }
          } else {
            []
          }
      }

      groups.get_or_insert(@paths[record][..size], []).push(record)
    }
  }

  groups
}

// Returns, for each of the paths, those of the records that are under it. They needn't be the paths
// of lines that are shown.
pub fn Axis.share_out(self, records: [Int], paths: [Path]) -> List<List<Int>> {
  claim result.size == paths.size
  claim every at, path in paths { result[at] == @under(records, path) }

  var sizes = List<Int>()
  for at, path in paths {
    invariant every done in 0..at { sizes.has(paths[done].size) }

    sizes.push_unique(path.size)
  }

  groups = @group(records, sizes)
  paths.map(path => groups.get(path) else [])
}

// Returns a line for each of the paths, whether or not it's one that's shown.
pub fn Axis.lines_at(self, paths: [Path]) -> List<Line> {
  claim result.size == paths.size
  claim every at, line in result {
    line.path == paths[at] and line.records == @under(range_list(0, @paths.size), line.path)
  }

  records = List.filled_by(@paths.size, record => record)
  prove records == range_list(0, @paths.size)
  shares = @share_out(records, paths)
  List.filled_by(paths.size, at => Line { path: paths[at], records: shares[at] })
}

// Returns the lines in the order that they're shown.
pub fn Axis.lines(self) -> List<Line> {
  spec all = range_list(0, @paths.size)

  // No line is empty, or has a record that isn't its own, or lacks one that is.
  claim every line in result {
    @has_lines_of_size(line.path.size)
      and not line.records.is_empty()
      and line.records == @under(all, line.path)
  }

  // No line is missing, and none is shown twice.
  claim every path: Path {
    if @has_lines_of_size(path.size) and @under(all, path).size > 0 {
      any line in result { line.path == path }
    }
  }

  claim result.is_empty() == @paths.is_empty()
  claim result.all_distinct(line => line.path)
  claim are_grouped(result.map(line => line.path))
  claim every later in 0..result.size {
    every earlier in 0..later { @may_precede(result[earlier].path, result[later].path) }
  }

  records = List.filled_by(@paths.size, record => record)
  prove records == all

  // The first record is under its own path, so there's a line if there's a record.
  prove if not @paths.is_empty() { @under(all, @paths[0]).has(0) }

  var lines = @group(records, @line_sizes())
    .map((path, records_under) => Line { path, records: records_under })
  proof sort_keys_are_ordered(self, lines)
  lines.sort_by(line => @sort_key(line.path))
  proof sorting_groups_paths(self, lines.map(line => line.path))
  prove every later in 0..lines.size {
    every earlier in 0..later { @may_precede(lines[earlier].path, lines[later].path) }
  } by {
    sorting_places_totals(self, lines[earlier].path, lines[later].path)
  }

  lines
}

// Under one parent, headings go by rank, and a total goes at the end that was asked for.
spec fn Axis.may_precede(self, a: [Int], b: [Int]) -> Bool {
  every depth, level in @levels {
    if depth <= a.size and depth <= b.size and a[..depth] == b[..depth] {
      match (a.get(depth), b.get(depth)) {
        (some(a_rank), some(b_rank)) => a_rank <= b_rank
        (none, some(_)) => level.total is :first(_)
        (some(_), none) => level.total is not :first(_)
        (none, none) => true
      }
    }
  }
}

// A total is sorted as if it had a rank before or after all of its level's.
fn Axis.sort_key(self, path: [Int]) -> Path {
  level = @levels.get(path.size) else return path
  path + [if level.total is :first(_) { -1 } else { level.labels.size }]
}

// Returns the text of a line's headings, from the outermost inward.
pub fn Axis.labels(self, path: [Int]) -> List<Text> {
  claim @are_labels_of(result, path)

  var labels = List.filled_by(path.size, level => @levels[level].labels[path[level]])
  if @levels.get(path.size)?.total is some(:first(label) | :last(label)) { labels.push(label) }
  labels
}

// The labels are those of each record under the path, and then a total's own.
pub spec fn Axis.are_labels_of(self, labels: [Text], path: [Int]) -> Bool {
  (match @levels.get(path.size)?.total {
    some(:first(label) | :last(label)) =>
      labels.size == path.size + 1 and labels[path.size] == label
    else => labels.size == path.size
  })
    and every record in 0..@paths.size {
      if @is_under(record, path) {
        every depth in 0..path.size { labels[depth] == @levels[depth].label_of(record) }
      }
    }
}

// Whether each rank is that of a heading on its level.
spec fn Axis.is_path(self, path: [Int]) -> Bool {
  path.size <= @levels.size and every depth, rank in path { 0 <= rank < @levels[depth].labels.size }
}
