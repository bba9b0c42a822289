// Merges the headings of one side of the table. The same code serves both sides, so it speaks of
// lines and levels, and not of rows and columns.

import ./axis { Path, are_grouped, have_same_heading }

// The positions from `start` up to, but not including, `end`.
pub data Span { start: Size, end: Size }

pub fn Span.at(position: Size) -> Span { Span { start: position, end: position + 1 } }

pub fn Span.size(self) -> Int { @end - @start }

pub fn Span.shifted(self, offset: Size) -> Span {
  Span { start: @start + offset, end: @end + offset }
}

pub spec fn Span.has(self, position: Int) -> Bool { @start <= position < @end }

// What one heading cell covers. A key's heading has one level and all the lines under it. A total's
// has a line for each measure, and the levels of keys from its own inward. A measure's name has one
// line and one level, and so has the lone "Total".
pub data Block { lines: Span, levels: Span }

// There are `depth` levels of headings, and the first `key_depth` are levels of keys. If it
// `has_names`, one more holds the measures' names. A side with neither has one level, for the lone
// "Total". `runs[level][line]` is the lines that share a heading with that one at a level of keys.
pub type Headings {
  pub readonly depth: Size,
  pub readonly key_depth: Size,
  pub readonly has_names: Bool,
  pub readonly max_span: Size,
  pub readonly paths: List<Path>,
  runs: List<List<Span>>,
}
  claim @depth == max(@key_depth + (if @has_names { 1 } else { 0 }), 1)
  claim @max_span >= 1 and @runs.size == @key_depth
  claim are_grouped(@paths)
  claim every level, runs in @runs { are_runs(runs, @paths, level) }
  claim every level, runs in @runs { are_cut_to_fit(runs, @paths, level, @max_span) }

// A heading that has more than `max_span` lines is cut into pieces.
pub fn Headings.new(
  take paths: List<Path>,
  key_depth: Size,
  max_span: Size,
  has_names: Bool = false,
) -> Headings {
  require max_span >= 1
  proved require are_grouped(paths)
  claim result.key_depth == key_depth and result.max_span == max_span and result.paths == old paths
  claim result.has_names == has_names

  runs = List.filled_by(key_depth, level => find_runs(paths, level, max_span))
  depth = if has_names or key_depth == 0 { key_depth + 1 } else { key_depth }
  Headings { depth, key_depth, has_names, max_span, paths, runs }
}

// Whether a line is a total that was asked for. The lone "Total" isn't one, since it has no other
// lines to add up.
pub fn Headings.is_total(self, line: Size) -> Bool { @paths[line].size < @key_depth }

// Whether a line's heading at this level is its total's, and not a key's.
pub fn Headings.is_total_at(self, line: Size, level: Size) -> Bool {
  level == @paths[line].size and @is_total(line)
}

// Returns the heading cell that covers a line at a level.
pub fn Headings.block_at(self, line: Size, level: Size) -> Block {
  require line < @paths.size, level < @depth

  // A heading never reaches over a line that has another key, or another parent. A name never
  // reaches over another line at all.
  claim every other in result.lines.start..result.lines.end {
    other == line or @should_merge(line, other, level)
  }

  // It reaches over all the rest of its lines, unless it's already as long as it can be.
  claim every later in line..@paths.size {
    if @should_merge(line, later, level) {
      result.lines.has(later) or result.lines.size() == @max_span
    }
  }

  if level == @key_depth {
    return Block { lines: Span.at(line), levels: Span.at(level) }
  }

  key_count = @paths[line].size
  if level < key_count {
    return Block { lines: @runs[level][line], levels: Span.at(level) }
  }

  Block { lines: @runs[key_count][line], levels: Span { start: key_count, end: @key_depth } }
}

// Whether one heading should cover both lines at this level, if its length were no object.
pub spec fn Headings.should_merge(self, line: Int, other: Int, level: Int) -> Bool {
  level < @key_depth and have_same_heading(@paths[other], @paths[line], level)
}

// Whether two lines have the same key at this level, and at every level outside it, or else are
// for the same total.
fn share_heading(a: [Int], b: [Int], level: Size) -> Bool {
  claim result == have_same_heading(b, a, level)

  if level >= a.size { return a == b }
  level < b.size and a[..level + 1] == b[..level + 1]
}

fn find_runs(paths: [Path], level: Size, max_span: Size) -> List<Span> {
  require max_span >= 1
  claim are_runs(result, paths, level)
  claim are_cut_to_fit(result, paths, level, max_span)

  var runs = List<Span>()
  while runs.size < paths.size {
    decreases paths.size - runs.size

    start = runs.size
    var end = start + 1
    while end < paths.size
        and end - start < max_span
        and share_heading(paths[start], paths[end], level) {
      end += 1
    }

    runs.grow_to(end, Span { start, end })
  }

  runs
}

// The runs divide the lines among them, and each joins only lines that share a heading.
spec fn are_runs(runs: [Span], paths: [Path], level: Size) -> Bool {
  runs.size == paths.size and every line, run in runs {
    run.has(line) and run.end <= runs.size and every other in run.start..run.end {
      runs[other] == run and (other == line or have_same_heading(paths[other], paths[line], level))
    }
  }
}

// No run is too long, and none ends early unless it's full.
spec fn are_cut_to_fit(runs: [Span], paths: [Path], level: Size, max_span: Size) -> Bool {
  every run in runs {
    run.start < run.end <= paths.size
      and run.size() <= max_span
      and (run.size() == max_span
        or run.end == paths.size
        or not have_same_heading(paths[run.end], paths[run.start], level))
  }
}
