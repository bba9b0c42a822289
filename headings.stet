// Merges the headings of one side of the table. The same code serves both sides, so it speaks of
// lines and levels, and not of rows and columns.

import ./axis { Path, are_grouped, is_under_heading }

// The positions from `start` up to, but not including, `end`.
pub data Span { start: Size, end: Size }

pub fn Span.at(position: Size) -> Span { Span { start: position, end: position + 1 } }

pub fn Span.size(self) -> Int { @end - @start }

pub fn Span.shifted(self, offset: Size) -> Span {
  Span { start: @start + offset, end: @end + offset }
}

pub spec fn Span.has(self, position: Int) -> Bool { @start <= position < @end }

// What one heading cell covers. A key's heading has one level and all the lines under it. A total's
// has one line, and all the levels from its own inward.
pub data Block { lines: Span, levels: Span }

// `runs[level][line]` is the lines that share a heading with that one at that level.
pub type Headings {
  pub readonly depth: Size,
  pub readonly max_span: Size,
  pub readonly paths: List<Path>,
  runs: List<List<Span>>,
}
  claim @depth >= 1 and @max_span >= 1 and @runs.size == @depth
  claim are_grouped(@paths)
  claim every level, runs in @runs { are_runs(runs, @paths, level) }
  claim every level, runs in @runs { are_cut_to_fit(runs, @paths, level, @max_span) }

// A heading that has more than `max_span` lines is cut into pieces.
pub fn Headings.new(take paths: List<Path>, depth: Size, max_span: Size) -> Headings {
  require depth >= 1, max_span >= 1
  proved require are_grouped(paths)
  claim result.depth == depth and result.max_span == max_span and result.paths == old paths

  runs = List.filled_by(depth, level => find_runs(paths, level, max_span))
  Headings { depth, max_span, paths, runs }
}

pub fn Headings.is_total(self, line: Size) -> Bool { @paths[line].size < @depth }

// Returns the heading cell that covers a line at a level.
pub fn Headings.block_at(self, line: Size, level: Size) -> Block {
  require line < @paths.size, level < @depth

  // A heading never reaches over a line that has another key, or another parent.
  claim every other in result.lines.start..result.lines.end {
    other == line or every outer in 0..level + 1 { @paths[other][outer] == @paths[line][outer] }
  }

  // It reaches over all the rest of its lines, unless it's already as long as it can be.
  claim every later in line..@paths.size {
    if is_under_heading(@paths[later], @paths[line], level) {
      result.lines.has(later) or result.lines.size() == @max_span
    }
  }

  key_count = @paths[line].size
  if level < key_count {
    return Block { lines: @runs[level][line], levels: Span.at(level) }
  }

  Block { lines: Span.at(line), levels: Span { start: key_count, end: @depth } }
}

// Whether two lines have the same key at this level, and at every level outside it.
fn share_heading(a: [Int], b: [Int], level: Size) -> Bool {
  claim result == is_under_heading(b, a, level)

  level < a.size and level < b.size and a[..level + 1] == b[..level + 1]
}

fn find_runs(paths: [Path], level: Size, max_span: Size) -> List<Span> {
  require max_span >= 1
  claim are_runs(result, paths, level)
  claim are_cut_to_fit(result, paths, level, max_span)

  var runs = List<Span>()
  while runs.size < paths.size {
    decreases paths.size - runs.size

    start = runs.size
    var end = start + 1
    while end < paths.size
        and end - start < max_span
        and share_heading(paths[start], paths[end], level) {
      end += 1
    }

    runs.grow_to(end, Span { start, end })
  }

  runs
}

// The runs divide the lines among them, and each joins only lines that share a heading.
spec fn are_runs(runs: [Span], paths: [Path], level: Size) -> Bool {
  runs.size == paths.size and every line, run in runs {
    run.has(line) and run.end <= runs.size and every other in run.start..run.end {
      runs[other] == run and (other == line or is_under_heading(paths[other], paths[line], level))
    }
  }
}

// No run is too long, and none ends early unless it's full.
spec fn are_cut_to_fit(runs: [Span], paths: [Path], level: Size, max_span: Size) -> Bool {
  every run in runs {
    run.start < run.end <= paths.size
      and run.size() <= max_span
      and (run.size() == max_span
        or run.end == paths.size
        or not is_under_heading(paths[run.end], paths[run.start], level))
  }
}
