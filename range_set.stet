// Sets of byte offsets, kept as the fewest ranges that cover them.

import sorted { SortedMap }

// The bytes from `start` up to, but not including, `end`.
pub data Range { start: Size, end: Size } where start <= end

Range is Shown {
  fn text(self) -> Text { "{@start}..{@end}" }
}

pub fn Range.size(self) -> Size { @end - @start }

pub fn Range.is_empty(self) -> Bool { @start == @end }

// Returns the bytes that are in both ranges, or none if there aren't any.
pub fn Range.overlap(self, other: Range) -> Range? {
  start = max(@start, other.start)
  end = min(@end, other.end)
  if start < end { Range { start, end } } else { none }
}

// Given ranges that are in order and apart, returns at most `limit` that cover them with the fewest
// extra bytes. It does that by keeping only the widest gaps.
pub fn join_closest(ranges: [Range], limit: Size) -> List<Range> {
  require limit > 0

  if ranges.size <= limit { return copy ranges }

  // A cut is the index of a range that begins a new one in the result.
  var cuts = List.filled_by(ranges.size - 1, i => i + 1)
  cuts.sort_by_int(cut => ranges[cut - 1].end - ranges[cut].start)
  cuts.truncate(limit - 1)
  cuts.sort()
  cuts.push(ranges.size)

  var joined = List<Range>(), first = 0
  for cut in cuts {
    joined.push(Range { start: ranges[first].start, end: ranges[cut - 1].end })
    first = cut
  }

  joined
}

// A run is a range that's as long as it can be, so no two runs touch. Each is filed under its end,
// which lets one search find the first run that reaches past an offset.
pub type RangeSet { starts_by_end: SortedMap<Size, Size>, pub readonly byte_count: Size }

pub fn RangeSet.new() -> RangeSet { RangeSet { starts_by_end: SortedMap.new(), byte_count: 0 } }

pub fn RangeSet.run_count(self) -> Size { @starts_by_end.size }

pub fn RangeSet.runs(self) -> List<Range> {
  @starts_by_end.iter().map((end, start) => Range { start, end })
}

pub fn RangeSet.add(edit self, range: Range) {
  if range.is_empty() { return }

  var merged = range
  while @first_run_past(range.start - 1) is some(run) and run.start <= range.end {
    @remove_run(run)
    merged = Range { start: min(merged.start, run.start), end: max(merged.end, run.end) }
  }

  @insert_run(merged)
}

pub fn RangeSet.remove(edit self, range: Range) {
  while @first_run_past(range.start) is some(run) and run.overlap(range) is not none {
    @remove_run(run)
    if run.start < range.start { @insert_run(Range { start: run.start, end: range.start }) }
    if range.end < run.end { @insert_run(Range { start: range.end, end: run.end }) }
  }
}

pub fn RangeSet.has_all(self, range: Range) -> Bool {
  if range.is_empty() { return true }
  @first_run_past(range.start) is some(run) and run.start <= range.start and range.end <= run.end
}

pub fn RangeSet.has_any(self, range: Range) -> Bool {
  @first_run_past(range.start) is some(run) and run.overlap(range) is not none
}

// Returns the parts of `range` that are in the set, in order.
pub fn RangeSet.parts_in(self, range: Range) -> List<Range> {
  var parts = List<Range>(), at = range.start
  while at < range.end and @first_run_past(at) is some(run) and run.overlap(range) is some(part) {
    parts.push(part)
    at = run.end
  }

  parts
}

// Returns the parts of `range` that aren't in the set, in order.
pub fn RangeSet.gaps_in(self, range: Range) -> List<Range> {
  var gaps = List<Range>(), at = range.start
  while at < range.end and @first_run_past(at) is some(run) and run.start < range.end {
    if at < run.start { gaps.push(Range { start: at, end: run.start }) }
    at = run.end
  }

  if at < range.end { gaps.push(Range { start: at, end: range.end }) }
  gaps
}

// Returns the first run that ends after `offset`.
fn RangeSet.first_run_past(self, offset: Int) -> Range? {
  var later = @starts_by_end.iter().greater_than(max(offset, 0))
  entry = try later.next()
  Range { start: entry.value, end: entry.key }
}

fn RangeSet.insert_run(edit self, run: Range) {
  _ = @starts_by_end.put(run.end, run.start)
  @byte_count += run.size()
}

fn RangeSet.remove_run(edit self, run: Range) {
  _ = @starts_by_end.remove(run.end)
  @byte_count -= run.size()
}
