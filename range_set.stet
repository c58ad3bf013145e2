// Sets of byte offsets, kept as the fewest ranges that cover them.

import sorted { SortedMap }

// The bytes from `start` up to, but not including, `end`.
pub data Range { start: Size, end: Size } where start <= end

Range is Shown {
  fn text(self) -> Text { "{@start}..{@end}" }
}

pub fn Range.size(self) -> Size { @end - @start }

pub fn Range.is_empty(self) -> Bool { @start == @end }

// Returns the bytes that are in both ranges, or none if there aren't any.
pub fn Range.overlap(self, other: Range) -> Range? {
  start = max(@start, other.start)
  end = min(@end, other.end)
  if start < end { Range { start, end } } else { none }
}

pub spec fn covers(ranges: [Range], offset: Int) -> Bool {
  any range in ranges { range.has(offset) }
}

pub spec fn are_in_order(ranges: [Range]) -> Bool {
  every i in 0..ranges.size {
    every j in i + 1..ranges.size { ranges[i].end <= ranges[j].start }
  }
}

// Given ranges that are in order and apart, returns at most `limit` that cover them with the fewest
// extra bytes. It does that by keeping only the widest gaps.
pub fn join_closest(ranges: [Range], limit: Size) -> List<Range> {
  require limit > 0
  claim result.size == min(ranges.size, limit)
  claim if ranges.size <= limit { result == ranges }
  claim every range in result {
    any last in ranges { range.end == last.end }
  }

  claim if are_in_order(ranges) {
    every offset: Int {
      if covers(ranges, offset) { covers(result, offset) }
    }
  }

  if ranges.size <= limit { return copy ranges }

  // A cut is the index of a range that begins a new one in the result.
  var cuts = List.filled_by(ranges.size - 1, i => i + 1)
  cuts.sort_by_int(cut => ranges[cut - 1].end - ranges[cut].start)
  cuts.truncate(limit - 1)
  cuts.sort()
  cuts.push(ranges.size)

  var joined = List<Range>(), first = 0
  for cut in cuts {
    invariant if are_in_order(ranges) {
      every offset: Int {
        if covers(ranges[..first], offset) { covers(joined, offset) }
      }
    }

    joined.push(Range { start: ranges[first].start, end: ranges[cut - 1].end })
    first = cut
  }

  joined
}

// A run is a range that's as long as it can be, so no two runs touch. Each is filed under its end,
// which lets one search find the first run that reaches past an offset.
pub type RangeSet { starts_by_end: SortedMap<Size, Size>, pub readonly byte_count: Size }
  claim @starts_by_end.is_valid()
  claim every run in @starts_by_end.entries() { run.value < run.key }
  claim every a in @starts_by_end.entries() {
    every b in @starts_by_end.entries() {
      if a.key < b.key { a.key < b.value }
    }
  }
  claim @byte_count == @starts_by_end.entries().sum(run => run.key - run.value)

pub spec fn Range.has(self, offset: Int) -> Bool { @start <= offset < @end }

pub spec fn RangeSet.has(self, offset: Int) -> Bool {
  any run in @starts_by_end.entries() { run.value <= offset < run.key }
}

spec fn RangeSet.has_run(self, range: Range) -> Bool {
  any run in @starts_by_end.entries() { run.value == range.start and run.key == range.end }
}

pub spec fn RangeSet.is_below(self, end: Int) -> Bool {
  every offset: Int {
    if @has(offset) { offset < end }
  }
}

// The count of bytes tells whether the set is empty, and whether it's full.
pub proof fn count_tells(set: RangeSet, size: Size) {
  require set.is_below(size)
  claim set.byte_count <= size
  claim (set.byte_count == size) == every offset in 0..size { set.has(offset) }
  claim (set.byte_count == 0) == every offset: Int { not set.has(offset) }

  runs = set.starts_by_end.entries()
  if runs.last() is some(last) {
    count_of_first(set, runs.size)
    prove set.has(last.key - 1) and set.has(last.value)
    prove not set.has(last.value - 1) and not set.has(last.key)
  }
}

// Runs don't touch, so only a single run that starts at 0 has as many bytes as its end.
proof fn count_of_first(set: RangeSet, n: Int) {
  spec runs = set.starts_by_end.entries()
  spec count = runs[..n].sum(run => run.key - run.value)

  require 1 <= n <= runs.size

  claim 0 < count <= runs[n - 1].key
  claim (count == runs[n - 1].key) == (runs[n - 1].value == 0)

  if n > 1 { count_of_first(set, n - 1) }
}

pub fn RangeSet.new() -> RangeSet {
  claim result.byte_count == 0 and every offset: Int { not result.has(offset) }

  RangeSet { starts_by_end: SortedMap.new(), byte_count: 0 }
}

pub fn RangeSet.run_count(self) -> Size { @starts_by_end.size }

pub fn RangeSet.runs(self) -> List<Range> {
  claim every offset: Int { covers(result, offset) == @has(offset) }

  @starts_by_end.iter().map((end, start) => Range { start, end })
}

pub fn RangeSet.add(edit self, range: Range) {
  claim every offset: Int {
    @has(offset) == ((old self).has(offset) or range.has(offset))
  }

  if range.is_empty() { return }

  var merged = range
  while @first_run_past(range.start - 1) is some(run) and run.start <= range.end {
    invariant merged.start <= range.start and range.end <= merged.end
    invariant every offset: Int {
      (@has(offset) or merged.has(offset)) == ((old self).has(offset) or range.has(offset))
    }

    invariant every other in @starts_by_end.entries() {
      (other.key >= range.start or other.key < merged.start)
        and (other.value <= range.end or other.value > merged.end)
    }

    @remove_run(run)
    merged = Range { start: min(merged.start, run.start), end: max(merged.end, run.end) }
  }

  @insert_run(merged)
}

pub fn RangeSet.remove(edit self, range: Range) {
  claim every offset: Int {
    @has(offset) == ((old self).has(offset) and not range.has(offset))
  }

  while @first_run_past(range.start) is some(run) and run.overlap(range) is not none {
    // A whole run is taken out, but its ends outside the range are put back in the same pass.
    invariant every offset: Int {
      if (old self).has(offset) and not range.has(offset) { @has(offset) }
    }

    @remove_run(run)
    if run.start < range.start { @insert_run(Range { start: run.start, end: range.start }) }
    if range.end < run.end { @insert_run(Range { start: range.end, end: run.end }) }
  }
}

pub fn RangeSet.has_all(self, range: Range) -> Bool {
  claim result == every offset: Int {
    if range.has(offset) { @has(offset) }
  }

  if range.is_empty() { return true }

  prove range.has(range.start)
  prove if @first_run_past(range.start) is some(run) and run.end < range.end {
    range.has(run.end) and not @has(run.end)
  }

  @first_run_past(range.start) is some(run) and run.start <= range.start and range.end <= run.end
}

pub fn RangeSet.has_any(self, range: Range) -> Bool {
  claim result == any offset: Int { range.has(offset) and @has(offset) }

  prove if @first_run_past(range.start) is some(run) and run.overlap(range) is some(part) {
    range.has(part.start) and @has(part.start)
  }

  @first_run_past(range.start) is some(run) and run.overlap(range) is not none
}

// Returns the parts of `range` that are in the set, in order.
pub fn RangeSet.parts_in(self, range: Range) -> List<Range> {
  claim every offset: Int {
    covers(result, offset) == (range.has(offset) and @has(offset))
  }

  var parts = List<Range>(), at = range.start
  while at < range.end and @first_run_past(at) is some(run) and run.overlap(range) is some(part) {
    parts.push(part)
    at = run.end
  }

  parts
}

// Returns the parts of `range` that aren't in the set, in order.
pub fn RangeSet.gaps_in(self, range: Range) -> List<Range> {
  claim are_in_order(result)
  claim every gap in result { range.start <= gap.start < gap.end <= range.end }
  claim every gap in result {
    every offset: Int { not (gap.has(offset) and @has(offset)) }
  }

  claim every offset: Int {
    if range.has(offset) and not @has(offset) {
      any gap in result { gap.has(offset) }
    }
  }

  var gaps = List<Range>(), at = range.start
  while at < range.end and @first_run_past(at) is some(run) and run.start < range.end {
    if at < run.start { gaps.push(Range { start: at, end: run.start }) }
    at = run.end
  }

  if at < range.end { gaps.push(Range { start: at, end: range.end }) }
  gaps
}

// Returns the first run that ends after `offset`.
fn RangeSet.first_run_past(self, offset: Int) -> Range? {
  claim if result is some(run) { @has_run(run) and run.end > offset }
  claim every other in @starts_by_end.entries() {
    if other.key > offset { result is some(run) and run.end <= other.key }
  }

  var later = @starts_by_end.iter().greater_than(max(offset, 0))
  entry = try later.next()
  Range { start: entry.value, end: entry.key }
}

fn RangeSet.insert_run(edit self, run: Range) {
  proved require not run.is_empty()
  proved require every other in @starts_by_end.entries() {
    other.key < run.start or run.end < other.value
  }

  claim every offset: Int { @has(offset) == ((old self).has(offset) or run.has(offset)) }

  _ = @starts_by_end.put(run.end, run.start)
  @byte_count += run.size()
}

fn RangeSet.remove_run(edit self, run: Range) {
  proved require @has_run(run)
  claim every offset: Int {
    @has(offset) == ((old self).has(offset) and not run.has(offset))
  }

  _ = @starts_by_end.remove(run.end)
  @byte_count -= run.size()
}
