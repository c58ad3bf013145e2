import random

const span = 24

type Offset = Int where 0 <= it <= span
type Step = add(Offset, Offset) | remove(Offset, Offset)

fn between(a: Offset, b: Offset) -> Range { Range { start: min(a, b), end: max(a, b) } }

// The longest ranges inside `range` whose flags all equal `wanted`.
fn stretches(flags: [Bool], wanted: Bool, range: Range) -> List<Range> {
  var found = List<Range>(), start = range.start
  for at in range.start..=range.end {
    if at < range.end and flags[at] == wanted { continue }
    if start < at { found.push(Range { start, end: at }) }
    start = at + 1
  }

  found
}

test "it agrees with a flag for each byte" (steps: List<Step>, from: Offset, to: Offset) {
  var set = RangeSet.new(), flags = [false; span]
  probe = between(from, to)
  for step in steps {
    match step {
      :add(a, b) => {
        set.add(between(a, b))
        flags[min(a, b)..max(a, b)].fill(true)
      }
      :remove(a, b) => {
        set.remove(between(a, b))
        flags[min(a, b)..max(a, b)].fill(false)
      }
    }

    expect set.runs() == stretches(flags, true, between(0, span))
    expect set.run_count() == set.runs().size
    expect set.byte_count == flags.count(flag => flag)
    expect set.parts_in(probe) == stretches(flags, true, probe)
    expect set.gaps_in(probe) == stretches(flags, false, probe)
    expect set.has_all(probe) == flags[probe.start..probe.end].all(flag => flag)
    expect set.has_any(probe) == flags[probe.start..probe.end].any(flag => flag)
  }
}

test "ranges that touch become one, even at the largest offsets" {
  top = Size.largest()
  var set = RangeSet.new()
  set.add(Range { start: 0, end: 5 })
  set.add(Range { start: top - 1, end: top })
  set.add(Range { start: 5, end: top - 1 })
  expect set.runs() == [Range { start: 0, end: top }] and set.byte_count == top
}

// Tries every choice of gaps to bridge.
fn fewest_bytes(ranges: [Range], limit: Size) -> Int {
  if ranges.is_empty() { return 0 }
  var best = ranges[ranges.size - 1].end - ranges[0].start
  if limit == 1 { return best }
  for cut in 1..ranges.size {
    best = min(best, ranges[cut - 1].end - ranges[0].start + fewest_bytes(ranges[cut..], limit - 1))
  }

  best
}

test "a shortened list covers every range, with as few extra bytes as it can" (seed: u32) {
  var rng = random.new(seed)
  ranges = stretches(List.filled_by(span, _ => rng.chance(0.4)), true, between(0, span))
  for limit in 1..8 {
    joined = join_closest(ranges, limit)
    expect joined.size == min(limit, ranges.size)
    expect ranges.all(range => joined.any(wider => wider.overlap(range) == range))
    for i in 1..joined.size { expect joined[i - 1].end < joined[i].start }
    expect joined.sum(range => range.size()) == fewest_bytes(ranges, limit)
  }
}
