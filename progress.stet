// What a staged file holds. A download changes this only by applying the records that it journals,
// so replaying the journal gives the same state.

import ./edition { Digest, Edition }
import ./range_set { Range, RangeSet, covers }
import ./storage { BootId }

// Which published file a reuse reads: the one under the download's own name, or under the name that
// has this digest.
pub type Origin = own | other(Digest)

// - `changing`: these bytes are about to be written.
// - `flushing`: the staged file is about to be flushed, in this boot if the disk knows which. One
//   also ends the journal that replaces a torn one, since the lost records may have told of a
//   flush.
// - `settled`: all that was changing has been written and flushed.
// - `dropped`: these bytes turned out to be wrong, and are needed again.
// - `published`: the staged file has been verified and switched in.
// - `flush_failed`: the staged file can't be trusted to save anything more.
// - `unmatched`: all of this published file has been read, and it doesn't have these blocks.
// - `searching`: it's about to be read again, so its `unmatched` records so far no longer count.
pub type Record =
  | changing(Range)
  | flushing(BootId?)
  | settled
  | dropped(Range)
  | published
  | flush_failed
  | unmatched(Origin, Range)
  | searching(Origin)

pub spec fn Record.fits(self, file_size: Int) -> Bool {
  if self is :changing(range) { range.end <= file_size } else { true }
}

// `received` has every byte that's been written and not dropped. A block is only completed once its
// digest matches, but the bytes of an incomplete block can't be checked yet. `unsettled` is the
// part of `received` that a power cut could lose.
//
// For each origin, `unmatched` has the blocks that the last reuse from it couldn't fill, if that
// read every published one. That stays true whatever a crash loses, unlike a note that reuse has
// been done.
pub type Progress {
  pub readonly received: RangeSet,
  pub readonly unsettled: RangeSet,
  pub readonly unmatched: Map<Origin, RangeSet>,
}
  claim every offset: Int {
    if @unsettled.has(offset) { @received.has(offset) }
  }

pub spec fn Progress.is_settled(self, offset: Int) -> Bool {
  @received.has(offset) and not @unsettled.has(offset)
}

pub spec fn Progress.is_unmatched(self, origin: Origin, offset: Int) -> Bool {
  @unmatched.get(origin) is some(blocks) and blocks.has(offset)
}

pub spec fn Progress.has_unsettled(self, range: Range) -> Bool {
  any offset: Int { range.has(offset) and @unsettled.has(offset) }
}

// Whether a journal with these records says that a byte has been received.
pub spec fn says_received(records: [Record], offset: Int) -> Bool {
  latest = records.last() else return false
  earlier = says_received(records[..records.size - 1], offset)
  match latest {
    :changing(range) => earlier or range.has(offset)
    :dropped(range) => earlier and not range.has(offset)
    :settled | :flushing(_) | :published | :flush_failed | :unmatched(_, _) | :searching(_) =>
      earlier
  }
}

// Whether it says that the byte is settled, so that the next run will believe it unread.
pub spec fn says_settled(records: [Record], offset: Int) -> Bool {
  latest = records.last() else return false
  earlier = records[..records.size - 1]
  match latest {
    :changing(range) | :dropped(range) => says_settled(earlier, offset) and not range.has(offset)
    :settled => says_received(earlier, offset)
    :flushing(_) | :published | :flush_failed | :unmatched(_, _) | :searching(_) =>
      says_settled(earlier, offset)
  }
}

pub spec fn Progress.is_described_by(self, records: [Record]) -> Bool {
  every offset: Int {
    @received.has(offset) == says_received(records, offset)
      and @is_settled(offset) == says_settled(records, offset)
  }
}

pub fn Progress.new() -> Progress {
  Progress { received: RangeSet.new(), unsettled: RangeSet.new(), unmatched: Map() }
}

pub fn Progress.replay(records: [Record]) -> Progress {
  claim result.is_described_by(records)
  claim every size: Size {
    if every record in records { record.fits(size) } { result.received.is_below(size) }
  }

  var progress = Progress.new()
  for done, record in records {
    // The state is always the one that the records so far describe.
    invariant progress.is_described_by(records[..done])

    progress.apply(record)
  }

  progress
}

pub fn Progress.apply(edit self, record: Record) {
  // Only a `settled` record settles a byte, and then only one that was received.
  claim every offset: Int {
    @is_settled(offset) == match record {
      :changing(range) | :dropped(range) => (old self).is_settled(offset) and not range.has(offset)
      :settled => (old @received).has(offset)
      :flushing(_) | :published | :flush_failed | :unmatched(_, _) | :searching(_) =>
        (old self).is_settled(offset)
    }
  }

  claim every offset: Int {
    @received.has(offset) == match record {
      :changing(range) => (old @received).has(offset) or range.has(offset)
      :dropped(range) => (old @received).has(offset) and not range.has(offset)
      :settled | :flushing(_) | :published | :flush_failed | :unmatched(_, _) | :searching(_) =>
        (old @received).has(offset)
    }
  }

  // A record about one origin changes what's remembered of no other.
  claim every origin: Origin {
    every offset: Int {
      was_unmatched = (old self).is_unmatched(origin, offset)
      @is_unmatched(origin, offset) == match record {
        :unmatched(searched, range) => was_unmatched or (searched == origin and range.has(offset))
        :searching(searched) => was_unmatched and searched != origin
        else => was_unmatched
      }
    }
  }

  claim if record is :unmatched(_, _) | :searching(_) { identical(@unsettled, old @unsettled) }

  match record {
    :changing(range) => {
      @received.add(range)
      @unsettled.add(range)
    }
    :settled => @unsettled = RangeSet.new()
    :dropped(range) => {
      @received.remove(range)
      @unsettled.remove(range)
    }
    :unmatched(origin, range) => @unmatched.get_or_insert(origin, RangeSet.new()).add(range)
    :searching(origin) => _ = @unmatched.swap_remove(origin)
    :flushing(_) | :published | :flush_failed => {}
  }
}

// Returns whether any of the range's bytes is settled.
pub fn Progress.has_settled(self, range: Range) -> Bool {
  claim result == any offset: Int { range.has(offset) and @is_settled(offset) }

  @unsettled.gaps_in(range).any(gap => @received.has_any(gap))
}

// Returns each block that has an unsettled byte, once.
pub fn Progress.unsettled_blocks(self, edition: Edition) -> List<Range> {
  claim every offset: Int {
    if @unsettled.has(offset) { covers(result, offset) }
  }

  claim every block in result { block.size() <= edition.block_size and @has_unsettled(block) }

  var blocks = List<Range>()
  runs = @unsettled.runs()
  for done, run in runs {
    invariant every offset: Int {
      if covers(runs[..done], offset) { covers(blocks, offset) }
    }

    invariant every block in blocks { block.size() <= edition.block_size and @has_unsettled(block) }

    blocks.append(edition.blocks_of(run))
  }

  blocks.dedup()
  blocks
}

// Returns the blocks that lack any byte, with neighbors joined.
pub fn Progress.incomplete_runs(self, edition: Edition) -> List<Range> {
  claim every offset in 0..edition.size { @received.has(offset) or covers(result, offset) }

  var blocks = RangeSet.new()
  gaps = @received.gaps_in(edition.whole_file())
  for done, gap in gaps {
    invariant every offset: Int {
      if covers(gaps[..done], offset) { blocks.has(offset) }
    }

    blocks.add(edition.blocks_around(gap))
  }

  blocks.runs()
}

// Returns a short list of records that lead to this state.
pub fn Progress.summary(self) -> List<Record> {
  claim @is_described_by(result)

  var records = List<Record>()
  settled = @settled_runs()
  for done, run in settled {
    invariant every offset: Int {
      says_received(records, offset) == covers(settled[..done], offset)
    }

    records.push(:changing(run))
  }

  records.push(:settled)
  unsettled = @unsettled.runs()
  for done, run in unsettled {
    invariant every offset: Int {
      says_settled(records, offset) == @is_settled(offset)
        and says_received(records, offset)
          == (@is_settled(offset) or covers(unsettled[..done], offset))
    }

    records.push(:changing(run))
  }

  for origin, blocks in @unmatched {
    for run in blocks.runs() { records.push(:unmatched(origin, run)) }
  }

  records
}

// Returns the blocks that are complete and durable, with neighbors joined.
pub fn Progress.present(self, edition: Edition) -> List<Range> {
  claim every range in result {
    every offset: Int {
      if range.has(offset) { @is_settled(offset) }
    }
  }

  @settled_runs().filter_map(run => edition.blocks_within(run))
}

// Returns whether the range lies in blocks that are complete and durable.
pub fn Progress.is_present(self, edition: Edition, range: Range) -> Bool {
  claim if result {
    every offset: Int {
      if range.has(offset) { @is_settled(offset) }
    }
  }

  if range.end > edition.size { return false }
  if range.is_empty() { return true }

  blocks = edition.blocks_around(range)
  @received.has_all(blocks) and not @unsettled.has_any(blocks)
}

pub fn Progress.settled_runs(self) -> List<Range> {
  claim every offset: Int { covers(result, offset) == @is_settled(offset) }

  @received.runs().flat_map(run => @unsettled.gaps_in(run))
}
