// Checking pieces, writing them in place and making them durable.

part of resumable

type Piece { at: Size, bytes: [u8] }

fn Piece.range(self) -> Range { Range { start: @at, end: @at + @bytes.size } }

fn Piece.part(self, range: Range) -> [u8] { @bytes[range.start - @at..range.end - @at] }

spec fn was_durably_dropped(offset: Int) -> Bool {
  any Download.drop(_, _, ranges) returned _ { covers(ranges, offset) } and Journal.flush returned _
}

// Stores a piece's new bytes, or else none of them. Bytes that are already there are never written
// again, so a torn write can't hurt them.
fn Download.receive(edit self, edit files: Files, piece: Piece) -> Refusal? fails DiskError {
  proved require piece.at + piece.bytes.size <= @edition.size
  claim if succeeds and result is none {
    every offset: Int {
      @has_received(offset) == ((old self).has_received(offset) or piece.range().has(offset))
    }
  }

  // Bytes go where they belong, and only once the journal says that they're changing.
  claim before Storage.write(file, at, bytes) {
    file == (old files).journal.handle()
      or (file == (old files).staged.handle
        and piece.bytes.slice(at - piece.at, at - piece.at + bytes.size) == bytes
        and last Journal.add(_, record) returned _
        and record is :changing(gap)
        and (gap.start, gap.end) == (at, at + bytes.size))
  }

  // A settled byte is only overwritten once the journal has durably dropped it.
  claim before Storage.write(file, at, bytes) {
    file == (old files).journal.handle() or every offset in at..at + bytes.size {
      if (old self).is_settled(offset) { was_durably_dropped(offset) }
    }
  }

  // No byte is counted without being written, and each is at risk until the next flush.
  claim every offset: Int {
    if @has_received(offset) and not (old self).has_received(offset) {
      was_written_to((old files).staged.handle, offset)
    }
  }

  claim every offset: Int {
    if @is_settled(offset) { (old self).is_settled(offset) }
  }

  claim not @keeps_settled(old self) or was_nothing_flushed()

  if piece.bytes.is_empty() { return none }
  if @check(edit files, piece) is some(refusal) { return refusal }

  spec checked = self

  gaps = @progress.received.gaps_in(piece.range())
  for done, gap in gaps {
    invariant every offset: Int {
      @has_received(offset) == (checked.has_received(offset) or covers(gaps[..done], offset))
    }

    // This record isn't flushed yet. If a power cut loses it, the gap is just fetched again.
    files.journal.add(:changing(gap))
    Storage.write(files.staged.handle, gap.start, piece.part(gap))
    @progress.apply(:changing(gap))
  }

  none
}

// Checks each block that the piece would complete, and drops stored bytes that would spoil one.
fn Download.check(edit self, edit files: Files, piece: Piece) -> Refusal? fails DiskError {
  claim if succeeds and result is none {
    every offset: Int {
      piece.range().has(offset) or @has_received(offset) == (old self).has_received(offset)
    }
  }

  claim not @keeps_settled(old self) or was_nothing_flushed()
  claim every offset: Int {
    if succeeds and (old self).is_settled(offset) {
      @is_settled(offset) or was_durably_dropped(offset)
    }
  }

  range = piece.range()
  if @edition.blocks_within(range) is some(blocks)
      and @edition.wrong_blocks(blocks.start, piece.part(blocks)).first() is some(wrong) {
    return :wrong_block(wrong)
  }

  var replaced = List<Range>()
  for block in @edition.blocks_of(range) {
    invariant every whole in replaced { range.start <= whole.start and whole.end <= range.end }
    invariant identical(self, old self)

    if not @would_spoil(files, piece, block) { continue }
    if range.overlap(block) != block {
      @drop(edit files, [block])
      return :spoiled_block(block)
    }

    // The piece has all of this block, and has just passed, so the stored bytes are the wrong ones.
    replaced.push(block)
  }

  @drop(edit files, replaced)
  none
}

// Returns whether the piece and some stored bytes make up the block, and it isn't the edition's.
fn Download.would_spoil(self, files: Files, piece: Piece, block: Range) -> Bool fails DiskError {
  if not @progress.received.has_any(block) or @progress.received.has_all(block) { return false }

  range = piece.range()
  before = Range { start: block.start, end: max(block.start, range.start) }
  after = Range { start: min(range.end, block.end), end: block.end }
  if not (@progress.received.has_all(before) and @progress.received.has_all(after)) { return false }

  var bytes = List.filled(block.size(), u8(0))
  read_parts(files.staged, @progress.received.parts_in(block), block, edit bytes)
  for gap in @progress.received.gaps_in(block) {
    bytes[gap.start - block.start..gap.end - block.start].copy_from(piece.part(gap))
  }

  not @edition.wrong_blocks(block.start, bytes).is_empty()
}

spec fn was_flush_announced() -> Bool {
  any Storage.boot_id() returned boot { Journal.add(_, :flushing(boot)) returned _ }
}

// The data has to be durable before the journal says so, and the journal before anyone is told.
fn Download.settle(edit self, edit files: Files) fails DiskError {
  spec staged = (old files).staged.handle

  claim before Journal.add(_, record) {
    if record == :settled {
      Storage.flush(staged) returned _ and Storage.write.calls.size == 1 and was_flush_announced()
    }
  }

  claim before Storage.flush(_) { was_flush_announced() }
  claim before Journal.add(_, record) { record is :flushing(_) | :settled | :flush_failed }

  claim before Progress.apply(_, _) {
    Journal.add(_, :settled) returned _ and last Journal.flush returned _
  }

  claim before Journal.flush(_) {
    Journal.add(_, :settled) returned _ or Journal.add(_, :flush_failed) returned _
  }

  claim before Journal.save(_, _, records) {
    Storage.flush(staged) returned _ and every offset: Int {
      says_settled(records, offset) == (old self).has_received(offset)
    }
  }

  claim before Journal.save(saved, edition, _) {
    saved == old @name and edition.id == old @edition.id
  }

  @flush_staged(edit files.journal, files.staged)
  @progress.apply(:settled)
  @shorten_journal_if_long(edit files)
}

// Waiting until a summary would halve the journal keeps this to a constant cost for each record.
fn Download.shorten_journal_if_long(self, edit files: Files) fails DiskError {
  claim before Journal.save(_, _, _) { (old files).journal.end.record_count > @spare_records }

  // An unsettled run takes a record, and may split a settled run in two.
  summary_size = @progress.received.run_count()
    + 2 * @progress.unsettled.run_count()
    + @progress.unmatched.map((_, blocks) => blocks.run_count()).sum()
  if files.journal.end.record_count > 2 * summary_size + @spare_records {
    files.journal = Journal.save(@name, @edition, @progress.summary())
  }
}

// Settled bytes are believed after a crash, so they mustn't be overwritten until the journal has
// durably dropped them. Unsettled ones are rechecked anyway, so their records can wait.
fn Download.drop(edit self, edit files: Files, ranges: [Range]) fails DiskError {
  claim every offset: Int {
    @has_received(offset) == ((old self).has_received(offset) and not covers(ranges, offset))
  }

  claim every offset: Int {
    @is_settled(offset) == ((old self).is_settled(offset) and not covers(ranges, offset))
  }

  claim before Journal.flush(_) {
    every range in ranges { Journal.add(_, :dropped(range)) returned _ }
  }

  claim if succeeds { (Journal.flush returned _) == not @keeps_settled(old self) }
  claim not @keeps_settled(old self) or was_nothing_flushed()

  was_settled = ranges.any(range => @progress.has_settled(range))
  for range in ranges { @progress.apply(:dropped(range)) }
  for range in ranges { files.journal.add(:dropped(range)) }
  if was_settled { files.journal.flush() }
}
