// Filling blocks from the file that's already published.

part of resumable

// Returns whether the published file may have a block that's needed.
fn Download.is_worth_searching(self) -> Bool {
  @needed().any(gap => not @progress.unmatched.has_all(gap))
}

// Fills what it can, and if every published block could be read, records what's left.
fn Download.search(edit self, edit files: Files) -> Reuse fails DiskError {
  // The file may have been replaced by hand, so this could fill a block that was unmatched.
  if @progress.unmatched.byte_count > 0 {
    files.journal.add(:searching)
    @progress.apply(:searching)
  }

  var outcome = Reuse {}
  if Reader.open(@name) is some(published) { outcome = @fill_from(edit files, published) }
  if outcome.unreadable > 0 { return outcome }

  // These records aren't flushed. If a power cut loses any, the file is just searched again.
  for run in @progress.incomplete_runs(@edition) {
    files.journal.add(:unmatched(run))
    @progress.apply(:unmatched(run))
  }

  outcome
}

// Fills each block that lacks a byte from a published block that has its digest.
fn Download.fill_from(edit self, edit files: Files, published: Reader) -> Reuse fails DiskError {
  var wanted = @edition.blocks_by_key(@progress.incomplete_runs(@edition))
  var filled = 0, unreadable = 0, at = 0
  while at < published.size and not wanted.is_empty() {
    source = Range { start: at, end: min(at + @edition.block_size, published.size) }
    at = source.end

    // It can't match, and with a huge block size it could be all of a huge file.
    if source.size() > @edition.size { continue }

    // Each block has a read of its own, so that a torn one doesn't cost its neighbors.
    bytes = read_range(published.file, source) catch DiskError(_) {
      unreadable += 1
      continue
    }

    // Removing them keeps a file of identical blocks from visiting each of them each time.
    blocks = wanted.swap_remove(editions.BlockKey(bytes)) else continue
    for block in blocks {
      if @receive(edit files, Piece { at: block.start, bytes }) is not none {
        panic("a whole block with the right digest was refused")
      }

      filled += 1
      if @bytes_at_risk() > @refetch_limit { @settle(edit files) }
    }
  }

  Reuse { filled, unreadable }
}
