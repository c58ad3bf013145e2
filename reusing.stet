// Filling blocks from a file that's already published.

part of resumable

fn Download.origin_of(self, name: Str) -> Origin {
  claim (result == :own) == (name == @name)
  claim if result is :other(digest) { digest == sha256.sha256(name) }

  if name == @name { :own } else { :other(sha256.sha256(name)) }
}

// Whether a byte is needed that the name's published file isn't known to lack.
spec fn Download.may_gain_from(self, name: Str) -> Bool {
  origin = @origin_of(name)
  any offset in 0..@edition.size {
    not @has_received(offset) and not @progress.is_unmatched(origin, offset)
  }
}

fn Download.is_worth_searching(self, name: Str) -> Bool {
  claim result == @may_gain_from(name)

  gaps = @progress.received.gaps_in(@edition.whole_file())
  unmatched = @progress.unmatched.get(@origin_of(name)) else return not gaps.is_empty()
  gaps.any(gap => not unmatched.has_all(gap))
}

// Fills what it can, and if every published block could be read, records what's left.
fn Download.search(edit self, edit files: Files, name: Str) -> Reuse fails DiskError {
  claim if succeeds and result.unreadable == 0 { @has_exhausted_published(name) }

  origin = @origin_of(name)

  // The file may have been replaced, so this could fill a block that was unmatched.
  if @progress.unmatched.has(origin) {
    files.journal.add(:searching(origin))
    @progress.apply(:searching(origin))
  }

  var outcome = Reuse {}
  if Reader.open(name) is some(published) { outcome = @fill_from(edit files, published) }
  if outcome.unreadable > 0 { return outcome }

  // These records aren't flushed. If a power cut loses any, the file is just searched again.
  for run in @progress.incomplete_runs(@edition) {
    invariant if outcome.filled > 0 { @bytes_at_risk() <= @refetch_limit }
    invariant @has_exhausted_published(name)

    files.journal.add(:unmatched(origin, run))
    @progress.apply(:unmatched(origin, run))
  }

  outcome
}

// Whether nothing has been flushed, except to settle bytes or to drop settled ones.
spec fn Download.has_flushed_sparingly(self, earlier: Download) -> Bool {
  Download.settle called
    or (earlier.keeps_settled(self) and (not @keeps_settled(earlier) or was_nothing_flushed()))
}

// Whether no more bytes are settled than before, unless both files have been flushed.
spec fn Download.has_settled_durably(self, earlier: Download, staged: Handle?) -> Bool {
  earlier.keeps_settled(self) or (was_flushed(staged) and Journal.flush returned _)
}

// Whether each block that lacks a byte is there, under its key.
spec fn Download.is_indexed_by(self, wanted: BlocksByKey) -> Bool {
  @edition.are_filed_by_key(wanted) and every offset in 0..@edition.size {
    @has_received(offset) or @edition.is_filed(wanted, offset)
  }
}

// Whether no byte is needed of any block that has the size and the digest of these bytes.
spec fn Download.has_no_use_for(self, bytes: [u8]) -> Bool {
  every offset in 0..@edition.size {
    if @edition.key_at(offset) is some(key) and key.describes(bytes) { @has_received(offset) }
  }
}

// Whether that's so of the first `count` blocks of a file, going by what its reads have given.
spec fn Download.has_exhausted(self, file: Handle, size: Int, count: Int) -> Bool {
  every contents: List<u8> {
    if contents.size == size and reads_as(file, contents) {
      every index in 0..count {
        @has_no_use_for(nth_block(contents, @edition.block_size, index))
      }
    }
  }
}

// Whether that's so of all of the name's published file, if there is one.
spec fn Download.has_exhausted_published(self, name: Str) -> Bool {
  last Storage.open(name, :published) returned found
    and if found is some(file) {
      last Storage.size(file) returned size
        and @has_exhausted(file, size, size.ceil_div(@edition.block_size))
    }
}

spec fn nth_block(contents: [u8], block_size: Int, index: Int) -> [u8] {
  contents.slice(index * block_size, min((index + 1) * block_size, contents.size)) else []
}

// Fills each block that lacks a byte from a published block that has its digest.
fn Download.fill_from(edit self, edit files: Files, published: Reader) -> Reuse fails DiskError {
  claim before Storage.flush(file) { (old files).include(old @name, file) }
  claim if succeeds { (old files).include(@name, files.journal.handle()) }
  claim @has_flushed_sparingly(old self)
  claim @has_settled_durably(old self, (old files).staged.handle)
  claim if succeeds and result.filled > 0 { @bytes_at_risk() <= @refetch_limit }
  claim if succeeds and result.unreadable == 0 { read_range never failed }
  claim if succeeds and result.unreadable == 0 {
    @has_exhausted(
      published.file.handle,
      published.size,
      published.size.ceil_div(@edition.block_size),
    )
  }

  claim before Journal.save(saved, edition, _) {
    saved == old @name and edition.id == old @edition.id
  }

  block_size = @edition.block_size
  var wanted = @edition.blocks_by_key(@progress.incomplete_runs(@edition))
  var filled: Size = 0, unreadable: Size = 0
  for index in 0..published.size.ceil_div(block_size) {
    invariant @is_indexed_by(wanted)
    invariant (old files).include(@name, files.journal.handle())
    invariant @has_settled_durably(old self, files.staged.handle)
    invariant if filled > 0 { @bytes_at_risk() <= @refetch_limit }
    invariant if unreadable == 0 { read_range never failed }
    invariant if unreadable == 0 { @has_exhausted(published.file.handle, published.size, index) }

    if wanted.is_empty() { break }
    source = Range { start: index * block_size, end: min((index + 1) * block_size, published.size) }

    // It can't match, and with a huge block size it could be all of a huge file.
    if source.size() > @edition.size { continue }

    // Each block has a read of its own, so that a torn one doesn't cost its neighbors.
    bytes = read_range(published.file, source) catch DiskError(_) {
      unreadable += 1
      continue
    }

    filled += @fill_with(edit files, edit wanted, bytes)
  }

  Reuse { filled, unreadable }
}

// Stores the bytes in each wanted block that they match, and returns how many there were.
fn Download.fill_with(edit self, edit files: Files, edit wanted: BlocksByKey, bytes: [u8]) -> Size
    fails DiskError {
  proved require @is_indexed_by(wanted)
  claim before Storage.flush(file) { (old files).include(old @name, file) }
  claim if succeeds { (old files).include(@name, files.journal.handle()) }
  claim before Download.receive(_, _, piece) { (old @edition).is_block(piece.at, piece.bytes) }
  claim @has_flushed_sparingly(old self)
  claim @has_settled_durably(old self, (old files).staged.handle)
  claim if succeeds { @is_indexed_by(wanted) and @has_no_use_for(bytes) }
  claim if succeeds { @keeps_received(old self) }
  claim if succeeds {
    @bytes_at_risk() <= if result > 0 { @refetch_limit } else { old @bytes_at_risk() }
  }

  // Removing them keeps a file of identical blocks from visiting each of them each time.
  blocks = wanted.swap_remove(BlockKey(bytes)) else return 0
  for done, block in blocks {
    invariant every offset in 0..@edition.size {
      @has_received(offset) or @edition.is_filed(wanted, offset) or covers(blocks[done..], offset)
    }

    invariant @has_settled_durably(old self, files.staged.handle)
    invariant @keeps_received(old self)
    invariant (old files).include(@name, files.journal.handle())

    if @receive(edit files, Piece { at: block.start, bytes }) is not none {
      panic("a whole block with the right digest was refused")
    }

    if @bytes_at_risk() > @refetch_limit { @settle(edit files) }
  }

  blocks.size
}
