// A durable progress record for a huge file that arrives in scattered pieces.

pub module

part opening, trusting, copying, receiving, reusing, publishing

import sha256
import ./edition as editions { BlockKey, BlocksByKey }
import ./file_access {
  read_parts, read_range, reads_as, was_flushed, was_nothing_flushed, was_unreadable, was_written,
  was_written_to,
}
import ./journal as journals { Ending, Journal }
import ./progress { Origin, Progress, Record, says_settled }
import ./range_set { RangeSet, covers }
import ./storage {
  BootId, DiskError, Handle, Held, Role, Storage, is_away_from, was_disk_left_alone,
}

// About how much of a file is read at a time. It's enough to keep several cores hashing.
const chunk_bytes = 16 << 20

pub type Range = range_set.Range
pub type Edition = editions.Edition
pub type EditionId = editions.EditionId
pub type Digest = editions.Digest
pub type BlockSize = editions.BlockSize
pub type WrongDigestCount = editions.WrongDigestCount

// Another download of this name is open.
pub data InUse {}

InUse is Shown {
  fn text(self) -> Text { "another download of this file is open" }
}

// Why a piece wasn't stored. The download carries on.
// - `other_edition`: its source has another edition of the file.
// - `outside_file`: it doesn't fit in the file.
// - `wrong_block`: it has all of this block, and the digest doesn't match. Its source is at fault.
// - `spoiled_block`: it would complete this block, and the digest doesn't match. The fault may be
//   an earlier piece's, so all of the block is needed again.
pub type Refusal = other_edition | outside_file | wrong_block(Range) | spoiled_block(Range)

Refusal is Shown {
  fn text(self) -> Text {
    match self {
      :other_edition => "the piece is from another edition"
      :outside_file => "the piece doesn't fit in the file"
      :wrong_block(block) => "the piece has the wrong bytes for {block}"
      :spoiled_block(block) => "the pieces of {block} don't match its digest, and were dropped"
    }
  }
}

// Why readers still get the previous file. Fetch what's needed, and publish again.
// - `incomplete`: some bytes haven't been received.
// - `damaged`: this many blocks have changed on the disk since they were stored, and were dropped.
pub type NotReady = incomplete | damaged(Size)

NotReady is Shown {
  fn text(self) -> Text {
    match self {
      :incomplete => "the file isn't complete"
      :damaged(count) => "the disk has damaged {count.with_noun("block", "blocks")}"
    }
  }
}

// What `Download.open` found.
// - `fresh`: nothing had been received, or a repair has just begun.
// - `resumed`: it checksummed `checked` unsettled blocks, and `kept` of them had survived. One that
//   couldn't be read counts as checked and not kept. If there was no journal, it checked them all.
// - `published`: this edition had already been switched in, so there's nothing to do.
// - `other_edition`: the journal was another edition's, or its start was damaged.
// - `file_lost`: the file that the journal describes was missing or had the wrong size.
//
// In the last two cases it starts again from nothing.
pub type Recovery =
  | fresh
  | resumed(checked: Size, kept: Size)
  | published
  | other_edition
  | file_lost

// What `Download.reuse` did: how many of the download's blocks it filled, and how many of the
// published file's it couldn't read.
pub data Reuse { filled: Size = 0, unreadable: Size = 0 }

// One edition of one file, on its way to the disk. Dropping it doesn't flush.
//
// After a `DiskError` it stops and unlocks its name, since what's on the disk is then in doubt.
// It then reports nothing as present. Open it again to carry on.
//
// While another disk is provided, a call that needs the disk fails, but doesn't stop it.
pub unique type Download {
  pub readonly name: Text,
  pub readonly edition: Edition,
  pub readonly refetch_limit: Size,
  pub readonly recovery: Recovery = :fresh,
  pub readonly is_published: Bool = false,
  progress: Progress,
  files: Files? = none,
  // How many records the journal may gain before it's worth two flushes to shorten it.
  spare_records: Size = 50_000,
}
  claim @progress.received.is_below(@edition.size)

  // A download stays with the name, the edition, the limit and the file that it was opened with.
  claim every pub method {
    @name == old @name
      and identical(@edition, old @edition)
      and @refetch_limit == old @refetch_limit
      and (@files is none or @staged_handle() == old @staged_handle())
  }

  // On another disk, a running download's calls reach no file and leave it as it was.
  claim every pub method {
    if old @files is some(files) and is_away_from(files.lock.disk) {
      was_disk_left_alone() and identical(self, old self)
    }
  }

unique type Files { lock: Held, staged: Held, journal: Journal }

// Whether the file is the staged file or the journal, or has been created under the download's
// name.
spec fn Files.include(self, name: Str, file: Handle) -> Bool {
  file == @staged.handle or file == @journal.handle() or Storage.create(name) returned file
}

internal spec fn Download.has_received(self, offset: Int) -> Bool { @progress.received.has(offset) }

internal spec fn Download.is_settled(self, offset: Int) -> Bool { @progress.is_settled(offset) }

// Whether the byte is settled, in a file that's been published or whose name is still locked.
spec fn Download.is_kept(self, offset: Int) -> Bool {
  @is_settled(offset) and (@is_published or @files is not none)
}

spec fn Download.keeps_received(self, earlier: Download) -> Bool {
  every offset: Int {
    if earlier.has_received(offset) { @has_received(offset) }
  }
}

// Whether all that was settled earlier still is.
spec fn Download.keeps_settled(self, earlier: Download) -> Bool {
  every offset: Int {
    if earlier.is_settled(offset) { @is_settled(offset) }
  }
}

spec fn Download.is_complete(self) -> Bool {
  every offset in 0..@edition.size { @has_received(offset) }
}

internal spec fn Download.staged_handle(self) -> Handle? { (try @files).staged.handle }

// Whether it's running, and the disk that's provided has said that it's another one.
spec fn Download.has_met_other_disk(self) -> Bool {
  @files is not none and Held.check_disk failed _
}

// Starts a download, or resumes it from whatever an earlier run left. Progress on another edition
// is thrown away, and `recovery` says so.
//
// `refetch_limit` is the most accepted bytes that a crash may cost. The disk is flushed whenever
// more than that are at risk, so 0 flushes after every piece.
//
// With `repair`, an edition that's already published is downloaded again, and `reuse` can fill the
// blocks that are still good. Otherwise it changes nothing.
pub fn Download.open(
  name: Str,
  take edition: Edition,
  refetch_limit: Size,
  repair: Bool = false,
) -> Download fails InUse | DiskError uses Storage {
  claim if succeeds {
    result.name == name
      and identical(result.edition, old edition)
      and result.refetch_limit == refetch_limit
  }

  claim if succeeds and result.staged_handle() is some(file) { is_staged(name, file) }
  claim if succeeds and repair { not result.is_published }
  claim if succeeds { result.was_made_durable() }

  lock = Held(Storage.lock(name) else fail InUse {})
  var download = Download { name, edition, refetch_limit, progress: Progress.new() }
  download.start_or_resume(lock, repair)
  download
}

// Stores the bytes that belong at offset `at`. `edition` is the one that their source says it has.
// Pieces may have any size and order, and may overlap or repeat.
pub fn Download.accept(edit self, edition: EditionId, at: Int, bytes: [u8])
    fails Refusal | DiskError uses Storage {
  claim if edition != old @edition.id {
    fails and Storage.write never called and identical(@progress, old @progress)
  }

  claim if succeeds and not @is_published { @bytes_at_risk() <= @refetch_limit }
  claim before Download.settle(download, _) { download.bytes_at_risk() > download.refetch_limit }

  // Below the limit, it only flushes to drop a settled byte, or to shorten the journal after a
  // spoiled block.
  claim Download.settle called
    or Journal.save called
    or not @keeps_settled(old self)
    or was_nothing_flushed()

  claim before Journal.save(_, _, _) {
    Journal.add(_, :settled) returned _ or Download.receive returned some(:spoiled_block(_))
  }

  // A byte that's still needed may be torn, so it's never read.
  claim before Storage.read(_, start, into) {
    every offset in start..start + into.size { (old self).has_received(offset) }
  }

  claim if old @is_published { Storage.write never called }
  claim @is_published == old @is_published

  // All of the piece has then been received, and nothing else has been gained or lost.
  claim if succeeds and not @is_published {
    every offset: Int {
      @has_received(offset) == ((old self).has_received(offset) or at <= offset < at + bytes.size)
    }
  }

  if edition != @edition.id { fail Refusal.other_edition }
  if at < 0 or at > @edition.size - bytes.size { fail Refusal.outside_file }
  if @is_published { return }

  var files = @take_files()
  refusal = @receive(edit files, Piece { at, bytes })
  if @bytes_at_risk() > @refetch_limit {
    @settle(edit files)
  } else if refusal is some(:spoiled_block(_)) {
    // Blocks can be spoiled forever without reaching the limit.
    @shorten_journal_if_long(edit files)
  }

  @files = files
  if refusal is some(reason) { fail reason }
}

// Does `reuse_from` with the download's own name. It's a method of its own because a shared port
// that lists it wouldn't keep a parameter's default.
pub fn Download.reuse(edit self) -> Reuse fails DiskError uses Storage {
  claim before Download.reuse_from(_, name) { name == old @name }
  claim if succeeds { Download.reuse_from returned result }
  claim never uses Storage except [Download.reuse_from]

  @reuse_from(copy @name)
}

// Cuts the file that's published under `name` into blocks, and fills each block that lacks a byte
// from one that has its digest, as if `accept` had been given it whole. A published block that
// can't be read is skipped. Another name isn't locked or changed.
//
// Once it has finished with no unreadable block, it reads nothing more from that name, in this run
// or a later one, unless a block that was whole by then is needed again. Removing the journal or
// starting from nothing forgets the reuse, and so may a crash before the next flush.
pub fn Download.reuse_from(edit self, name: Str) -> Reuse fails DiskError uses Storage {
  // It opens only the name's published file, and takes no lock.
  claim before Storage.open(opened, role) { opened == name and role == :published }
  claim Storage.lock never called

  // It changes nothing but the download's own files.
  claim before Storage.write(file, _, _) {
    old @files is some(files) and files.include(old @name, file)
  }

  claim before Storage.flush(file) { old @files is some(files) and files.include(old @name, file) }
  claim before Storage.create(changed, role, _) { changed == old @name and role == :next_journal }
  claim before Storage.rename(changed, from, to) {
    changed == old @name and from == :next_journal and to == :journal
  }

  claim before Storage.remove(changed, role) { changed == old @name and role == :all_clear }
  claim before Storage.flush_names(changed) { changed == old @name }

  // Only whole blocks of this edition are stored.
  claim before Download.receive(_, _, piece) { (old @edition).is_block(piece.at, piece.bytes) }
  claim never uses Storage.write except [Download.receive, Journal.add, Journal.save]

  claim if succeeds and result.filled > 0 { @bytes_at_risk() <= @refetch_limit }
  claim before Download.settle(download, _) { download.bytes_at_risk() > download.refetch_limit }
  claim @has_flushed_sparingly(old self)

  // Filled bytes are settled in the same order of steps as accepted ones.
  claim before Journal.add(_, record) { record != :settled or was_flushed(old @staged_handle()) }
  claim before Journal.save(_, _, _) { was_flushed(old @staged_handle()) }
  claim before Journal.save(saved, edition, _) {
    saved == old @name and edition.id == old @edition.id
  }

  claim @has_settled_durably(old self, old @staged_handle())

  // It never adds to what has to be fetched.
  claim if succeeds { @keeps_received(old self) }

  // If it looks, and can read every block, nothing that's left could have been filled.
  claim if succeeds
      and not old @is_published
      and (old self).may_gain_from(name)
      and result.unreadable == 0 {
    @has_exhausted_published(name)
  }

  // It's only remembered if no read of a published block failed.
  claim before Journal.add(_, record) {
    if record is :unmatched(_, _) { read_range never failed }
  }

  // It records and forgets nothing about any other name's file.
  claim before Journal.add(_, record) {
    if record is :unmatched(origin, _) | :searching(origin) { origin == (old self).origin_of(name) }
  }

  claim if old @is_published or not (old self).may_gain_from(name) {
    Storage.read never called and Storage.write never called and (fails or result == Reuse {})
  }

  claim if (old self).has_stopped() { fails }
  claim @has_stopped() == (fails and not (old self).has_met_other_disk())

  if @is_published { return Reuse {} }

  var files = @take_files()
  outcome = if @is_worth_searching(name) { @search(edit files, name) } else { Reuse {} }
  @files = files
  outcome
}

// Makes all that's been accepted durable now, as before a planned stop.
pub fn Download.flush(edit self) fails DiskError uses Storage {
  claim if succeeds { @bytes_at_risk() == 0 }
  claim if old @bytes_at_risk() == 0 { succeeds and was_nothing_flushed() }

  if @bytes_at_risk() == 0 { return }

  var files = @take_files()
  @settle(edit files)
  @files = files
}

// Reads the whole file back, checks every block, and then durably switches it in for new readers
// and unlocks the name. It does nothing if that's been done.
pub fn Download.publish(edit self) fails NotReady | DiskError uses Storage {
  claim before Storage.rename(name, from, to) {
    if to == :published {
      name == old @name
        and from == :staged
        and (old self).is_complete()
        and Download.flush returned _
        and last damaged_blocks(file, edition) returned damaged
        and last Storage.open(name, from) returned some(named)
        and file.handle == named
        and identical(edition, old @edition)
        and damaged.is_empty()
    }
  }

  // Readers are never given a file that has a wrong block or the wrong size.
  claim before Storage.rename(name, from, to) {
    if to == :published {
      last Storage.open(name, from) returned some(file)
        and last Storage.size(file) returned size
        and size == old @edition.size
        and every contents: List<u8> {
          if contents.size == size and reads_as(file, contents) { (old @edition).matches(contents) }
        }
    }
  }

  // Nor one that hasn't been flushed in this call, since anyone may have written to it.
  claim before Storage.rename(name, from, to) {
    if to == :published {
      last Storage.open(name, from) returned some(file) and Storage.flush(file) returned _
    }
  }

  claim if succeeds { @is_published }
  claim (fails NotReady.incomplete) == not (old @is_published or (old self).is_complete())

  if @is_published { return }
  if @bytes_needed() > 0 { fail NotReady.incomplete }

  @flush()
  var files = @take_files()

  // The rename goes by name, so this is the file that readers would get.
  candidate = @open_whole(:staged) else fail staged_file_changed()
  damaged = damaged_blocks(candidate, @edition)
  if damaged.first() is some(block) {
    @drop(edit files, damaged)

    // Fetching the blocks again won't mend it if pieces are being written to another file.
    if read_range(candidate, block) != read_range(files.staged, block) {
      fail staged_file_changed()
    }

    @files = files
    fail NotReady.damaged(damaged.size)
  }

  // What's been read back may have been written by hand, and not flushed.
  @flush_staged(edit files.journal, candidate)
  Storage.rename(@name, :staged, :published)
  @finish_switch()
}

// Returns the ranges that are verified and durable. They're made of whole blocks.
pub fn Download.present(self) -> List<Range> {
  claim every range in result {
    every offset: Int {
      if range.has(offset) { @is_kept(offset) }
    }
  }

  if @has_stopped() { return [] }
  @progress.present(@edition)
}

// Returns whether all of the range is in `present()`, without making that list.
pub fn Download.is_present(self, range: Range) -> Bool {
  claim if result {
    every offset: Int {
      if range.has(offset) { @is_kept(offset) }
    }
  }

  if @has_stopped() { return false }
  @progress.is_present(@edition, range)
}

// Returns the ranges that are still to be fetched, in order. A range that's been accepted isn't
// needed, even while it isn't yet present.
//
// If there are more than `max_ranges`, the closest are joined, so the list also has a few bytes
// that aren't needed. `accept` skips those.
pub fn Download.needed(self, max_ranges: Size = Size.largest()) -> List<Range> {
  require max_ranges > 0
  claim result.size <= max_ranges and every range in result { range.end <= @edition.size }
  claim every offset in 0..@edition.size { @has_received(offset) or covers(result, offset) }
  claim if result.size < max_ranges {
    every offset: Int { not (@has_received(offset) and covers(result, offset)) }
  }

  range_set.join_closest(@progress.received.gaps_in(@edition.whole_file()), max_ranges)
}

pub fn Download.bytes_needed(self) -> Size {
  claim (result == 0) == @is_complete()

  proof range_set.count_tells(@progress.received, @edition.size)
  @edition.size - @progress.received.byte_count
}

// Returns how many accepted bytes a crash could lose now.
pub fn Download.bytes_at_risk(self) -> Size {
  claim (result == 0) == every offset: Int { not @progress.unsettled.has(offset) }

  proof range_set.count_tells(@progress.unsettled, @edition.size)
  @progress.unsettled.byte_count
}

fn Download.has_stopped(self) -> Bool { @files is none and not @is_published }

// A call takes the files while it works, and puts them back when it's done. So a disk error
// anywhere in between closes them, and nothing more is written. While another disk is provided,
// they stay where they are.
fn Download.take_files(edit self) -> Files fails DiskError {
  if @files is some(files) { files.lock.check_disk() }
  @files.take() else fail DiskError { reason: "an earlier call failed, so open the download again" }
}

// Opens a file, unless it's missing or doesn't have the edition's size.
fn Download.open_whole(self, role: Role) -> Held? fails DiskError {
  file = Held(try Storage.open(@name, role))
  if Storage.size(file.handle) == @edition.size { file } else { none }
}
