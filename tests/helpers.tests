// Three editions of a small file, with blocks of four bytes.
import random
import resumable { Download, Edition, Range, Reader, Reuse }
import ../simulated_disk { Fault, SimulatedDisk }
import ../storage { BootId, DiskError, Handle, Role, Storage }

with Storage = SimulatedDisk.new()

pub const name = "linux.iso"
pub const first = "abcdefghijklmnopqr"
pub const second = "ABCDEFGHIJKLMNOPQR"
pub const changed = "abcdXXXXijklmnopqr"

// A file that's longer than the 16 MiB that the package reads at a time.
pub fn long_contents() -> List<u8> {
  var rng = random.new(1)
  rng.bytes(17_000_003)
}

pub fn edition_of(contents: Str) -> Edition { Edition.of(contents, 4) }

pub fn range(start: Size, end: Size) -> Range { Range { start, end } }

pub fn open(contents: Str, refetch_limit: Size, repair: Bool = false) -> Download {
  Download.open(name, edition_of(contents), refetch_limit, repair)
}

// Sends a range of `contents`, as an honest source would.
pub fn send(edit download: Download, contents: Str, start: Size, end: Size) {
  download.accept(edition_of(contents).id, start, contents[start..end])
}

// Sends what's needed, and publishes it.
pub fn finish(edit download: Download, contents: Str) {
  for gap in download.needed() { send(edit download, contents, gap.start, gap.end) }
  download.publish()
}

pub fn publish(contents: Str, under: Str = name) {
  var download = Download.open(under, edition_of(contents), 100)
  finish(edit download, contents)
}

// Durably puts a file where readers find it, without telling any download.
pub fn publish_by_hand(contents: [u8], under: Str = name) {
  file = Storage.create(under, :published, 0)
  Storage.write(file, 0, contents)
  Storage.flush(file)
  Storage.close(file)
  Storage.flush_names(under)
}

// Puts an unflushed copy in a file's place, if there is one, as restoring a backup would.
pub fn replace_with_copy(role: Role) {
  bytes = Storage.contents(name, role) else return
  Storage.write(Storage.create(name, role, 0), 0, bytes)
}

// Returns where a journal's record begins, counting from 0. The header has 40 bytes, and a record
// has 24 unless it's about another name.
pub fn record_start(index: Size) -> Size { 40 + 24 * index }

pub fn filled(count: Size, unreadable: Size = 0) -> Reuse { Reuse { filled: count, unreadable } }

pub fn reuse(edit download: Download, from: Str?) -> Reuse {
  if from is some(other) { download.reuse_from(other) } else { download.reuse() }
}

// Asks for reuse, and returns whether that read nothing and filled nothing.
pub fn reuse_reads_nothing(edit download: Download, from: Str? = none) -> Bool {
  read_before = Storage.bytes_read
  reuse(edit download, from) == filled(0) and Storage.bytes_read == read_before
}

// Returns what a new reader gets.
pub fn published_text(under: Str = name) -> Text? {
  reader = try Reader.open(under)
  reader.read(0, reader.size).utf8_lossy()
}

// Returns whether a power cut would leave the right bytes in these ranges of a file.
pub fn are_durable(ranges: [Range], contents: [u8], role: Role) -> Bool {
  durable = Storage.durable_contents(name, role)
  ranges.all(run => {
    durable is some(bytes) and bytes.slice(run.start, run.end) == contents[run.start..run.end]
  })
}

pub fn is_present_durable(download: Download, contents: Str) -> Bool {
  role: Role = if download.is_published { :published } else { :staged }
  are_durable(download.present(), contents, role)
}

// Opens the first edition, expects at least `kept` to be present, and publishes it. What's present
// and what's published both have to be durable.
pub fn expect_it_finishes(kept: Range = range(0, 0)) {
  var download = open(first, 100)
  expect download.is_present(kept) and is_present_durable(download, first)
  finish(edit download, first)
  Storage.cut_power(0)
  expect published_text() == first
}

// Fetches the first edition until it's published or the disk fails. `present` keeps the last report
// of what's present, none of which the next run may have lost.
pub fn fetch_in_pieces(refetch_limit: Size, edit present: List<Range>) {
  var download = open(first, refetch_limit)
  expect present.all(reported => download.is_present(reported))
  present = download.present()
  for start in [9, 0, 15, 3, 12, 6] {
    send(edit download, first, start, start + 3)
    present = download.present()
  }

  download.publish()
}

// Flushes a download, which meets the fault in its flush of the staged file.
pub fn fail_flush(edit download: Download, fault: Fault, changes_until_kill: Size? = none) {
  with Storage = FailingFlush { fault, changes_until_kill } {
    expect download.flush() fails DiskError { .. }
  }
}

// Publishes a complete download, which meets the fault just after it has renamed the staged file.
pub fn fail_after_rename(edit download: Download, fault: Fault) {
  with Storage = FaultAfterRename { fault } { expect download.publish() fails DiskError { .. } }
}

type FaultAfterRename { fault: Fault }

FaultAfterRename is Storage {
  forward lock, open, create, close, size, read, write, flush, remove, flush_names
  forward boot_id, disk_id

  fn rename(self, file_name: Str, from: Role, to: Role) fails DiskError {
    Storage.rename(file_name, from, to)
    if to == :published { Storage.plan(@fault, 0) }
  }
}

// Has the next flush of a file meet a fault, and may kill the program a few changes later.
pub data FailingFlush { fault: Fault?, changes_until_kill: Size? = none }

pub FailingFlush is Storage {
  forward lock, open, create, close, size, read, write, rename, remove, flush_names
  forward boot_id, disk_id

  fn flush(edit self, file: Handle) fails DiskError {
    if @fault.take() is some(fault) { Storage.plan(fault, 0) }
    Storage.flush(file) catch e {
      if @changes_until_kill.take() is some(changes) { Storage.plan(:crash, changes) }
      fail e
    }
  }
}

// Any file's flush may meet any fault, even during recovery, and a kill may follow at once.
pub data FlakyFlushes { rng: random.Rng }

pub FlakyFlushes is Storage {
  forward lock, open, create, close, size, read, write, rename, remove, flush_names
  forward boot_id, disk_id

  fn flush(edit self, file: Handle) fails DiskError {
    if @rng.chance(0.8) { return Storage.flush(file) }

    fault = Fault.all[@rng.below(Fault.all.size)]
    with Storage = FailingFlush { fault, changes_until_kill: @rng.below(4) } { Storage.flush(file) }
  }
}

pub data MayKnowBoot { does_know: Bool }

pub MayKnowBoot is Storage {
  forward lock, open, create, close, size, read, write, flush, rename, remove, flush_names, disk_id

  fn boot_id(self) -> BootId? {
    if @does_know { Storage.boot_id() } else { none }
  }
}
