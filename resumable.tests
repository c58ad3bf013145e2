// The tests that need private names. Those in tests/ see only what a user does.
import random
import ./simulated_disk { Fault, SimulatedDisk }

with Storage = SimulatedDisk.new(sector_size: 8)

const contents = "abcdefghijklmnopqrstuvwxyz0123456789"

fn open_with_short_journal() -> Download {
  var download = Download.open("a", Edition.of(contents, 4), 0)
  download.spare_records = 4
  download
}

// The header has 40 bytes, and each of these records has 24.
fn has_at_most(records: Size) -> Bool {
  Storage.contents("a", :journal) is some(journal) and journal.size <= 40 + records * 24
}

test "the journal doesn't grow with the number of pieces" {
  var download = open_with_short_journal()
  for at in 0..contents.size {
    download.accept(download.edition.id, at, contents[at..at + 1])
    expect has_at_most(records: 6)
  }
}

test "the journal doesn't grow while a source keeps spoiling a block" {
  var download = Download.open("a", Edition.of(contents, 4), 100)
  download.spare_records = 4
  id = download.edition.id
  download.accept(id, 4, contents[4..8])
  download.flush()
  download.accept(id, 8, contents[8..12])
  flushes = Storage.flush_count
  for _ in 0..100 {
    download.accept(id, 0, "AB")
    expect download.accept(id, 2, "CD") fails Refusal.spoiled_block(_)
    expect has_at_most(records: 10)
  }

  // A summary has three records, and every fourth spoiled block takes the journal past ten.
  expect Storage.flush_count - flushes == 2 * 25

  _ = take download
  was_saved = each(true, false)
  Storage.cut_power(if was_saved { 1 } else { 0 })
  end = if was_saved { 12 } else { 8 }
  expect open_with_short_journal().present() == [Range { start: 4, end }]
}

test "the file's size limits the journal's, whatever pieces arrive" (seed: u32) {
  set_time_limit(120s)
  var rng = random.new(seed)
  file = contents[..12]
  var download = Download.open("a", Edition.of(file, 4), rng.below(14))
  download.spare_records = 4
  honesty = rng.float() * rng.float()
  for _ in 0..500 {
    at = rng.below(file.size)
    source = if rng.chance(honesty) { file } else { "ABCDEFGHIJKL" }
    piece = source[at..].first_bytes(1 + rng.below(5))
    download.accept(download.edition.id, at, piece) catch Refusal(_) {}

    // It may hold twice a summary and the spare records, and then gain two for each byte.
    :records(records, _) = journals.load("a", download.edition) else panic("it was saved")
    expect records.size <= 4 * file.size + 4
  }
}

test "the journal is shortened only once that would halve it" {
  var download = open_with_short_journal()
  flushes_to_open = Storage.flush_count

  // Each piece adds two records. While it also adds a run, a summary wouldn't gain enough.
  for at in 0..contents.size by 2 {
    download.accept(download.edition.id, at, contents[at..at + 1])
  }

  expect Storage.flush_count - flushes_to_open == 2 * 18

  // As the runs join, it's worth two more flushes after pieces 2, 7, 11, 14, 16 and 18.
  for at in 1..contents.size by 2 {
    download.accept(download.edition.id, at, contents[at..at + 1])
  }

  expect Storage.flush_count - flushes_to_open == 2 * 36 + 2 * 6
}

test "records go to the new journal once it's been shortened" {
  var download = open_with_short_journal()
  count = each(1..9)
  for at in 0..count * 4 by 4 {
    download.accept(download.edition.id, at, contents[at..at + 4])
  }

  // The next block is written, but not flushed.
  record_and_bytes = 2
  Storage.plan(:crash, record_and_bytes)
  expect download.accept(download.edition.id, 32, contents[32..]) fails DiskError { .. }
  Storage.restart_program()
  expect open_with_short_journal().recovery == :resumed(1, 1)
}

test "a reuse's records don't have the journal shortened sooner, and outlast its shortening" {
  previous = "a.c.e.g.i.k.m.o.q.s.u.w.y.0.2.4.6.8."
  from = each("a", "b")
  Storage.write(Storage.create(from, :published, 0), 0, previous)
  var download = Download.open("a", Edition.of(contents, 1), 0)
  download.spare_records = 4
  flushes_to_open = Storage.flush_count
  expect download.reuse_from(from) == Reuse { filled: 18 }
  download.accept(download.edition.id, 1, "b")
  expect Storage.flush_count - flushes_to_open == 2 * 19

  download.accept(download.edition.id, 2, contents[2..34])
  expect Storage.flush_count - flushes_to_open == 2 * 20 + 2
  Storage.cut_power(0)
  expect not Download.open("a", download.edition, 0).is_worth_searching(from)
}

test "remembering many names costs no flush" {
  var download = open_with_short_journal()
  flushes_to_open = Storage.flush_count
  for version in 0..20 { _ = download.reuse_from("v{version}") }
  download.accept(download.edition.id, 0, "abcd")
  expect Storage.flush_count - flushes_to_open == 2
}

test "a fault while the journal is shortened loses nothing" {
  var download = open_with_short_journal(), accepted = 0
  Storage.plan(each(Fault.all), each(0..52))
  for at in 0..contents.size {
    download.accept(download.edition.id, at, contents[at..at + 1]) catch DiskError(_) { break }
    accepted += 1
  }

  expect accepted < contents.size
  Storage.cut_power(each(0..4))
  expect open_with_short_journal().needed() is [rest] and rest.start >= accepted
}

test "the journal that replaces a torn one keeps the staged file in doubt until it's been copied" {
  var download = open_with_short_journal()
  (edition, block) = (download.edition, Range { start: 0, end: 4 })
  download.accept(edition.id, 0, "abcd")

  // The crash leaves half of the next piece's record.
  Storage.plan(:crash, 0)
  expect download.accept(edition.id, 4, "efgh") fails DiskError { .. }
  Storage.restart_program()

  // The copy can't read this.
  Storage.tear("a", :staged, block)
  expect open_with_short_journal() fails DiskError { .. }
  expect journals.load("a", edition)
    == :records([:changing(block), :settled, :flushing(Storage.boot_id())], :intact)
}

test "the journal says that a byte is changing before it's written" {
  var download = Download.open("a", Edition.of(contents, 4), 100)
  download.accept(download.edition.id, 6, contents[6..9])

  // The piece fills two gaps, each with a record and a write. The one that crashes is half done.
  Storage.plan(:crash, each(0..4))
  expect download.accept(download.edition.id, 2, contents[2..13]) fails DiskError { .. }
  Storage.restart_program()

  :records(records, _) = journals.load("a", download.edition) else panic("it was saved")
  staged = Storage.contents("a", :staged) else panic("it was created")
  for at, byte in staged {
    if byte == 0 { continue }
    expect records.any(record => record is :changing(gap) and gap.start <= at < gap.end)
  }
}
