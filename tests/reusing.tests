// Filling blocks from the published file.
import random
import resumable { Download, Edition, Range, Reader }
import ../simulated_disk { Fault, SimulatedDisk }
import ../storage { DiskError, Handle, Storage }
import ./helpers {
  changed, edition_of, filled, finish, first, name, open, publish, publish_by_hand, published_text,
  range, reuse, reuse_reads_nothing, send,
}

with Storage = SimulatedDisk.new(sector_size: 2)

test "only the changed block is fetched, and readers get the old file until the switch" {
  publish(first)
  var download = open(changed, 100)
  flushes = Storage.flush_count
  expect download.reuse() == filled(4) and Storage.flush_count == flushes
  expect download.needed() == [range(4, 8)]
  expect download.bytes_at_risk() == 14 and download.present() == []

  download.flush()
  expect download.present() == [range(0, 4), range(8, 18)] and published_text() == first

  early = Reader.open(name) else panic("it was published")
  send(edit download, changed, 4, 8)
  download.publish()
  expect published_text() == changed and early.read(0, 100) == copy first.bytes
}

test "a block is found wherever it lies and may fill several, unless it has moved by part of one" {
  publish(first)
  cases: List<(Text, Int, Int, List<Range>)> = [
    ("ijklabcdabcdZZZZmnopqr", 4, 5, [range(12, 16)]),
    ("abcdefghij", 4, 2, [range(8, 10)]),
    ("_abcdefghijklmnopqr", 4, 0, [range(0, 19)]),
    (first, 5, 4, []),
  ]
  (contents, block_size, count, needed) = cases[each(0..4)]
  var download = Download.open(name, Edition.of(contents, block_size), 100)
  expect download.reuse() == filled(count) and download.needed() == needed

  for gap in needed {
    download.accept(download.edition.id, gap.start, contents[gap.start..gap.end])
  }

  download.publish()
  expect published_text() == contents
}

test "reuse completes a partly received block, and replaces its wrong bytes" {
  publish(first)
  var download = open(changed, 100)
  for (at, piece) in [(0, "ab"), (4, "XX"), (8, "??"), (12, "mnop")] {
    download.accept(download.edition.id, at, piece)
  }

  download.flush()
  expect download.reuse() == filled(3) and download.needed() == [range(6, 8)]
  finish(edit download, changed)
  expect published_text() == changed
}

test "a published block that can't be read is skipped, and is tried again next time" {
  publish(first)
  Storage.tear(name, :published, range(9, 10))
  var download = open(changed, 100)
  expect download.reuse() == filled(3, unreadable: 1) and download.needed() == [range(4, 12)]

  Storage.heal(name, :published, range(9, 10))
  expect download.reuse() == filled(1) and download.needed() == [range(4, 8)]
}

test "each filled block counts toward the refetch limit at once" {
  publish(first)
  var download = open(changed, 5)
  flushes = Storage.flush_count
  expect download.reuse() == filled(4) and Storage.flush_count == flushes + 4
  expect download.present() == [range(0, 4), range(8, 18)]
}

test "a fault at any point in a reuse stops the download, and the next reuse makes up for it" {
  publish(first)
  var download = open(changed, 5)
  Storage.plan(each(Fault.all), each(0..17))
  expect download.reuse() fails DiskError { .. }
  expect download.present() == []
  if each(true, false) { Storage.cut_power(each(0..8)) } else { Storage.restart_program() }
  expect published_text() == first

  var reopened = open(changed, 5)
  expect reopened.reuse().unreadable == 0 and reopened.needed() == [range(4, 8)]
  expect published_text() == first
  finish(edit reopened, changed)
  expect Storage.durable_contents(name, :published) == copy changed.bytes
}

test "reuse reads nothing if nothing is published or needed, or if the download is published" {
  state = each("nothing published", "complete", "published", "found published")
  if state != "nothing published" { publish(first) }
  if state == "found published" { publish(changed) }
  var download = open(changed, 100)
  if state == "complete" { send(edit download, changed, 0, 18) }
  if state == "published" { finish(edit download, changed) }
  expect reuse_reads_nothing(edit download)

  finish(edit download, changed)
  expect published_text() == changed
}

test "a stopped download refuses reuse, even if nothing is needed" {
  publish(first)
  var download = open(changed, 100)
  send(edit download, changed, 0, each(4, 18))
  Storage.plan(:error, 0)
  expect download.flush() fails DiskError { .. }
  expect download.reuse() fails DiskError { .. }
}

type NoSizes {}

NoSizes is Storage {
  forward lock, open, create, close, read, write, flush, rename, remove, flush_names
  forward boot_id, disk_id

  fn size(self, _file: Handle) -> Size fails DiskError { fail DiskError { reason: "no size" } }
}

test "a published file whose size can't be found, or a torn staged one, stops the download" {
  publish(first)
  var download = open(changed, 0)
  send(edit download, changed, 0, 10)
  if each(true, false) {
    with Storage = NoSizes {} { expect download.reuse() fails DiskError { .. } }
  } else {
    Storage.tear(name, :staged, range(8, 9))
    expect download.reuse() fails DiskError { .. }
  }

  expect download.present() == [] and open(changed, 0).present() == [range(0, 8)]
}

test "a block isn't filled from one of another length, whatever digest it's given" {
  publish(first)
  digests = edition_of(first).digests
  var download = Download.open(name, Edition.new(6, 4, [digests[4], digests[0]]), 100)
  expect download.reuse() == filled(0) and download.needed() == [range(0, 6)]
}

test "a published block that's longer than the edition isn't read" {
  publish(first)
  var download = Download.open(name, Edition.of("abc", Size.largest()), 100)
  expect reuse_reads_nothing(edit download)
}

test "reuse stops reading once nothing is needed" {
  publish(first)
  var download = open("efghabcd", 100)
  read_before = Storage.bytes_read
  expect download.reuse() == filled(2) and Storage.bytes_read == read_before + 8
}

// With only two letters, blocks often match and repeat.
fn few_letters(edit rng: random.Rng) -> List<u8> {
  rng.bytes(1 + rng.below(24)).map(byte => 'a' + byte % 2)
}

test "reuse does just what supplying each readable block in its places would" (seed: u32) {
  var rng = random.new(seed)
  (previous, contents) = (few_letters(edit rng), few_letters(edit rng))
  (block_size, limit) = (1 + rng.below(4), rng.below(12))
  from = each(none, some("v1"))
  under = from else name
  publish_by_hand(previous, under)
  torn = previous.map(_ => rng.chance(0.05))
  for at, is_torn in torn {
    if is_torn { Storage.tear(under, :published, range(at, at + 1)) }
  }

  edition = Edition.of(contents, block_size)
  var download = Download.open(name, edition, limit), twin = Download.open("twin", edition, limit)
  for _ in 0..rng.below(10) {
    at = rng.below(contents.size)
    byte = if rng.chance(0.7) { contents[at] } else { '?' }
    download.accept(edition.id, at, [byte]) catch resumable.Refusal(_) {}
    twin.accept(edition.id, at, [byte]) catch resumable.Refusal(_) {}
  }

  flushes_before = Storage.flush_count
  var expected = filled(0)
  for source in 0..previous.size.ceil_div(block_size) {
    if twin.bytes_needed() == 0 { break }
    bytes = previous[source * block_size..].first_items(block_size)
    if torn[source * block_size..][..bytes.size].has(true) {
      if bytes.size <= contents.size { expected.unreadable += 1 }
      continue
    }

    for index in 0..edition.digests.size {
      at = index * block_size
      if contents[at..].first_items(block_size) == bytes
          and twin.needed().any(gap => gap.start < at + bytes.size and at < gap.end) {
        twin.accept(edition.id, at, bytes)
        expected.filled += 1
      }
    }
  }

  flushes = Storage.flush_count - flushes_before
  expect reuse(edit download, from) == expected
    and Storage.flush_count == flushes_before + 2 * flushes
  expect download.needed() == twin.needed() and download.present() == twin.present()
  expect download.bytes_at_risk() == twin.bytes_at_risk()
  expect Storage.contents(name, :staged) == Storage.contents("twin", :staged)
  expect Storage.contents(under, :published) == previous
}

// Notes the range of each read, even one that fails.
type NotedReads { ranges: List<Range> = [] }

NotedReads is Storage {
  forward lock, open, create, close, size, write, flush, rename, remove, flush_names
  forward boot_id, disk_id

  fn read(edit self, file: Handle, at: Size, edit into: [u8]) fails DiskError {
    @ranges.push(range(at, at + into.size))
    Storage.read(file, at, edit into)
  }
}

test "no published byte is read twice, even if it fills several blocks or can't be read" {
  publish(first)
  torn = each(0..18)
  Storage.tear(name, :published, range(torn, torn + 1))
  var download = open("ijklabcdabcdZZZZmnopqr", 100), reads = NotedReads {}
  with Storage = edit reads { expect download.reuse().unreadable == 1 }
  expect reads.ranges == [range(0, 4), range(4, 8), range(8, 12), range(12, 16), range(16, 18)]
}
