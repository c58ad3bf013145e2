import resumable { Download, Edition, NotReady, Reader }
import ../simulated_disk { SimulatedDisk }
import ../storage { DiskError, Storage }
import ./helpers {
  filled, finish, first, long_contents, name, open, publish, published_text, range, second, send,
}

with Storage = SimulatedDisk.new(sector_size: 2)

test "readers get the previous file until the switch, and keep the one that they opened" {
  expect published_text() is none
  publish(first)
  var download = open(second, 0)
  send(edit download, second, 0, 17)
  expect download.publish() fails NotReady.incomplete
  send(edit download, second, 17, 18)
  expect published_text() == first

  early = Reader.open(name) else panic("it was published")
  download.publish()
  expect published_text() == second
  expect early.read(15, 100) == copy "pqr".bytes and early.read(19, 1) == []
}

test "a settled block that the disk has damaged is fetched again, and not published" {
  publish(first)
  var download = open(second, 0)
  send(edit download, second, 0, 18)
  Storage.damage(name, :staged, 5)
  Storage.damage(name, :staged, 17)
  expect download.publish() fails NotReady.damaged(2)
  expect download.present() == [range(0, 4), range(8, 16)] and published_text() == first

  Storage.cut_power(0)
  var reopened = open(second, 0)
  expect reopened.needed() == [range(4, 8), range(16, 18)]
  finish(edit reopened, second)
  expect published_text() == second
}

test "a staged file that has grown, or been replaced or removed, isn't published" {
  publish(first)
  var download = open(second, 0)
  send(edit download, second, 0, 18)
  match each("grown", "replaced", "removed") {
    "grown" => Storage.write(Storage.open(name, :staged) else panic("it's there"), 18, "junk")
    "replaced" => Storage.write(Storage.create(name, :staged, each(9, 18)), 0, second[..9])
    else => Storage.remove(name, :staged)
  }

  expect download.publish() fails DiskError { .. }
  expect published_text() == first

  publish(second)
  expect published_text() == second
}

test "a published edition isn't fetched, read or written again" {
  contents = each(first, "")
  publish(contents)
  Storage.cut_power(0)
  journal = Storage.contents(name, :journal) else panic("it was saved")
  (changes, flushes, bytes_read) = (Storage.change_count, Storage.flush_count, Storage.bytes_read)

  var download = open(contents, 0)
  expect download.recovery == :published and download.needed() == []
  send(edit download, contents, 0, contents.size)
  download.publish()
  expect (Storage.change_count, Storage.flush_count) == (changes + 2, flushes + 2)
  expect Storage.bytes_read == bytes_read + journal.size
  expect published_text() == contents
}

test "a published download still describes its own edition, and can't undo a later one" {
  var download = open(first, 100)
  finish(edit download, first)
  publish(second)
  expect download.present() == [range(0, 18)] and download.needed() == []

  send(edit download, first, 0, 18)
  expect download.reuse() == filled(0)
  download.publish()
  expect published_text() == second
}

test "a crash during the switch leaves one whole edition, and costs no refetching" {
  publish(first)
  var download = open(second, 0)
  send(edit download, second, 0, 18)
  Storage.plan(:crash, each(0..12))
  expect download.publish() fails DiskError { .. }
  if each(true, false) { Storage.cut_power(each(0..8)) } else { Storage.restart_program() }
  expect published_text() == first or published_text() == second

  var reopened = open(second, 0)
  expect reopened.needed() == []
  reopened.publish()
  Storage.cut_power(0)
  expect published_text() == second
}

test "a deleted file isn't mistaken for a finished switch" {
  publish(first)
  var download = open(second, 0)
  send(edit download, second, 0, 18)
  _ = take download
  Storage.remove(name, :staged)
  expect open(second, 0).recovery == :file_lost

  publish(second)
  Storage.remove(name, :published)
  expect open(second, 0).recovery == :file_lost
}

test "a file that takes several reads to verify is checked from its start to its end" {
  set_time_limit(120s)
  contents = long_contents()
  var download = Download.open(name, Edition.of(contents, 1_000_000), 0)
  download.accept(download.edition.id, 0, contents)

  // The first read ends at 17,000,000.
  first_block = range(0, 1_000_000)
  last_block = range(17_000_000, contents.size)
  for blocks in [
    [last_block][..],
    [first_block],
    [range(16_000_000, 17_000_000)],
    [first_block, last_block],
  ] {
    for block in blocks { Storage.damage(name, :staged, block.end - 1) }
    expect download.publish() fails NotReady.damaged(blocks.size)
    expect download.needed() == copy blocks and Storage.contents(name, :published) is none
    for block in blocks {
      download.accept(download.edition.id, block.start, contents[block.start..block.end])
    }
  }

  download.publish()
  expect Storage.durable_contents(name, :published) == contents
}
