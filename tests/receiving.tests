import resumable { Download, Edition, InUse, Refusal }
import ../simulated_disk { SimulatedDisk }
import ../storage { DiskError, Storage }
import ./helpers { edition_of, first, name, open, range, second, send }

with Storage = SimulatedDisk.new()

test "pieces may come in any order, overlap and repeat" {
  var download = open(first, 100)
  expect download.needed() == [range(0, 18)]
  send(edit download, first, 15, 18)
  send(edit download, first, 2, 9)
  send(edit download, first, 2, 9)
  send(edit download, first, 12, 12)
  expect download.needed() == [range(0, 2), range(9, 15)] and download.bytes_needed() == 8
  send(edit download, first, 0, 16)
  expect download.needed() == [] and Storage.contents(name, :staged) == copy first.bytes
}

test "the list of what's needed can be kept short" {
  var download = open(first, 100)
  for (start, end) in [(1, 2), (4, 8), (10, 12), (17, 18)] {
    send(edit download, first, start, end)
  }

  expect download.needed() == [range(0, 1), range(2, 4), range(8, 10), range(12, 17)]
  expect download.needed(max_ranges: 3) == [range(0, 4), range(8, 10), range(12, 17)]
  expect download.needed(max_ranges: 2) == [range(0, 4), range(8, 17)]
  expect download.needed(max_ranges: 1) == [range(0, 17)]
}

test "only whole blocks are present, and only once they're flushed" {
  var download = open(first, 100)
  send(edit download, first, 2, 13)
  send(edit download, first, 16, 18)
  expect download.present() == [] and not download.is_present(range(4, 8))
  download.flush()
  expect download.present() == [range(4, 12), range(16, 18)]
  expect download.is_present(range(5, 11)) and not download.is_present(range(3, 5))
}

test "the disk is flushed when more than the limit is at risk, and no sooner" {
  limit = each(0..=18)
  var download = open(first, limit)
  flushes_to_open = Storage.flush_count
  for at in 0..18 {
    send(edit download, first, at * 7 % 18, at * 7 % 18 + 1)
    expect download.bytes_at_risk() == (at + 1) % (limit + 1)
  }

  expect Storage.flush_count - flushes_to_open == 2 * (18 / (limit + 1))
}

test "thousands of pieces cost no flushes but the limit's, and an idle flush costs none" {
  contents = "abcd".repeat(5000)
  var download = Download.open(name, Edition.of(contents, 4), 96)
  flushes_to_open = Storage.flush_count
  for at in 0..contents.size by 4 { download.accept(download.edition.id, at, "abcd") }
  download.flush()
  expect Storage.flush_count - flushes_to_open == 2 * (contents.size / 100)
}

test "wrong bytes that were never settled are dropped without a flush" {
  contents = "abcd".repeat(64)
  var download = Download.open(name, Edition.of(contents, 4), contents.size)
  id = download.edition.id
  flushes_to_open = Storage.flush_count
  is_spoiled_first = each(true, false)
  for at in 0..contents.size by 4 {
    download.accept(id, at, "AB")
    if is_spoiled_first {
      expect download.accept(id, at + 2, "cd") fails Refusal.spoiled_block(range(at, at + 4))
    }

    download.accept(id, at, "abcd")
  }

  expect Storage.flush_count == flushes_to_open and download.needed() == []
}

test "a crash can't bring back settled bytes that were dropped" {
  var download = open(first, 100)
  id = download.edition.id
  download.accept(id, 4, "E")
  download.flush()
  download.accept(id, 5, "f")
  flushes = Storage.flush_count
  if each(true, false) {
    expect send(edit download, first, 6, 8) fails Refusal.spoiled_block(_)
  }

  send(edit download, first, 4, 8)
  expect Storage.flush_count == flushes + 1

  Storage.cut_power(each(0..12))
  needed = open(first, 100).needed()
  expect needed == [range(0, 18)] or needed == [range(0, 4), range(8, 18)]
}

test "a piece from another edition, or outside the file, changes nothing" {
  var download = open(first, 0)
  id = download.edition.id
  changes = Storage.change_count
  expect send(edit download, second, 0, 2) fails Refusal.other_edition
  expect download.accept(
    id,
    each(-1, 17, Int.max_value(), Int.min_value()),
    "ab",
  ) fails Refusal.outside_file
  expect download.accept(id, 2, "cdefghIJKL") fails Refusal.wrong_block(range(8, 12))
  expect Storage.change_count == changes and download.needed() == [range(0, 18)]
}

test "a block isn't completed from two editions, even if a source lies about its own" {
  var download = open(first, 0)
  id = edition_of(first).id
  download.accept(id, 4, "EF")
  expect send(edit download, first, 6, 12) fails Refusal.spoiled_block(range(4, 8))
  expect download.needed() == [range(0, 18)]

  send(edit download, first, 4, 6)
  expect download.accept(id, 6, "GH") fails Refusal.spoiled_block(range(4, 8))
  expect download.needed() == [range(0, 18)]
}

test "whole blocks replace wrong bytes that were stored in them" {
  var download = open(first, 0)
  download.accept(edition_of(first).id, 5, "FG")
  download.accept(edition_of(first).id, 11, "LM")
  send(edit download, first, 0, 18)
  expect download.present() == [range(0, 18)]
  expect Storage.durable_contents(name, :staged) == copy first.bytes
}

test "a refused piece drops only the block that its refusal names" {
  var download = open(first, 0)
  download.accept(edition_of(first).id, 5, "FG")
  download.accept(edition_of(first).id, 10, "KL")
  expect send(edit download, first, 4, 10) fails Refusal.spoiled_block(range(8, 12))
  expect download.needed() == [range(0, 5), range(7, 18)]
}

test "a name has one download at a time" {
  download = open(first, 0)
  expect open(second, 0) fails InUse {}
  _ = take download
  expect open(second, 0) succeeds
}

test "a disk error stops the download, and its piece isn't present" {
  var download = open(first, 0)
  send(edit download, first, 0, 4)
  Storage.plan(:error, each(0..6))
  expect send(edit download, first, 4, 8) fails DiskError { .. }

  changes = Storage.change_count
  expect send(edit download, first, 8, 12) fails DiskError { .. }
  expect Storage.change_count == changes and download.present() == []
  expect open(first, 0).is_present(range(0, 4))
}

test "a stopped download doesn't report bytes that a later one has thrown away" {
  var download = open(first, 0)
  send(edit download, first, 0, 4)
  Storage.plan(:error, 0)
  expect send(edit download, first, 4, 8) fails DiskError { .. }

  _ = open(second, 0)
  expect Storage.durable_contents(name, :staged) == List.filled(18, u8(0))
  expect download.present() == [] and not download.is_present(range(0, 4))
}
