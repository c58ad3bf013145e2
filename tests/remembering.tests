// Asking for reuse again, and when that reads the published file.
import codec
import resumable { NotReady, Refusal }
import ../simulated_disk { Fault, SimulatedDisk }
import ../storage { DiskError, Role, Storage }
import ./helpers {
  MayKnowBoot, changed, fail_flush, filled, finish, first, name, open, publish, publish_by_hand,
  published_text, range, reuse_reads_nothing, second, send,
}

with Storage = SimulatedDisk.new(sector_size: 2)

test "a reuse is remembered through restarts, until publishing finds one of its blocks damaged" {
  publish(first)
  var download = open(changed, 100)
  expect download.reuse() == filled(4) and reuse_reads_nothing(edit download)
  download.flush()
  Storage.cut_power(0)
  download = open(changed, 100)
  Storage.restart_program()
  download = open(changed, 100)
  expect reuse_reads_nothing(edit download)

  Storage.damage(name, :staged, 0)
  send(edit download, changed, 4, 8)
  expect download.publish() fails NotReady.damaged(1)
  if each(false, true) {
    Storage.cut_power(0)
    download = open(changed, 100)
  }

  expect download.reuse() == filled(1)
  download.publish()
  expect published_text() == changed
}

test "a filled block that a power cut tears is filled again" {
  publish(first)
  var download = open(changed, 100)
  expect download.reuse() == filled(4)
  Storage.cut_power(1)
  Storage.tear(name, :staged, range(8, 12))
  download = open(changed, 100)
  expect download.recovery == :resumed(4, 3)
  if each(false, true) {
    Storage.cut_power(0)
    download = open(changed, 100)
  }

  expect download.reuse() == filled(1) and download.needed() == [range(4, 8)]
  expect reuse_reads_nothing(edit download)
}

test "a block that was fetched before a reuse, and then lost, is looked for" {
  publish(first)
  var download = open(changed, 100)
  send(edit download, changed, 0, each(4, 18))
  _ = download.reuse()
  Storage.cut_power(1)
  Storage.tear(name, :staged, range(0, 1))
  download = open(changed, 100)
  expect download.reuse() == filled(1)
}

test "losing a block that wasn't whole by the end of a reuse doesn't have the file read again" {
  publish(first)
  var download = open(changed, 100)
  send(edit download, changed, 4, 5)
  expect download.reuse() == filled(4)
  match each("spoiled", "left incomplete", "torn", "damaged") {
    "spoiled" =>
      expect download.accept(download.edition.id, 5, "???") fails Refusal.spoiled_block(_)
    "left incomplete" => {
      Storage.restart_program()
      download = open(changed, 100)
    }
    "torn" => {
      send(edit download, changed, 5, 8)
      Storage.cut_power(1)
      Storage.tear(name, :staged, range(6, 7))
      download = open(changed, 100)
    }
    else => {
      send(edit download, changed, 5, 8)
      download.flush()
      Storage.damage(name, :staged, 6)
      expect download.publish() fails NotReady.damaged(1)
    }
  }

  expect download.needed() == [range(4, 8)] and reuse_reads_nothing(edit download)
}

test "a reuse that filled nothing is remembered too, without a flush" {
  publish(first)
  var download = open(second, 100)
  flushes = Storage.flush_count
  expect download.reuse() == filled(0)
  download.flush()
  expect Storage.flush_count == flushes

  Storage.restart_program()
  for _ in 0..3 {
    download = open(second, 100)
    expect download.recovery == :fresh and reuse_reads_nothing(edit download)
    Storage.cut_power(0)
  }

  publish(second)
  expect Storage.durable_contents(name, :published) == copy second.bytes
}

test "a reuse is remembered through a failed flush, and a fault in the copy that follows" {
  publish(first)
  var download = open(changed, 100)
  expect download.reuse() == filled(4)
  fail_flush(edit download, :lasting_error)

  Storage.plan(each(Fault.all), each(0..22))
  expect open(changed, 100) fails DiskError { .. }
  Storage.restart_program()
  download = open(changed, 100)
  expect reuse_reads_nothing(edit download) and download.needed() == [range(4, 8)]
  finish(edit download, changed)
  expect Storage.durable_contents(name, :published) == copy changed.bytes
}

// Leaves a remembered reuse, which hasn't noticed that 4..8 has since been published by hand.
fn leave_outdated_reuse() {
  if each(true, false) { publish(first) }
  var download = open(changed, 0)
  _ = download.reuse()
  publish_by_hand("XXXX")
  expect reuse_reads_nothing(edit download)
}

fn expect_reuse_looks_again() {
  var download = open(changed, 0)
  for start in [0, 8, 12, 16] { send(edit download, changed, start, min(start + 4, 18)) }
  expect download.reuse() == filled(1) and download.needed() == []
}

test "starting from nothing forgets a reuse, and so notices a file that was published by hand" {
  leave_outdated_reuse()
  if each(true, false) { Storage.remove(name, :staged) } else { _ = open(second, 0) }
  expect_reuse_looks_again()
}

test "removing the journal forgets a reuse too" {
  leave_outdated_reuse()
  Storage.remove(name, :journal)
  expect_reuse_looks_again()
}

test "a later search replaces what an earlier one remembered" {
  publish(first)
  var download = open(changed, 100)
  expect download.reuse() == filled(4)
  publish_by_hand(changed)
  for (torn, count) in [(0, 2), (4, 1)] {
    Storage.cut_power(1)
    Storage.tear(name, :staged, range(torn, torn + 1))
    download = open(changed, 100)
    expect download.reuse() == filled(count) and download.needed() == []
  }
}

// These bytes were written by the version whose reuse took no name, and whose header had no boot
// id.
test "a reuse with no name is journaled as it always was, and is remembered from that" {
  publish(first)
  var download = open(changed, 100)
  expect download.reuse() == filled(4)
  Storage.cut_power(1)
  Storage.tear(name, :staged, range(0, 1))
  download = with Storage = MayKnowBoot { does_know: false } { open(changed, 100) }
  expect download.reuse() == filled(1)
  download.flush()
  expect Storage.durable_contents(name, :journal).map(bytes => codec.hex(bytes))
    == [
      "726573756d652f318cb015b4b80f26ae467019454cfdbd3d03460c373f62737ed5779dfcc05e969b",
      "0000000000000000000000000000000002000000718cad28",
      "000000000000000004000000000000000100000025f45464",
      "08000000000000001200000000000000010000008c5f8cc5",
      "04000000000000000800000000000000080000003c2edc24",
      "0000000000000000040000000000000003000000322c7cba",
      "0000000000000000000000000000000002000000377b8938",
      "0000000000000000000000000000000009000000c1a0ad86",
      "000000000000000004000000000000000100000092fe38f5",
      "0400000000000000080000000000000008000000a1f2deb1",
      "0000000000000000000000000000000002000000d7d23a3e",
    ].join("")

  Storage.cut_power(0)
  download = open(changed, 100)
  expect download.needed() == [range(4, 8)] and reuse_reads_nothing(edit download)
}
