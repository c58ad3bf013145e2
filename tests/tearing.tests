// Bytes that can't be read.
import ../simulated_disk { SimulatedDisk }
import ../storage { DiskError, Storage }
import ./helpers { FailingFlush, finish, first, name, open, published_text, range, send }

with Storage = SimulatedDisk.new(sector_size: 2)

test "a torn block is needed again, and the others are kept" {
  var download = open(first, 100)
  send(edit download, first, 0, 8)
  download.flush()
  send(edit download, first, 8, 16)
  Storage.cut_power(1)
  Storage.tear(name, :staged, range(8, 12))

  var reopened = open(first, 100)
  expect reopened.recovery == :resumed(2, 1)
  expect reopened.present() == [range(0, 8), range(12, 16)]
  expect reopened.needed() == [range(8, 12), range(16, 18)]
  finish(edit reopened, first)
  expect published_text() == first
}

test "the torn rest of a half-settled block can be supplied" {
  var download = open(first, 100)
  send(edit download, first, 0, 10)
  download.flush()
  send(edit download, first, 10, 12)
  Storage.cut_power(each(0, 1))
  Storage.tear(name, :staged, range(10, 12))

  var reopened = open(first, 100)
  expect reopened.present() == [range(0, 8)] and reopened.needed() == [range(10, 18)]
  finish(edit reopened, first)
  expect published_text() == first
}

test "a torn block is left out of the copy after a failed flush" {
  // The new file has zeros where nothing was copied, which is just what the second has there.
  contents = each(first, "abcdefgh\0\0\0\0mnopqr")
  var download = open(contents, 100)
  send(edit download, contents, 0, 8)
  download.flush()
  send(edit download, contents, 8, 16)
  with Storage = FailingFlush { fault: :lasting_error, changes_until_kill: 0 } {
    expect download.flush() fails DiskError { .. }
  }

  Storage.restart_program()
  Storage.tear(name, :staged, range(8, 12))

  reopened = open(contents, 100)
  expect reopened.recovery == :resumed(2, 1)
  expect reopened.present() == [range(0, 8), range(12, 16)]
  expect reopened.needed() == [range(8, 12), range(16, 18)]
  durable = Storage.durable_contents(name, :staged) else panic("it was moved")
  expect durable[..8] == "abcdefgh".bytes and durable[12..16] == "mnop".bytes
}

test "settled bytes that can't be read fail the switch, and cost nothing" {
  var download = open(first, 100)
  send(edit download, first, 0, 18)
  download.flush()
  Storage.tear(name, :staged, range(4, 8))
  expect download.publish() fails DiskError { .. }
  expect published_text() is none

  var reopened = open(first, 100)
  expect reopened.present() == [range(0, 18)]
  Storage.heal(name, :staged, range(4, 8))
  reopened.publish()
  expect published_text() == first
}
