// Files that someone else has written and not flushed.
import ../simulated_disk { Fault, SimulatedDisk }
import ../storage { DiskError, Role, Storage }
import ./helpers {
  FailingFlush, expect_it_finishes, filled, first, is_present_durable, name, open, publish,
  published_text, range, replace_with_copy, second, send,
}

with Storage = SimulatedDisk.new(sector_size: 2)

test "zeros that are written over unreadable bytes are durable once they're published" {
  publish(second)
  contents = "abcd\0\0\0\0ijklmnopqr"
  var download = open(contents, 100)
  send(edit download, contents, 0, 18)
  download.flush()
  Storage.tear(name, :staged, range(4, 8))
  expect download.publish() fails DiskError { .. }

  Storage.write(Storage.open(name, :staged) else panic("it's there"), 4, "\0\0\0\0")
  download = open(contents, 100)
  download.publish()
  Storage.cut_power(0)
  expect published_text() == contents
}

test "an unflushed copy of the staged file is durable once it's present or published" {
  publish(second)
  var earlier = open(first, 100)
  send(edit earlier, first, 0, 8)
  earlier.flush()
  _ = take earlier
  replace_with_copy(:staged)
  expect open(first, 100).present() == [range(0, 8)]

  Storage.cut_power(0)
  var download = open(first, 100)
  expect download.present() == [range(0, 8)] and is_present_durable(download, first)
  send(edit download, first, 8, 18)
  download.flush()
  replace_with_copy(:staged)
  download.publish()
  Storage.cut_power(0)
  expect published_text() == first
}

// Leaves a file that reads as it did, though none of it would be readable after a power cut.
fn rewrite(role: Role) {
  if each(true, false) { return replace_with_copy(role) }

  bytes = Storage.contents(name, role) else panic("it's there")
  file = Storage.open(name, role) else panic("it's there")
  for at in 0..bytes.size { Storage.damage(name, role, at) }
  Storage.tear(name, role, range(0, bytes.size))
  Storage.write(file, 0, bytes)
}

test "opening makes a rewritten staged file durable, whatever fault an earlier try met" {
  var download = open(first, 100)
  (settled, accepted) = each((8, 8), (8, 10), (10, 16), (18, 18))
  send(edit download, first, 0, settled)
  download.flush()
  send(edit download, first, settled, accepted)
  _ = take download
  rewrite(:staged)

  // Opening makes fewer than 14 changes.
  Storage.plan(each(Fault.all), each(0..14))
  _ = open(first, 100) catch DiskError(_) {}
  Storage.restart_program()
  expect_it_finishes(kept: range(0, 8))
}

test "publishing makes a rewritten staged file durable, whatever fault it meets" {
  publish(second)
  var download = open(first, each(0, 100))
  send(edit download, first, 0, 18)
  rewrite(:staged)

  // Publishing makes fewer than 16 changes.
  Storage.plan(each(Fault.all), each(0..16))
  download.publish() catch DiskError(_) {}
  durable = Storage.durable_contents(name, :published)
  expect durable == copy first.bytes or (durable == copy second.bytes and not download.is_published)
  Storage.restart_program()
  expect_it_finishes(kept: range(0, 18))
}

test "opening makes a rewritten published file durable before it reports that as present" {
  var download = open(first, 0)
  send(edit download, first, 0, 18)
  if each(true, false) {
    download.publish()
  } else {
    Storage.rename(name, :staged, :published)
    Storage.flush_names(name)
  }

  rewrite(:published)
  Storage.restart_program()
  expect_it_finishes(kept: range(0, 18))
}

test "a repair makes up for a failed flush of a published file that was restored by hand" {
  publish(first)
  replace_with_copy(:published)
  with Storage = FailingFlush { fault: :lasting_error } {
    expect open(first, 100) fails DiskError { .. }
  }

  var download = open(first, 100, repair: true)
  expect download.recovery == :fresh and download.reuse() == filled(5)
  download.publish()
  Storage.cut_power(0)
  expect published_text() == first
}

test "resuming takes four flushes, and publishing takes five" {
  var download = open(first, 100)
  send(edit download, first, 0, 8)
  download.flush()
  send(edit download, first, 8, each(8, 10, 18))
  Storage.restart_program()
  flushes = Storage.flush_count
  download = open(first, 100)
  expect Storage.flush_count == flushes + 4

  send(edit download, first, 8, 18)
  download.flush()
  flushes_so_far = Storage.flush_count
  download.publish()
  expect Storage.flush_count == flushes_so_far + 5
}
