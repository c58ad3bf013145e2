import resumable { Download, Edition, Refusal }
import ../simulated_disk { Fault, SimulatedDisk }
import ../storage { DiskError, Handle, Storage }
import ./helpers {
  FailingFlush, are_durable, fail_flush, finish, first, is_present_durable, long_contents, name,
  open, publish, published_text, range, record_start, second, send,
}

with Storage = SimulatedDisk.new(sector_size: 2)

// Settles 0..6, and leaves 6..14 and 16..18 unsettled.
fn interrupted_download() {
  var download = open(first, 100)
  expect download.recovery == :fresh
  send(edit download, first, 0, 6)
  download.flush()
  send(edit download, first, 6, 14)
  send(edit download, first, 16, 18)
}

test "what was flushed is kept, even part of a block" {
  interrupted_download()
  Storage.cut_power(0)
  download = open(first, 100)
  expect download.recovery == :resumed(0, 0)
  expect download.present() == [range(0, 4)] and download.needed() == [range(6, 18)]
}

test "only the unsettled blocks that were complete are read" {
  interrupted_download()
  Storage.cut_power(1)
  Storage.damage(name, :staged, 9)
  journal = Storage.contents(name, :journal) else panic("it was saved")
  read_before = Storage.bytes_read

  download = open(first, 100)
  expect download.recovery == :resumed(3, 2)
  expect Storage.bytes_read - read_before == journal.size + 4 + 4 + 2
  expect download.present() == [range(0, 8), range(16, 18)]
  expect download.needed() == [range(8, 16)] and download.bytes_at_risk() == 0
}

test "a block with two unsettled parts is read once" {
  var download = open(first, 100)
  send(edit download, first, 1, 3)
  download.flush()
  send(edit download, first, 0, 4)
  Storage.cut_power(1)
  expect open(first, 100).recovery == :resumed(1, 1)
}

test "neither file is read when a settled download is resumed, even if it's complete" {
  publish(second)
  var download = open(first, 0)
  send(edit download, first, 0, each(17, 18))
  Storage.cut_power(0)
  journal = Storage.contents(name, :journal) else panic("it was saved")
  read_before = Storage.bytes_read
  expect open(first, 0).recovery == :resumed(0, 0)
  expect Storage.bytes_read - read_before == journal.size
}

test "blocks that one recovery dropped aren't read by the next" {
  interrupted_download()
  Storage.cut_power(1)
  for at in [7, 9, 17] { Storage.damage(name, :staged, at) }
  expect open(first, 100).recovery == :resumed(3, 0)
  Storage.cut_power(0)
  expect open(first, 100).recovery == :resumed(0, 0)
}

test "a block that only reads back from the cache is made durable before it's present" {
  var download = open(first, 100)
  send(edit download, first, 0, 8)
  fault = each(Fault.all)
  fail_flush(edit download, fault)
  Storage.restart_program()

  // The journal may lose all that it said of the flush.
  flushing_record = record_start(1)
  if fault == :error and each(true, false) { Storage.damage(name, :journal, flushing_record) }

  expect open(first, 100).present() == [range(0, 8)]
  Storage.cut_power(0)
  expect open(first, 100).present() == [range(0, 8)]
  expect Storage.contents(name, :staged) is some(staged) and staged.starts_with("abcdefgh")
}

test "a crash while the file is moved after a failed flush loses nothing that was settled" {
  var download = open(first, 100)
  send(edit download, first, 0, 6)
  download.flush()
  send(edit download, first, 6, 12)
  fail_flush(edit download, :lasting_error)

  Storage.plan(:crash, each(0..17))
  expect open(first, 100) fails DiskError { .. }
  if each(true, false) { Storage.cut_power(each(0..6)) } else { Storage.restart_program() }

  var reopened = open(first, 100)
  expect reopened.needed().all(gap => gap.start >= 6)
  finish(edit reopened, first)
  expect Storage.durable_contents(name, :published) == copy first.bytes
}

test "the move after a failed flush copies every run, however long it is" {
  set_time_limit(120s)
  contents = long_contents()
  edition = Edition.of(contents, 1000)
  runs = [range(0, 2000), range(3000, 16_900_000), range(17_000_000, contents.size)]
  var download = Download.open(name, edition, contents.size)
  for run in runs {
    download.flush()
    download.accept(edition.id, run.start, contents[run.start..run.end])
  }

  fail_flush(edit download, :lasting_error)

  expect Download.open(name, edition, 0).present() == runs
  expect are_durable(runs, contents, :staged)
}

test "a failed flush that can't be noted in the journal costs no progress" {
  var download = open(first, 100)
  send(edit download, first, 0, 8)
  download.flush()
  send(edit download, first, 8, 12)
  with Storage = FailingFlush { fault: :lasting_error } {
    with Storage = FullDisk { writes_left: 1 } { expect download.flush() fails DiskError { .. } }
  }

  expect Storage.contents(name, :all_clear) is none
  reopened = open(first, 100)
  expect reopened.present() == [range(0, 12)] and is_present_durable(reopened, first)
}

test "a download that has no all-clear is moved once, and keeps its progress" {
  interrupted_download()
  Storage.remove(name, :all_clear)
  expect open(first, 100).present() == [range(0, 12), range(16, 18)]

  Storage.cut_power(0)
  journal = Storage.contents(name, :journal) else panic("it was saved")
  read_before = Storage.bytes_read
  var download = open(first, 100)
  expect Storage.bytes_read - read_before == journal.size

  finish(edit download, first)
  expect published_text() == first and Storage.contents(name, :all_clear) is none
}

type FullDisk { writes_left: Size }

FullDisk is Storage {
  forward lock, open, create, close, size, read, flush, rename, remove, flush_names
  forward boot_id, disk_id

  fn write(edit self, file: Handle, at: Size, bytes: [u8]) fails DiskError {
    if @writes_left == 0 { fail DiskError { reason: "no space" } }
    @writes_left -= 1
    Storage.write(file, at, bytes)
  }
}

test "a power cut during recovery loses nothing that was settled" {
  interrupted_download()
  Storage.restart_program()
  Storage.plan(:crash, each(0..13))
  expect open(first, 100) fails DiskError { .. }
  Storage.cut_power(each(0..12))

  var download = open(first, 100)
  expect download.needed().all(gap => gap.start >= 6)
  for gap in download.needed() { send(edit download, first, gap.start, gap.end) }
  download.flush()
  expect Storage.durable_contents(name, :staged) == copy first.bytes
}

test "another edition starts from nothing" {
  interrupted_download()
  download = open(second, 100)
  expect download.recovery == :other_edition and download.needed() == [range(0, 18)]
  _ = take download
  expect open(first, 100).needed() == [range(0, 18)]
}

test "the same bytes with another block size are another edition" {
  var earlier = open(first, 100)
  send(edit earlier, first, 0, 16)
  earlier.flush()
  _ = take earlier

  var download = Download.open(name, Edition.of(first, 5), 100)
  expect download.recovery == :other_edition and download.needed() == [range(0, 18)]
  expect send(edit download, first, 0, 5) fails Refusal.other_edition
}

test "a fault while another edition is opened leaves this one's progress whole, or none of it" {
  interrupted_download()
  Storage.plan(each(Fault.all), each(0..10))
  expect open(second, 100) fails DiskError { .. }
  if each(true, false) { Storage.cut_power(each(0..6)) } else { Storage.restart_program() }

  contents = each(first, second)
  var download = open(contents, 100)
  if download.recovery is :resumed(_, _) {
    expect contents == first and download.is_present(range(0, 4))
    expect is_present_durable(download, first)
  } else {
    expect download.needed() == [range(0, 18)]
  }

  finish(edit download, contents)
  expect published_text() == contents
}

test "a staged file that's gone, or has the wrong size, isn't believed" {
  interrupted_download()
  if each(true, false) {
    Storage.remove(name, :staged)
  } else {
    _ = Storage.create(name, :staged, each(9, 19))
  }

  download = open(first, 100)
  expect download.recovery == :file_lost and download.needed() == [range(0, 18)]
}
