// Files that someone else has written and not flushed.
import ../simulated_disk { SimulatedDisk }
import ../storage { DiskError, Storage }
import ./helpers {
  first, is_present_durable, name, open, publish, published_text, range, replace_with_copy, second,
  send,
}

with Storage = SimulatedDisk.new(sector_size: 2)

test "zeros that are written over unreadable bytes are durable once they're published" {
  publish(second)
  contents = "abcd\0\0\0\0ijklmnopqr"
  var download = open(contents, 100)
  send(edit download, contents, 0, 18)
  download.flush()
  Storage.tear(name, :staged, range(4, 8))
  expect download.publish() fails DiskError { .. }

  Storage.write(Storage.open(name, :staged) else panic("it's there"), 4, "\0\0\0\0")
  download = open(contents, 100)
  download.publish()
  Storage.cut_power(0)
  expect published_text() == contents
}

test "an unflushed copy of the staged file is durable once it's present or published" {
  publish(second)
  var earlier = open(first, 100)
  send(edit earlier, first, 0, 8)
  earlier.flush()
  _ = take earlier
  replace_with_copy(:staged)
  expect open(first, 100).present() == [range(0, 8)]

  Storage.cut_power(0)
  var download = open(first, 100)
  expect download.present() == [range(0, 8)] and is_present_durable(download, first)
  send(edit download, first, 8, 18)
  download.flush()
  replace_with_copy(:staged)
  download.publish()
  Storage.cut_power(0)
  expect published_text() == first
}
