// Downloads and readers that are called or dropped while another disk is provided.
import resumable { InUse, Reader }
import ../simulated_disk { SimulatedDisk }
import ../storage { DiskError, Storage }
import ./helpers { finish, first, name, open, publish, published_text, range, second, send }

with Storage = SimulatedDisk.new()

fn open_reader() -> Reader { Reader.open(name) else panic("it was published") }

test "a piece doesn't reach another disk's download, and is accepted back on its own" {
  var download = open(first, 0), other_disk = SimulatedDisk.new()
  with Storage = edit other_disk {
    var other = open(second, 0)
    send(edit other, second, 0, 18)
    expect send(edit download, first, 0, 8) fails DiskError { .. }
    expect download.needed() == [range(0, 18)]
    expect open(second, 0) fails InUse {}
  }

  expect other_disk.durable_contents(name, :staged) == copy second.bytes
  finish(edit download, first)
  expect published_text() == first
}

test "a reader neither reads nor closes another disk's file" {
  publish(first)
  reader = open_reader()
  with Storage = SimulatedDisk.new() {
    publish(second)
    other = open_reader()
    expect reader.read(0, 18) fails DiskError { .. }
    _ = take reader
    expect other.read(0, 18) == copy second.bytes
  }
}
