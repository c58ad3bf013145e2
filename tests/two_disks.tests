// Downloads and readers that are called or dropped while another disk is provided.
import resumable { Download, InUse, NotReady, Reader }
import ../simulated_disk { SimulatedDisk }
import ../storage { DiskError, Storage }
import ./helpers {
  changed, finish, first, name, open, publish, published_text, range, second, send,
}

with Storage = SimulatedDisk.new()

fn open_reader() -> Reader { Reader.open(name) else panic("it was published") }

test "a piece doesn't reach another disk's download, and is accepted back on its own" {
  var download = open(first, 0), other_disk = SimulatedDisk.new()
  with Storage = edit other_disk {
    var other = open(second, 0)
    send(edit other, second, 0, 18)
    expect send(edit download, first, 0, 8) fails DiskError { .. }
    expect download.needed() == [range(0, 18)]
    expect open(second, 0) fails InUse {}
  }

  expect other_disk.durable_contents(name, :staged) == copy second.bytes
  finish(edit download, first)
  expect published_text() == first
}

test "a reader neither reads nor closes another disk's file" {
  publish(first)
  reader = open_reader()
  with Storage = SimulatedDisk.new() {
    publish(second)
    other = open_reader()
    expect reader.read(0, 18) fails DiskError { .. }
    _ = take reader
    expect other.read(0, 18) == copy second.bytes
  }
}

test "a download that's dropped on another disk keeps its name in use until a restart" {
  var download = open(first, 100)
  send(edit download, first, 0, 8)
  download.flush()
  with Storage = SimulatedDisk.new() { _ = take download }
  expect open(first, 100) fails InUse {}

  Storage.restart_program()
  reopened = open(first, 100)
  expect reopened.recovery == :resumed(0, 0) and reopened.present() == [range(0, 8)]
}

type Offset = Int where 0 <= it <= 18
type Call = accept(Offset) | reuse | reuse_other | flush | publish | read
type Step { call: Call, is_elsewhere: Bool }

fn make_call(edit download: Download, reader: Reader, call: Call) {
  match call {
    :accept(at) => send(edit download, first, at, min(at + 8, 18))
    :reuse => _ = download.reuse()
    :reuse_other => _ = download.reuse_from("v1")
    :flush => download.flush()
    :publish => download.publish() catch NotReady(_) {}
    :read => {
      bytes = reader.read(0, 18)
      expect bytes == copy changed.bytes
    }
  }
}

fn state_of(download: Download) -> Text {
  "{download.needed()} {download.present()} {download.bytes_at_risk()} {download.is_published}"
}

test "no call or drop reaches another disk, or affects the download" (
  steps: List<Step>,
  limit: Offset,
) {
  // Whatever numbers the download's and the reader's handles have, they're open here too.
  var other_disk = SimulatedDisk.new()
  handles = with Storage = edit other_disk {
    Storage.write(Storage.create(name, :staged, 0), 0, first)
    List.filled_by(50, _ => Storage.open(name, :staged) else panic("it's there"))
  }

  changes = other_disk.change_count
  publish(changed)
  publish("efgh", "v1")
  var download = open(first, limit)
  reader = open_reader()
  for step in steps {
    if step.is_elsewhere {
      state = state_of(download)
      with Storage = edit other_disk {
        make_call(edit download, reader, step.call) catch DiskError(_) {}
      }

      expect (other_disk.change_count, other_disk.bytes_read) == (changes, 0)
      expect state_of(download) == state
    } else {
      make_call(edit download, reader, step.call)
    }
  }

  with Storage = edit other_disk {
    _ = take download
    _ = take reader
    for handle in handles { expect Storage.size(handle) == 18 }
  }
}
