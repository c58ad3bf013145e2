// Filling blocks from a file that's published under another name.
import resumable { Download }
import ../simulated_disk { Fault, SimulatedDisk }
import ../storage { DiskError, Handle, Role, Storage }
import ./helpers {
  changed, edition_of, filled, finish, first, publish, published_text, range, reuse,
  reuse_reads_nothing, second, send,
}

with Storage = SimulatedDisk.new(sector_size: 2)

fn open(name: Str, refetch_limit: Size = 100) -> Download {
  Download.open(name, edition_of(changed), refetch_limit)
}

// What each of a name's files holds now, and what it would after a power cut.
fn files_of(name: Str) -> List<(List<u8>?, List<u8>?)> {
  Role.all.map(role => (Storage.contents(name, role), Storage.durable_contents(name, role)))
}

test "only the changed block is fetched, and the other name keeps its file" {
  publish(first, "v1")
  var download = open("v2")
  flushes = Storage.flush_count
  expect download.reuse_from("v1") == filled(4) and Storage.flush_count == flushes
  expect download.needed() == [range(4, 8)] and download.bytes_at_risk() == 14
  expect published_text("v2") is none

  send(edit download, changed, 4, 8)
  download.publish()
  expect published_text("v2") == changed and published_text("v1") == first
  expect Download.open("v1", edition_of(first), 100).recovery == :published
}

test "a reuse from another name is remembered through a power cut" {
  publish(first, "v1")
  var download = open("v2")
  _ = download.reuse_from("v1")
  download.flush()
  Storage.cut_power(0)
  download = open("v2")
  expect download.recovery == :resumed(0, 0)
  expect reuse_reads_nothing(edit download, "v1") and download.needed() == [range(4, 8)]
}

test "a reuse from another name keeps to the refetch limit" {
  publish(first, "v1")
  var download = open("v2", refetch_limit: 5)
  flushes = Storage.flush_count
  expect download.reuse_from("v1") == filled(4) and Storage.flush_count == flushes + 4
  expect download.present() == [range(0, 4), range(8, 18)]
}

test "a name under which nothing is published fills nothing" {
  publish(first, "v1")
  var download = open("v2")
  expect reuse_reads_nothing(edit download, "v0") and download.needed() == [range(0, 18)]
  send(edit download, changed, 0, 18)
  download.publish()
  expect published_text("v2") == changed
  expect Role.all.all(role => Storage.contents("v0", role) is none)
}

test "another name's unreadable block is skipped, and is tried again next time" {
  publish(first, "v1")
  Storage.tear("v1", :published, range(9, 10))
  var download = open("v2")
  expect download.reuse_from("v1") == filled(3, unreadable: 1)
  expect download.needed() == [range(4, 12)]

  Storage.heal("v1", :published, range(9, 10))
  expect download.reuse_from("v1") == filled(1) and download.needed() == [range(4, 8)]
}

test "the other name's open download gives no bytes, and isn't disturbed" {
  publish(first, "v1")
  var other = open("v1"), download = open("v2")
  send(edit other, changed, 4, 8)
  other.flush()
  files = files_of("v1")
  expect download.reuse_from("v1") == filled(4) and download.needed() == [range(4, 8)]
  expect other.present() == [range(4, 8)] and files_of("v1") == files

  finish(edit other, changed)
  expect published_text("v1") == changed
}

test "giving the download's own name is the same as giving none" {
  publish(first, "v1")
  var download = open("v1")
  expect reuse(edit download, each(some("v1"), none)) == filled(4)
  expect download.needed() == [range(4, 8)]
  expect reuse_reads_nothing(edit download) and reuse_reads_nothing(edit download, "v1")
}

test "a reuse from one name neither stops one from another nor makes it forgotten" {
  publish(first, "v1")
  publish(second, "v2")
  publish("XXXX", "v3")
  var download = open("v2")
  flushes = Storage.flush_count
  expect download.reuse_from("v0") == filled(0) and download.reuse() == filled(0)
  expect download.reuse_from("v1") == filled(4) and Storage.flush_count == flushes
  download.flush()
  for _ in 0..3 {
    expect reuse_reads_nothing(edit download) and reuse_reads_nothing(edit download, "v1")
    Storage.cut_power(0)
    download = open("v2")
  }

  expect download.reuse_from("v3") == filled(1) and download.needed() == []
}

test "a file that's published after a remembered reuse isn't noticed until a block is lost" {
  if each(true, false) { publish(second, "v1") }
  var download = open("v2")
  send(edit download, changed, 4, 8)
  expect download.reuse_from("v1") == filled(0)
  publish(first, "v1")
  expect reuse_reads_nothing(edit download, "v1")

  Storage.cut_power(1)
  Storage.tear("v2", :staged, range(4, 5))
  download = open("v2")
  expect download.reuse_from("v1") == filled(4) and download.needed() == [range(4, 8)]
}

test "a fault at any point stops the download, and changes nothing of the other name's" {
  publish(first, "v1")
  var other = open("v1"), download = open("v2", refetch_limit: 5)
  send(edit other, changed, 4, 8)
  files = files_of("v1")
  Storage.plan(each(Fault.all), each(0..17))
  expect download.reuse_from("v1") fails DiskError { .. }
  expect download.present() == [] and files_of("v1") == files
  if each(true, false) { Storage.cut_power(each(0..8)) } else { Storage.restart_program() }

  download = open("v2", refetch_limit: 5)
  expect download.reuse_from("v1").unreadable == 0 and download.needed() == [range(4, 8)]
  finish(edit download, changed)
  expect published_text("v2") == changed and published_text("v1") == first
}

// Has another download publish the second edition as v1, between two reads.
type PublishesMidway { reads_left: Int }

PublishesMidway is Storage {
  forward lock, open, create, close, size, write, flush, rename, remove, flush_names
  forward boot_id, disk_id

  fn read(edit self, file: Handle, at: Size, edit into: [u8]) fails DiskError {
    if @reads_left == 0 {
      publish(second, "v1") catch _ { panic("reuse got in its way") }
    }

    @reads_left -= 1
    Storage.read(file, at, edit into)
  }
}

test "a reuse keeps reading the same file, even if the other name publishes meanwhile" {
  publish(first, "v1")
  var download = open("v2")
  with Storage = PublishesMidway { reads_left: each(0..5) } {
    expect download.reuse_from("v1") == filled(4)
  }

  finish(edit download, changed)
  expect published_text("v2") == changed and published_text("v1") == second
}
