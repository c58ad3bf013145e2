// Stet's own fake disk was written by someone else, so it doesn't share SimulatedDisk's assumptions
// about what a power cut or a failed flush does.
import random
import resumable { Download, Edition, InUse, Range, Reader }
import system { FakeDisk, FakeLog }
import unix { FileControl, FileInfo }

const size = 20_000
const limit = 5_000

fn new_disk() -> FakeDisk {
  var disk = FakeDisk.new()
  disk.garbles_torn_writes = true
  disk.files["mirror/iso"] = copy "previous".bytes
  disk
}

with Fs, Disk, FileInfo, FileControl = new_disk(), Log = FakeLog.new()

fn contents() -> List<u8> {
  var rng = random.new(1)
  rng.bytes(size)
}

// What a run had been told when it ended.
type Told { present: List<Range> = [], accepted: Int = 0 }

// Runs until the file is published or the disk fails. That takes fewer than 60 changes.
fn run(edit told: Told) {
  bytes = contents()
  with Storage = Folder.new("mirror") {
    var download = Download.open("iso", Edition.of(bytes, 4096), limit)
    expect told.present.all(range => download.is_present(range))
    expect size - download.bytes_needed() >= told.accepted - limit
    for piece in [3, 0, 6, 4, 1, 5, 2] {
      download.accept(download.edition.id, piece * 3000, bytes[piece * 3000..].first_items(3000))
      told = Told { present: download.present(), accepted: size - download.bytes_needed() }
    }

    download.publish()
  }
}

fn expect_honest(told: Told) {
  bytes = contents()
  published = Fs.files.get("mirror/iso") else panic("readers lost the file")
  expect published == bytes or published == copy "previous".bytes
  held = Fs.files.get("mirror/.iso.staged") else published
  expect told.present.all(range => held[range.start..range.end] == bytes[range.start..range.end])
}

fn expect_it_finishes(edit told: Told) {
  run(edit told)
  Disk.restart(0)
  expect Fs.files.get("mirror/iso") == contents()
}

test "the power is cut at each change" {
  set_time_limit(120s)
  var told = Told {}
  Disk.power_loss_after = each(0..60)
  run(edit told) catch DiskError(_) {}
  Disk.restart(each(0..4))
  expect_honest(told)
  expect_it_finishes(edit told)
}

test "each change fails, and the program carries on without a reboot" {
  set_time_limit(120s)
  var told = Told {}
  Disk.failing_changes = [each(0..60)]
  run(edit told) catch DiskError(_) {}
  Disk.failing_changes = []
  if each(true, false) { Disk.drop_cache() }
  expect_honest(told)
  expect_it_finishes(edit told)
}

test "each change fails, and no later one reaches the disk, as if the program was killed" {
  set_time_limit(120s)
  var told = Told {}
  Disk.failing_changes = [each(0..60)]
  Disk.failing_changes.grow_by(60, 0)
  run(edit told) catch DiskError(_) {}
  Disk.failing_changes = []
  expect_it_finishes(edit told)
}

// Repairs a file whose second block is damaged. That takes fewer than 60 changes.
fn repair() {
  bytes = contents()
  with Storage = Folder.new("mirror") {
    var download = Download.open("iso", Edition.of(bytes, 4096), limit, repair: true)
    outcome = download.reuse()

    // Reads fail too once the power is off.
    if Disk.power_loss_after == 0 { return }
    expect outcome.unreadable == 0

    // An earlier run may have fetched the block, or even published it.
    block = Range { start: 4096, end: 8192 }
    was_fetched = download.is_present(block) or Fs.files.get("mirror/iso") == bytes
    expect download.needed() == if was_fetched { [] } else { [block] }
    download.accept(download.edition.id, 4096, bytes[4096..8192])
    download.publish()
  }
}

test "the power is cut at each change of a repair" {
  set_time_limit(120s)
  var told = Told {}, damaged = contents()
  run(edit told)
  damaged[5000] = ~damaged[5000]
  io.save("mirror/iso", damaged)
  Disk.restart(0)

  Disk.power_loss_after = each(0..60)
  repair() catch DiskError(_) {}
  Disk.restart(each(0..4))
  expect Fs.files.get("mirror/iso") is some(bytes) and (bytes == damaged or bytes == contents())

  repair()
  Disk.restart(0)
  expect Fs.files.get("mirror/iso") == contents()
}

test "names are locked, and can't reach other files" with Storage = Folder.new("mirror") {
  edition = Edition.of("new", 4)
  var download = Download.open("iso", edition, 0)
  expect Download.open("iso", edition, 0) fails InUse {}
  expect Download.open(each(".iso.journal", "a/../../b"), edition, 0) fails DiskError { .. }

  reader = Reader.open("iso") else panic("it's there")
  download.accept(edition.id, 0, "new")
  download.publish()
  expect reader.read(0, 100) == copy "previous".bytes
}

test "reuse can't name another download's staged file" with Storage = Folder.new("mirror") {
  edition = Edition.of("new", 4)
  var other = Download.open("iso", edition, 0), download = Download.open("next", edition, 0)
  other.accept(edition.id, 0, "new")
  expect download.reuse_from("iso").filled == 0
  expect download.reuse_from(each(".iso.staged", "a/../.iso.staged")) fails DiskError { .. }
}

test "a piece doesn't reach another folder's download" with Storage = Folder.new("mirror") {
  (small, capitals) = ("abcdefghijklmnopqr", "ABCDEFGHIJKLMNOPQR")
  io.make_folders("other")
  var download = Download.open("iso", Edition.of(small, 4), 0)
  with Storage = Folder.new("other") {
    var other = Download.open("iso", Edition.of(capitals, 4), 0)
    other.accept(other.edition.id, 0, capitals)
    expect download.accept(download.edition.id, 0, small[..8]) fails DiskError { .. }
    expect download.needed() == [Range { start: 0, end: 18 }]
    expect Download.open("iso", other.edition, 0) fails InUse {}
  }

  download.accept(download.edition.id, 0, small)
  download.publish()
  Disk.restart(0)
  expect Fs.files.get("mirror/iso") == copy small.bytes
  expect Fs.files.get("other/.iso.staged") == copy capitals.bytes
}
