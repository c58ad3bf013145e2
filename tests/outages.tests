// A planned fault fails one change, or every call. In an outage, some kinds of call keep failing
// while the others work, as on a disk that's full or can't be read.
import random
import resumable { Range }
import ../simulated_disk { SimulatedDisk }
import ../storage { DiskError, Handle, Role, Storage }
import ./helpers {
  FailingFlush, fail_after_rename, fetch_in_pieces, finish, first, name, open, publish,
  published_text, range, second, send,
}

with Storage = SimulatedDisk.new(sector_size: 3)

type Call = open | create | size | read | write | flush | rename | remove | flush_names

// The outage begins once `calls_left` calls have been made.
type Outage { failing: List<Call>, calls_left: Size }

fn Outage.meet(edit self, call: Call) fails DiskError {
  // Otherwise another edition's download could change the files between two calls.
  if Storage.lock(name) is not none { panic("{call} was called while the name was unlocked") }

  if @calls_left > 0 {
    @calls_left -= 1
  } else if @failing.has(call) {
    fail DiskError { reason: "{call} isn't working" }
  }
}

Outage is Storage {
  forward lock, close, boot_id, disk_id

  fn open(edit self, file_name: Str, role: Role) -> Handle? fails DiskError {
    @meet(:open)
    Storage.open(file_name, role)
  }

  fn create(edit self, file_name: Str, role: Role, size: Size) -> Handle fails DiskError {
    @meet(:create)
    Storage.create(file_name, role, size)
  }

  fn size(edit self, file: Handle) -> Size fails DiskError {
    @meet(:size)
    Storage.size(file)
  }

  fn read(edit self, file: Handle, at: Size, edit into: [u8]) fails DiskError {
    @meet(:read)
    Storage.read(file, at, edit into)
  }

  fn write(edit self, file: Handle, at: Size, bytes: [u8]) fails DiskError {
    @meet(:write)
    Storage.write(file, at, bytes)
  }

  fn flush(edit self, file: Handle) fails DiskError {
    @meet(:flush)
    Storage.flush(file)
  }

  fn rename(edit self, file_name: Str, from: Role, to: Role) fails DiskError {
    @meet(:rename)
    Storage.rename(file_name, from, to)
  }

  fn remove(edit self, file_name: Str, role: Role) fails DiskError {
    @meet(:remove)
    Storage.remove(file_name, role)
  }

  fn flush_names(edit self, file_name: Str) fails DiskError {
    @meet(:flush_names)
    Storage.flush_names(file_name)
  }
}

test "no outage costs a range that was present, or readers their file" (seed: u32) {
  publish(second)
  var rng = random.new(seed), present = List<Range>()
  for _ in 0..10 {
    var outage = Outage { failing: [], calls_left: rng.below(30) }
    for call in Call.all {
      if rng.chance(0.5) { outage.failing.push(call) }
    }

    with Storage = edit outage {
      fetch_in_pieces(4, edit present) catch DiskError(_) {}
    }

    if rng.chance(0.3) { Storage.cut_power(rng.below(20)) }
    expect published_text() == first or published_text() == second
  }

  fetch_in_pieces(4, edit present)
  Storage.cut_power(0)
  expect published_text() == first
}

test "no one kind of call costs a resumed download its progress, whenever it begins to fail" {
  var download = open(first, 4)
  send(edit download, first, 0, 8)
  var present = download.present()
  send(edit download, first, 8, 12)
  _ = take download

  // A run makes fewer than 80 calls.
  var outage = Outage { failing: [each(Call.all)], calls_left: each(0..80) }
  with Storage = edit outage {
    fetch_in_pieces(4, edit present) catch DiskError(_) {}
  }

  fetch_in_pieces(4, edit present)
  expect published_text() == first
}

test "the name stays locked while an interrupted switch is finished" {
  var download = open(first, 0)
  send(edit download, first, 0, 18)
  fail_after_rename(edit download, :error)
  with Storage = Outage { failing: [], calls_left: 0 } {
    expect open(first, 0).recovery == :published
  }
}

test "a failed flush is made up for, even if it can't be noted and no file can be removed" {
  var download = open(first, 100)
  send(edit download, first, 0, 8)

  // The outage begins after the `flushing` record and the staged file's flush.
  spared = each([Call.write, Call.flush][..], [Call.remove][..], [])
  var outage = Outage { failing: Call.all.filter(call => not spared.has(call)), calls_left: 2 }
  with Storage = FailingFlush { fault: :lasting_error } {
    with Storage = edit outage {
      expect download.flush() fails DiskError { reason: "input/output error" }
    }
  }

  // The next run may be killed at any point, and the one after it has to know too.
  Storage.plan(:crash, each(0..20))
  _ = open(first, 100) catch DiskError(_) {}
  Storage.restart_program()

  var reopened = open(first, 100)
  expect reopened.present() == [range(0, 8)]
  finish(edit reopened, first)
  expect Storage.durable_contents(name, :published) == copy first.bytes
}
