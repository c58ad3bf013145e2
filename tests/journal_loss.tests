// A journal that's been damaged or removed.
import random
import resumable { Download, Range }
import ../simulated_disk { Fault, SimulatedDisk }
import ../storage { DiskError, Handle, Role, Storage }
import ./helpers {
  changed, expect_it_finishes, fail_after_rename, fail_flush, filled, finish, first, name, open,
  publish, published_text, range, record_start, second, send,
}

with Storage = SimulatedDisk.new(sector_size: 2)

test "damage that hides a failed flush doesn't put zeros in the published file" {
  publish(second)
  var download = open(first, 100)
  send(edit download, first, 0, 4)
  send(edit download, first, 4, 8)
  fail_flush(edit download, :lasting_error)

  // It follows the two pieces' records.
  flushing_record = record_start(2)
  Storage.damage(name, :journal, flushing_record)
  Storage.restart_program()
  expect_it_finishes()
}

test "after a failed flush, any byte of the journal may be damaged, or all of it removed" {
  publish(second)
  var download = open(first, 100)
  send(edit download, first, 0, 4)
  download.flush()
  send(edit download, first, 4, 8)
  send(edit download, first, 8, 12)

  // The program may be killed before it can leave a warning.
  fail_flush(edit download, :lasting_error, changes_until_kill: each(some(0), none))
  Storage.restart_program()
  journal = Storage.durable_contents(name, :journal) else panic("it was saved")
  if each(true, false) {
    Storage.damage(name, :journal, each(0..journal.size))
  } else {
    Storage.remove(name, :journal)
  }

  expect_it_finishes()
}

test "a warning of a failed flush outlasts a journal that's cut short between two records" {
  var download = open(first, 100)
  send(edit download, first, 0, 8)
  journal = Storage.contents(name, :journal) else panic("it was saved")
  fail_flush(edit download, :lasting_error)
  Storage.write(Storage.create(name, :journal, 0), 0, journal)
  expect_it_finishes()
}

test "damage that passes doesn't bring back records of bytes that a copy left behind" {
  var download = open(first, 0)
  send(edit download, first, 0, 4)
  send(edit download, first, 4, 12)
  _ = take download

  // This record says that 4..12 is changing, so its first byte is 4.
  second_piece = record_start(2)
  Storage.damage(name, :journal, second_piece)
  Storage.plan(:crash, each(0..20))
  _ = open(first, 100) catch DiskError(_) {}
  Storage.restart_program()

  // Inverting the byte again mends it, if that journal is still there.
  if Storage.contents(name, :journal) is some(journal) and journal.get(second_piece) == ~u8(4) {
    Storage.damage(name, :journal, second_piece)
  }

  expect_it_finishes()
}

test "removing a torn journal costs nothing" {
  var download = open(first, 100)
  send(edit download, first, 0, 16)
  download.flush()
  send(edit download, first, 16, 18)
  Storage.cut_power(1)
  journal = Storage.contents(name, :journal) else panic("it was saved")
  Storage.tear(name, :journal, range(journal.size - 1, journal.size))
  expect open(first, 100) fails DiskError { .. }

  Storage.remove(name, :journal)
  for checked in [5, 0] {
    download = open(first, 100)
    expect download.recovery == :resumed(checked, checked) and download.present() == [range(0, 18)]
    Storage.cut_power(0)
  }

  expect Storage.create.calls.count(call => call.args.role == :next_staged) == 1
}

test "with no journal, just the torn and damaged blocks are needed, even if opening is killed" {
  publish(second)
  var earlier = open(first, 100)
  send(edit earlier, first, 0, 18)
  earlier.flush()
  _ = take earlier
  Storage.tear(name, :staged, range(5, 6))
  Storage.damage(name, :staged, 13)
  Storage.remove(name, :journal)
  is_killed = each(false, true)
  if is_killed {
    Storage.plan(:crash, each(0..14))
    expect open(first, 100) fails DiskError { .. }
    Storage.restart_program()
  }

  download = open(first, 100)
  expect is_killed or download.recovery == :resumed(5, 3)
  expect download.needed() == [range(4, 8), range(12, 16)] and published_text() == second
  _ = take download
  expect_it_finishes()
}

type BlockState = right | missing | partial | damaged | torn

fn block_at(index: Size) -> Range { range(index * 4, min(index * 4 + 4, 18)) }

test "removing the journal costs no block that's right and readable, whatever faults follow" (
  states: [BlockState; 5],
  seed: u32,
) {
  var rng = random.new(seed), download = open(first, 0)
  for index, state in states {
    if state == :missing { continue }
    block = block_at(index)
    send(edit download, first, block.start, block.end - if state == :partial { 1 } else { 0 })
    if state == :damaged { Storage.damage(name, :staged, block.end - 1) }
    if state == :torn {
      Storage.tear(name, :staged, range(block.start, block.start + 1))
    }
  }

  Storage.restart_program()
  Storage.remove(name, :journal)
  while rng.chance(0.7) {
    // A power cut before the first change could undo the removal itself.
    Storage.plan(Fault.all[rng.below(Fault.all.size)], 1 + rng.below(16))
    _ = open(first, 100) catch DiskError(_) {}
    if rng.chance(0.5) { Storage.cut_power(rng.below(20)) } else { Storage.restart_program() }
  }

  reopened = open(first, 100)
  for index, state in states {
    block = block_at(index)
    expect reopened.is_present(block) == (state == :right)
    expect reopened.needed().any(gap => gap.overlap(block) == block) == (state != :right)
  }

  _ = take reopened
  expect_it_finishes()
}

test "with no journal, only this edition's blocks are kept, and only in a file of its size" {
  var download = open(first, 0)
  send(edit download, first, 0, 18)
  _ = take download
  Storage.remove(name, :journal)
  if each(true, false) {
    other = open(changed, 0)
    expect other.recovery == :resumed(5, 4) and other.needed() == [range(4, 8)]
  } else {
    shorter = open(first[..16], 0)
    expect shorter.recovery == :fresh and shorter.needed() == [range(0, 16)]
  }
}

test "a published edition whose journal is removed starts again, and can reuse all of its file" {
  publish(first)
  Storage.remove(name, :journal)
  var download = open(first, 100)
  expect download.recovery == :fresh and download.needed() == [range(0, 18)]
  expect published_text() == first
  expect download.reuse() == filled(5) and download.needed() == []
  download.publish()
  expect open(first, 100).recovery == :published
}

test "with no journal, a block of zeros is kept though it was never received" {
  contents = "abcd\0\0\0\0ijklmnopqr"
  _ = open(contents, 100)
  Storage.remove(name, :journal)
  for (checked, kept) in [(5, 1), (0, 0)] {
    download = open(contents, 100)
    expect download.recovery == :resumed(checked, kept)
    expect download.present() == [range(4, 8)] and download.needed() == [range(0, 4), range(8, 18)]
    Storage.cut_power(0)
  }
}

// Has the change that follows the creation of a copy fail. That's the first write to it.
type FailingCopy {}

FailingCopy is Storage {
  forward lock, open, close, size, read, write, flush, rename, remove, flush_names
  forward boot_id, disk_id

  fn create(self, file_name: Str, role: Role, size: Size) -> Handle fails DiskError {
    file = Storage.create(file_name, role, size)
    if role == :next_staged { Storage.plan(:error, 0) }
    file
  }
}

test "a copy that fails stays on the disk until the next open" {
  var download = open(first, 100)
  send(edit download, first, 0, 8)
  download.flush()
  _ = take download
  Storage.remove(name, :journal)
  with Storage = FailingCopy {} { expect open(first, 100) fails DiskError { .. } }
  expect Storage.contents(name, :next_staged) is some(partial) and partial.starts_with("ab\0\0")

  reopened = open(first, 100)
  expect reopened.recovery == :resumed(5, 2) and reopened.present() == [range(0, 8)]
  expect Storage.contents(name, :next_staged) is none
}

test "removing the journal gets past an interrupted switch whose file can't be read" {
  var download = open(first, 100)
  send(edit download, first, 0, 18)
  download.flush()
  fail_after_rename(edit download, :crash)
  Storage.restart_program()
  Storage.tear(name, :published, range(9, 10))
  for repair in [false, true] { expect open(first, 100, repair) fails DiskError { .. } }

  Storage.remove(name, :journal)
  download = open(first, 100)
  expect download.recovery == :fresh
  expect download.reuse() == filled(4, unreadable: 1) and download.needed() == [range(8, 12)]
  finish(edit download, first)
  Storage.cut_power(0)
  expect published_text() == first
}
