// A run that ends during a flush of the staged file, and what the next one makes of that.
import random
import resumable { Range }
import ../simulated_disk { SimulatedDisk }
import ../storage { DiskError, Storage }
import ./helpers {
  FlakyFlushes, MayKnowBoot, are_durable, fail_flush, fetch_in_pieces, first, is_present_durable,
  name, open, publish, published_text, range, record_start, second, send,
}

with Storage = SimulatedDisk.new(sector_size: 2)

test "a flush that fails just before a kill doesn't put zeros in the published file" {
  publish(second)
  var download = open(first, 100)
  send(edit download, first, 0, 8)
  fail_flush(edit download, :lasting_error, changes_until_kill: 0)

  Storage.restart_program()
  var reopened = open(first, 100)
  expect reopened.present() == [range(0, 8)] and published_text() == second
  expect is_present_durable(reopened, first)

  send(edit reopened, first, 8, 18)
  reopened.publish()
  Storage.cut_power(0)
  expect published_text() == first
}

fn copy_count() -> Int {
  Storage.create.calls.count(call => call.args.role == :next_staged)
}

test "a power cut during a flush, or a kill before it, costs only a read of the unsettled block" {
  var download = open(first, 100)
  send(edit download, first, 0, 8)
  download.flush()
  send(edit download, first, 8, 12)
  if each(true, false) {
    fail_flush(edit download, :crash)
    Storage.cut_power(1)
  } else {
    Storage.restart_program()
  }

  journal = Storage.contents(name, :journal) else panic("it was saved")
  reopened = open(first, 100)
  expect reopened.recovery == :resumed(1, 1) and reopened.present() == [range(0, 12)]
  expect copy_count() == 0
  expect Storage.bytes_read == journal.size + 4 and Storage.read(at: 8) called
}

test "a damaged journal costs one copy, unless the power has been cut since it was written" {
  // An earlier cut doesn't count.
  var download = open(first, 0)
  send(edit download, first, 0, 4)
  Storage.cut_power(0)
  download = open(first, 0)
  send(edit download, first, 4, 8)

  was_cut = each(true, false)
  if was_cut { Storage.cut_power(0) } else { Storage.restart_program() }

  // The damage is in one of the three records after the one that says 0..4 is changing.
  Storage.damage(name, :journal, each(record_start(1)..record_start(4)))
  for _ in 0..2 { expect open(first, 0).is_present(range(0, 4)) }
  expect copy_count() == if was_cut { 0 } else { 1 }
}

// The changes that storing and settling a piece makes, in order.
type Change =
  | changing_record
  | piece_write
  | flushing_record
  | staged_flush
  | settled_record
  | journal_flush

test "a crash costs a copy only in a record or the staged file's flush, with no power cut known" {
  (knew_boot, knows_boot) = (each(true, false), each(true, false))
  var download = with Storage = MayKnowBoot { does_know: knew_boot } { open(first, 0) }
  send(edit download, first, 0, 8)

  change = each(Change.all)
  Storage.plan(:crash, Int(change))
  with Storage = MayKnowBoot { does_know: knew_boot } {
    expect send(edit download, first, 8, 12) fails DiskError { .. }
  }

  was_cut = each(true, false)
  if was_cut { Storage.cut_power(1) } else { Storage.restart_program() }
  with Storage = MayKnowBoot { does_know: knows_boot } {
    for _ in 0..2 { expect open(first, 0).is_present(range(0, 8)) }
  }

  // Until the `settled` record has been written, nothing shows that the flush succeeded. A crash in
  // a record leaves half of it, so the journal is torn.
  leaves_doubt = change is :changing_record | :flushing_record | :staged_flush | :settled_record
  is_cut_known = was_cut and knew_boot and knows_boot
  expect copy_count() == if leaves_doubt and not is_cut_known { 1 } else { 0 }
}

test "what's present or published is durable, however flushes fail and whenever runs are killed" (
  seed: u32,
) {
  publish(second)
  var rng = random.new(seed), present = List<Range>()
  for _ in 0..12 {
    Storage.plan(:crash, rng.below(50))
    with Storage = FlakyFlushes { rng: random.new(rng.below(1 << 32)) } {
      fetch_in_pieces(rng.below(20), edit present) catch DiskError(_) {}
    }

    if rng.chance(0.25) { Storage.cut_power(rng.below(20)) } else { Storage.restart_program() }

    published = Storage.durable_contents(name, :published) else panic("readers lost their file")
    expect published == copy first.bytes or published == copy second.bytes
    is_switched_in = Storage.durable_contents(name, :staged) is none
    expect are_durable(present, first, if is_switched_in { :published } else { :staged })
  }

  fetch_in_pieces(100, edit present)
  Storage.cut_power(0)
  expect published_text() == first
}
