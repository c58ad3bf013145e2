// Bytes that can't be read.
import random
import resumable { NotReady }
import ../simulated_disk { Fault, SimulatedDisk }
import ../storage { DiskError, Role, Storage }
import ./helpers {
  FailingFlush, fail_flush, finish, first, is_present_durable, name, open, published_text, range,
  send,
}

with Storage = SimulatedDisk.new(sector_size: 2)

test "a torn block is needed again, and the others are kept" {
  var download = open(first, 100)
  send(edit download, first, 0, 8)
  download.flush()
  send(edit download, first, 8, 16)
  Storage.cut_power(1)
  Storage.tear(name, :staged, range(8, 12))

  var reopened = open(first, 100)
  expect reopened.recovery == :resumed(2, 1)
  expect reopened.present() == [range(0, 8), range(12, 16)]
  expect reopened.needed() == [range(8, 12), range(16, 18)]
  finish(edit reopened, first)
  expect published_text() == first
}

test "the torn rest of a half-settled block can be supplied" {
  var download = open(first, 100)
  send(edit download, first, 0, 10)
  download.flush()
  send(edit download, first, 10, 12)
  Storage.cut_power(each(0, 1))
  Storage.tear(name, :staged, range(10, 12))

  var reopened = open(first, 100)
  expect reopened.present() == [range(0, 8)] and reopened.needed() == [range(10, 18)]
  finish(edit reopened, first)
  expect published_text() == first
}

test "a torn block is left out of the copy after a failed flush" {
  // The new file has zeros where nothing was copied, which is just what the second has there.
  contents = each(first, "abcdefgh\0\0\0\0mnopqr")
  var download = open(contents, 100)
  send(edit download, contents, 0, 8)
  download.flush()
  send(edit download, contents, 8, 16)
  fail_flush(edit download, :lasting_error, changes_until_kill: 0)

  Storage.restart_program()
  Storage.tear(name, :staged, range(8, 12))

  reopened = open(contents, 100)
  expect reopened.recovery == :resumed(2, 1)
  expect reopened.present() == [range(0, 8), range(12, 16)]
  expect reopened.needed() == [range(8, 12), range(16, 18)]
  expect is_present_durable(reopened, contents)
}

test "settled bytes that can't be read fail the switch, and cost nothing" {
  var download = open(first, 100)
  send(edit download, first, 0, 18)
  download.flush()
  Storage.tear(name, :staged, range(4, 8))
  expect download.publish() fails DiskError { .. }
  expect published_text() is none

  var reopened = open(first, 100)
  expect reopened.present() == [range(0, 18)]
  Storage.heal(name, :staged, range(4, 8))
  reopened.publish()
  expect published_text() == first
}

type ByteState = missing | unsettled | settled

test "whichever bytes are torn short of being settled, only their blocks' unsettled bytes are lost" (
  seed: u32,
) {
  var rng = random.new(seed), model = [ByteState.missing; 18], download = open(first, 100)
  for _ in 0..4 {
    for _ in 0..rng.below(8) {
      start = rng.below(18)
      end = min(start + 1 + rng.below(6), 18)
      send(edit download, first, start, end)
      for edit state in model[start..end] {
        if state == :missing { state = :unsettled }
      }

      if rng.chance(0.2) {
        download.flush()
        for edit state in model {
          if state == :unsettled { state = :settled }
        }
      }
    }

    if model.has(:unsettled) and rng.chance(0.5) {
      with Storage = FailingFlush {
        fault: rng.choice(Fault.all),
        changes_until_kill: rng.below(3),
      } {
        expect download.flush() fails DiskError { .. }
      }

      Storage.restart_program()
    } else {
      Storage.cut_power(1)
    }

    torn = model.map(state => state != :settled and rng.chance(0.2))
    for at in 0..18 {
      if torn[at] { Storage.tear(name, :staged, range(at, at + 1)) }
    }

    var checked = 0, kept = 0
    for start in 0..18 by 4 {
      end = min(start + 4, 18)
      is_checked = model[start..end].has(:unsettled) and not model[start..end].has(:missing)
      is_kept = is_checked and not torn[start..end].has(true)
      if is_checked { checked += 1 }
      if is_kept { kept += 1 }
      for edit state in model[start..end] {
        if state == :unsettled {
          state = if is_kept { :settled } else { :missing }
        }
      }
    }

    download = open(first, 100)
    expect download.recovery == :resumed(checked, kept)
      or (download.recovery, checked) == (:fresh, 0)
    durable = Storage.durable_contents(name, :staged) else panic("it's open")
    for at, state in model {
      expect download.needed().any(gap => gap.start <= at < gap.end) == (state == :missing)
      expect state == :missing or durable[at] == first[at]
    }
  }

  finish(edit download, first)
  Storage.cut_power(0)
  expect published_text() == first
}

test "a settled byte or a journal that can't be read for a while costs no byte" {
  var download = open(first, 100)
  send(edit download, first, 0, 10)
  download.flush()
  send(edit download, first, 10, 16)
  needs_copy = each(true, false)
  if needs_copy { fail_flush(edit download, :crash) }

  Storage.restart_program()

  // Without a copy, the only settled bytes that are read are those of the half-settled block.
  role = each(Role.staged, Role.journal)
  at = if needs_copy { each(0..10) } else { each(8..10) }
  Storage.tear(name, role, range(at, each(at + 1, 16)))
  expect open(first, 100) fails DiskError { .. }

  Storage.heal(name, role, range(0, 16))
  expect open(first, 100).present() == [range(0, 16)]
}

test "unsettled bytes that a piece can't be checked against are needed again at the next open" {
  var download = open(first, 100)
  send(edit download, first, 0, 10)
  Storage.tear(name, :staged, range(8, 10))
  expect send(edit download, first, 10, 12) fails DiskError { .. }

  var reopened = open(first, 100)
  expect reopened.needed() == [range(8, 18)]
  finish(edit reopened, first)
  expect published_text() == first
}

// Leaves a complete, settled download, with 4..8 of one of its files torn.
fn tear_complete_download(role: Role) {
  var download = open(first, 0)
  send(edit download, first, 0, 18)
  _ = take download
  Storage.tear(name, role, range(4, 8))
}

test "removing an unreadable journal costs nothing, but removing the staged file costs it all" {
  role = each(Role.staged, Role.journal)
  tear_complete_download(role)
  Storage.remove(name, role)

  var download = open(first, 0)
  expect download.needed() == if role == :journal { [] } else { [range(0, 18)] }
  finish(edit download, first)
  expect published_text() == first
}

test "removing the journal gets past unreadable settled bytes, and costs only their block" {
  tear_complete_download(:staged)
  Storage.remove(name, :journal)

  var download = open(first, 0)
  expect download.needed() == [range(4, 8)]
  finish(edit download, first)
  expect published_text() == first
}

test "publishing finds wrong bytes that were written by hand over unreadable ones" {
  tear_complete_download(:staged)
  Storage.write(Storage.open(name, :staged) else panic("it's there"), 4, "????")

  var download = open(first, 0)
  expect download.publish() fails NotReady.damaged(1)
  expect download.needed() == [range(4, 8)]
  finish(edit download, first)
  expect published_text() == first
}
