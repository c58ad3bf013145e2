// Downloading an edition again, once its published file has been damaged.
import resumable { InUse }
import ../simulated_disk { Fault, SimulatedDisk }
import ../storage { DiskError, Storage }
import ./helpers {
  changed, fail_after_rename, filled, finish, first, name, open, publish, published_text, range,
  second, send,
}

with Storage = SimulatedDisk.new(sector_size: 2)

test "a repair fetches only the damaged block, and resumes with or without the option" {
  publish(first)
  Storage.damage(name, :published, 9)
  damaged = Storage.contents(name, :published)
  expect open(first, 100).recovery == :published

  var download = open(first, 100, repair: true)
  expect download.recovery == :fresh and download.needed() == [range(0, 18)]
  expect download.present() == [] and not download.is_published
  expect open(first, 100) fails InUse {}
  expect download.reuse() == filled(4) and download.needed() == [range(8, 12)]
  download.flush()
  Storage.cut_power(0)

  download = open(first, 100, repair: each(true, false))
  expect download.recovery == :resumed(0, 0) and download.needed() == [range(8, 12)]
  expect Storage.contents(name, :published) == damaged
  send(edit download, first, 8, 12)
  download.publish()
  expect published_text() == first and open(first, 100).recovery == :published
}

test "a repair gets past a block that can't be read, and reuses those that were once fetched" {
  publish(first)
  var download = open(changed, 100)
  expect download.reuse() == filled(4)
  finish(edit download, changed)
  Storage.tear(name, :published, range(17, 18))

  download = open(changed, 100, repair: true)
  expect download.reuse() == filled(4, unreadable: 1) and download.needed() == [range(16, 18)]
  finish(edit download, changed)
  expect published_text() == changed
}

// Leaves an update whose file readers get, though its rename isn't yet durable.
fn interrupt_switch() {
  publish(first)
  var download = open(changed, 0)
  expect download.reuse() == filled(4)
  send(edit download, changed, 4, 8)
  fail_after_rename(edit download, :crash)
  Storage.restart_program()
  expect published_text() == changed
}

test "a repair begins after a switch that was interrupted, too" {
  interrupt_switch()
  var download = open(changed, 100, repair: true)
  expect download.recovery == :fresh and download.needed() == [range(0, 18)]
  expect download.reuse() == filled(5) and not download.is_published
  download.publish()
  expect Storage.durable_contents(name, :published) == copy changed.bytes
}

test "a fault while a repair begins leaves readers their file, and the repair can begin again" {
  was_interrupted = each(false, true)
  if was_interrupted { interrupt_switch() } else { publish(changed) }

  // Finishing the switch takes eight changes, and the second makes the rename durable.
  Storage.plan(each(Fault.all), if was_interrupted { each(2..18) } else { each(0..10) })
  expect open(changed, 100, repair: true) fails DiskError { .. }
  if each(true, false) { Storage.cut_power(each(0..6)) } else { Storage.restart_program() }
  expect published_text() == changed

  var download = open(changed, 100, repair: true)
  expect download.recovery == :fresh and download.reuse() == filled(5)
}

// Describes what opening finds in some state, and all that it's done to the disk by then.
fn outcome_of_opening(state: Str, repair: Bool) -> Text {
  with Storage = SimulatedDisk.new() {
    publish(second)
    var download = open(if state == "other edition" { changed } else { first }, 5)
    if state is "unfinished" | "staged lost" {
      send(edit download, first, 0, 8)
      send(edit download, first, 8, 12)
    }

    if state == "complete" { send(edit download, first, 0, 18) }
    if state == "published lost" { finish(edit download, first) }
    _ = take download
    if state == "no journal" { Storage.remove(name, :journal) }
    if state == "staged lost" { Storage.remove(name, :staged) }
    if state == "published lost" { Storage.remove(name, :published) }

    reopened = open(first, 5, repair)
    "{reopened.recovery} {reopened.needed()} {Storage.change_count} {Storage.bytes_read}"
  }
}

test "the option changes nothing unless this edition is published" {
  state = each(
    "no journal",
    "empty",
    "unfinished",
    "complete",
    "other edition",
    "staged lost",
    "published lost",
  )
  expect outcome_of_opening(state, repair: true) == outcome_of_opening(state, repair: false)
}
