// Checks the rules in NOTES.md over random histories of pieces, lies, faults and new editions. What
// the download says is compared with the disk itself, and with what its sources were told.
import random
import resumable { Download, Range, Refusal }
import ../simulated_disk { Fault, SimulatedDisk }
import ../storage { DiskError, Storage }
import ./helpers {
  edition_of, finish, first, is_present_durable, name, open, published_text, second,
}

with Storage = SimulatedDisk.new(sector_size: 3)

// What the operator has seen of one edition's download.
type History {
  contents: Text,
  limit: Size,
  accepted: Set<Int> = Set(),
  reported_present: Set<Int> = Set(),
  // A lie may cost all of its block, whatever the limit is.
  blocks_with_lies: Set<Int> = Set(),
  // Bytes that were accepted or offered since nothing was at risk.
  unsettled: Set<Int> = Set(),
  // The accepted bytes that no flush has been due for yet.
  at_risk: Set<Int> = Set(),
  is_complete: Bool = false,
  is_published: Bool = false,
  // Another edition began to be opened, which may have thrown all of this progress away.
  may_start_over: Bool = false,
}

fn offsets(ranges: [Range]) -> List<Int> {
  ranges.flat_map(range => List.filled_by(range.size(), i => range.start + i))
}

fn other_than(contents: Str) -> Text {
  if contents == first { second } else { first }
}

fn History.check_present(edit self, download: Download) {
  present = offsets(download.present())
  expect @reported_present.all(at => present.has(at))
  @reported_present.extend(present)
  expect is_present_durable(download, @contents)
}

fn History.check_recovery(edit self, download: Download) {
  if @may_start_over and download.recovery is :fresh | :other_edition {
    @accepted.clear()
    @reported_present.clear()
  }

  @may_start_over = false
  needed = offsets(download.needed())
  lost = needed.count(at => @accepted.has(at) and not @blocks_with_lies.has(at / 4))
  expect lost <= @limit
  if download.recovery is :resumed(checked, _) {
    expect checked <= Set.of(@unsettled.map(at => at / 4)).size
  }

  @accepted = Set.of(List.filled_by(18, at => at).filter(at => not needed.has(at)))
  @unsettled.clear()
  @at_risk.clear()
}

// Forgets some blocks' bytes, and returns how many flushes that takes.
fn History.drop(edit self, blocks: [Int]) -> Int {
  was_settled = @accepted.any(at => blocks.has(at / 4) and not @at_risk.has(at))
  @accepted.retain(at => not blocks.has(at / 4))
  @at_risk.retain(at => not blocks.has(at / 4))
  if was_settled { 1 } else { 0 }
}

// Returns the blocks that lie wholly in `start..end`, and in which wrong bytes have been stored.
fn History.wrong_blocks_in(self, start: Int, end: Int) -> List<Int> {
  stored = Storage.contents(name, :staged) else panic("the download is open")
  wrong = @accepted.filter(at => stored[at] != @contents[at]).map(at => at / 4)
  wrong.filter(block => start <= block * 4 and min(block * 4 + 4, 18) <= end)
}

fn History.send_piece(edit self, edit download: Download, edit rng: random.Rng) {
  start = rng.below(18)
  end = min(start + 1 + rng.below(if rng.chance(0.1) { 18 } else { 7 }), 18)
  piece = offsets([Range { start, end }])
  is_lie = rng.chance(0.1)
  if is_lie { @blocks_with_lies.extend(piece.map(at => at / 4)) }
  source = if is_lie { other_than(@contents) } else { copy @contents }
  @unsettled.extend(piece)
  replaced = @wrong_blocks_in(start, end)
  var flushes = copy Storage.flush_count

  download.accept(edition_of(@contents).id, start, source[start..end]) catch Refusal(refusal) {
    if refusal is :spoiled_block(block) {
      expect @blocks_with_lies.has(block.start / 4)
      flushes += @drop([block.start / 4])
    } else {
      expect is_lie
    }

    expect Storage.flush_count == flushes
    return
  }

  flushes += @drop(replaced)
  @at_risk.extend(piece.filter(at => not @accepted.has(at)))
  @accepted.extend(piece)
  if @at_risk.size > @limit {
    @at_risk.clear()
    flushes += 2
  }

  expect Storage.flush_count == flushes and download.bytes_at_risk() == @at_risk.size
}

// Takes one step, and returns false if the disk failed.
fn History.step(edit self, edit download: Download, edit rng: random.Rng) -> Bool {
  {
    if download.bytes_needed() == 0 {
      @is_complete = true
      download.publish()
      @is_published = true
    } else {
      @send_piece(edit download, edit rng)
    }
  } catch DiskError(_) {
    return false
  }

  expect offsets(download.needed()).all(at => not @accepted.has(at))
  expect download.bytes_needed() == 18 - @accepted.size
  if download.bytes_at_risk() == 0 { @unsettled.clear() }
  true
}

// Runs the program once, until the disk fails or it has taken a few steps.
fn History.run(edit self, edit rng: random.Rng) {
  var download = open(@contents, @limit) catch DiskError(_) { return }
  @check_recovery(download)
  @check_present(download)
  for _ in 0..rng.below(12) {
    if not @step(edit download, edit rng) {
      expect download.present() == []
      return
    }

    @check_present(download)
  }

  if download.is_published { return }

  // The power cut that may follow could tear any byte that isn't settled.
  for at in 0..18 {
    if (@at_risk.has(at) or not @accepted.has(at)) and rng.chance(0.1) {
      Storage.tear(name, :staged, Range { start: at, end: at + 1 })
    }
  }
}

// Plans a fault for one of the next few changes.
fn plan_fault(edit rng: random.Rng, changes: Size) {
  Storage.plan(Fault.all[rng.below(Fault.all.size)], rng.below(changes))
}

fn stop_program(edit rng: random.Rng) {
  if rng.chance(0.6) { Storage.cut_power(rng.below(20)) } else { Storage.restart_program() }
}

test "the rules hold through crashes, errors, lies and new editions" (seed: u32) {
  set_time_limit(120s)
  var rng = random.new(seed), history = History { contents: first, limit: rng.below(12) }
  var previous: Text? = none
  for _ in 0..40 {
    plan_fault(edit rng, 40)
    history.run(edit rng)
    stop_program(edit rng)

    // The operator tries another edition, meets a fault, and may then go back to this one.
    if rng.chance(0.2) {
      plan_fault(edit rng, 10)
      expect open(other_than(history.contents), 0) fails DiskError { .. }
      stop_program(edit rng)
      history.may_start_over = true
    }

    readers_get = published_text()
    expect readers_get == previous or (history.is_complete and readers_get == history.contents)
    expect not history.is_published or readers_get == history.contents

    if rng.chance(0.15) {
      // Whatever readers get now is what they keep until the next edition is complete.
      Storage.flush_names(name)
      previous = readers_get
      history = History { contents: other_than(history.contents), limit: rng.below(12) }
      _ = open(history.contents, history.limit)
    }
  }

  // Each refusal drops a block with a lie in it, so honest sources need only a few rounds.
  var download = open(history.contents, history.limit)
  for _ in 0..=history.blocks_with_lies.size {
    finish(edit download, history.contents) catch Refusal(_) { continue }
  }

  Storage.cut_power(0)
  expect published_text() == history.contents
}
