// Checks the rules for reuse and repair over random histories of pieces, lies, faults, damage and
// new editions. What's expected is worked out from the disk's own bytes.
import random
import resumable { Download, NotReady, Range, Refusal }
import ../simulated_disk { Fault, SimulatedDisk }
import ../storage { DiskError, Storage }
import ./helpers {
  changed, finish, first, is_present_durable, name, open, publish, published_text, range, second,
}

with Storage = SimulatedDisk.new(sector_size: 3)

const editions: List<Text> = [first, second, changed, "ijklabcdabcdZZZZqr"]

// Nothing is published as v0.
const other_names: List<Text> = ["v0", "v1", "v2"]

// What the operator has seen of one download.
type History {
  contents: Text,
  limit: Size,
  // The blocks that a finished reuse from each name left needed, unless a crash may have forgotten
  // it.
  left_by_reuse: Map<Text, List<Range>> = Map(),
  unflushed_reuses: Set<Text> = Set(),
  has_tried_to_publish: Bool = false,
}

fn blocks() -> List<Range> { List.filled_by(5, i => range(i * 4, min(i * 4 + 4, 18))) }

fn needed_blocks(download: Download) -> List<Range> {
  blocks().filter(block => download.needed().any(gap => gap.overlap(block) is not none))
}

fn published_bytes() -> List<u8> {
  Storage.contents(name, :published) else panic("readers lost their file")
}

fn History.is_in_published(self, from: Str, block: Range) -> Bool {
  published = Storage.contents(from, :published) else return false
  blocks()
    .any(other => published[other.start..other.end] == @contents[block.start..block.end].bytes)
}

fn History.reuse(edit self, edit download: Download, from: Str) {
  needed = needed_blocks(download)
  is_remembered = @left_by_reuse.get(from) is some(known) and needed.all(block => known.has(block))

  // Once it has begun to look again, nothing is remembered until it finishes.
  if not is_remembered { _ = @left_by_reuse.swap_remove(from) }

  read_before = Storage.bytes_read
  outcome = if from == name { download.reuse() } else { download.reuse_from(from) }
  left = needed_blocks(download)
  expect outcome.filled == needed.size - left.size and download.bytes_at_risk() <= @limit
  if is_remembered or needed.is_empty() {
    expect Storage.bytes_read == read_before and outcome.unreadable == 0
  } else if outcome.unreadable == 0 {
    @left_by_reuse[from] = left
    @unflushed_reuses.add(from)
  }

  if outcome.unreadable == 0 {
    expect left == needed.filter(block => not @is_in_published(from, block))
  }
}

fn History.send_piece(edit self, edit download: Download, edit rng: random.Rng) {
  at = rng.below(18)
  source = if rng.chance(0.2) { "?".repeat(18) } else { copy @contents }
  flushes = Storage.flush_count
  download.accept(
    download.edition.id,
    at,
    source[at..].first_bytes(1 + rng.below(7)),
  ) catch Refusal(_) {}
  if Storage.flush_count > flushes { @unflushed_reuses.clear() }
}

fn History.publish(edit self, edit download: Download, edit rng: random.Rng) {
  download.flush()
  if rng.chance(0.5) {
    Storage.damage(name, :staged, rng.below(18))

    // A fault before the drop is saved would leave a damaged block present, so it comes later.
    changes_to_save_drop = 2
    Storage.plan(:crash, changes_to_save_drop + rng.below(20))
    expect download.publish() fails NotReady.damaged(1)
  } else {
    @has_tried_to_publish = true
    download.publish()
  }
}

// Runs the program once, until it publishes, the disk fails or it has taken a few steps.
fn History.run(edit self, edit rng: random.Rng, names: [Text]) {
  var download = open(@contents, @limit, repair: rng.chance(0.5))
  @unflushed_reuses.clear()
  for _ in 0..rng.below(12) {
    if download.is_published { return }
    if rng.chance(0.3) {
      @reuse(edit download, names[rng.below(names.size)])
    } else if download.bytes_needed() > 0 {
      @send_piece(edit download, edit rng)
    } else {
      @publish(edit download, edit rng)
    }

    expect is_present_durable(download, @contents)
  }
}

test "reuse leaves just what the published file lacks, and reads it only when it must" (seed: u32) {
  set_time_limit(120s)
  publish(first)
  publish("EFGHZZZZabcdMNOPqr", "v1")
  publish("XXXXefghABCDabcdQR", "v2")
  var names: List<Text> = [name]
  if each(false, true) { names.extend(other_names) }
  var rng = random.new(seed), history = History { contents: changed, limit: rng.below(20) }
  for _ in 0..30 {
    readers_get = published_bytes()
    torn = blocks()[rng.below(5)]
    for under in [name, "v1"] {
      if rng.chance(0.2) { Storage.tear(under, :published, torn) }
    }

    Storage.plan(Fault.all[rng.below(Fault.all.size)], rng.below(60))
    history.run(edit rng, names) catch DiskError(_) {}
    if rng.chance(0.6) {
      Storage.cut_power(rng.below(20))
      for from in history.unflushed_reuses { _ = history.left_by_reuse.swap_remove(from) }
    } else {
      Storage.restart_program()
    }

    for under in [name, "v1"] { Storage.heal(under, :published, torn) }
    if history.has_tried_to_publish {
      expect published_bytes() == readers_get or published_text() == history.contents
      var download = open(history.contents, 0)
      finish(edit download, history.contents)
      expect Storage.durable_contents(name, :published) == copy history.contents.bytes

      // If the same edition is drawn, it's repaired.
      if rng.chance(0.5) { Storage.damage(name, :published, rng.below(18)) }
      history = History { contents: editions[rng.below(editions.size)], limit: rng.below(20) }
    } else {
      expect published_bytes() == readers_get
    }
  }
}
