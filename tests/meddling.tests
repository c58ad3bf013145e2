// Random histories of failed flushes and kills, in which the files also change between runs.
import random
import ../simulated_disk { SimulatedDisk }
import ../storage { DiskError, Storage }
import ./helpers {
  FlakyFlushes, first, is_present_durable, name, open, publish, published_text, second, send,
}

with Storage = SimulatedDisk.new(sector_size: 2)

// Runs until the file is published or the disk fails.
fn run(edit rng: random.Rng) {
  var flaky = FlakyFlushes { rng: random.new(rng.below(1 << 32)) }
  var download = with Storage = edit flaky { open(first, rng.below(20)) }
  expect is_present_durable(download, first)
  for start in [8, 0, 16, 4, 12] {
    with Storage = edit flaky { send(edit download, first, start, min(start + 5, 18)) }
    expect is_present_durable(download, first)
  }

  with Storage = edit flaky { download.publish() }
}

// Removes the journal, or inverts one of its bytes, which needn't have been flushed.
fn harm_journal(edit rng: random.Rng) {
  bytes = Storage.contents(name, :journal) else return
  if rng.chance(0.2) { return Storage.remove(name, :journal) }

  at = rng.below(bytes.size)
  Storage.write(Storage.open(name, :journal) else panic("it's there"), at, [~bytes[at]])
}

test "what's present or published is durable, whatever happens between runs" (seed: u32) {
  publish(second)
  var rng = random.new(seed)
  for _ in 0..20 {
    Storage.plan(:crash, rng.below(50))
    run(edit rng) catch DiskError(_) {}
    if rng.chance(0.25) { Storage.cut_power(rng.below(20)) } else { Storage.restart_program() }
    published = Storage.durable_contents(name, :published) else panic("readers lost their file")
    expect published == copy first.bytes or published == copy second.bytes

    while rng.chance(0.4) { harm_journal(edit rng) }
  }

  publish(first)
  Storage.cut_power(0)
  expect published_text() == first
}
