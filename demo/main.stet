// A mirror updates a file from four simulated sources at once, and loses its power twice on the
// way. One source still has last month's edition and says so, and another has it and doesn't.
import random
import resumable { Download, Edition, EditionId, NotReady, Range, Reader, Refusal }
import tasks
import ../simulated_disk { SimulatedDisk }
import ../storage { DiskError, Storage }

const name = "linux.iso"
const file_size = 8 << 20
const block_size = 64 << 10
const piece_size = 100_000
const refetch_limit = 1 << 20

// A source takes `delay` over each piece, and says that it's from the edition `label`.
type Source { city: Str, contents: [u8], label: EditionId, delay: Duration }

// The sources' tasks share the download and its list of pieces to fetch.
shared port Mirror = Fetch { next_piece, deliver, publish }

unique type Fetch { download: Download, queue: List<Range> }

fn Fetch.next_piece(edit self) -> Range? { @queue.pop() }

fn Fetch.deliver(edit self, label: EditionId, at: Int, bytes: [u8]) fails Refusal | DiskError {
  @download.accept(label, at, bytes)
}

// Returns false, and queues what's still needed, if the file isn't ready.
fn Fetch.publish(edit self) -> Bool fails DiskError {
  @download.publish() catch NotReady(_) {
    @queue = scattered_pieces(@download.needed())
    return false
  }

  true
}

fn scattered_pieces(needed: [Range]) -> List<Range> {
  var pieces = List<Range>(), rng = random.new(7)
  for range in needed {
    for start in range.start..range.end by piece_size {
      pieces.push(Range { start, end: min(start + piece_size, range.end) })
    }
  }

  rng.shuffle(edit pieces)
  pieces
}

// Fetches pieces until there are none left, or the source turns out to be no good.
fn fetch_from(source: Source) {
  while Mirror.next_piece() is some(piece) {
    if tasks.sleep(source.delay) is not :woke { return }
    bytes = source.contents[piece.start..piece.end]
    Mirror.deliver(source.label, piece.start, bytes) catch Refusal(refusal) {
      Console.print("  {source.city}: {refusal}")
      if refusal is not :spoiled_block(_) { return }
    }
  }
}

// One run of the mirror's program, from its start until it publishes or the power fails.
fn run(edition: Edition, sources: [Source]) {
  download = Download.open(name, edition, refetch_limit)
  if download.recovery is :resumed(checked, kept) {
    Console.print("  checksummed {checked} of {edition.digests.size} blocks, and kept {kept}")
  }

  Console.print("  needs {download.bytes_needed()} bytes, within {download.needed(max_ranges: 3)}")
  with Mirror = Fetch { download, queue: [] } {
    while not Mirror.publish() and not tasks.is_canceled() {
      _ = tasks.map(sources, source => fetch_from(source))
    }
  }
}

fn print_what_readers_get() {
  reader = Reader.open(name) else panic("an edition was published")
  Console.print("  readers get {reader.read(0, 8).utf8_lossy().trim()}")
}

fn make_contents(title: Str, seed: Int) -> List<u8> {
  var rng = random.new(seed)
  concat([title.pad_end(8), rng.bytes(file_size - 8)])
}

fn main() {
  (december, january) = (make_contents("December", 12), make_contents("January", 1))
  (stale, wanted) = (Edition.of(december, block_size), Edition.of(january, block_size))
  sources = [
    Source { city: "Beijing", contents: january, label: wanted.id, delay: 2ms },
    Source { city: "Hefei", contents: january, label: wanted.id, delay: 3ms },
    Source { city: "Lanzhou", contents: december, label: stale.id, delay: 5ms },
    Source { city: "Harbin", contents: december, label: wanted.id, delay: 7ms },
  ]

  var disk = SimulatedDisk.new()
  with Storage = edit disk {
    var download = Download.open(name, stale, refetch_limit)
    download.accept(stale.id, 0, december)
    download.publish()
  }

  for attempt in 1..=3 {
    Console.print("Run {attempt}")
    if attempt < 3 { disk.plan(:crash, changes: 72) }
    with Storage = edit disk {
      run(wanted, sources) catch DiskError(_) { Console.print("  the power is cut") }
    }

    disk.cut_power(seed: attempt)
    with Storage = edit disk { print_what_readers_get() }
  }
}
