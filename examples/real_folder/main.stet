// Copies a file into a folder in scattered pieces, as if it were being downloaded. Kill it, and
// run it again.
import cli
import io
import random
import resumable { Download, Edition, Range }
import ../../storage { Storage }
import ./folder { Folder }

// Copies SOURCE to FOLDER/NAME, resuming if an earlier run was interrupted. Blocks that FOLDER/NAME
// already has are reused, or those of another file in FOLDER with --reuse-from.
data Options {
  source: cli.File,
  folder: cli.File,
  name: Text,
  block: Bytes = 1 << 20,    // bytes that each digest covers
  piece: Bytes = 1 << 20,    // bytes that arrive at a time
  limit: Size = 256 << 20,   // bytes that a crash may cost
  repair: Bool = false,      // mend the file if this edition is already published
  reuse_from: Text? = none,  // reuse the file that has this name in FOLDER
}

type Bytes = Size where it > 0

Options is cli.Cli { source as "SOURCE", folder as "FOLDER", name as "NAME" }

data SourceShrank {}

// A real mirror would be sent these digests.
fn describe(source: io.File, block_size: Bytes) -> Edition {
  size = source.size()
  step = (16 << 20).round_up(block_size)
  var digests = List<resumable.Digest>(), at = 0
  while at < size {
    chunk = source.read_exact(at, min(step, size - at)) else fail SourceShrank {}
    digests.extend(Edition.of(chunk, block_size).digests)
    at += chunk.size
  }

  Edition.new(size, block_size, digests)
}

// Returns a line that says what it saved.
fn reuse(edit download: Download, from: Str) -> Text {
  needed_before = download.bytes_needed()
  outcome = download.reuse_from(from)
  saved = needed_before - download.bytes_needed()
  blocks = outcome.filled.with_noun("block", "blocks")
  "reused {blocks}, which saved {saved} bytes, and couldn't read {outcome.unreadable}"
}

fn fetch(edit download: Download, source: io.File, piece_size: Bytes) {
  var pieces = List<Range>(), rng = random.new(1)
  for range in download.needed() {
    var at = range.start
    while at < range.end {
      pieces.push(Range { start: at, end: min(at + piece_size, range.end) })
      at += piece_size
    }
  }

  rng.shuffle(edit pieces)
  for piece in pieces {
    bytes = source.read_exact(piece.start, piece.size()) else fail SourceShrank {}
    download.accept(download.edition.id, piece.start, bytes)
  }
}

// Prints a line at once, with the time since the one before.
fn report(edit since: MonotonicTime, line: Str) {
  now = Clock.monotonic()
  Console.print("{(now - since).ms()} ms: {line}")
  _ = Stdout.flush()
  since = now
}

fn main() -> u8 {
  options = cli.read<Options>("real_folder") catch e { return cli.report(e) }
  source = io.open(options.source.path())
  edition = describe(source, options.block)
  io.make_folders(options.folder.path())

  var since = Clock.monotonic()
  with Storage = Folder.new(options.folder.path()) {
    var download = Download.open(options.name, edition, options.limit, options.repair)
    report(edit since, "{download.recovery}, and {download.bytes_needed()} bytes are needed")
    report(edit since, reuse(edit download, options.reuse_from else options.name))
    fetch(edit download, source, options.piece)
    report(edit since, "received")
    download.publish()
    report(edit since, "published")
  }

  0
}
