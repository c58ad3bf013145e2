// Verifying a complete file, switching it in and reading it.

part of resumable

// The complete file that was published when this was opened. It keeps reading that edition, even
// after another has been switched in.
pub unique type Reader { file: Held, pub readonly size: Size }

// Returns none if nothing has been published under this name.
pub fn Reader.open(name: Str) -> Reader? fails DiskError uses Storage {
  claim if succeeds and result is none { Storage.open(name, :published) returned none }
  claim if succeeds and result is some(reader) {
    Storage.open(name, :published) returned some(reader.file.handle)
  }

  file = Held(try Storage.open(name, :published))
  size = Storage.size(file.handle)
  Reader { file, size }
}

// Returns `count` bytes from offset `at`, or fewer if the file ends first.
pub fn Reader.read(self, at: Size, count: Size) -> List<u8> fails DiskError uses Storage {
  claim never uses Storage except [Storage.read, Storage.disk_id]
  claim before Storage.read(_, _, _) { not is_away_from(@file.disk) }
  claim if at < @size and is_away_from(@file.disk) { fails }

  if at >= @size { return [] }

  @file.check_disk()
  read_range(@file, Range { start: at, end: min(at + count, @size) })
}

// Reads the whole file, and returns the blocks that don't match their digests.
fn damaged_blocks(file: Held, edition: Edition) -> List<Range> fails DiskError {
  claim never uses Storage except [Storage.read]
  claim every contents: List<u8> {
    if succeeds and contents.size == edition.size and reads_as(file.handle, contents) {
      result.is_empty() == edition.matches(contents)
    }
  }

  step = chunk_bytes.round_up(edition.block_size)
  var damaged = List<Range>(), buffer = List.filled(min(step, edition.size), u8(0)), at = 0
  while at < edition.size {
    // Each read begins at a block.
    invariant at == edition.size or at % edition.block_size == 0
    invariant every contents: List<u8> {
      if contents.size == edition.size and reads_as(file.handle, contents) {
        damaged.is_empty() == every index in 0..at.ceil_div(edition.block_size) {
          edition.matches_block(contents, index)
        }
      }
    }

    size = min(step, edition.size - at)
    Storage.read(file.handle, at, edit buffer[..size])
    damaged.append(edition.wrong_blocks(at, buffer[..size]))
    at += size
  }

  damaged
}

fn staged_file_changed() -> DiskError {
  DiskError { reason: "the staged file was removed, replaced or resized" }
}

// The rename has to be durable before the journal says that it happened.
fn Download.finish_switch(edit self) fails DiskError {
  proved require every offset in 0..@edition.size { @progress.is_settled(offset) }
  claim before Journal.save(_, _, records) {
    Storage.flush_names(old @name) returned _ and (old @progress).is_described_by(records)
  }

  Storage.flush_names(@name)
  Storage.remove(@name, :all_clear)
  last = Journal.save(@name, @edition, [:changing(@edition.whole_file()), :settled, :published])

  // No record will follow, so this closes the journal. Dropping it by name tells the compiler that
  // closing it at once is meant.
  _ = take last
  @is_published = true
}

// Returns the published file if an earlier run stopped between the rename and its record. Someone
// could also have deleted the staged file, so only the published file's contents can tell.
fn Download.interrupted_switch(self) -> Held? fails DiskError {
  if @bytes_needed() > 0 or @bytes_at_risk() > 0 or @open_whole(:staged) is not none { return none }

  published = try @open_whole(:published)
  if damaged_blocks(published, @edition).is_empty() { published } else { none }
}
