// Replacing a staged file that can't be trusted with a copy.

part of resumable

// Has `fill` write a new file, and durably puts that in the staged file's place.
fn Download.replace_staged(self, fill: fn(Held) fails DiskError) -> Held fails DiskError {
  next = Held(Storage.create(@name, :next_staged, @edition.size))
  fill(next)
  Storage.flush(next.handle)
  Storage.rename(@name, :next_staged, :staged)
  Storage.flush_names(@name)
  next
}

// Replaces the staged file with a new one that has the same received bytes, except for unsettled
// ones that can't be read. It adds those to `unreadable`.
fn Download.move_received_to_new_file(self, staged: Held, edit unreadable: RangeSet) -> Held
    fails DiskError {
  claim before Storage.write(file, at, bytes) {
    Storage.create(@name, :next_staged) returned file
      and last read_range(source, range) returned copied
      and source.handle == staged.handle
      and range.start == at
      and copied == bytes
  }

  claim before Storage.rename(_, _, _) {
    every offset: Int {
      if @has_received(offset) and not was_written(offset) {
        not @is_settled(offset) and was_unreadable(offset)
      }
    }
  }

  claim before Storage.rename(_, _, _) {
    after Storage.write(file, _, _) returned _ { Storage.flush(file) returned _ }
  }

  claim if succeeds {
    after Storage.rename(_, _, _) returned _ { Storage.flush_names(@name) returned _ }
  }

  claim if succeeds { is_staged(@name, result.handle) }

  @replace_staged(next => @copy_received(staged, next, edit unreadable))
}

fn Download.copy_received(self, from: Held, to: Held, edit unreadable: RangeSet) fails DiskError {
  runs = @progress.settled_runs()
  for done, run in runs {
    invariant every offset: Int {
      if covers(runs[..done], offset) { was_written(offset) }
    }

    var start = run.start
    while start < run.end {
      invariant every offset: Int {
        if covers(runs[..done], offset) or run.start <= offset < start { was_written(offset) }
      }

      chunk = Range { start, end: min(start + chunk_bytes, run.end) }
      Storage.write(to.handle, start, read_range(from, chunk))
      start = chunk.end
    }
  }

  // These are read a block at a time, so that a torn one doesn't cost its neighbors.
  parts =
    @progress.unsettled_blocks(@edition).flat_map(block => @progress.unsettled.parts_in(block))
  for done, part in parts {
    invariant every offset: Int {
      if covers(parts[..done], offset) { was_written(offset) or was_unreadable(offset) }
    }

    bytes = read_range(from, part) catch DiskError(_) {
      unreadable.add(part)
      continue
    }

    Storage.write(to.handle, part.start, bytes)
  }
}

// Whether `blocks` has each of the file's first `count` that matches and could be read.
spec fn has_every_match(blocks: [Range], file: Handle, edition: Edition, count: Int) -> Bool {
  every contents: List<u8> {
    if contents.size == edition.size and reads_as(file, contents) {
      every index in 0..count {
        start = index * edition.block_size
        if edition.matches_block(contents, index) and not was_unreadable(start) {
          any block in blocks {
            block.start == start and block.end == min(start + edition.block_size, edition.size)
          }
        }
      }
    }
  }
}

// Copies each block that can be read and matches its digest, and returns those.
fn copy_matching_blocks(from: Held, to: Held, edition: Edition) -> List<Range> fails DiskError {
  claim if succeeds {
    every block in result { block.end <= edition.size }
  }

  // Only this edition's blocks are written, and each that's returned has been.
  claim before Storage.write(file, at, bytes) { file == to.handle and edition.is_block(at, bytes) }
  claim every offset: Int {
    if succeeds and covers(result, offset) { was_written(offset) }
  }

  // None that's right and readable is left out.
  claim if succeeds {
    has_every_match(result, from.handle, edition, edition.digests.size)
  }

  var copied = List<Range>()
  for index in 0..edition.digests.size {
    // None has been left out so far.
    invariant has_every_match(copied, from.handle, edition, index)

    // Each block has a read of its own, so that a torn one doesn't cost its neighbors.
    block = edition.block_at(index * edition.block_size)
    bytes = read_range(from, block) catch DiskError(_) { continue }
    if sha256.sha256(bytes) != edition.digests[index] { continue }

    Storage.write(to.handle, block.start, bytes)
    copied.push(block)
  }

  copied
}
