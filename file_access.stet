// Reading an open file, and the terms that claims use for a call's reads, writes and flushes.

import ./range_set { Range, covers }
import ./storage { DiskError, Handle, Held, Storage }

// Whether each read of the file so far has given what `contents` has there.
pub spec fn reads_as(file: Handle, contents: [u8]) -> Bool {
  every Storage.read(handle, at, bytes) returned _ {
    if handle == file { contents.slice(at, at + bytes.size) == bytes }
  }
}

pub spec fn was_unreadable(offset: Int) -> Bool {
  any read_range(_, range) failed _ { range.has(offset) }
}

pub spec fn was_written(offset: Int) -> Bool {
  any Storage.write(_, at, bytes) returned _ { at <= offset < at + bytes.size }
}

pub spec fn was_written_to(file: Handle, offset: Int) -> Bool {
  any Storage.write(handle, at, bytes) returned _ {
    handle == file and at <= offset < at + bytes.size
  }
}

pub spec fn was_flushed(file: Handle?) -> Bool {
  file is some(handle) and Storage.flush(handle) returned _
}

pub spec fn was_nothing_flushed() -> Bool {
  Storage.flush never called and Storage.flush_names never called
}

pub fn read_range(file: Held, range: Range) -> List<u8> fails DiskError {
  claim if succeeds {
    result.size == range.size()
      and any Storage.read(handle, at, bytes) returned _ {
        (handle, at) == (file.handle, range.start) and bytes == result
      }
  }

  var bytes = List.filled(range.size(), u8(0))
  Storage.read(file.handle, range.start, edit bytes)
  bytes
}

// Reads some parts of a block into their places in `bytes`.
pub fn read_parts(file: Held, parts: [Range], block: Range, edit bytes: [u8]) fails DiskError {
  claim every contents: List<u8> {
    if succeeds and reads_as(file.handle, contents) {
      every i in 0..bytes.size {
        if covers(parts, block.start + i) {
          contents.get(block.start + i) == bytes[i]
        } else {
          bytes[i] == (old bytes)[i]
        }
      }
    }
  }

  for part in parts {
    Storage.read(
      file.handle,
      part.start,
      edit bytes[part.start - block.start..part.end - block.start],
    )
  }
}
