// One edition of a file: its size, and a digest for each of its blocks.

import codec
import parallel
import sha256
import ./range_set { Range, covers }

pub type Digest = [u8; 32]
pub type BlockSize = Size where it > 0

// What bytes need to have to fill a block. A digest alone wouldn't do, since an edition that was
// described wrongly may give a block the digest of some other length of bytes.
internal data BlockKey { size: Size, digest: Digest }

internal type BlocksByKey = Map<BlockKey, List<Range>>

internal fn BlockKey.new(bytes: [u8]) -> BlockKey {
  BlockKey { size: bytes.size, digest: sha256.sha256(bytes) }
}

internal spec fn BlockKey.describes(self, bytes: [u8]) -> Bool {
  @size == bytes.size and @digest == sha256.sha256(bytes)
}

// Names an edition by its contents. Two editions have the same id only if they have the same bytes
// and the same block size.
pub data EditionId { digest: Digest }

EditionId is Shown {
  fn text(self) -> Text { codec.hex(@digest) }
}

// A list of digests that doesn't have one for each block.
pub data WrongDigestCount { expected: Size, given: Size }

WrongDigestCount is Shown {
  fn text(self) -> Text {
    "the file has {@expected} blocks, but {@given} digests were given"
  }
}

pub type Edition {
  pub readonly id: EditionId,
  pub readonly size: Size,
  pub readonly block_size: BlockSize,
  pub readonly digests: List<Digest>,
}
  claim @digests.size == @size.ceil_div(@block_size)

// Whether a block of `contents` has the digest that the edition gives for it.
internal spec fn Edition.matches_block(self, contents: [u8], index: Int) -> Bool {
  contents.size == @size
    and 0 <= index < @digests.size
    and block_digest(contents, @block_size, index) == @digests[index]
}

internal spec fn Edition.matches(self, contents: [u8]) -> Bool {
  every index in 0..@digests.size { @matches_block(contents, index) }
}

// Whether a block begins at `at`, and these bytes have its size and its digest.
internal spec fn Edition.is_block(self, at: Int, bytes: [u8]) -> Bool {
  0 <= at < @size
    and at % @block_size == 0
    and bytes.size == min(@block_size, @size - at)
    and @digests.get(at / @block_size) == sha256.sha256(bytes)
}

spec fn Edition.has_block(self, block: Range) -> Bool {
  block.start < @size
    and block.start % @block_size == 0
    and block.end == min(block.start + @block_size, @size)
}

// Whether the range is one of the edition's blocks, and has this size and digest.
internal spec fn Edition.has_key(self, block: Range, key: BlockKey) -> Bool {
  @has_block(block)
    and block.size() == key.size
    and @digests.get(block.start / @block_size) == key.digest
}

internal spec fn Edition.are_filed_by_key(self, filed: BlocksByKey) -> Bool {
  every key, blocks in filed {
    every block in blocks { @has_key(block, key) }
  }
}

// The size and the digest of the block that has this byte.
internal spec fn Edition.key_at(self, offset: Int) -> BlockKey? {
  size = try Size.of(min(@block_size, @size - (offset - offset % @block_size)))
  BlockKey { size, digest: try @digests.get(offset / @block_size) }
}

internal spec fn Edition.is_filed(self, filed: BlocksByKey, offset: Int) -> Bool {
  @key_at(offset) is some(key) and filed.get(key) is some(blocks) and covers(blocks, offset)
}

spec fn block_digest(bytes: [u8], block_size: Int, index: Int) -> Digest? {
  sha256.sha256(try bytes.slice(index * block_size, min((index + 1) * block_size, bytes.size)))
}

// Describes an edition by the SHA-256 digest of each block. The last block may be short.
pub fn Edition.new(size: Size, block_size: BlockSize, take digests: List<Digest>) -> Edition
    fails WrongDigestCount {
  expected = size.ceil_div(block_size)
  if digests.size != expected { fail WrongDigestCount { expected, given: digests.size } }
  Edition { id: id_of(size, block_size, digests), size, block_size, digests }
}

// Describes the edition that has these contents.
pub fn Edition.of(contents: [u8], block_size: BlockSize) -> Edition {
  size = contents.size
  digests = digests_of(contents, block_size)
  Edition { id: id_of(size, block_size, digests), size, block_size, digests }
}

internal fn Edition.whole_file(self) -> Range { Range { start: 0, end: @size } }

// Returns the block that has the byte at `offset`.
internal fn Edition.block_at(self, offset: Size) -> Range {
  require offset < @size

  start = offset - offset % @block_size
  Range { start, end: min(start + @block_size, @size) }
}

// Returns the blocks that have any of the range's bytes, as one range.
internal fn Edition.blocks_around(self, range: Range) -> Range {
  require range.start < range.end <= @size

  Range { start: @block_at(range.start).start, end: @block_at(range.end - 1).end }
}

// Returns each block that has any of the range's bytes.
internal fn Edition.blocks_of(self, range: Range) -> List<Range> {
  require range.start < range.end <= @size
  claim every block in result {
    block.size() <= @block_size and any offset: Int { block.has(offset) and range.has(offset) }
  }

  claim every block in result { @has_block(block) }
  claim every offset in range.start..range.end { covers(result, offset) }

  first = range.start / @block_size
  blocks = List.filled_by(
    range.end.ceil_div(@block_size) - first,
    i => @block_at((first + i) * @block_size),
  )
  prove every offset in range.start..range.end { blocks[offset / @block_size - first].has(offset) }
  prove every block in blocks {
    block.has(max(block.start, range.start)) and range.has(max(block.start, range.start))
  }

  blocks
}

// Returns the blocks of these ranges, each filed under its key.
internal fn Edition.blocks_by_key(self, ranges: [Range]) -> BlocksByKey {
  claim @are_filed_by_key(result)
  claim every offset: Int {
    if covers(ranges, offset) { @is_filed(result, offset) }
  }

  var filed = BlocksByKey()
  blocks = ranges.flat_map(range => @blocks_of(range))
  for done, block in blocks {
    invariant @are_filed_by_key(filed)
    invariant every offset: Int {
      if covers(blocks[..done], offset) { @is_filed(filed, offset) }
    }

    key = BlockKey { size: block.size(), digest: @digests[block.start / @block_size] }
    prove every offset: Int {
      if block.has(offset) { @key_at(offset) == key }
    }

    filed.get_or_insert(key, []).push(block)
  }

  filed
}

// Returns the blocks that lie wholly inside the range, as one range, or none if there aren't any.
internal fn Edition.blocks_within(self, range: Range) -> Range? {
  require range.end <= @size

  start = range.start.round_up(@block_size)
  end = if range.end == @size { @size } else { range.end - range.end % @block_size }
  if start < end { Range { start, end } } else { none }
}

// Given the bytes of some whole blocks that begin at `start`, returns those blocks that aren't this
// edition's.
internal fn Edition.wrong_blocks(self, start: Size, bytes: [u8]) -> List<Range> {
  require start + bytes.size <= @size
  require start % @block_size == 0
  require bytes.size % @block_size == 0 or start + bytes.size == @size
  claim every contents: List<u8> {
    if contents.size == @size and contents[start..start + bytes.size] == bytes {
      result.is_empty()
        == every index in start / @block_size..(start + bytes.size).ceil_div(@block_size) {
          @matches_block(contents, index)
        }
    }
  }

  var wrong = List<Range>()
  for index, digest in digests_of(bytes, @block_size) {
    invariant every contents: List<u8> {
      if contents.size == @size and contents[start..start + bytes.size] == bytes {
        wrong.is_empty() == every done in start / @block_size..start / @block_size + index {
          @matches_block(contents, done)
        }
      }
    }

    at = start + index * @block_size
    prove at / @block_size == start / @block_size + index
    prove every contents: List<u8> {
      if contents.size == @size and contents[start..start + bytes.size] == bytes {
        digest == block_digest(contents, @block_size, start / @block_size + index)
      }
    } by {
      same_digest(contents, @block_size, start, bytes, index)
    }

    if digest != @digests[at / @block_size] { wrong.push(@block_at(at)) }
  }

  wrong
}

proof fn same_digest(contents: [u8], block_size: BlockSize, start: Size, bytes: [u8], index: Int) {
  require start + bytes.size <= contents.size and contents[start..start + bytes.size] == bytes
  require start % block_size == 0
  require bytes.size % block_size == 0 or start + bytes.size == contents.size
  require 0 <= index < bytes.size.ceil_div(block_size)
  claim block_digest(bytes, block_size, index)
    == block_digest(contents, block_size, start / block_size + index)
}

// Hashing is most of a download's work, so several blocks are hashed on several cores.
fn digests_of(bytes: [u8], block_size: BlockSize) -> List<Digest> {
  claim result.size == bytes.size.ceil_div(block_size)
  claim every index, digest in result { digest == block_digest(bytes, block_size, index) }

  parallel.filled_by(bytes.size.ceil_div(block_size), index => {
    start = index * block_size
    sha256.sha256(bytes[start..min(start + block_size, bytes.size)])
  })
}

fn id_of(size: Size, block_size: BlockSize, digests: [Digest]) -> EditionId {
  var hash = sha256.Sha256.new()
  hash.add(u64(size).le_bytes())
  hash.add(u64(block_size).le_bytes())
  for digest in digests { hash.add(digest) }
  EditionId { digest: hash.digest() }
}
