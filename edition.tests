fn range(start: Size, end: Size) -> Range { Range { start, end } }

test "an edition is the same whether it's made from digests or from contents" {
  digests = ["abcd", "efgh", "ij"].map(block => sha256.sha256(block))
  expect Edition.new(10, 4, digests).id == Edition.of("abcdefghij", 4).id
  expect Edition.new(13, 4, digests) fails WrongDigestCount { expected: 4, given: 3 }
  expect Edition.new(8, 4, digests) fails WrongDigestCount { expected: 2, given: 3 }
  expect Edition.new(0, 4, []).id == Edition.of("", 4).id
}

test "different contents have different ids" (a: List<u8>, b: List<u8>) {
  expect (Edition.of(a, 3).id == Edition.of(b, 3).id) == (a == b)
}

test "ranges are rounded to blocks, of which the last is short" {
  edition = Edition.of("abcdefghij", 4)
  expect edition.block_at(3) == range(0, 4) and edition.block_at(8) == range(8, 10)
  expect edition.blocks_around(range(3, 5)) == range(0, 8)
  expect edition.blocks_around(range(4, 9)) == range(4, 10)
  expect edition.blocks_of(range(7, 9)) == [range(4, 8), range(8, 10)]
  expect edition.blocks_within(range(1, 9)) == range(4, 8)
  expect edition.blocks_within(range(5, 10)) == range(8, 10)
  expect edition.blocks_within(range(1, 7)) is none
  expect edition.blocks_within(range(9, 10)) is none
}

test "only the blocks that differ are wrong" {
  edition = Edition.of("abcdefghij", 4)
  expect edition.wrong_blocks(0, "abcdefghij") == []
  expect edition.wrong_blocks(0, "Xbcdefghi?") == [range(0, 4), range(8, 10)]
  expect edition.wrong_blocks(4, "abcdij") == [range(4, 8)]
}
