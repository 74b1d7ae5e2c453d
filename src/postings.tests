fn rising(numbers: [u32]) -> List<Size> { Set.of(numbers).keys().sorted().map(n => Size(n)) }

test "positions read back as they were written" (numbers: List<u32>) {
  var written = Positions()
  for position in rising(numbers) { written.push(position) }
  expect unpack(pack(written)).list == rising(numbers)
}

test "postings read back as they were written" (numbers: List<u32>, packed: List<u8>) {
  expected = rising(numbers).map(slot => Posting { slot, packed: packed.first_items(slot % 7) })
  var writer = Writer()
  for posting in expected { writer.add(posting.slot, posting.packed) }
  expect read(writer.bytes) == expected
}

test "the format stays as it is, since indexes on disk have it" {
  var positions = Positions(), writer = Writer()
  for position in [0, 1, 130] { positions.push(position) }
  writer.add(2, pack(positions))
  writer.add(3, [7])
  expect writer.bytes == [2, 4, 0, 0, 0x80, 1, 0, 1, 7]
}

test "any bytes are either read or called damaged" (bytes: List<u8>) {
  _ = read(bytes) catch Damaged(_) { [] }
  _ = unpack(bytes) catch Damaged(_) { Positions() }
}

expect read([0, 5, 1]) fails Damaged {}
