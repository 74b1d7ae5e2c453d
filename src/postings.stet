// A word's postings say which of a segment's messages have it, and where.
//
// Each posting is a message's slot, the size of its positions in bytes, and the positions. Slots
// and positions both rise, so each is written as a varint of how many numbers it skips.
part proofs/postings

import leb128
import ./positions { Positions }

// The index's files don't hold what was written to them.
pub data Damaged {}

Damaged is Shown {
  fn text(self) -> LogLine { "the index is damaged" }
}

// A message's number within its segment, from 0.
pub type Slot = Size

// The positions stay packed until they're needed, which for most postings is never.
pub data Posting { slot: Slot, packed: [u8] }

// The positions that some bytes hold, if the first can't be below `next`.
pub spec fn unpacked(packed: [u8], next: Int) -> [Int] {
  decreases packed.size

  end = leb128.end(packed, 0)
  if end == 0 { return [] }
  position = next + leb128.first(packed)
  [position] + unpacked(packed[end..], position + 1)
}

pub fn pack(positions: Positions) -> List<u8> {
  claim unpacked(result, 0) == positions.list

  var packed = List<u8>(), next = 0
  for at, position in positions.list {
    // What has been written, and what the rest will add, make up the whole.
    invariant packed + packing(positions.list[at..], next) == packing(positions.list, 0)

    leb128.put(edit packed, u64(position - next))
    next = position + 1
  }

  proof unpacks(positions.list, 0)
  packed
}

pub fn unpack(packed: [u8]) -> Positions {
  claim if succeeds { result.list == unpacked(packed, 0) }

  var positions = Positions(), at = 0, next = 0
  while at < packed.size {
    invariant positions.list + unpacked(packed[at..], next) == unpacked(packed, 0)

    position = read_from(next, packed, edit at)
    positions.push(position)
    next = position + 1
  }

  positions
}

pub spec data Stored { slot: Int, packed: List<u8> }

// The first posting in some bytes and its size, if its slot can't be below `next`.
spec fn first_stored(bytes: [u8], next: Int) -> (Stored, Int)? {
  claim if result is some((stored, size)) { stored.slot >= next and 0 < size <= bytes.size }

  slot_end = leb128.end(bytes, 0)
  start = slot_end + leb128.end(bytes[slot_end..], 0)
  end = start + leb128.first(bytes[slot_end..])
  if not 0 < slot_end < start or end > bytes.size { return none }
  (Stored { slot: next + leb128.first(bytes), packed: bytes[start..end] }, end)
}

// The postings that some bytes hold.
pub spec fn stored_in(bytes: [u8], next: Int) -> [Stored] {
  decreases bytes.size

  (first, size) = first_stored(bytes, next) else return []
  [first] + stored_in(bytes[size..], first.slot + 1)
}

// The least slot that could come next, or none unless the bytes are whole postings.
spec fn slot_after(bytes: [u8], next: Int) -> Int? {
  decreases bytes.size

  if bytes.size == 0 { return next }
  (first, size) = try first_stored(bytes, next)
  slot_after(bytes[size..], first.slot + 1)
}

// Whether a word's postings give this slot just the positions at which the text has that word.
pub spec fn records(stored: [Stored], slot: Slot, word: Text, text: [Text]) -> Bool {
  every position: Size {
    (any each in stored { each.slot == slot and unpacked(each.packed, 0).has(position) })
      == (position < text.size and text[position] == word)
  }
}

pub type Writer { pub readonly bytes: List<u8> = [], next_slot: Int = 0 }
  claim @next_slot >= 0 and slot_after(@bytes, 0) == @next_slot

pub fn Writer.new() -> Writer { Writer {} }

pub fn Writer.add(edit self, slot: Slot, packed: [u8]) {
  require slot >= @next_slot
  claim stored_in(@bytes, 0) == stored_in(old @bytes, 0) + [Stored { slot, packed }]

  spec added = leb128.encoding(slot - @next_slot) + leb128.encoding(packed.size) + packed
  proof one_reads_back(added, slot, packed, @next_slot)
  proof joins(@bytes, added, 0)

  leb128.put(edit @bytes, u64(slot - @next_slot))
  leb128.put(edit @bytes, u64(packed.size))
  @bytes.extend(packed)
  @next_slot = slot + 1
}

// Returns the postings that a Writer wrote, in the order of their slots.
pub fn read(bytes: [u8]) -> List<Posting> {
  claim if succeeds { as_stored(result) == stored_in(bytes, 0) }
  claim if succeeds { are_in_order(result) }

  var postings = List<Posting>(), at = 0, next_slot = 0
  while at < bytes.size {
    invariant as_stored(postings) + stored_in(bytes[at..], next_slot) == stored_in(bytes, 0)
    invariant are_in_order(postings) and every posting in postings { posting.slot < next_slot }

    slot = read_from(next_slot, bytes, edit at)
    size = read_from(0, bytes, edit at)
    postings.push(Posting { slot, packed: bytes.slice(at, at + size) else fail Damaged {} })
    at += size
    next_slot = slot + 1
  }

  postings
}

pub spec fn as_stored(postings: [Posting]) -> [Stored] {
  postings.map(posting => Stored { slot: posting.slot, packed: posting.packed })
}

pub spec fn are_in_order(postings: [Posting]) -> Bool {
  every later in 0..postings.size {
    every earlier in 0..later { postings[earlier].slot < postings[later].slot }
  }
}

// Reads a number that was written as its distance above `base`.
fn read_from(base: Int, bytes: [u8], edit at: Int) -> Size {
  claim if succeeds and 0 <= old at <= bytes.size {
    old at < at <= bytes.size
      and at == old at + leb128.end(bytes[old at..], 0)
      and result == base + leb128.first(bytes[old at..])
  }

  skipped = Size.of(leb128.read(bytes, edit at) else fail Damaged {}) else fail Damaged {}
  Size.of(base + skipped) else fail Damaged {}
}
