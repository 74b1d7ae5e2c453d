// A word's postings say which of a segment's messages have it, and where.
//
// Each posting is a message's slot, the size of its positions in bytes, and the positions. Slots
// and positions both rise, so each is written as a varint of how many numbers it skips.
import leb128
import ./positions { Positions }

// The index's files don't hold what was written to them.
pub data Damaged {}

Damaged is Shown {
  fn text(self) -> LogLine { "the index is damaged" }
}

// A message's number within its segment, from 0.
pub type Slot = Size

// The positions stay packed until they're needed, which for most postings is never.
pub data Posting { slot: Slot, packed: [u8] }

pub fn pack(positions: Positions) -> List<u8> {
  var packed = List<u8>(), next = 0
  for position in positions.list {
    leb128.put(edit packed, u64(position - next))
    next = position + 1
  }

  packed
}

pub fn unpack(packed: [u8]) -> Positions {
  var positions = Positions(), at = 0, next = 0
  while at < packed.size {
    position = read_from(next, packed, edit at)
    positions.push(position)
    next = position + 1
  }

  positions
}

pub type Writer { pub readonly bytes: List<u8> = [], next_slot: Int = 0 }

pub fn Writer.new() -> Writer { Writer {} }

pub fn Writer.add(edit self, slot: Slot, packed: [u8]) {
  require slot >= @next_slot

  leb128.put(edit @bytes, u64(slot - @next_slot))
  leb128.put(edit @bytes, u64(packed.size))
  @bytes.extend(packed)
  @next_slot = slot + 1
}

// Returns the postings that a Writer wrote, in the order of their slots.
pub fn read(bytes: [u8]) -> List<Posting> {
  var postings = List<Posting>(), at = 0, next_slot = 0
  while at < bytes.size {
    slot = read_from(next_slot, bytes, edit at)
    size = read_from(0, bytes, edit at)
    postings.push(Posting { slot, packed: bytes.slice(at, at + size) else fail Damaged {} })
    at += size
    next_slot = slot + 1
  }

  postings
}

// Reads a number that was written as its distance above `base`.
fn read_from(base: Int, bytes: [u8], edit at: Int) -> Size {
  skipped = Size.of(leb128.read(bytes, edit at) else fail Damaged {}) else fail Damaged {}
  Size.of(base + skipped) else fail Damaged {}
}
