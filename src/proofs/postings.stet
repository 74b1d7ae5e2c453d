// Why positions and postings read back as they were written.
part of postings

// What `pack` writes for these positions, if the first can't be below `next`.
spec fn packing(positions: [Size], next: Int) -> [u8] {
  first = positions.first() else return []
  leb128.encoding(max(first - next, 0)) + packing(positions[1..], first + 1)
}

proof fn unpacks(positions: [Size], next: Int) {
  require next >= 0 and (positions.size == 0 or next <= positions[0])
  require every at in 1..positions.size { positions[at - 1] < positions[at] }
  claim unpacked(packing(positions, next), next) == positions

  if positions.first() is some(first) {
    // The first varint reads back, and the rest follow by induction.
    leb128.reads_back(packing(positions, next), u64(first - next))
    unpacks(positions[1..], first + 1)
  }
}

proof fn one_reads_back(bytes: [u8], slot: Slot, packed: [u8], next: Int) {
  require 0 <= next <= slot and packed.size <= 1 << 56
  require bytes == leb128.encoding(slot - next) + leb128.encoding(packed.size) + packed
  claim stored_in(bytes, next) == [Stored { slot, packed }] and slot_after(bytes, next) == slot + 1
}

// Adding bytes after whole postings changes none of them.
proof fn joins(bytes: [u8], more: [u8], next: Int) {
  claim if slot_after(bytes, next) is some(after) {
    stored_in(bytes + more, next) == stored_in(bytes, next) + stored_in(more, after)
      and slot_after(bytes + more, next) == slot_after(more, after)
  }

  if first_stored(bytes, next) is some((first, size)) {
    slot_end = leb128.end(bytes, 0)
    number_is_kept(bytes, more)
    number_is_kept(bytes[slot_end..], more)
    prove first_stored(bytes + more, next) == first_stored(bytes, next)
    joins(bytes[size..], more, first.slot + 1)
  }
}

proof fn number_is_kept(bytes: [u8], more: [u8]) {
  require leb128.end(bytes, 0) > 0
  claim leb128.end(bytes + more, 0) == leb128.end(bytes, 0)
  claim leb128.first(bytes + more) == leb128.first(bytes)

  prove every at in 0..=10 {
    leb128.end(bytes, at) == 0 or leb128.end(bytes + more, at) == leb128.end(bytes, at)
  }

  prove every size in 0..=bytes.size {
    leb128.value(bytes + more, size) == leb128.value(bytes, size)
  }
}
