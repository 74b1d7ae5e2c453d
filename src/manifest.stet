// The manifest says which segments make up the index, and which of their messages have been
// removed. The write-ahead log holds it, as a snapshot and the updates since.
import bytes { Bytes }
import ./postings { Slot }

pub type SegmentNumber = Size

// Where a message is in the index.
pub data Place { segment: SegmentNumber, slot: Slot }

pub data NewSegment { number: SegmentNumber, size: Size }

// One change to the index, which is applied completely or not at all.
pub data Update {
  added: NewSegment? = none,
  removed: List<Place> = [],
  dropped: List<SegmentNumber> = [],
}

pub data Contents { size: Size, removed: Set<Slot> }

pub fn Contents.is_live(self, slot: Slot) -> Bool { slot < @size and not @removed.has(slot) }

pub fn Contents.live_count(self) -> Int { @size - @removed.size }

pub fn Contents.live_slots(self) -> List<Slot> {
  claim every slot: Slot { result.has(slot) == @is_live(slot) }
  claim every later in 0..result.size {
    every earlier in 0..later { result[earlier] < result[later] }
  }

  List.filled_by(@size, slot => Slot(slot)).filter(slot => @is_live(slot))
}

pub type Manifest {
  pub readonly segments: Map<SegmentNumber, Contents> = Map(),
  pub readonly next_number: Int = 0,  // No number is used twice, since a search may still hold it.
}
  claim every number, _ in @segments { number < @next_number }

Manifest is Bytes

pub fn Manifest.new() -> Manifest { Manifest {} }

pub fn Manifest.is_live(self, place: Place) -> Bool {
  @segments.get(place.segment) is some(contents) and contents.is_live(place.slot)
}

pub fn Manifest.can_apply(self, update: Update) -> Bool {
  update.added is not some(added) or added.number >= @next_number
}

spec fn Update.adds(self, place: Place) -> Bool {
  @added is some(added) and place.segment == added.number and place.slot < added.size
}

spec fn Manifest.is_live_after(self, update: Update, place: Place) -> Bool {
  (@is_live(place) or update.adds(place))
    and not update.removed.has(place)
    and not update.dropped.has(place.segment)
}

pub fn Manifest.apply(edit self, update: Update) {
  require @can_apply(update)
  claim every place: Place { @is_live(place) == (old self).is_live_after(update, place) }

  // A message that has been removed never comes back.
  claim @next_number >= old @next_number
  claim @next_number
    == if update.added is some(added) { added.number + 1 } else { old @next_number }
  claim every place: Place {
    if place.segment < old @next_number and @is_live(place) { (old self).is_live(place) }
  }

  if update.added is some(added) { @add(added) }
  @remove_all(update.removed)
  @drop_all(update.dropped)
}

fn Manifest.add(edit self, added: NewSegment) {
  require added.number >= @next_number
  claim @next_number == added.number + 1
  claim every place: Place {
    @is_live(place)
      == ((old self).is_live(place) or (place.segment == added.number and place.slot < added.size))
  }

  @next_number = added.number + 1
  @segments[added.number] = Contents { size: added.size, removed: Set() }
}

fn Manifest.remove_all(edit self, places: [Place]) {
  claim @next_number == old @next_number
  claim every place: Place {
    @is_live(place) == ((old self).is_live(place) and not places.has(place))
  }

  for gone in places { @remove(gone) }
}

fn Manifest.remove(edit self, gone: Place) {
  claim @next_number == old @next_number
  claim every place: Place {
    @is_live(place) == ((old self).is_live(place) and place != gone)
  }

  if edit @segments.get(gone.segment) is some(contents) { _ = contents.removed.add(gone.slot) }
}

fn Manifest.drop_all(edit self, numbers: [SegmentNumber]) {
  claim @next_number == old @next_number
  claim every place: Place {
    @is_live(place) == ((old self).is_live(place) and not numbers.has(place.segment))
  }

  @segments.retain((number, _) => not numbers.has(number))
}

type Record = snapshot(Manifest) | update(Update)

Record is Bytes

pub fn Update.record(self) -> List<u8> {
  claim bytes.spells(result, Record.update(self))

  bytes.encode(Record.update(self))
}

pub fn Manifest.record(self) -> List<u8> {
  claim bytes.spells(result, Record.snapshot(self))

  bytes.encode(Record.snapshot(self))
}

// Applies one of the log's records, or returns false if it makes no sense.
pub fn Manifest.replay(edit self, record: [u8]) -> Bool {
  // An update's record does what the update did, and a snapshot restores what was saved.
  claim every update: Update {
    if bytes.spells(record, Record.update(update)) and (old self).can_apply(update) {
      result and every place: Place { @is_live(place) == (old self).is_live_after(update, place) }
    }
  }

  claim every saved: Manifest {
    if bytes.spells(record, Record.snapshot(saved)) { result and self == saved }
  }

  match take bytes.try_decode<Record>(record) else return false {
    :snapshot(saved) => self = saved
    :update(update) if @can_apply(update) => @apply(update)
    :update(_) => return false
  }

  true
}
