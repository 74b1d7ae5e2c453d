// Every update adds a segment, and every search opens them all. Merging keeps them few, and frees
// the space of removed messages.
import io
import ./manifest { Contents, Manifest, Place, SegmentNumber }
import ./postings { Damaged, Slot }
import ./segment { Entry, Segment }

// How many segments of about one size are merged into one of the next size.
pub type FanIn = Int where it >= 2

// A segment that would add more than this to what a merge holds isn't merged with others. That
// takes one word with millions of positions, or very long words that begin alike.
pub const max_bytes_per_input = 16 << 20

// Returns the segments to merge next, or none if the index is in good shape.
pub fn choose(
  folder: io.Folder,
  manifest: Manifest,
  fan_in: FanIn,
  max_bytes: Int,
) -> List<SegmentNumber>? {
  var tiers = Map<Int, List<SegmentNumber>>()
  for number, contents in manifest.segments {
    if contents.removed.size >= contents.live_count() { return [number] }
    edit peers = tiers.get_or_insert(tier(contents.live_count(), fan_in), [])
    peers.push(number)
    if peers.size < fan_in { continue }
    peers =
      peers.filter(peer => Segment.open_as_writer(folder, peer).bytes_held_by_merge() <= max_bytes)
    if peers.size == fan_in { return peers }
  }

  none
}

fn tier(message_count: Int, fan_in: FanIn) -> Int {
  var rest = message_count, tier = 0
  while rest >= fan_in {
    rest /= fan_in
    tier += 1
  }

  tier
}

// A segment that's being merged. Only one page of its words is in memory at a time.
type Input {
  segment: Segment,
  new_slots: List<Slot?>,  // by old slot, with none for a removed message
  next_page: Size = 0,
  waiting: List<Entry> = [],  // the rest of the page, with the next word last
}

fn Input.refill(edit self) {
  if not @waiting.is_empty() or @next_page == @segment.word_page_count() { return }
  @waiting = @segment.word_page(@next_page)
  @waiting.reverse()
  @next_page += 1
}

// If `word` is next, passes its live postings on under their new slots.
fn Input.pass_on(edit self, word: Str, edit merged: postings.Writer) {
  if @waiting.last() is not some(entry) or entry.word != word { return }
  taken = @waiting.pop() else panic("it has just been seen")
  for posting in postings.read(taken.postings) {
    new_slot = @new_slots.get(posting.slot) else fail Damaged {}
    if new_slot is some(slot) { merged.add(slot, posting.packed) }
  }

  @refill()
}

// Writes the live messages of the sources as one segment. Returns each one's path and its old
// place, in the order of their new slots.
pub fn merge(
  folder: io.Folder,
  sources: [(SegmentNumber, Contents)],
  edit writer: segment.Writer,
) -> Map<Text, Place> {
  claim if succeeds { writer.paths == old writer.paths + result.keys() }

  // Every live message is kept, and no removed one comes back.
  claim if succeeds {
    every place: Place { has_place(result, place) == is_live_in(sources, place) }
  }

  var inputs = List<Input>(), moved = Map<Text, Place>()
  for (number, contents) in sources {
    source = Segment.open_as_writer(folder, number)
    new_slots = copy_messages(source, number, contents, edit writer, edit moved)
    inputs.push(Input { segment: source, new_slots })
  }

  copy_words(edit inputs, edit writer)
  moved
}

pub spec fn has_place(moved: Map<Text, Place>, place: Place) -> Bool {
  any _, each in moved { each == place }
}

pub spec fn is_live_in(sources: [(SegmentNumber, Contents)], place: Place) -> Bool {
  any (number, contents) in sources { number == place.segment and contents.is_live(place.slot) }
}

// Adds a segment's live messages to the writer and to `moved`. Returns their new slots by old slot.
fn copy_messages(
  source: Segment,
  number: SegmentNumber,
  contents: Contents,
  edit writer: segment.Writer,
  edit moved: Map<Text, Place>,
) -> List<Slot?> {
  claim if succeeds {
    old moved.size <= moved.size
      and moved.keys()[..old moved.size] == (old moved).keys()
      and writer.paths == old writer.paths + moved.keys()[old moved.size..]
  }

  claim if succeeds {
    every place: Place {
      has_place(moved, place)
        == (has_place(old moved, place)
          or (place.segment == number and contents.is_live(place.slot)))
    }
  }

  var new_slots = List<Slot?>.filled(contents.size, none)
  slots = contents.live_slots()
  for at, message in source.messages(slots) {
    invariant every place: Place {
      has_place(moved, place)
        == (has_place(old moved, place)
          or (place.segment == number and slots[..at].has(place.slot)))
    }

    if moved.has(message.path) { fail Damaged {} }
    moved[message.path] = Place { segment: number, slot: slots[at] }
    new_slots[slots[at]] = writer.add_message(message)
  }

  new_slots
}

fn copy_words(edit inputs: List<Input>, edit writer: segment.Writer) {
  claim writer.paths == old writer.paths

  for edit input in inputs { input.refill() }
  while next_word(inputs) is some(word) {
    var merged = postings.Writer()
    for edit input in inputs { input.pass_on(word, edit merged) }

    // allow(slow-guard): it compares two words.
    if not merged.bytes.is_empty() { writer.add_word(word, merged.bytes) }
  }
}

fn next_word(inputs: [Input]) -> Text? {
  var least: Str? = none
  for input in inputs {
    entry = input.waiting.last() else continue
    if least is not some(word) or entry.word < word { least = entry.word }
  }

  copy (try least)
}
