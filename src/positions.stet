// Numbers a message's words, and finds phrases and nearby words by those numbers.

// The positions of one word in one message.
pub type Positions { pub readonly list: List<Size> = [] }
  claim @list.is_sorted()
  claim every at in 1..@list.size { @list[at - 1] < @list[at] }

pub fn Positions.new() -> Positions { Positions {} }

pub fn Positions.push(edit self, position: Size) {
  require @list.is_empty() or @list[@list.size - 1] < position

  @list.push(position)
}

// Where some or all of a message's words are.
pub type WordPositions = Map<Text, Positions>

pub type Phrase = List<Text> where it.size > 0

// How far apart two words may be. Neighbors are 1 apart.
pub type Distance = Size where it >= 1

spec fn includes(positions: Positions, position: Int) -> Bool {
  any each in positions.list { each == position }
}

pub spec fn is_at(found: WordPositions, word: Text, position: Int) -> Bool {
  found.get(word) is some(positions) and includes(positions, position)
}

// Whether each word is at its own index, and nowhere else.
spec fn is_numbering(found: WordPositions, words: [Text]) -> Bool {
  (every at in 0..words.size { is_at(found, words[at], at) }) and every word, positions in found {
    every at in positions.list { at < words.size and words[at] == word }
  }
}

// Whether `found` has this word just where the text does. It may lack the text's other words.
pub spec fn numbers(found: WordPositions, word: Text, text: [Text]) -> Bool {
  every position: Size {
    is_at(found, word, position) == (position < text.size and text[position] == word)
  }
}

spec fn has_phrase_at(found: WordPositions, phrase: [Text], start: Int) -> Bool {
  every offset in 0..phrase.size { is_at(found, phrase[offset], start + offset) }
}

// Whether two phrases that start at these positions are apart, but by no more than the distance.
pub spec fn are_within(
  start: Int,
  size: Int,
  other_start: Int,
  other_size: Int,
  distance: Int,
) -> Bool {
  1 <= other_start - (start + size - 1) <= distance
    or 1 <= start - (other_start + other_size - 1) <= distance
}

// Gives the first word position 0, and each later one the next number.
pub fn of_words(words: [Text]) -> WordPositions {
  claim is_numbering(result, words)

  var found = Map<Text, Positions>()
  for at, word in words {
    invariant every done in 0..at { is_at(found, words[done], done) }
    invariant every key, positions in found {
      every done in positions.list { done < at and words[done] == key }
    }

    found.get_or_insert(word, Positions()).push(at)
  }

  found
}

// Returns each position at which the phrase starts.
pub fn phrase_starts(found: WordPositions, phrase: Phrase) -> List<Size> {
  claim result.is_sorted()
  claim every start in result { has_phrase_at(found, phrase, start) }
  claim every start: Size { not has_phrase_at(found, phrase, start) or result.has(start) }

  var starts = copy (found.get(phrase[0]) else return []).list
  for offset in 1..phrase.size {
    // The starts that are left are those of the phrase's words so far.
    invariant every start in starts { has_phrase_at(found, phrase[..offset], start) }

    next = found.get(phrase[offset]) else return []
    starts = followed_by(starts, next, offset)
  }

  starts
}

// Like `phrase_starts`, but quicker for words that haven't been numbered.
pub fn starts_in(words: [Text], phrase: Phrase) -> List<Size> {
  claim result.is_sorted()
  claim every start: Size { result.has(start) == reads(words, phrase, start) }

  var starts = List<Size>()
  for at in 0..words.size {
    invariant every start: Size {
      starts.has(start) == (start < at and reads(words, phrase, start))
    }

    if words[at..].starts_with(phrase) { starts.push(at) }
  }

  starts
}

// Returns the starts that have one of `next` exactly `offset` words after them.
fn followed_by(starts: [Size], next: Positions, offset: Size) -> List<Size> {
  proved require starts.is_sorted()
  claim result.is_sorted()
  claim every start in result { starts.has(start) and includes(next, start + offset) }
  claim every start in starts { not includes(next, start + offset) or result.has(start) }

  starts.filter(start => has_between(next.list, start + offset, start + offset))
}

// Returns each start of `first` that has `second` within the distance, before or after it.
pub fn near_starts(
  found: WordPositions,
  first: Phrase,
  second: Phrase,
  distance: Distance,
) -> List<Size> {
  claim every start in result {
    has_phrase_at(found, first, start) and any other: Size {
      has_phrase_at(found, second, other)
        and are_within(start, first.size, other, second.size, distance)
    }
  }

  claim every start: Size {
    every other: Size {
      if has_phrase_at(found, first, start)
          and has_phrase_at(found, second, other)
          and are_within(start, first.size, other, second.size, distance) {
        result.has(start)
      }
    }
  }

  starts = phrase_starts(found, first)
  others = phrase_starts(found, second)
  near_any(starts, first.size, others, second.size, distance)
}

fn near_any(
  starts: [Size],
  size: Size,
  others: [Size],
  other_size: Size,
  distance: Distance,
) -> List<Size> {
  proved require others.is_sorted()
  claim every start in result {
    starts.has(start)
      and any other in others { are_within(start, size, other, other_size, distance) }
  }

  claim every start in starts {
    every other in others {
      not are_within(start, size, other, other_size, distance) or result.has(start)
    }
  }

  starts.filter(start => has_near(others, other_size, start, size, distance))
}

fn has_near(others: [Size], other_size: Size, start: Size, size: Size, distance: Distance) -> Bool {
  proved require others.is_sorted()
  claim result == any other in others { are_within(start, size, other, other_size, distance) }

  after = start + size
  before = start - other_size
  has_between(others, after, after + distance - 1)
    or has_between(others, before - distance + 1, before)
}

fn has_between(positions: [Size], low: Int, high: Int) -> Bool {
  proved require positions.is_sorted()
  claim result == any position in positions { low <= position <= high }

  positions.get(positions.partition_point(position => position < low)) is some(first)
    and first <= high
}

// Joins numbering and matching, so that the claims above speak of the message's text itself. It
// only needs the positions of the phrase's own words, which are all that a search has.
pub proof fn phrase_matches_text(found: WordPositions, phrase: Phrase, text: [Text]) {
  require text.size <= 1 << 48
  require every word in phrase { numbers(found, word, text) }
  claim every start: Size {
    has_phrase_at(found, phrase, start) == reads(text, phrase, start)
  }
}

// Whether the text has the phrase's words one after another, from this one on.
pub spec fn reads(words: [Text], phrase: [Text], start: Int) -> Bool {
  0 <= start <= words.size - phrase.size
    and every offset in 0..phrase.size { words[start + offset] == phrase[offset] }
}
