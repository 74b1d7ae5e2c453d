// Finds where a clause first matches in a message's words.
import ./positions { Distance, Phrase }
import ./query { Clause }

// Some of a text's words, by their positions. `end` is just past the last.
pub data WordSpan { start: Size, end: Size }

// The words of one match. A NEAR's sides are in the text's order, which needn't be the query's.
pub type Occurrence = phrase(WordSpan) | near(WordSpan, WordSpan)

pub fn Occurrence.start(self) -> Size {
  match self {
    :phrase(span) | :near(span, _) => span.start
  }
}

pub fn Occurrence.end(self) -> Size {
  match self {
    :phrase(span) | :near(_, span) => span.end
  }
}

spec fn covers(span: WordSpan, text: [Text], phrase: Phrase) -> Bool {
  positions.reads(text, phrase, span.start) and span.end == span.start + phrase.size
}

spec fn is_pair(
  found: Occurrence,
  text: [Text],
  left: Phrase,
  right: Phrase,
  distance: Int,
) -> Bool {
  found is :near(one, other)
    and covers(one, text, left)
    and covers(other, text, right)
    and 0 <= other.start - one.end < distance
}

pub spec fn Occurrence.is_match(self, text: [Text], clause: Clause) -> Bool {
  match clause {
    :phrase(phrase) => self is :phrase(span) and covers(span, text, phrase)
    :near(first, second, distance) =>
      is_pair(self, text, first, second, distance) or is_pair(self, text, second, first, distance)
  }
}

fn Occurrence.is_before(self, other: Occurrence) -> Bool {
  claim result == (@start() < other.start() or (@start() == other.start() and @end() < other.end()))

  (@start(), @end()) < (other.start(), other.end())
}

// Returns the match that begins earliest, and of those the one that ends earliest.
pub fn find(text: [Text], clause: Clause) -> Occurrence? {
  claim (result is not none) == clause.matches(text)
  claim if result is some(found) { found.is_match(text, clause) }
  claim every other: Occurrence {
    if other.is_match(text, clause) { result is some(found) and not other.is_before(found) }
  }

  match clause {
    :phrase(phrase) => {
      start = try positions.starts_in(text, phrase).first()
      Occurrence.phrase(WordSpan { start, end: start + phrase.size })
    }
    :near(first, second, distance) => {
      backward = first_pair(text, second, first, distance)
      forward = first_pair(text, first, second, distance) else return backward
      if backward is some(found) and found.is_before(forward) { found } else { forward }
    }
  }
}

// Returns the earliest pair in which `right` comes after `left`, within the distance.
fn first_pair(text: [Text], left: Phrase, right: Phrase, distance: Distance) -> Occurrence? {
  claim if result is some(found) { is_pair(found, text, left, right, distance) }
  claim every other: Occurrence {
    if is_pair(other, text, left, right, distance) {
      result is some(found) and not other.is_before(found)
    }
  }

  claim every start: Size {
    every next: Size {
      if positions.reads(text, left, start)
          and positions.reads(text, right, next)
          and 0 <= next - (start + left.size) < distance {
        result is not none
      }
    }
  }

  right_starts = positions.starts_in(text, right)
  for start in positions.starts_in(text, left) {
    end = start + left.size
    next = try right_starts.get(right_starts.partition_point(each => each < end))
    if next - end < distance {
      return Occurrence.near(
        WordSpan { start, end },
        WordSpan { start: next, end: next + right.size },
      )
    }
  }

  none
}
