// Finds where a clause first matches in a message's words.
import ./positions { Distance, Phrase }
import ./query { Clause }
import ./words { Span }

// The words of one match. A NEAR's sides are in the text's order, which needn't be the query's.
pub type Place = phrase(Span) | near(Span, Span)

pub fn Place.start(self) -> Size {
  match self {
    :phrase(span) | :near(span, _) => span.start
  }
}

pub fn Place.end(self) -> Size {
  match self {
    :phrase(span) | :near(_, span) => span.end
  }
}

spec fn covers(span: Span, text: [Text], phrase: Phrase) -> Bool {
  positions.reads(text, phrase, span.start) and span.end == span.start + phrase.size
}

spec fn is_pair(place: Place, text: [Text], left: Phrase, right: Phrase, distance: Int) -> Bool {
  place is :near(one, other)
    and covers(one, text, left)
    and covers(other, text, right)
    and 0 <= other.start - one.end < distance
}

pub spec fn Place.is_match(self, text: [Text], clause: Clause) -> Bool {
  match clause {
    :phrase(phrase) => self is :phrase(span) and covers(span, text, phrase)
    :near(first, second, distance) =>
      is_pair(self, text, first, second, distance) or is_pair(self, text, second, first, distance)
  }
}

fn Place.is_before(self, other: Place) -> Bool {
  claim result == (@start() < other.start() or (@start() == other.start() and @end() < other.end()))

  (@start(), @end()) < (other.start(), other.end())
}

// Returns the match that begins earliest, and of those the one that ends earliest.
pub fn find(text: [Text], clause: Clause) -> Place? {
  claim (result is not none) == clause.matches(text)
  claim if result is some(place) { place.is_match(text, clause) }
  claim every other: Place {
    if other.is_match(text, clause) { result is some(place) and not other.is_before(place) }
  }

  match clause {
    :phrase(phrase) => {
      start = try positions.starts_in(text, phrase).first()
      Place.phrase(Span { start, end: start + phrase.size })
    }
    :near(first, second, distance) => {
      backward = first_pair(text, second, first, distance)
      forward = first_pair(text, first, second, distance) else return backward
      if backward is some(place) and place.is_before(forward) { place } else { forward }
    }
  }
}

// Returns the earliest place where `right` comes after `left`, within the distance.
fn first_pair(text: [Text], left: Phrase, right: Phrase, distance: Distance) -> Place? {
  claim if result is some(place) { is_pair(place, text, left, right, distance) }
  claim every other: Place {
    if is_pair(other, text, left, right, distance) {
      result is some(place) and not other.is_before(place)
    }
  }

  claim every start: Size {
    every next: Size {
      if positions.reads(text, left, start)
          and positions.reads(text, right, next)
          and 0 <= next - (start + left.size) < distance {
        result is not none
      }
    }
  }

  right_starts = positions.starts_in(text, right)
  for start in positions.starts_in(text, left) {
    end = start + left.size
    next = try right_starts.get(right_starts.partition_point(each => each < end))
    if next - end < distance {
      return Place.near(Span { start, end }, Span { start: next, end: next + right.size })
    }
  }

  none
}
