// Reads a query from the command line. A message has to match all of a query's clauses.
import ./positions { Distance, Phrase, WordPositions }
import ./words

pub type Clause = phrase(Phrase) | near(first: Phrase, second: Phrase, distance: Distance)
pub type Query = List<Clause> where it.size > 0

pub table Mistake | message: LogLine {
  no_words        | "the query has no words"
  bad_distance    | "NEAR needs a distance of at least 1, as in NEAR/5"
  missing_side    | "NEAR needs a word or a phrase on each side"
  chained         | "NEAR joins only two words or phrases, so write a NEAR/5 b b NEAR/5 c"
}

type Token = phrase(Phrase) | near(Distance)

// The shell has removed the quotes around a phrase, so each argument is taken for one. A NEAR, or a
// quotation mark that's still there, also ends a phrase.
pub fn parse(arguments: [Text]) -> Query {
  var tokens = List<Token>()
  for argument in arguments {
    for piece in argument.split('"') { add_tokens(edit tokens, piece) }
  }

  var clauses = List<Clause>(), at = 0
  while at < tokens.size {
    match tokens[at..] {
      [:phrase(_), :near(_), :phrase(_), :near(_), ..] => fail Mistake.chained
      [:phrase(first), :near(distance), :phrase(second), ..] => {
        clauses.push(:near(first, second, distance))
        at += 3
      }
      [:phrase(phrase), ..] => {
        clauses.push(:phrase(phrase))
        at += 1
      }
      else => fail Mistake.missing_side
    }
  }

  Query.of(clauses) else fail Mistake.no_words
}

fn add_tokens(edit tokens: List<Token>, text: Str) {
  var phrase = List<Text>()
  for chunk in text.words() {
    if chunk.strip_prefix("NEAR/") is some(digits) {
      end_phrase(edit tokens, edit phrase)
      number = digits.parse_digits(10) else fail Mistake.bad_distance
      tokens.push(:near(Distance.of(number) else fail Mistake.bad_distance))
    } else {
      phrase.append(words.split(chunk))
    }
  }

  end_phrase(edit tokens, edit phrase)
}

fn end_phrase(edit tokens: List<Token>, edit phrase: List<Text>) {
  if Phrase.of(replace(edit phrase, [])) is some(finished) { tokens.push(:phrase(finished)) }
}

// What a clause means, in terms of a message's counted words alone.
pub spec fn Clause.matches(self, text: [Text]) -> Bool {
  match self {
    :phrase(phrase) => any start: Size { positions.reads(text, phrase, start) }
    :near(first, second, distance) => any start: Size {
      positions.reads(text, first, start) and any other: Size {
        positions.reads(text, second, other)
          and positions.are_within(start, first.size, other, second.size, distance)
      }
    }
  }
}

pub spec fn Clause.needs(self, word: Text) -> Bool {
  match self {
    :phrase(phrase) => phrase.has(word)
    :near(first, second, _) => first.has(word) or second.has(word)
  }
}

// Returns the words that a message needs in order to match, each once.
pub fn Clause.words(self) -> List<Text> {
  claim every word: Text { result.has(word) == @needs(word) }

  match self {
    :phrase(phrase) => Set.of(phrase).keys()
    :near(first, second, _) => Set.of(first + second).keys()
  }
}

// Returns how many times the clause matches in a message.
pub fn Clause.count_in(self, found: WordPositions) -> Size {
  claim every text: List<Text> {
    if every word: Text { not @needs(word) or positions.numbers(found, word, text) } {
      (result > 0) == @matches(text)
    }
  } by {
    if every word: Text { not @needs(word) or positions.numbers(found, word, text) } {
      match self {
        :phrase(phrase) => positions.phrase_matches_text(found, phrase, text)
        :near(first, second, _) => {
          positions.phrase_matches_text(found, first, text)
          positions.phrase_matches_text(found, second, text)
        }
      }
    }
  }

  match self {
    :phrase(phrase) => positions.phrase_starts(found, phrase).size
    :near(first, second, distance) => positions.near_starts(found, first, second, distance).size
  }
}

pub proof fn match_has_every_word(clause: Clause, text: [Text]) {
  require clause.matches(text)
  claim every word: Text { not clause.needs(word) or text.has(word) }
}
