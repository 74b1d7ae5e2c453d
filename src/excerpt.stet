// Picks out what a message's author said around a match.
import ./earliest { WordSpan }
import ./mail { Mail }
import ./query { Clause }
import ./quotes
import ./words { ByteSpan }

const ellipsis = " … "
const context_chars = 60  // how many are kept on each side of a match

// Returns the clause's earliest match in brackets, with what's around it, or none if it has none.
pub fn of(decoded: Mail, clause: Clause) -> Text? {
  said = authors_text(decoded.texts)
  if around_match(said, clause) is some(found) { return found }
  var whole = words.as_seen(decoded.subject)
  add_stretch(edit whole, said)
  around_match(whole, clause)
}

// Returns the counted lines as one, with an ellipsis where others were left out or a part begins.
pub fn authors_text(texts: [Text]) -> Text {
  var said = ""
  for text in texts {
    lines = text.lines()
    for stretch in quotes.own_stretches(lines) {
      add_stretch(edit said, stretch.filter(line => not line.is_empty()).join(" "))
    }
  }

  said
}

fn add_stretch(edit text: Text, stretch: Str) {
  if not text.is_empty() and not stretch.is_empty() { text.add(ellipsis) }
  text.add(stretch)
}

fn around_match(text: Str, clause: Clause) -> Text? {
  claim (result is not none) == clause.matches(words.split(text))

  counted = words.split(text)
  occurrence = try earliest.find(counted, clause)
  passage = Passage { text, counted, spans: words.spans(text) }
  marked = match occurrence {
    :phrase(side) => passage.bracketed(side)
    :near(one, other) =>
      "{passage.bracketed(one)}{passage.between(one, other)}{passage.bracketed(other)}"
  }

  "{passage.before(occurrence.start())}{marked}{passage.after(occurrence.end() - 1)}"
}

// A text, its words, and the bytes of each. Its methods are given words by their positions.
type Passage { text: Str, counted: [Text], spans: List<ByteSpan> }

fn Passage.bracketed(self, side: WordSpan) -> Text {
  written = @text[@spans[side.start].start..@spans[side.end - 1].end]
  if words.split(written) != @counted[side.start..side.end] { panic("a span isn't its word's") }
  "[{written}]"
}

fn Passage.between(self, one: WordSpan, other: WordSpan) -> Text {
  gap = @text[@spans[one.end - 1].end..@spans[other.start].start]
  if gap.char_count() <= 2 * context_chars { return gap }
  "{@after(one.end - 1)}{ellipsis}{@before(other.start)}"
}

fn Passage.before(self, position: Int) -> Str {
  end = @spans[position].start
  var dropped = @text[..end]
  for _ in 0..context_chars { _ = dropped.next_back() }
  start = @word_split_at(dropped.size)?.end else dropped.size
  @text[start..end].trim_start()
}

fn Passage.after(self, position: Int) -> Str {
  start = @spans[position].end
  cut = start + @text[start..].first_chars(context_chars).size
  end = @word_split_at(cut)?.start else cut
  @text[start..end].trim_end()
}

fn Passage.word_split_at(self, cut: Size) -> ByteSpan? {
  span = try @spans.get(@spans.partition_point(each => each.end <= cut))
  if span.start < cut { span } else { none }
}
