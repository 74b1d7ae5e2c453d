// What counts as a word. Messages and queries are both split here, so that they always agree.
import text_search
import unicode

// What a character does to the word that's being read.
type Role =
  | joins      // a letter or a digit
  | attaches   // an accent or a vowel sign, which belongs to the character before it
  | alone      // a letter of a script without spaces, which is a word by itself
  | invisible  // a soft hyphen or a joiner, which is passed over
  | separates

const zero_width_space = '\u{200b}'

fn role(c: Char) -> Role {
  if c == zero_width_space { return :separates }
  if unicode.is_default_ignorable(c) { return :invisible }
  if c is '\u{ff9e}' | '\u{ff9f}' { return :attaches }  // the half-width forms of two kana accents
  match unicode.category(c) {
    :nonspacing_mark | :spacing_mark | :enclosing_mark => :attaches
    :uppercase_letter | :lowercase_letter | :titlecase_letter | :decimal_number => :joins
    :modifier_letter | :other_letter | :letter_number => if is_unspaced(c) {
      :alone
    } else {
      :joins
    }
    else => :separates
  }
}

fn is_unspaced(c: Char) -> Bool {
  unicode.script(c) is :han | :hiragana | :katakana | :thai | :lao | :khmer | :myanmar
    or c is '\u{3000}'..='\u{30ff}' | '\u{ff70}'  // Some, such as ー, belong to no one script.
}

// Returns the words of a text in order, in lower case and without accents.
pub fn split(text: Str) -> List<Text> {
  var found = List<Text>()
  for chunk in text.words() {
    if chunk.is_ascii() { add_ascii(edit found, chunk) } else { add_unicode(edit found, chunk) }
  }

  found
}

// Some of a text's bytes. `end` is just past the last.
pub data ByteSpan { start: Size, end: Size }

// Returns the bytes that each of `split`'s words was written with.
pub fn spans(text: Str) -> List<ByteSpan> {
  var found = List<ByteSpan>(), is_in_word = false, can_grow = false
  for (start, c) in unicode.char_indices(text) {
    kind = role(c)
    end = start + c.utf8_size()
    if kind is :separates {
      is_in_word = false
      can_grow = false
    } else if kind is :alone or (kind is :joins and not can_grow) {
      found.push(ByteSpan { start, end })
      is_in_word = true
      can_grow = kind is :joins
    } else if is_in_word and kind is not :invisible {
      found[found.size - 1].end = end
    }
  }

  found
}

// Whether `split` would find a word. It stops at the first, however long the text is.
pub fn has_any(text: Str) -> Bool { text.chars.any(c => role(c) is :joins | :alone) }

// Returns the text without any accents and invisible characters at its start.
pub fn skip_attached(text: Str) -> Str {
  for (at, c) in unicode.char_indices(text) {
    if role(c) is not :attaches | :invisible { return text[at..] }
  }

  ""
}

// If `next` would go on with a word at the text's end, returns that word's last letter or digit.
pub fn last_joined_by(text: Str, next: Char) -> Char? {
  if role(next) is not :joins { return none }
  var rest = text
  loop {
    last = try rest.next_back()
    if role(last) is :joins { return last }
    if role(last) is :alone | :separates { return none }
  }
}

// Returns the text's first `max_bytes`, without a word that goes on past them. An accent or an
// invisible character is taken as part of the word before it.
pub fn cut_to(text: Str, max_bytes: Size) -> Str {
  claim result.size <= max_bytes and text.starts_with(result)
  claim if text.size <= max_bytes { result == text }

  if text.size <= max_bytes { return text }
  var at = 0, last_edge = 0, can_grow = false
  for c in text.chars {
    if at > max_bytes { break }
    kind = role(c)
    if kind is :separates | :alone or (kind is :joins and not can_grow) {
      last_edge = at
      can_grow = kind is :joins
    }

    at += c.utf8_size()
  }

  text.first_bytes(last_edge)
}

pub fn looks_blank(text: Str) -> Bool {
  text.chars.all(c => c.is_space() or unicode.is_default_ignorable(c))
}

// Returns a line as a reader sees it, with the same words: nothing invisible, no space at its ends,
// and one plain space for each run of spaces.
pub fn as_seen(line: Str) -> Text {
  var seen = "", gap: Char? = none
  for c in line.chars {
    if c.is_space() {
      gap = ' '
    } else if c == zero_width_space {
      gap = gap else c  // It parts two words, but not the halves of an address.
    } else if not unicode.is_default_ignorable(c) {
      if gap.take() is some(between) and not seen.is_empty() { seen.push_char(between) }
      seen.push_char(c)
    }
  }

  seen
}

const ascii_word = ascii_set_where(c => c is 'a'..='z' | 'A'..='Z' | '0'..='9')
const ascii_gap = ascii_set_where(c => c is not 'a'..='z' | 'A'..='Z' | '0'..='9')

// A quicker `add_unicode`, for the text that most mail is made of.
fn add_ascii(edit found: List<Text>, text: Str) {
  var start = text.skip(0, ascii_gap)
  while start < text.size {
    end = text.skip(start, ascii_word)
    found.push(text[start..end].lower_ascii())
    start = text.skip(end, ascii_gap)
  }
}

fn add_unicode(edit found: List<Text>, text: Str) {
  var word = "", can_grow = true
  for c in unicode.nfc(text).chars {
    kind = role(c)
    if kind is :separates | :alone or (kind is :joins and not can_grow) {
      finish(edit found, edit word)
      can_grow = kind is not :alone
    }

    if kind is :joins | :alone or (kind is :attaches and not word.is_empty()) { word.push_char(c) }
  }

  finish(edit found, edit word)
}

fn finish(edit found: List<Text>, edit word: Text) {
  if word.is_empty() { return }
  found.push(text_search.fold(unicode.fold_full(unicode.nfkc(word))))
  word.clear()
}
