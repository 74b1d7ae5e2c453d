// Tells the lines that a message's author wrote from the ones that they quoted, by the rules in
// README.md's "Which quotes are left out". Each kind of heading has a section below.
import unicode
import ./words

// Whether this line is the author's own, and no part of a quote or of its heading.
pub spec fn is_own(lines: [Str], at: Int) -> Bool {
  0 <= at < unmarked_quote_start(lines) and not is_left_out(lines, at)
}

// Returns the lines that the author wrote, in order.
pub fn own_lines(lines: [Str]) -> List<Str> {
  claim result == range_list(0, lines.size).filter(at => is_own(lines, at)).map(at => lines[at])
  claim every line in result { not is_marked(line) and not line.starts_with(">") }
  claim every line in result { not is_original_message(line) }
  claim every at in 0..unmarked_quote_start(lines) {
    is_left_out(lines, at) or result.has(lines[at])
  }

  own_line_numbers(lines).map(at => lines[at])
}

// Returns the same lines, split wherever others were left out. The first stretch may be empty.
pub fn own_stretches(lines: [Str]) -> List<[Str]> {
  claim result.flat_map(stretch => stretch) == own_lines(lines)

  var stretches = List<[Str]>(), start = 0, end = 0
  for number in own_line_numbers(lines) {
    if number != end {
      stretches.push(lines[start..end])
      start = number
    }

    end = number + 1
  }

  stretches.push(lines[start..end])
  stretches
}

fn own_line_numbers(lines: [Str]) -> List<Size> {
  claim result == range_list(0, lines.size).filter(at => is_own(lines, at))
  claim every at in result { at < lines.size and not is_left_out(lines, at) }
  claim result.is_sorted()
  claim every at in 0..unmarked_quote_start(lines) { result.has(at) == not is_left_out(lines, at) }
  claim every at in result { at < unmarked_quote_start(lines) }

  end = unmarked_quote_start(lines)
  var own = List<Size>()
  for at in 0..end {
    invariant own == range_list(0, at).filter(each => is_own(lines, each))

    if not is_left_out(lines, at) { own.push(at) }
  }

  prove range_list(0, lines.size) == range_list(0, end) + range_list(end, lines.size)
  prove range_list(end, lines.size).filter(at => is_own(lines, at)).is_empty()
  own
}

// Whether this line is left out even if it's above any unmarked quote.
fn is_left_out(lines: [Str], at: Size) -> Bool {
  require at < lines.size

  is_marked(lines[at]) or is_attribution(lines, at) or is_original_message(lines[at])
}

// Outlook and Yahoo don't mark the lines that they quote, but put them at the end, under a heading.
// Returns the first heading's line, or the number of lines if there's none.
fn unmarked_quote_start(lines: [Str]) -> Size {
  claim result <= lines.size

  // The rest of a part is only given up at a heading.
  claim result == lines.size
    or starts_field(lines[result], "From:")
    or is_original_message(lines[result])
    or heads_unmarked_text(lines, result)

  // Each kind is only looked for above the first heading so far.
  var start = long_outlook_heading(lines) else lines.size
  start = attribution_heading(lines, above: start) else start
  start = short_outlook_heading(lines, above: start) else start
  original_message_heading(lines, above: start) else start
}

fn is_marked(line: Str) -> Bool {
  claim if line.starts_with(">") { result }
  claim if result { line.has('>') }

  line.starts_with(">") or unicode.trim(line).starts_with(">")
}

fn is_blank(line: Str) -> Bool { unicode.trim(line).is_empty() }

fn skip_blanks(lines: [Str]) -> [Str] {
  lines[(lines.find_where(line => not is_blank(line)) else lines.size)..]
}

// ---- "-----Original Message-----" ----

const hyphens_and_spaces = ascii_set("- \t")

// With a hyphen on just one side, it may be an item in the author's own list.
fn is_original_message(line: Str) -> Bool {
  line.trim_chars(hyphens_and_spaces).equals_no_case_ascii("original message")
    and line.trim().starts_with("-")
    and line.trim().ends_with("-")
}

// Returns the first "Original Message" line that has no marked quote next.
fn original_message_heading(lines: [Str], above: Size) -> Size? {
  require above <= lines.size
  claim if result is some(start) { start < above and is_original_message(lines[start]) }

  for at, line in lines[..above] {
    if is_original_message(line) and not starts_with_marked_quote(lines[at + 1..]) { return at }
  }

  none
}

// Whether a marked line comes first, apart from blank lines and one "On … wrote:" line.
fn starts_with_marked_quote(lines: [Str]) -> Bool {
  rest = skip_blanks(lines)
  skip_blanks(rest[on_wrote_size(rest)..]).first() is some(next) and is_marked(next)
}

// ---- Outlook's "From:" ----

// Returns the first "From:" line that's directly above a "Sent:" line.
fn short_outlook_heading(lines: [Str], above: Size) -> Size? {
  require above <= lines.size
  claim if result is some(start) { start < above and starts_field(lines[start], "From:") }

  for at, line in lines[..above] {
    if starts_field(line, "From:")
        and lines.get(at + 1) is some(next)
        and starts_field(next, "Sent:") {
      return at
    }
  }

  none
}

// The fields of Outlook's heading, in order. Other programs' forwards have them in another order.
const outlook_fields: List<List<Text>> = [["From:"], ["Sent:", "Date:"], ["To:"], ["Subject:"]]

// Returns the first "From:" line that has the other fields below it, before any blank line.
fn long_outlook_heading(lines: [Str]) -> Size? {
  claim if result is some(start) { start < lines.size and starts_field(lines[start], "From:") }

  var start = 0, fields_seen = 0
  for at, line in lines {
    invariant fields_seen == 0 or (start < at and starts_field(lines[start], "From:"))

    if is_blank(line) {
      fields_seen = 0
    } else if outlook_fields[fields_seen].any(name => starts_field(line, name)) {
      if fields_seen == 0 { start = at }
      fields_seen += 1
      if fields_seen == outlook_fields.size { return start }
    }
  }

  none
}

const bold_chars = ascii_set("* \t")  // Some programs show a bold "From:" as *From:*.

fn starts_field(line: Str, name: Str) -> Bool { line.trim_chars(bold_chars).starts_with(name) }

// ---- "On … wrote:", which is a quote's attribution unless it's the author's own sentence ----

const max_attribution_lines = 3  // Mail programs wrap a long "On … wrote:" line.

// Returns how many of the first lines read "On … wrote:" together, or 0 if none do. This goes by
// the wording alone, so it may be the author's own sentence.
fn on_wrote_size(lines: [Str]) -> Size {
  claim result <= min(lines.size, 3)
  claim if result > 0 {
    unicode.trim(lines[0]).starts_with("On ")
      and unicode.trim(lines[result - 1]).ends_with("wrote:")
  }

  first = unicode.trim(lines.first() else return 0)
  if not first.starts_with("On ") { return 0 }
  if first.ends_with("wrote:") { return 1 }

  // The first piece of a wrapped one has a date, and isn't a sentence of the author's.
  if not first.bytes.any(byte => byte.is_digit()) or ends_sentence(first) { return 0 }
  for at in 1..min(max_attribution_lines, lines.size) {
    line = unicode.trim(lines[at])
    if line == "> wrote:" { return at + 1 }  // It was wrapped before the address's closing bracket.
    if line.is_empty() or line.starts_with("On ") or is_marked(line) { return 0 }
    if line.ends_with("wrote:") { return at + 1 }
  }

  0
}

fn ends_sentence(line: Str) -> Bool { line.bytes.last() is some('.' | '!' | '?') }

// Whether this line is a quote's attribution, or a piece of one that's wrapped.
fn is_attribution(lines: [Str], at: Size) -> Bool {
  require at < lines.size

  for back in 0..min(max_attribution_lines, at + 1) {
    from_start = lines[at - back..]
    size = on_wrote_size(from_start)
    if size > back and introduces_quote(from_start, size) { return true }
  }

  false
}

// Whether the "On … wrote:" line in the first `size` lines is a quote's, and not the author's own.
fn introduces_quote(lines: [Str], size: Size) -> Bool {
  require size <= lines.size

  if lines[..size].any(line => line.has('@') or has_time(line)) { return true }
  is_marked(skip_blanks(lines[size..]).first() else return true)
}

fn has_time(line: [u8]) -> Bool {
  for at in 2..line.size {
    if line[at - 2].is_digit() and line[at - 1] == ':' and line[at].is_digit() { return true }
  }

  false
}

// Returns the first "On … wrote:" line with an address that's below a word of the author's, and has
// no marked line below it.
fn attribution_heading(lines: [Str], above: Size) -> Size? {
  require above <= lines.size
  claim if result is some(start) { start < above and heads_unmarked_text(lines, start) }

  last_marked = lines.find_last_where(line => is_marked(line)) else -1
  var has_own_word = false
  for at, line in lines[..above] {
    if has_own_word {
      end = at + on_wrote_size(lines[at..])  // Its own last piece may be "> wrote:".
      if last_marked < end and lines[at..end].any(piece => has_address(piece)) { return at }
    } else {
      has_own_word = not is_left_out(lines, at) and words.has_any(line)
    }
  }

  none
}

// Whether an "On … wrote:" line starts here, with no marked line below it.
spec fn heads_unmarked_text(lines: [Str], start: Int) -> Bool {
  0 <= start < lines.size
    and on_wrote_size(lines[start..]) > 0
    and every at in start + on_wrote_size(lines[start..])..lines.size { not is_marked(lines[at]) }
}

// An @ isn't enough, as in "@ann" or "@ 10:02", since all the text below is at stake.
fn has_address(line: Str) -> Bool {
  var before: Char = ' ', is_after_name = false
  for c in line.chars {
    if is_after_name and not is_address_edge(c) { return true }
    is_after_name = c == '@' and not is_address_edge(before)
    before = c
  }

  false
}

fn is_address_edge(c: Char) -> Bool {
  c.is_space() or c is '<' | '>' | '(' | ')' | ',' | ':' | ';' | '@'
}

// ---- What follows from all the rules together ----

// "On … wrote:" above a marked line is never taken for the author's own.
pub proof fn attribution_is_left_out(lines: [Str], at: Size) {
  require at + 1 < lines.size and lines[at + 1].starts_with(">")
  require unicode.trim(lines[at]).starts_with("On ") and unicode.trim(lines[at]).ends_with("wrote:")
  claim not is_own(lines, at)
}

// A part that has nothing like a quote's mark or heading loses no line.
pub proof fn plain_prose_is_kept(lines: [Str]) {
  require every line in lines {
    not line.has('>')
      and not unicode.trim(line).ends_with("wrote:")
      and not starts_field(line, "From:")
      and not is_original_message(line)
  }

  claim every at in 0..lines.size { is_own(lines, at) }
}
