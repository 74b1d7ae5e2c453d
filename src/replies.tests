// Compares the words that a message is found by with a slow model of the quote rules, as README.md
// and NOTES.md give them. The model is told what each line is, so it shares none of the code that
// recognizes one.
import ./excerpt
import ./mail
import ./words

type Line =
  | prose
  | no_words
  | blank
  | hard_space
  | marked
  | from
  | sent
  | date
  | to
  | subject
  | original_message
  | wrote(Wrote)

// An "On … wrote:" line.
data Wrote { author: Author = :name, has_time: Bool = false, wrap: Wrap = :whole }

table Author | text: Str {
  name       | "Ann (Freight)"
  handle     | "Ann <@ann>"
  address    | "Ann <ann@example.org>"
}

type Wrap = whole | after_day | in_three | before_bracket

fn Wrote.text(self, day: Int) -> Text {
  time = if @has_time { "at 10:02," } else { "at noon," }
  match @wrap {
    :whole => "  On {day} June {time} {@author.text} wrote:"
    :after_day => "On {day} June\n{time} {@author.text} wrote:"
    :in_three => "On {day} June {time}\n{@author.text}\nwrote:"
    :before_bracket => "On {day} June {time} {@author.text.replace(">", "\n>")} wrote:"
  }
}

// A line has its number in it, so that the counted words show which ones were kept.
fn Line.text(self, at: Int) -> Text {
  match self {
    :prose => "prose {at}"
    :no_words => "[...]"
    :blank => ""
    :hard_space => " \u{a0}"
    :marked => "> marked {at}"
    :from => "From: Ann {at}"
    :sent => "*Sent:* {at} June"
    :date => " Date: {at} June"
    :to => "To: Bob {at}"
    :subject => "Subject: Plan {at}"
    :original_message => "----- Original Message -----"
    :wrote(line) => line.text(at)
  }
}

fn Line.html(self, at: Int) -> Text {
  if self is :marked { return "<blockquote>marked {at}</blockquote>" }
  "{@text(at).replace("<", "&lt;").replace("\n", "<br>")}<br>\n"
}

fn Line.is_blank(self) -> Bool { self is :blank | :hard_space }

fn Line.has_mark(self) -> Bool { @text(0).lines().any(piece => piece.starts_with(">")) }

fn without_blanks(lines: [Line]) -> List<Line> { lines.filter(line => not line.is_blank()) }

fn is_left_out(line: Line, below: [Line]) -> Bool {
  :wrote(wrote) = line else return line is :marked | :original_message
  wrote.has_time
    or wrote.author is :handle | :address
    or without_blanks(below).first() is none | some(:marked)
}

// Returns what's below the first of these lines that's one of `wanted`.
fn after(lines: [Line], wanted: [Line]) -> [Line]? {
  lines[(try lines.find_where(line => wanted.has(line))) + 1..]
}

fn has_other_fields(below: [Line]) -> Bool {
  paragraph = below[..below.find_where(line => line.is_blank()) else below.size]
  after(paragraph, [:sent, :date]) is some(rest)
    and after(rest, [:to]) is some(last)
    and last.has(:subject)
}

fn quotes_the_rest(line: Line, below: [Line], counted_above: [Text]) -> Bool {
  match line {
    :original_message => without_blanks(below) is not [:marked, ..] | [:wrote(_), :marked, ..]
    :from => below.first() is some(:sent) or has_other_fields(below)
    :wrote(wrote) => wrote.author is :address
      and not counted_above.is_empty()
      and not below.any(each => each.has_mark())
    else => false
  }
}

fn model(lines: [Line]) -> List<Text> {
  var counted = List<Text>()
  for at, line in lines {
    below = lines[at + 1..]
    if quotes_the_rest(line, below, counted) { break }
    if not is_left_out(line, below) { counted.append(words.split(line.text(at))) }
  }

  counted
}

// Returns the body's counted words, which have to be the same in a plain part as in an HTML one.
fn counted(lines: [Line]) -> List<Text> {
  plain = List.filled_by(lines.size, at => lines[at].text(at)).join("\n")
  html = List.filled_by(lines.size, at => lines[at].html(at)).join("")
  found = mail.decode("Content-Type: text/plain; charset=utf-8\nSubject: Plans\n\n{plain}").words
  expect mail.decode("Content-Type: text/html; charset=utf-8\nSubject: Plans\n\n{html}").words
    == found
  copy found[1..]
}

// Drawn lines seldom form a heading, so this tries every body of `size` lines from a few choices.
fn check_every_body(choices: [Line], size: Size) {
  for number in 0..choices.size.pow(size) {
    lines = List.filled_by(size, at => choices[number / choices.size.pow(at) % choices.size])
    expect (lines, counted(lines)) == (lines, model(lines))
  }
}

fn each_wrote() -> Wrote {
  Wrote { author: each(Author.all), has_time: each(false, true), wrap: each(Wrap.all) }
}

test "the counted words are the model's" (lines: List<Line>) {
  expect counted(lines) == model(lines)
}

// A line that's left out becomes a "|" here, and each run of those between two others an ellipsis.
fn model_of_authors_text(lines: [Line]) -> Text {
  var kept = ""
  for at, line in lines {
    below = lines[at + 1..]
    if quotes_the_rest(line, below, words.split(kept)) { break }
    kept.add(if is_left_out(line, below) { "|" } else { " {line.text(at).replace("\u{a0}", "")}" })
  }

  stretches = kept.split('|').map(stretch => stretch.words().list().join(" "))
  stretches.filter(stretch => not stretch.is_empty()).join(" … ")
}

test "the author's text that's shown is the model's" (lines: List<Line>) {
  plain = List.filled_by(lines.size, at => lines[at].text(at)).join("\n")
  html = List.filled_by(lines.size, at => lines[at].html(at)).join("")
  for (kind, body) in [("plain", plain), ("html", html)] {
    decoded = mail.decode("Content-Type: text/{kind}; charset=utf-8\n\n\n{body}")
    expect excerpt.authors_text(decoded.texts) == model_of_authors_text(lines)
  }
}

test "every arrangement of a From: and a Sent: line is read as the model says" {
  check_every_body([:from, :sent, :prose, :blank, :marked], 4)
}

test "every arrangement of a heading's fields is read as the model says" {
  check_every_body([:from, each(Line.sent, :date), :to, :subject, each(Line.blank, :hard_space)], 5)
}

// Lines that a mail program adds to a heading, such as Cc: or the rest of a wrapped field.
type Filler = List<Line> where it.all(line => not line.is_blank())

test "nothing in or below Outlook's heading is counted" (gaps: [Filler; 3], quote: List<Line>) {
  heading =
    [Line.from] + gaps[0] + [each(Line.sent, :date)] + gaps[1] + [:to] + gaps[2] + [:subject]
  expect counted([Line.prose] + heading + quote) == ["prose", "0"]
}

test "every arrangement around an attribution is read as the model says" {
  check_every_body([:wrote(each_wrote()), :prose, :no_words, :blank, :marked], 4)
}

type Unmarked = List<Line> where it.all(line => not line.has_mark())

test "nothing in or below Yahoo's attribution is counted" (wrote: Wrote, quote: Unmarked) {
  attribution = Line.wrote(Wrote { ..wrote, author: :address })
  expect counted([Line.prose, attribution] + quote) == ["prose", "0"]
}

test "every arrangement below an Original Message line is read as the model says" {
  check_every_body([:original_message, :wrote(each_wrote()), :prose, :blank, :marked], 4)
}

type Edge = List<Mark> where it.size <= 3

table Mark | text: Str {
  hyphen   | "-"
  space    | " "
  tab      | "\t"
}

test "the words Original Message only quote what's below if there's a hyphen on both sides" (
  left: Edge,
  right: Edge,
) {
  line = [left, right].map(edge => edge.map(mark => mark.text).join("")).join("Original message")
  expected: List<Text> = if left.has(:hyphen) and right.has(:hyphen) {
    ["above"]
  } else {
    ["above", "original", "message", "below"]
  }

  for (kind, line_break) in [("plain", "\n"), ("html", "<br>")] {
    body = "above{line_break}{line}{line_break}below"
    expect mail.decode("Content-Type: text/{kind}\n\n{body}").words == expected
  }
}

type Count = Int where 0 <= it <= 3

data MarkedQuote { has_original_message: Bool, wrote: Wrote?, gap: Count, more_lines: Count }

test "all of an answer between marked quotes is counted" (quotes: List<MarkedQuote>) {
  var lines = List<Line>(), answers = List<Text>()
  for quote in quotes {
    gap = List.filled(quote.gap, Line.blank)
    if quote.has_original_message { lines += [Line.original_message] + gap }
    if quote.wrote is some(wrote) { lines += [Line.wrote(wrote)] + gap }
    lines += List.filled(1 + quote.more_lines, Line.marked) + gap
    answers.extend(["prose", "{lines.size}"])
    lines.push(:prose)
  }

  expect counted(lines) == answers
}

test "an attribution with a time is never counted" (
  above: List<Line>,
  wrote: Wrote,
  below: List<Line>,
) {
  lines = above + [Line.wrote(Wrote { ..wrote, has_time: true })] + below
  expect not counted(lines).has("02")
}

table Unseen      | text: Str {
  nothing         | ""
  byte_order_mark | "\u{feff}"
  direction_mark  | "\u{200f}"
  embedding       | "\u{202a}"
  soft_hyphen     | "\u{ad}"
  zero_width      | "\u{200b}"
  hard_space      | "\u{a0}"
  tab             | "\t"
}

table Space | text: Str {
  plain     | " "
  double    | "  "
  tab       | "\t"
  hard      | "\u{a0}"
  narrow    | "\u{202f}"
}

// Another way to write a line, which reads the same.
data Spelling { before: Unseen, space: Space, beside_space: Unseen, after: Unseen }

fn Spelling.of_line(self, line: Str) -> Text {
  "{@before.text}{line.replace(" ", "{@space.text}{@beside_space.text}")}{@after.text}"
}

test "lines that read the same are counted the same" (lines: List<Line>, spelling: Spelling) {
  plain = List.filled_by(lines.size, at => lines[at].text(at)).join("\n")
  body = plain.lines().map(line => spelling.of_line(line)).join("\n")
  expect mail.decode("Content-Type: text/plain; charset=utf-8\n\n\n{body}").words == model(lines)
}

type Width = Int where 1 <= it <= 30

// Wraps a line as RFC 3676 does with delsp=yes: each piece has the line's mark, and a space at its
// start, and all but the last have one at their end.
fn flowed(line: Str, width: Width) -> Text {
  mark = if line.starts_with(">") { ">" } else { "" }
  pieces = line.trim_prefix(mark)
    .char_list()
    .chunks(width)
    .map(chars => { "{mark} {chars.map(c => "{c}").join("")}" })

  pieces.join(" \n")
}

test "flowed text is counted as it was before it was wrapped" (lines: List<Line>, width: Width) {
  plain = List.filled_by(lines.size, at => lines[at].text(at)).join("\n")
  body = plain.lines().map(line => flowed(line, width)).join("\n")
  header = "Content-Type: text/plain; charset=utf-8; format=flowed; delsp=yes"
  expect mail.decode("{header}\n\n\n{body}").words == model(lines)
}
