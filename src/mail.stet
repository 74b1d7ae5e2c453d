// Decodes a mail file into what the index keeps of it.
import system
import extra/mime
import ./dates
import ./html_text
import ./quotes
import ./words

// Raise this whenever `decode` would give some file a different answer, as after a change to the
// quote rules or to what a word is. Mail that's already in an index is then read again.
// rules_version.tests fails at any such change, as a reminder.
pub const rules_version = 7

pub data Mail {
  date: Moment?,
  sender: Text,
  subject: Text = "",
  // the chosen parts, quotes and all, with their lines as a reader sees them
  texts: List<Text> = [],
  words: List<Text>,     // the counted words: the subject's, and then the body's
  problems: List<Text>,  // how it's malformed, if it is
  is_text_cut: Bool = false,
}

// Reads as much as it can of any input, as a mail viewer does. mail_file has the limits to give it.
pub fn decode(file: [u8], text_limit: Size = system.no_limit) -> Mail {
  claim any body_of(message, limit, _) returned body {
    identical(message, mime.parse(file, mime.Limits {}).0)
      and limit == text_limit
      and result.words == counted_words(subject_of(message), body.texts)
      and result.subject == subject_of(message)
      and result.texts == body.texts
  }

  (message, flaws) = mime.parse(file, mime.Limits {})
  var problems = flaws.map(flaw => "{flaw}")
  body = body_of(message, text_limit, edit problems)
  subject = subject_of(message)
  counted = counted_words(subject, body.texts)
  date = date_of(message.headers)
  if date is none { problems.push("it has no valid date") }
  sender = sender_of(message.headers)
  if sender.is_empty() { problems.push("it has no sender") }
  Mail {
    date,
    sender,
    subject,
    texts: body.texts,
    words: counted,
    problems,
    is_text_cut: body.is_cut,
  }
}

fn subject_of(message: mime.Part) -> Text { message.headers.get_text("subject") else "" }

fn counted_words(subject: Str, texts: [Text]) -> List<Text> {
  claim result == words.split(subject) + authors_lines(texts).flat_map(line => words.split(line))

  // No word is counted that's only in a quote.
  claim every word in result {
    words.split(subject).has(word) or any text in texts {
      any at, line in text.lines() {
        quotes.is_own(text.lines(), at)
          and not line.starts_with(">")
          and words.split(line).has(word)
      }
    }
  }

  var counted = words.split(subject)
  for line in authors_lines(texts) { counted.append(words.split(line)) }
  counted
}

fn authors_lines(texts: [Text]) -> List<Str> {
  claim result == texts.flat_map(text => quotes.own_lines(text.lines()))
  claim every line in result {
    not line.starts_with(">") and any text in texts {
      any at, each in text.lines() { each == line and quotes.is_own(text.lines(), at) }
    }
  }

  texts.flat_map(text => quotes.own_lines(text.lines()))
}

// The chosen parts' texts, with their lines as a reader sees them.
data Body { texts: List<Text>, is_cut: Bool }

fn body_of(message: mime.Part, text_limit: Size, edit problems: List<Text>) -> Body {
  pruned = without_blank_versions(message, false, edit problems)
  var texts = List<Text>(), room = text_limit
  for part in pruned.body_parts("text/plain") {
    text = plain_text(part, room, edit problems)
    texts.push(words.cut_to(text, room).lines().map(line => words.as_seen(line)).join("\n"))
    if text.size > room { return Body { texts, is_cut: true } }
    room -= text.size
  }

  Body { texts, is_cut: false }
}

// Some programs send a blank plain part beside the HTML, and it mustn't be the one that's chosen.
// The parser limits how deep this goes.
fn without_blank_versions(
  take part: mime.Part,
  is_in_alternative: Bool,
  edit problems: List<Text>,
) -> mime.Part {
  if not part.is_multipart { return part }
  has_choice = is_in_alternative or part.headers.content_type() == "multipart/alternative"
  for inner in take replace(edit part.parts, []) {
    if has_choice and is_blank_plain(inner, edit problems) { continue }
    part.parts.push(without_blank_versions(inner, has_choice, edit problems))
  }

  part
}

fn is_blank_plain(part: mime.Part, edit problems: List<Text>) -> Bool {
  part.headers.content_type() == "text/plain"
    and part.body_parts("text/plain").all(piece => words.looks_blank(text_of(piece, edit problems)))
}

fn text_of(part: mime.Part, edit problems: List<Text>) -> Text {
  text = part.text_strict() catch e {
    _ = problems.push_unique("{e}")
    return part.text_lossy()
  }

  // ISO-2022-JP is ASCII with escapes, so it passes for UTF-8. Only `text_lossy` looks at <meta>.
  if text.has('\u{1b}') and text.is_ascii() { part.text_lossy() } else { text }
}

// It may leave out what comes after the first character that doesn't fit in `room`.
fn plain_text(part: mime.Part, room: Size, edit problems: List<Text>) -> Text {
  var text = text_of(part, edit problems)
  for ending in ["\r\n", "\r"] { text = text.replace(ending, "\n") }
  if part.headers.content_type() == "text/html" {
    html_text.to_plain(text, room)
  } else if wraps_within_words(part.headers) {
    unwrapped(text)
  } else {
    text
  }
}

// Other flowed text is only wrapped between words. It's left as it is, since some programs that
// send it also end the lines of a heading with a space.
fn wraps_within_words(headers: mime.Headers) -> Bool {
  (headers.param_lossy("content-type", "format") else "").equals_no_case_ascii("flowed")
    and (headers.param_lossy("content-type", "delsp") else "").equals_no_case_ascii("yes")
}

// A line that ends in a space goes on in the next, if that has the same quote marks (RFC 3676).
fn unwrapped(text: Str) -> Text {
  var joined = "", open_depth: Size? = none
  for line in text.trim_suffix("\n").split('\n') {
    depth = line.skip(0, ">")
    if open_depth != depth { joined.add("\n{line[..depth]}") }
    content = line[depth..].trim_prefix(" ")
    joined.add(content.trim_suffix(" "))
    open_depth = if content.ends_with(" ") and line != "-- " { depth } else { none }
  }

  joined
}

fn date_of(headers: mime.Headers) -> Moment? { dates.parse(try headers.get_text("date")) }

fn sender_of(headers: mime.Headers) -> Text {
  field = headers.get("from") else return ""
  mailboxes = mime.parse_mailboxes_lossy(field)
  if mailboxes.is_empty() { return mime.decode_header_text(field) }
  mailboxes
    .map(box => if box.name.is_empty() { box.address } else { "{box.name} <{box.address}>" })
    .join(", ")
}
