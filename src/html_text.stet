// Turns an HTML part into plain text. Its quotes are marked with ">", as a plain part's would be,
// so that one rule decides what's quoted.
//
// Open elements are followed in two ways, which differ on purpose where markup is badly nested:
// - `Enclosures` decides the lines, and which are quoted or left out. An element there lasts until
//   its own end tag, so that a misplaced </div> can't make the rest of a quote count as the
//   author's. Extend it for an element whose effect reaches all that's inside it.
// - `OpenElements` decides the gaps between words on a line. Those depend on an element's parent,
//   so it nests them as a browser does, and an end tag also ends what was left open inside it.
//   Extend it for an edge that parts words.
import html
import system
import html/appearance
import ./html_enclosures { Enclosures }
import ./html_gaps { Gap, OpenElements }
import ./html_style { Style }
import ./words

const max_char_bytes = 4

type Page {
  room: Size,  // how much of the text is wanted
  text: Text = "",
  enclosures: Enclosures = Enclosures(),
  elements: OpenElements = OpenElements(),
  gap: Gap = :nothing,  // what has come since the text's last character
}

fn Page.enter(edit self, take tag: html.Tag) {
  style = Style.of(tag)
  @enclosures.enter(tag, style)
  if tag.name == "br" {
    @start_line()
  } else if style.is_block or appearance.separates_words(tag.name) {
    @end_block()
  }

  @gap = @gap.with_next(@elements.enter(tag, style))
}

fn Page.leave(edit self, name: Str) {
  @gap = @gap.with_next(@elements.leave(name))
  was_block = @enclosures.leave(name)
  if was_block or appearance.separates_words(name) { @end_block() }
}

fn Page.start_line(edit self) {
  @text.add(if @enclosures.is_in_quote { "\n>" } else { "\n" })
}

// The edge of a block ends a line that has something on it, and doesn't add an empty one.
fn Page.end_block(edit self) {
  if @enclosures.is_in_quote and @text.ends_with("\n>") { return }
  if @text.ends_with("\n") { _ = @text.pop() }
  @start_line()
}

fn Page.add(edit self, text: Str) {
  if @enclosures.is_in_unseen { return }
  enough = @room + max_char_bytes
  if not @enclosures.is_in_preformatted {
    shown = if @text.ends_with("\n") { text.trim_start() } else { text }
    @add_to_line(shown.first_bytes(enough).replace("\n", " "))
    return
  }

  for index, line in text.first_bytes(enough).split('\n').list() {
    if index > 0 { @start_line() }
    @add_to_line(line)
  }
}

// A gap only becomes a space if the words on its two sides would otherwise be one.
fn Page.add_to_line(edit self, text: Str) {
  if @gap is :nothing { return @text.add(text) }
  rest = words.skip_attached(text)
  @text.add(text[..text.size - rest.size])
  next = rest.chars.first() else return
  gap = replace(edit @gap, :nothing)
  if words.last_joined_by(@text, next) is some(last) and gap.parts(last, next) { @text.push(' ') }
  @text.add(rest)
}

// It may leave out what comes after the first character that doesn't fit in `room`.
pub fn to_plain(source: Str, room: Size = system.no_limit) -> Text {
  var page = Page { room }
  for token in html.tokenizer(source) {
    if page.text.size > room { break }
    match take token {
      :start(tag) => page.enter(tag)
      :end(name) => page.leave(name)
      :text(text) => page.add(text)
      :comment(_) => {}
    }
  }

  page.text
}
