// Turns an HTML part into plain text. Its quotes are marked with ">", as a plain part's would be,
// so that one rule decides what's quoted.
import html
import system
import html/appearance
import ./html_gaps { Gap, OpenElements }
import ./words

// Tracks whether the text is inside an element of some kind, such as a quote.
type Enclosure { name: Text = "", depth: Int = 0 }

fn Enclosure.is_open(self) -> Bool { @depth > 0 }

// Only elements with the outermost one's name are counted, since others often lack an end tag.
fn Enclosure.enter(edit self, name: Str, is_of_kind: Bool) {
  if is_of_kind and not @is_open() { @name = name }
  if name == @name and (is_of_kind or @is_open()) { @depth += 1 }
}

fn Enclosure.leave(edit self, name: Str) {
  if @is_open() and name == @name { @depth -= 1 }
}

fn is_quote(tag: html.Tag) -> Bool {
  tag.name == "blockquote"
    or (tag.name == "div" and (tag.get("class") else "").contains("yahoo_quoted"))
}

fn is_unseen(tag: html.Tag) -> Bool {
  tag.name is "script" | "style" | "title" | "template" | "iframe" | "noframes" | "noembed"
    and not (tag.foreign and tag.is_self_closing)
}

const max_char_bytes = 4

type Page {
  room: Size,  // how much of the text is wanted
  text: Text = "",
  quote: Enclosure = Enclosure {},
  unseen: Enclosure = Enclosure {},
  preformatted: Enclosure = Enclosure {},
  // By name, whether each open element is styled as one, from the first that is.
  are_blocks: Map<Text, List<Bool>> = Map(),
  elements: OpenElements = OpenElements(),
  gap: Gap = :nothing,  // what has come since the text's last character
}

fn Page.enter(edit self, take tag: html.Tag) {
  style = appearance.read_style(tag.get("style") else "", none)
  is_block = style.is_block or style.is_cell
  @quote.enter(tag.name, is_quote(tag))
  @unseen.enter(tag.name, is_unseen(tag))
  if not html.is_void(tag.name) {
    @preformatted.enter(tag.name, tag.name == "pre" or style.keeps_line_breaks == true)
    if is_block or @are_blocks.has(tag.name) {
      @are_blocks.get_or_insert(tag.name, []).push(is_block)
    }
  }

  if tag.name == "br" {
    @start_line()
  } else if is_block or appearance.separates_words(tag.name) {
    @end_block()
  }

  @gap = @gap.with_next(@elements.enter(tag))
}

fn Page.leave(edit self, name: Str) {
  @gap = @gap.with_next(@elements.leave(name))
  @quote.leave(name)
  @unseen.leave(name)
  @preformatted.leave(name)
  was_block = edit @are_blocks.get(name) is some(open) and open.pop() == true
  if was_block or appearance.separates_words(name) { @end_block() }
}

fn Page.start_line(edit self) {
  @text.add(if @quote.is_open() { "\n>" } else { "\n" })
}

// The edge of a block ends a line that has something on it, and doesn't add an empty one.
fn Page.end_block(edit self) {
  if @quote.is_open() and @text.ends_with("\n>") { return }
  if @text.ends_with("\n") { _ = @text.pop() }
  @start_line()
}

fn Page.add(edit self, text: Str) {
  if @unseen.is_open() { return }
  enough = @room + max_char_bytes
  if not @preformatted.is_open() {
    shown = if @text.ends_with("\n") { text.trim_start() } else { text }
    @add_to_line(shown.first_bytes(enough).replace("\n", " "))
    return
  }

  for index, line in text.first_bytes(enough).split('\n').list() {
    if index > 0 { @start_line() }
    @add_to_line(line)
  }
}

// A gap only becomes a space if the words on its two sides would otherwise be one.
fn Page.add_to_line(edit self, text: Str) {
  if @gap is :nothing { return @text.add(text) }
  rest = words.skip_attached(text)
  @text.add(text[..text.size - rest.size])
  next = rest.chars.first() else return
  gap = replace(edit @gap, :nothing)
  if words.last_joined_by(@text, next) is some(last) and gap.parts(last, next) { @text.push(' ') }
  @text.add(rest)
}

// It may leave out what comes after the first character that doesn't fit in `room`.
pub fn to_plain(source: Str, room: Size = system.no_limit) -> Text {
  var page = Page { room }
  for token in html.tokenizer(source) {
    if page.text.size > room { break }
    match take token {
      :start(tag) => page.enter(tag)
      :end(name) => page.leave(name)
      :text(text) => page.add(text)
      :comment(_) => {}
    }
  }

  page.text
}
