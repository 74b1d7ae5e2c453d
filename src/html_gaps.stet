// Finds the edges in HTML that keep two words apart without ending a line: a picture, a float, a
// child of a flex box or a grid, and a <sup>.
import html
import unicode
import ./html_style { Style }

// What stands between two words that would otherwise run together.
pub type Gap =
  | nothing
  | sup_start  // a space, but not between a digit and a letter, as in 21st
  | space

pub fn Gap.with_next(self, next: Gap) -> Gap {
  if self is :space or next is :nothing { self } else { next }
}

// Each of these is a letter or a digit.
pub fn Gap.parts(self, before: Char, after: Char) -> Bool {
  match self {
    :nothing => false
    :sup_start => not is_digit(before) or is_digit(after)
    :space => true
  }
}

fn is_digit(c: Char) -> Bool { unicode.category(c) is :decimal_number }

data Element { name: Text, gap_at_end: Gap, parts_children: Bool }

// Beyond this, the outermost are forgotten, so that millions of unclosed tags take little memory.
const max_open_elements = 100_000

// An end tag also ends what was left open inside its element. html_text says why that isn't the
// rule of `Enclosures`.
pub type OpenElements {
  open: Deque<Element> = Deque(),  // the innermost last
  is_in_paragraph: Bool = false,
  // How many of the outermost `tallied` have each name, so that a stray end tag needs no search.
  // Most end tags are the innermost's, so the rest are only tallied for one that isn't.
  tally: Map<Text, Int> = Map(),
  tallied: Size = 0,
}

pub fn OpenElements.new() -> OpenElements { OpenElements {} }

// Returns the gap at this start tag.
pub fn OpenElements.enter(edit self, take tag: html.Tag, style: Style) -> Gap {
  // The paragraph's own gap isn't needed, since its line ends here.
  if @is_in_paragraph and ends_paragraph(tag.name) { _ = @leave("p") }
  stands_apart = tag.name == "img" or style.floats or @open.last()?.parts_children == true
  is_raised = tag.name == "sup"
  if has_contents(tag) {
    if tag.name == "p" { @is_in_paragraph = true }
    if @open.size == max_open_elements { @forget_outermost() }
    @open.push_back(Element {
      name: take tag.name,
      gap_at_end: if stands_apart or is_raised { :space } else { :nothing },
      parts_children: style.is_flex_box_or_grid,
    })
  }

  if stands_apart { :space } else if is_raised { :sup_start } else { :nothing }
}

// Returns the gap at this end tag.
pub fn OpenElements.leave(edit self, name: Str) -> Gap {
  var gap = Gap.nothing
  if not @has(name) { return gap }
  loop {
    element = @open.pop_back() else panic("one with this name is open")
    if @tallied > @open.size { @remove_from_tally(element.name) }
    if element.name == "p" { @is_in_paragraph = false }
    gap = gap.with_next(element.gap_at_end)
    if element.name == name { return gap }
  }
}

fn OpenElements.has(edit self, name: Str) -> Bool {
  if @open.last() is some(innermost) and innermost.name == name { return true }
  for at in @tallied..@open.size { @tally.increment(@open[at].name) }
  @tallied = @open.size
  @tally.has(name)
}

fn OpenElements.forget_outermost(edit self) {
  outermost = @open.pop_front() else return
  if @tallied > 0 { @remove_from_tally(outermost.name) }
}

fn OpenElements.remove_from_tally(edit self, name: Str) {
  @tallied -= 1
  edit count = @tally.get(name) else panic("it was tallied")
  count -= 1
  if count == 0 { _ = @tally.swap_remove(name) }
}

fn has_contents(tag: html.Tag) -> Bool {
  not html.is_void(tag.name)
    and not (tag.is_self_closing and (tag.foreign or tag.name is "svg" | "math"))
}

// Other end tags may be left out too, as of a list's items, but only where a sibling or the
// parent's end comes next. So no word is given the wrong parent if those stay open.
fn ends_paragraph(name: Str) -> Bool {
  name is "address" | "article" | "aside" | "blockquote" | "center" | "dd" | "details" | "div"
    | "dl" | "dt" | "fieldset" | "figcaption" | "figure" | "footer" | "form" | "h1" | "h2" | "h3"
    | "h4" | "h5" | "h6" | "header" | "hgroup" | "hr" | "li" | "main" | "menu" | "nav" | "ol" | "p"
    | "pre" | "section" | "table" | "ul"
}
