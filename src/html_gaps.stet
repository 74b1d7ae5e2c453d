// Finds the edges in HTML that keep two words apart without ending a line: a picture, a float, a
// child of a flex box or a grid, and a <sup>.
import html
import unicode
import html/css_syntax

// What stands between two words that would otherwise run together.
pub type Gap =
  | nothing
  | sup_start  // a space, but not between a digit and a letter, as in 21st
  | space

pub fn Gap.with_next(self, next: Gap) -> Gap {
  if self is :space or next is :nothing { self } else { next }
}

// Each of these is a letter or a digit.
pub fn Gap.parts(self, before: Char, after: Char) -> Bool {
  match self {
    :nothing => false
    :sup_start => not is_digit(before) or is_digit(after)
    :space => true
  }
}

fn is_digit(c: Char) -> Bool { unicode.category(c) is :decimal_number }

data Element { name: Text, gap_at_end: Gap, parts_children: Bool }

// Beyond this, the outermost are forgotten, so that millions of unclosed tags take little memory.
const max_open_elements = 100_000

pub type OpenElements {
  open: Deque<Element> = Deque(),  // the innermost last
  is_in_paragraph: Bool = false,
  // How many of the outermost `counted` have each name, so that a stray end tag needs no search.
  // Most end tags are the innermost's, so the rest are only counted for one that isn't.
  counts: Map<Text, Int> = Map(),
  counted: Size = 0,
}

pub fn OpenElements.new() -> OpenElements { OpenElements {} }

// Returns the gap at this start tag.
pub fn OpenElements.enter(edit self, take tag: html.Tag) -> Gap {
  // The paragraph's own gap isn't needed, since its line ends here.
  if @is_in_paragraph and ends_paragraph(tag.name) { _ = @leave("p") }
  layout = layout_of(tag.get("style") else "")
  stands_apart = tag.name == "img" or layout.floats or @open.last()?.parts_children == true
  is_raised = tag.name == "sup"
  if has_contents(tag) {
    if tag.name == "p" { @is_in_paragraph = true }
    if @open.size == max_open_elements { @forget_outermost() }
    @open.push_back(Element {
      name: take tag.name,
      gap_at_end: if stands_apart or is_raised { :space } else { :nothing },
      parts_children: layout.is_flex_box_or_grid,
    })
  }

  if stands_apart { :space } else if is_raised { :sup_start } else { :nothing }
}

// Returns the gap at this end tag, which also ends any elements that were left open inside its own.
pub fn OpenElements.leave(edit self, name: Str) -> Gap {
  var gap = Gap.nothing
  if not @has(name) { return gap }
  loop {
    element = @open.pop_back() else panic("one with this name is open")
    if @counted > @open.size { @uncount(element.name) }
    if element.name == "p" { @is_in_paragraph = false }
    gap = gap.with_next(element.gap_at_end)
    if element.name == name { return gap }
  }
}

fn OpenElements.has(edit self, name: Str) -> Bool {
  if @open.last() is some(innermost) and innermost.name == name { return true }
  for at in @counted..@open.size { @counts.increment(@open[at].name) }
  @counted = @open.size
  @counts.has(name)
}

fn OpenElements.forget_outermost(edit self) {
  outermost = @open.pop_front() else return
  if @counted > 0 { @uncount(outermost.name) }
}

fn OpenElements.uncount(edit self, name: Str) {
  @counted -= 1
  edit count = @counts.get(name) else panic("it was counted")
  count -= 1
  if count == 0 { _ = @counts.swap_remove(name) }
}

fn has_contents(tag: html.Tag) -> Bool {
  not html.is_void(tag.name)
    and not (tag.is_self_closing and (tag.foreign or tag.name is "svg" | "math"))
}

// Other end tags may be left out too, as of a list's items, but only where a sibling or the
// parent's end comes next. So no word is given the wrong parent if those stay open.
fn ends_paragraph(name: Str) -> Bool {
  name is "address" | "article" | "aside" | "blockquote" | "center" | "dd" | "details" | "div"
    | "dl" | "dt" | "fieldset" | "figcaption" | "figure" | "footer" | "form" | "h1" | "h2" | "h3"
    | "h4" | "h5" | "h6" | "header" | "hgroup" | "hr" | "li" | "main" | "menu" | "nav" | "ol" | "p"
    | "pre" | "section" | "table" | "ul"
}

// `appearance.read_style` doesn't tell a float from a margin, or a flex box from a table.
data Layout { floats: Bool = false, is_flex_box_or_grid: Bool = false }

fn layout_of(declarations: Str) -> Layout {
  if not may_set_layout(declarations) { return Layout {} }
  style = css_syntax.strip_comments(declarations.lower_ascii())
  Layout {
    floats: value_of(style, "float") is "left" | "right" | "inline-start" | "inline-end",
    // That includes inline-flex, "inline grid", and older spellings such as -ms-flexbox.
    is_flex_box_or_grid: value_of(style, "display").words().any(word => {
      word.split('-').last() is some("flex" | "flexbox" | "box" | "grid")
    }),
  }
}

// Every value that matters has one of these in its declaration.
const layout_clues = [packed("floa"), packed("flex"), packed("-box"), packed("grid")]

fn packed(letters: [u8]) -> u32 { letters.load_le32(0) }

// Most mail has a long style on every element, and hardly any of them is worth parsing again.
fn may_set_layout(declarations: [u8]) -> Bool {
  for at in 0..declarations.size - 3 {
    lowered = declarations.load_le32(at) | 0x20202020  // Four letters at once, in lower case.
    if layout_clues.has(lowered) { return true }
  }

  false
}

// The last declaration wins, unless only an earlier one is important.
fn value_of(style: Str, property: Str) -> Str {
  var found: Str = "", is_important = false
  for declaration in css_syntax.split_outside(style, ";") {
    (name, some(rest)) = declaration.cut(':') else continue
    (value, priority) = rest.cut('!')
    if name.trim() != property or (is_important and priority is none) { continue }
    found = value.trim()
    is_important = priority is not none
  }

  found
}
