// Reads what an HTML element's own `style` does to its text.
import html
import html/appearance
import html/css_syntax

pub data Style {
  is_block: Bool = false,  // or a table's cell, which is given a line too
  keeps_line_breaks: Bool = false,
  floats: Bool = false,
  is_flex_box_or_grid: Bool = false,
}

pub fn Style.of(tag: html.Tag) -> Style {
  declarations = tag.get("style") else return Style {}
  read = appearance.read_style(declarations, none)
  var style = Style {
    is_block: read.is_block or read.is_cell,
    keeps_line_breaks: read.keeps_line_breaks == true,
  }

  // The library doesn't tell a float from a margin, or a flex box from a table. So the few styles
  // that may have one are parsed again here.
  if may_set_layout(declarations) {
    plain = css_syntax.strip_comments(declarations.lower_ascii())
    style.floats = value_of(plain, "float") is "left" | "right" | "inline-start" | "inline-end"
    style.is_flex_box_or_grid =
      value_of(plain, "display").words().any(word => is_flex_or_grid(word))
  }

  style
}

// That includes inline-flex, and older spellings such as -ms-flexbox.
fn is_flex_or_grid(display: Str) -> Bool {
  display.split('-').last() is some("flex" | "flexbox" | "box" | "grid")
}

// Every value that matters has one of these in its declaration.
const layout_clues = [packed("floa"), packed("flex"), packed("-box"), packed("grid")]

fn packed(letters: [u8]) -> u32 { letters.load_le32(0) }

// Most mail has a long style on every element, and hardly any of them is worth parsing again.
fn may_set_layout(declarations: [u8]) -> Bool {
  for at in 0..declarations.size - 3 {
    lowered = declarations.load_le32(at) | 0x20202020  // Four letters at once, in lower case.
    if layout_clues.has(lowered) { return true }
  }

  false
}

// The last declaration wins, unless only an earlier one is important.
fn value_of(style: Str, property: Str) -> Str {
  var found: Str = "", is_important = false
  for declaration in css_syntax.split_outside(style, ";") {
    (name, some(rest)) = declaration.cut(':') else continue
    (value, priority) = rest.cut('!')
    if name.trim() != property or (is_important and priority is none) { continue }
    found = value.trim()
    is_important = priority is not none
  }

  found
}
