// Follows the HTML elements that decide what's in a line: quotes, elements that aren't shown,
// preformatted text, and blocks that a style makes.
import html
import ./html_style { Style }

// What an element does until it ends. A quote inside another doesn't begin one, and so on, since
// the outer one has to end it even if the inner one lacks its end tag.
data Effects {
  begins_quote: Bool = false,
  begins_unseen: Bool = false,
  begins_preformatted: Bool = false,
  is_block: Bool = false,
}

// An end tag ends the latest open element with its name, and no other. html_text says why that
// isn't the rule of `OpenElements`.
pub type Enclosures {
  pub readonly is_in_quote: Bool = false,
  pub readonly is_in_unseen: Bool = false,
  pub readonly is_in_preformatted: Bool = false,
  // The open elements with each name, from the first that has an effect, with the innermost last.
  by_name: Map<Text, List<Effects>> = Map(),
}

pub fn Enclosures.new() -> Enclosures { Enclosures {} }

pub fn Enclosures.enter(edit self, tag: html.Tag, style: Style) {
  effects = Effects {
    begins_quote: not @is_in_quote and is_quote(tag),
    begins_unseen: not @is_in_unseen and is_unseen(tag),
    begins_preformatted: not @is_in_preformatted and (tag.name == "pre" or style.keeps_line_breaks),
    is_block: style.is_block,
  }

  if (effects == Effects {} and not @by_name.has(tag.name)) or html.is_void(tag.name) { return }
  @by_name.get_or_insert(tag.name, []).push(effects)
  if effects.begins_quote { @is_in_quote = true }
  if effects.begins_unseen { @is_in_unseen = true }
  if effects.begins_preformatted { @is_in_preformatted = true }
}

// Returns whether this end tag ends a block that a style made.
pub fn Enclosures.leave(edit self, name: Str) -> Bool {
  edit open = @by_name.get(name) else return false
  effects = open.pop() else return false
  if effects.begins_quote { @is_in_quote = false }
  if effects.begins_unseen { @is_in_unseen = false }
  if effects.begins_preformatted { @is_in_preformatted = false }
  effects.is_block
}

fn is_quote(tag: html.Tag) -> Bool {
  tag.name == "blockquote"
    or (tag.name == "div" and (tag.get("class") else "").contains("yahoo_quoted"))
}

fn is_unseen(tag: html.Tag) -> Bool {
  tag.name is "script" | "style" | "title" | "template" | "iframe" | "noframes" | "noembed"
    and not (tag.foreign and tag.is_self_closing)
}
