import ./quotes
import ./samples
import ./words

fn counted(source: Str) -> Text {
  quotes.own_lines(to_plain(source).lines()).flat_map(line => words.split(line)).join(" ")
}

test "only the text that a reader sees is kept" {
  expect counted("<title>T</title><style>p \{ top: 0 }</style><!-- note --><p class=x>caf&eacute;")
    == "cafe"
  expect counted("<script>let a = '<p>'</script><a href='/b'>link</a>") == "link"
  expect counted("<svg><title/></svg>after") == "after"
}

test "blocks separate words, and formatting doesn't" {
  expect counted("<p>fr<b>eight</b></p>one<br>two<td>three</td><td>four\r\nfive")
    == "freight one two three four five"
}

test "a quote is left out, with its attribution" {
  reply = """
    <div>Yes.</div><div class="gmail_quote"><div>On Monday,
    Ann &lt;<a href="mailto:a@b">a@b</a>&gt; wrote:<br></div>
    <blockquote>Ship<p>it?<blockquote>Ready</blockquote>Soon<pre>a
    b</pre></blockquote></div>Thanks
    """
  expect counted(reply) == "yes thanks"
  expect counted(`Yes<div class="yahoo_quoted"><div>Ship</div>it?</div>Thanks`) == "yes thanks"
  expect counted("Yes<div><b>From:</b> Ann<br>\n<b>Sent:</b> Monday</div>Ship it?") == "yes"
  expect counted("Yes<div>From: Ann</div>\n  <div>Sent: Monday</div>Ship it?") == "yes"
}

test "lines that are marked by hand are quoted too" {
  expect counted("Yes<br>&gt; Ship\nit?<pre>mine\n&gt; theirs\nmine</pre>") == "yes mine mine"
}

test "a quote that's never closed lasts to the end, and a stray end tag is ignored" {
  expect counted("</blockquote>Yes<blockquote>Ship<div>it?</div>") == "yes"
}

test "a quote ends at its own end tag, and at no other" {
  expect counted("Yes<div><blockquote>Ship</div>it?</blockquote>Thanks") == "yes thanks"
  expect counted("Yes<blockquote><div class=yahoo_quoted>Ship</div>it?</blockquote>Thanks")
    == "yes thanks"
  expect counted("Yes<blockquote><div class=yahoo_quoted>Ship it?</blockquote>Thanks")
    == "yes thanks"
}

table Piece        | source: Str {
  paragraph        | "<p>"
  line_break       | "<br>"
  division         | "<div>"
  division_end     | "</div>"
  preformatted     | "<pre>"
  preformatted_end | "</pre>"
  inner_quote      | "<blockquote>theirs</blockquote>"
  line_feed        | "\n"
  carriage_return  | "&#13;"
  word             | "theirs"
}

test "nothing inside a blockquote is counted" (pieces: List<Piece>) {
  inside = pieces.map(piece => piece.source).join("")
  expect counted("before<blockquote>{inside}</blockquote>after") == "before after"
}

test "lines that a style makes are lines too" {
  reply = "mine\nOn Monday, Ann wrote:\n&gt; theirs\nagain"
  expect counted(`<div style="white-space: pre-wrap">` + reply + "</div>") == "mine again"
  expect counted(`<a style="display: block">freight</a>budget`) == "freight budget"
}

table Layout | tag: Str | style: Str {
  inline     | "b"      | "color: red"
  block      | "div"    | "display: block"
  cell       | "td"     | "display: table-cell"
  kept       | "pre"    | "display: block; white-space: pre-wrap"
}

type Content = word | mark | line_feed | line_break | element(Layout, List<Content>)

// Lays the contents out by elements' own names, or by styles on elements that all have one name.
fn source_of(contents: [Content], by_style: Bool) -> Text {
  var source = ""
  for content in contents {
    source.add(match content {
      :word => "word"
      :mark => "&gt;"
      :line_feed => "\n"
      :line_break => if by_style { "<br style='white-space: pre'>" } else { "<br>" }
      :element(layout, inner) if by_style =>
        "<span style='{layout.style}'>{source_of(inner, by_style)}</span>"
      :element(layout, inner) => "<{layout.tag}>{source_of(inner, by_style)}</{layout.tag}>"
    })
  }

  source
}

test "a style makes the same lines as the element that it stands for" (contents: List<Content>) {
  expect to_plain(source_of(contents, true)) == to_plain(source_of(contents, false))
}

test "what's inside a frame isn't counted" {
  source = `<p>freight</p><iframe><a href="x">frames</a></iframe>`
    + "<noframes><blockquote>overdue</blockquote></noframes><p>budget</p>"
  expect counted(source) == "freight budget"
}

// Every element whose contents HTML doesn't read as markup, apart from those that show them as
// they're written: textarea, xmp and plaintext.
const unshown_elements: List<Text> = ["script", "style", "title", "iframe", "noframes", "noembed"]

test "nothing inside an element that isn't shown is counted, or changes what follows" (
  pieces: List<Piece>,
) {
  inside = pieces.map(piece => piece.source).join("") + "<blockquote class=open>"
  for name in unshown_elements {
    expect (name, counted("before <{name.upper_ascii()} id=a>{inside}</{name}> after"))
      == (name, "before after")
  }
}

test "a footnote's mark is a word of its own, but the end of 21st isn't" {
  expect counted(samples.footnoted_html)
    == "your cashback 1 comes on the 21st 1 terms apply to co2 invoices"
}

test "a picture, a flex box, a grid and a float all keep words apart" {
  children = "<span>Invoice</span><span>over<b>due</b></span>"
  source = each<Text>(
    `<div>Invoice<img alt="x" src="cid:a" width=20>overdue</div>`,
    "<div style='display:{each("flex", "grid", "inline-flex")};justify-content:space-between'>{children}</div>",
    `<div><span style="float:left">Invoice</span><span style="float:right">overdue</span></div>`,
  )
  expect counted(source) == "invoice overdue"
}

table Character | text: Str {
  letter        | "a"
  wide_letter   | "я"
  digit         | "1"
  stop          | "."
  space         | " "
  soft_hyphen   | "\u{ad}"
  accent        | "\u{301}"
  ideograph     | "東"
}

// The model is told what each element does: "|" is an edge that stands as a space, and "^" is one
// that does unless it's between a digit and a letter.
table Inline   | tag: Str | style: Str              | start: Str | end: Str | child_edge: Str {
  plain        | "span"   | ""                      | ""         | ""       | ""
  lowered      | "sub"    | ""                      | ""         | ""       | ""
  boxed        | "span"   | "display: inline-block" | ""         | ""       | ""
  padded       | "b"      | "padding: 4px"          | ""         | ""       | ""
  raised       | "sup"    | ""                      | "^"        | "|"      | ""
  floated      | "span"   | "float: left"           | "|"        | "|"      | ""
  floated_mark | "sup"    | "float: right"          | "|"        | "|"      | ""
  flex_box     | "span"   | "display: inline-flex"  | ""         | ""       | "|"
  grid         | "b"      | "display: inline-grid"  | ""         | ""       | "|"
}

type Node =
  | text(Character)
  | picture
  | word_break
  | comment
  | stray_end
  | element(Inline, List<Node>)

fn Node.source(self) -> Text {
  match self {
    :text(character) => character.text
    :picture => "<img src=a>"
    :word_break => "<wbr>"
    :comment => "<!-- -->"
    :stray_end => "</i>"
    :element(kind, inner) =>
      "<{kind.tag} style='{kind.style}'>{inner.map(node => node.source()).join("")}</{kind.tag}>"
  }
}

fn Node.marked(self, edge: Str) -> Text {
  match self {
    :text(character) => character.text
    :picture => "|"
    :word_break => edge
    :comment | :stray_end => ""
    :element(kind, inner) => {
      inside = inner.map(node => node.marked(kind.child_edge)).join("")
      "{edge}{kind.start}{inside}{kind.end}{edge}"
    }
  }
}

fn without(text: Str, pieces: [Str]) -> Text {
  var rest = copy text
  for piece in pieces { rest = rest.replace(piece, "") }
  rest
}

fn check_against_model(nodes: [Node]) {
  marked = nodes.map(node => node.marked("")).join("")
  var spaced = without(marked, ["\u{ad}", "\u{301}"])
  while spaced.contains("^^") { spaced = spaced.replace("^^", "^") }
  spaced = spaced.replace("1^a", "1a").replace("1^я", "1я").replace("^", " ").replace("|", " ")
  text = to_plain(nodes.map(node => node.source()).join(""))
  expect (marked, words.split(text)) == (marked, words.split(spaced))

  // Nothing is added but one space for each word that would otherwise be lost.
  joined = without(marked, ["^", "|"])
  expect without(text, [" "]) == without(joined, [" "])
  expect text.size - joined.size == words.split(text).size - words.split(joined).size
}

test "words are kept apart at just the edges that the model says" (nodes: List<Node>) {
  check_against_model(nodes)
}

// Drawn nodes seldom have a word on both sides of an edge.
test "every element, in every other, keeps apart the characters that the model says" {
  (outer, inner) = (each(Inline.all), each(Inline.all))
  for before in Character.all {
    for after in Character.all {
      pair: List<Node> = [:text(before), :element(inner, [:text(after), :text(:letter)])]
      check_against_model([:text(:digit), :element(outer, pair + pair), :text(:letter)])
    }
  }
}

test "a style is read as a browser reads it" {
  for style in [
    "FLOAT : Right !important",
    "color: red; float: inline-end;",
    "/* a */float:left",
    "float: none; float: left",
    "float: left ! important; float: none",
  ] {
    expect (style, counted("a<span style='{style}'>b</span>c")) == (style, "a b c")
  }

  for style in [
    "float: none",
    "float: left; float: none",
    "mso-float: left",
    "/* float: left */",
    "margin-left: 2px",
    "position: absolute",
    `font-family: "a;float:left;"`,
  ] {
    expect (style, counted("a<span style='{style}'>b</span>c")) == (style, "abc")
  }

  for value in ["Flex", "inline flex", "block grid", "-webkit-flex", "-ms-flexbox", "-webkit-box"] {
    expect (value, counted("<p style='display: {value}'>a<b>b</b>c")) == (value, "a b c")
  }

  for value in ["table", "table-row", "flex; display: block", "block; flex: 1; grid-area: grid"] {
    expect (value, counted("<p style='display: {value}'>a<b>b</b>c")) == (value, "abc")
  }
}

test "an element that has no end tag ends where a browser ends it" {
  flex = "style='display: flex'"
  expect counted("<b>a<sup>1</b>b</sup>c") == "a 1 bc"
  expect counted("<a><span style='float: left'>a</a>b<i>c</i>") == "a bc"
  expect counted("<table><td><div {flex}>a<b>b</table>c<b>d</b>") == "a b cd"
  expect counted("<p {flex}>a<b>b</b><p>c</p>d<b>e</b>") == "a b c de"
  expect counted("<div {flex}><p>a<p>b</p><b>c</b><b>d</b></div>") == "a b c d"
  expect counted("<ul><li {flex}>a<b>b</b><li>c<b>d</b></ul>e<b>f</b>") == "a b cd ef"
  expect counted("<div {flex}><svg/><input>a<b>b</b></div>") == "a b"
}

test "words are kept apart in preformatted text, and after any number of unclosed tags" {
  before =
    each<Text>("<pre>", "<i></b>" + "<font>".repeat(100_001) + "</font>".repeat(each(0, 100_001)))
  expect counted("{before}a<sup>1\nb</sup>c<span style='display: inline-flex'><b>d</b>e")
    == "a 1 b c d e"
}
