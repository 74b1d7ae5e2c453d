import ./quotes
import ./samples
import ./words

fn counted(source: Str) -> Text {
  quotes.own_lines(to_plain(source).lines()).flat_map(line => words.split(line)).join(" ")
}

test "only the text that a reader sees is kept" {
  expect counted("<title>T</title><style>p \{ top: 0 }</style><!-- note --><p class=x>caf&eacute;")
    == "cafe"
  expect counted("<script>let a = '<p>'</script><a href='/b'>link</a>") == "link"
  expect counted("<svg><title/></svg>after") == "after"
}

test "blocks separate words, and formatting doesn't" {
  expect counted("<p>fr<b>eight</b></p>one<br>two<td>three</td><td>four\r\nfive")
    == "freight one two three four five"
}

test "a quote is left out, with its attribution" {
  reply = """
    <div>Yes.</div><div class="gmail_quote"><div>On Monday,
    Ann &lt;<a href="mailto:a@b">a@b</a>&gt; wrote:<br></div>
    <blockquote>Ship<p>it?<blockquote>Ready</blockquote>Soon<pre>a
    b</pre></blockquote></div>Thanks
    """
  expect counted(reply) == "yes thanks"
  expect counted(`Yes<div class="yahoo_quoted"><div>Ship</div>it?</div>Thanks`) == "yes thanks"
  expect counted("Yes<div><b>From:</b> Ann<br>\n<b>Sent:</b> Monday</div>Ship it?") == "yes"
  expect counted("Yes<div>From: Ann</div>\n  <div>Sent: Monday</div>Ship it?") == "yes"
}

test "lines that are marked by hand are quoted too" {
  expect counted("Yes<br>&gt; Ship\nit?<pre>mine\n&gt; theirs\nmine</pre>") == "yes mine mine"
}

test "a quote that's never closed lasts to the end, and a stray end tag is ignored" {
  expect counted("</blockquote>Yes<blockquote>Ship<div>it?</div>") == "yes"
}

table Piece        | source: Str {
  paragraph        | "<p>"
  line_break       | "<br>"
  division         | "<div>"
  division_end     | "</div>"
  preformatted     | "<pre>"
  preformatted_end | "</pre>"
  inner_quote      | "<blockquote>theirs</blockquote>"
  line_feed        | "\n"
  carriage_return  | "&#13;"
  word             | "theirs"
}

test "nothing inside a blockquote is counted" (pieces: List<Piece>) {
  inside = pieces.map(piece => piece.source).join("")
  expect counted("before<blockquote>{inside}</blockquote>after") == "before after"
}

test "lines that a style makes are lines too" {
  reply = "mine\nOn Monday, Ann wrote:\n&gt; theirs\nagain"
  expect counted(`<div style="white-space: pre-wrap">` + reply + "</div>") == "mine again"
  expect counted(`<a style="display: block">freight</a>budget`) == "freight budget"
}

table Layout | tag: Str | style: Str {
  inline     | "b"      | "color: red"
  block      | "div"    | "display: block"
  cell       | "td"     | "display: table-cell"
  kept       | "pre"    | "display: block; white-space: pre-wrap"
}

type Content = word | mark | line_feed | line_break | element(Layout, List<Content>)

// Lays the contents out by elements' own names, or by styles on elements that all have one name.
fn source_of(contents: [Content], by_style: Bool) -> Text {
  var source = ""
  for content in contents {
    source.add(match content {
      :word => "word"
      :mark => "&gt;"
      :line_feed => "\n"
      :line_break => if by_style { "<br style='white-space: pre'>" } else { "<br>" }
      :element(layout, inner) if by_style =>
        "<span style='{layout.style}'>{source_of(inner, by_style)}</span>"
      :element(layout, inner) => "<{layout.tag}>{source_of(inner, by_style)}</{layout.tag}>"
    })
  }

  source
}

test "a style makes the same lines as the element that it stands for" (contents: List<Content>) {
  expect to_plain(source_of(contents, true)) == to_plain(source_of(contents, false))
}

test "what's inside a frame isn't counted" {
  source = `<p>freight</p><iframe><a href="x">frames</a></iframe>`
    + "<noframes><blockquote>overdue</blockquote></noframes><p>budget</p>"
  expect counted(source) == "freight budget"
}

// Every element whose contents HTML doesn't read as markup, apart from those that show them as
// they're written: textarea, xmp and plaintext.
const unshown_elements: List<Text> = ["script", "style", "title", "iframe", "noframes", "noembed"]

test "nothing inside an element that isn't shown is counted, or changes what follows" (
  pieces: List<Piece>,
) {
  inside = pieces.map(piece => piece.source).join("") + "<blockquote class=open>"
  for name in unshown_elements {
    expect (name, counted("before <{name.upper_ascii()} id=a>{inside}</{name}> after"))
      == (name, "before after")
  }
}

test "a footnote's mark is a word of its own, but the end of 21st isn't" {
  expect counted(samples.footnoted_html)
    == "your cashback 1 comes on the 21st 1 terms apply to co2 invoices"
}

test "a picture, a flex box, a grid and a float all keep words apart" {
  children = "<span>Invoice</span><span>over<b>due</b></span>"
  source = each<Text>(
    `<div>Invoice<img alt="x" src="cid:a" width=20>overdue</div>`,
    "<div style='display:{each("flex", "grid", "inline-flex")};justify-content:space-between'>{children}</div>",
    `<div><span style="float:left">Invoice</span><span style="float:right">overdue</span></div>`,
  )
  expect counted(source) == "invoice overdue"
}
