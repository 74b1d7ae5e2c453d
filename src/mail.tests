import codec
import time
import ./samples

const sent = "From: Ann Lee <ann@example.com>\nDate: Mon, 4 Jan 2027 10:00:00 +0100\n"

fn counted(file: Str) -> Text { decode(file).words.join(" ") }

fn multipart(kind: Str, parts: [Str]) -> Text {
  bodies = parts.map(part => "--edge\nContent-Type: {part}\n").join("")
  "{sent}Content-Type: multipart/{kind}; boundary=edge\n\n{bodies}--edge--\n"
}

test "the subject's words come first, and then the author's own" {
  file = "{sent}Subject: Re: budget\n\nAgreed.\n\nOn Sunday, Bob wrote:\n> Cut it?\n\nAnn\n"
  expect decode(file.replace("\n", each("\n", "\r\n"))) == Mail {
    date: time.parse("2027-01-04T09:00:00Z"),
    sender: "Ann Lee <ann@example.com>",
    subject: "Re: budget",
    texts: ["Agreed.\n\nOn Sunday, Bob wrote:\n> Cut it?\n\nAnn"],
    words: ["re", "budget", "agreed", "ann"],
    problems: [],
  }
}

test "encodings and charsets are decoded before words and quotes are looked for" {
  expect counted("Subject: =?iso-8859-1?Q?caf=E9_?= =?utf-8?B?bWVudQ==?=\n\n") == "cafe menu"
  expect counted("Content-Transfer-Encoding: base64\n\nbWluZQ0+IHRoZWlycwo=\n") == "mine"
  latin =
    "Content-Type: text/plain; charset=iso-8859-1\nContent-Transfer-Encoding: quoted-printable"
  expect counted("{latin}\n\nna=EFve fre=\night\n=3E theirs, and=\n theirs\n") == "naive freight"
}

test "the plain part is used, or else the HTML part's text" {
  rich = "text/html\n\n<p>rich</p><blockquote>theirs</blockquote>"
  expect counted(multipart("alternative", ["text/plain\n\nplain", rich])) == "plain"
  expect counted(multipart("alternative", ["text/plain\n\n> theirs", rich])) == ""
  expect counted(multipart("alternative", ["text/plain\n\n ", rich])) == "rich"
  expect counted(multipart("alternative", [rich])) == "rich"
  expect counted(multipart("mixed", [rich, "text/plain\n\nfooter"])) == "rich footer"
  expect counted("Content-Type: {rich}") == "rich"
}

test "attachments and attached messages aren't counted" {
  attached = each(
    "text/plain\nContent-Disposition: attachment; filename=a.txt\n\nfile",
    "application/pdf\n\nfile",
    "message/rfc822\n\nSubject: theirs\n\ntheirs",
  )
  expect counted(multipart("mixed", ["text/plain\n\nmine", attached])) == "mine"
}

test "a uuencoded file isn't counted, and the words on its two sides are neighbors" {
  expect counted(samples.OddMessage.uuencoded.file()) == "yes ship the freight"
}

test "a malformed message is read as far as it can be, and its problems are listed" {
  cut = decode(multipart("mixed", ["text/plain\n\nhalf a"]).trim_suffix("--edge--\n"))
  expect cut.words == ["half", "a"] and cut.problems.size == 1

  bare = decode("Date: soon\n\nhello")
  expect bare.words == ["hello"] and bare.date is none
  expect bare.problems == ["it has no valid date", "it has no sender"]
}

test "a sender needs no name" {
  expect decode("From: ann@example.com\n\n").sender == "ann@example.com"
}

test "a damaged message can still be decoded" (position: u16, junk: List<u8>) {
  file = multipart("alternative", ["text/plain\n\n ", "text/html\n\n<p>caf&eacute;</p>"])
  at = Int(position) % file.size
  _ = decode(concat([file.bytes[..at], junk, file.bytes[at..]]))
}

fn counted_reply(body: Str) -> Text { counted("From: bob@example.org\nSubject: Plans\n\n{body}\n") }

test "Outlook for Mac's quote isn't counted" {
  expect counted_reply(samples.outlook_reply) == "plans approved"

  rich = """
    <p>Approved.</p>
    <p><b>From: </b>Ann Lee &lt;ann@example.org&gt;<br>
    <b>Date: </b>Monday, June 3, 2024 at 10:02<br>
    <b>To: </b>Bob &lt;bob@example.org&gt;<br>
    <b>Subject: </b>Plans</p>
    <p>The quarterly freight budget is ready.</p>
    """
  expect counted("Subject: Plans\nContent-Type: text/html\n\n{rich}") == "plans approved"
}

test "Outlook's quote isn't counted when its From: line is wrapped" {
  reply = """
    Approved.

    From: list-bounces@example.org On Behalf
    Of Ann Lee
    Sent: Monday
    To: Bob
    Cc: Cy
    Subject: Plans

    The freight budget is ready.
    """
  expect counted_reply(reply) == "plans approved"
}

test "a forward whose heading is in another order is counted" {
  forward = """
    See below.

    ---------- Forwarded message ---------
    From: Ann Lee <ann@example.org>
    Date: Mon, Jun 3, 2024
    Subject: Plans
    To: Bob

    The freight budget is ready.
    """
  expect counted_reply(forward) == words.split("Plans {forward}").join(" ")
}

test "Yahoo's unmarked quote isn't counted" {
  reply = """
    Approved.
        On Monday, June 3, 2024 at 10:02:00 AM EDT, Ann Lee <ann@example.org> wrote:

     The freight budget is ready.
    """
  expect counted_reply(reply) == "plans approved"
}

test "unmarked text below an attribution is counted if no word of its part is counted above" {
  reply = "On Monday, Ann Lee <ann@example.org> wrote:\n\nI agree."
  expect counted_reply(reply) == "plans i agree"
  expect counted(multipart("mixed", ["text/plain\n\nHello", "text/plain\n\n{reply}"]))
    == "hello i agree"
}

test "an answer below Proton's quote is counted" {
  expect counted_reply(samples.proton_reply) == "plans the invoice is overdue"
}

test "mutt's attribution isn't counted when something comes between it and the quote" {
  reply = """
    Hello,

    On Mon, Jun 03, 2024 at 10:02:00AM +0100, {each("Ann Lee", "Ann Lee <ann@example.org>")} wrote:
    [...]
    > Is it paid?

    Not yet.
    """
  expect counted_reply(reply) == "plans hello not yet"
}

fn counted_html(body: Str) -> Text { counted("Content-Type: text/html\n\n{body}") }

test "a quote is known though it has characters that a reader can't see" {
  outlook_for_mac = "\u{feff}On 6/3/24, 10:02 AM, Ann <ann@example.org> wrote:\n\n    theirs"
  right_to_left = "\u{202a}On Monday, \u{202a}Ann\u{202c}\u{200f} wrote:\u{202c}\n\n> theirs"
  quote = each<Text>(outlook_for_mac, right_to_left, "\u{200f}> theirs")
  expect counted_reply("mine\n\n{quote}") == "plans mine"
}

test "a quote's heading is known however its spaces are written" {
  quote = each(
    "&nbsp;From: Ann<br>&nbsp;Sent: Monday<br>theirs",
    "-----Original\n   Message-----&nbsp;<br>theirs",
    "On&nbsp;Monday, Ann wrote:<blockquote>theirs</blockquote>",
  )
  expect counted_html("mine<br>{quote}") == "mine"
}

test "a list's footer doesn't hide the HTML beside a blank plain part" {
  body = "multipart/alternative; boundary=in\n\n"
    + "--in\nContent-Type: text/plain\n\n \n--in\nContent-Type: text/html\n\nrich\n--in--"
  expect counted(multipart("mixed", [body, "text/plain\n\nfooter"])) == "rich footer"
}

type Shape = plain | blank | invisible | html | image | alternative(Shapes) | mixed(Shapes)
type Shapes = List<Shape> where 1 <= it.size <= 3

// Returns a part from its Content-Type's value on. Its one word is its kind and its place.
fn Shape.source(self, place: Str) -> Text {
  match self {
    :plain => "text/plain\n\nplain{place}"
    :blank => "text/plain\n\n "
    :invisible => "text/plain; charset=utf-8\n\n\u{200e}"
    :html => "text/html\n\n<p>html{place}"
    :image => "image/png\n\nimage{place}"
    :alternative(parts) => nested("alternative", parts, place)
    :mixed(parts) => nested("mixed", parts, place)
  }
}

fn nested(kind: Str, parts: [Shape], place: Str) -> Text {
  var source = "multipart/{kind}; boundary=b{place}x\n\n"
  for at, part in parts {
    source.add("--b{place}x\nContent-Type: {part.source("{place}{at}")}\n")
  }

  "{source}--b{place}x--"
}

fn Shape.words(self, place: Str) -> List<Text> {
  match self {
    :plain => ["plain{place}"]
    :html => ["html{place}"]
    :blank | :invisible | :image => []
    :mixed(parts) => words_of_each(parts, place).flat_map(each => copy each)
    :alternative(parts) => {
      versions = words_of_each(parts, place)
      copy (versions.last_where(each => each.any(word => word.starts_with("plain")))
        else versions.last_where(each => not each.is_empty())
        else return [])
    }
  }
}

fn words_of_each(parts: [Shape], place: Str) -> List<List<Text>> {
  List.filled_by(parts.size, at => parts[at].words("{place}{at}"))
}

test "each alternative gives its plain text, or else its HTML, whatever is beside it" (
  shape: Shape,
) {
  expect decode("Content-Type: {shape.source("")}\n").words == shape.words("")
}

test "a word that was wrapped in flowed text is put together again" {
  flowed = "Content-Type: text/plain; format=flowed"
  expect counted("{flowed}; DelSp=Yes\n\nthe  \nfre \night\nbudget") == "the freight budget"
  expect counted("{flowed}; delsp=yes\n\nmine \n> the \n> irs\n-- \nAnn") == "mine ann"
  expect counted("{flowed}\n\nfreight \nbudget") == "freight budget"
}

fn counted_within(file: Str, text_limit: Size) -> (Text, Bool) {
  mail = decode(file, text_limit)
  (mail.words.join(" "), mail.is_text_cut)
}

test "the limit on text is shared by the chosen parts, and nothing else uses any" {
  file = "Subject: Plans\n" + multipart("mixed", [
    "text/plain\nContent-Transfer-Encoding: base64\n\nb25lIHR3bw==",
    "application/pdf\n\nnot a part of the text",
    "text/html\n\n<style>p</style><img src='data:AAAA'>thr<b>e</b>&#101; four",
    "text/plain\n\n5",
  ])

  expect counted_within(file, 0) == ("plans", true)
  expect counted_within(file, 6) == ("plans one", true)
  expect counted_within(file, 7) == ("plans one two", true)
  expect counted_within(file, 11) == ("plans one two", true)
  expect counted_within(file, 12) == ("plans one two three", true)
  expect counted_within(file, 17) == ("plans one two three four", true)
  expect counted_within(file, 18) == ("plans one two three four 5", false)
}

test "empty elements use none of the limit, even in a quote" {
  empty = "<div></div>".repeat(100)
  file = "Content-Type: text/html\n\n{empty}<blockquote>{empty}</blockquote>mine"
  expect counted_within(file, 10) == ("mine", false)
}

test "a cut never makes a word out of a piece of one, however the text is written" {
  file = each(
    "text/plain; charset=utf-8\n\nfreight 𐐀𐐀\r\nbudget",
    "text/plain; charset=utf-8; format=flowed; delsp=yes\n\nfre \night 𐐀 \n𐐀\nbud \nget",
    "text/html; charset=utf-8\n\nfr<b>eight</b> 𐐀𐐀<br>bud<!-- -->g&#101;t",
    "text/html; charset=utf-8\n\n<pre>freight 𐐀𐐀\nbudget",
  )

  var seen = List<Text>()
  for limit in 0..30 { seen.push(counted_within("Content-Type: {file}", limit).0) }
  seen.dedup()
  expect seen == ["", "freight", "freight 𐐨𐐨", "freight 𐐨𐐨 budget"]
}

test "the quote rules see a text as if it ended at the cut" {
  file = "\nmine\nOn Monday, Ann wrote:\n> theirs\nagain"
  for limit in 26..40 { expect counted_within(file, limit) == ("mine", true) }
}

test "HTML is decoded from ISO-2022-JP that only its <meta> names" {
  expect counted_html("<meta charset=\"iso-2022-jp\">\u{1b}$BEl5~$NM=;;\u{1b}(B")
    == "東 京 の 予 算"
}

table Charset | label: Str    | hex: Str               | text: Str {
  utf_8       | "utf-8"       | "e69db1e4baac"         | "東京"
  shift_jis   | "Shift_JIS"   | "938c8b9e"             | "東京"
  euc_jp      | "euc-jp"      | "c5ecb5fe"             | "東京"
  iso_2022_jp | "ISO-2022-JP" | "1b2442456c357e1b2842" | "東京"
  euc_kr      | "euc-kr"      | "bcadbfef"             | "서울"
  big5        | "big5"        | "aa46a8ca"             | "東京"
  koi8_r      | "koi8-r"      | "cdc9d2"               | "мир"
}

fn Charset.page(self, parameter: Str, meta_label: Str, is_base64: Bool) -> List<u8> {
  meta = each(
    "<meta charset={meta_label}>",
    "<meta http-equiv=Content-Type content='text/html; charset={meta_label}'>",
  )
  body = concat([meta, codec.from_hex(@hex) else panic("it's hex")])
  header = "Content-Type: text/html{parameter}\n"
  if is_base64 {
    concat([header, "Content-Transfer-Encoding: base64\n\n", codec.base64(body)])
  } else {
    concat([header, "\n", body])
  }
}

test "HTML is read in the charset that its header names, or else its <meta>" {
  charset = each(Charset.all)
  (parameter, meta_label) = each<(Text, Text)>(
    ("", charset.label),
    ("; charset=unknown-8bit", charset.label),
    ("; charset={charset.label}", "iso-8859-1"),
    ("; charset={charset.label}", "iso-2022-jp"),
  )
  expect decode(charset.page(parameter, meta_label, each(false, true))).words
    == words.split(charset.text)
}

test "HTML that's in UTF-8 is read as that, whatever its <meta> says" {
  label = each(Charset.all).label
  expect counted_html("<meta charset={label}>東京 \u{1b} café") == "東 京 cafe"
}

test "a list item that reads Original message doesn't lose the rest of the text" {
  for (line, is_heading) in [
    ("- Original message", false),
    ("Original message -", false),
    ("-original message-", true),
    ("-----Original Message-----", true),
  ] {
    body = "I attach:\n{line}\n- Bounce report\n\nPlease pay the invoice."
    expect counted("\n{body}")
      == if is_heading {
        "i attach"
      } else {
        "i attach original message bounce report please pay the invoice"
      }
  }
}
