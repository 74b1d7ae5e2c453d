// An index is only brought up to date with new rules if `mail.rules_version` is raised. These tests
// notice when that may have been forgotten.
import codec
import sha256
import ./mail
import ./samples

// What each version makes of the mail below. If that has changed, as it can with a newer library
// too, raise `rules_version` and add a row. Leave the earlier rows: people's indexes follow them.
table recorded_answers(version: Int) -> Str {
  2    => "793e9bb0cd8e58ae"
  3    => "edc5080b8325313a"
  4    => "8b31cd4d8cb8cce8"
  5    => "a725f3ccfb28bbed"
  6    => "3184290b1dd44099"
  7    => "cb33c900ba85c670"
  else => "this version has no row yet"
}

// No sample can show a rule that's yet to be written, so any edit to the rules' code fails a test.
// If it gives some file a different answer, raise `rules_version`, and add such a file below. In
// either case, then put the new digest here.
const recorded_code = "1408dd6b6688c89f"

const mail_code: [u8] = embed "mail.stet"
const mail_file_code: [u8] = embed "mail_file.stet"
const dates_code: [u8] = embed "dates.stet"
const html_enclosures_code: [u8] = embed "html_enclosures.stet"
const html_gaps_code: [u8] = embed "html_gaps.stet"
const html_style_code: [u8] = embed "html_style.stet"
const html_text_code: [u8] = embed "html_text.stet"
const quotes_code: [u8] = embed "quotes.stet"
const words_code: [u8] = embed "words.stet"

fn digest(pieces: [Text]) -> Text { codec.hex(sha256.sha256(pieces.join("\n"))[..8]) }

// Returns the lines of the modules that make up the rules, apart from comments and blank lines.
fn code_lines() -> List<Text> {
  code = concat([
    mail_code,
    mail_file_code,
    dates_code,
    html_enclosures_code,
    html_gaps_code,
    html_style_code,
    html_text_code,
    quotes_code,
    words_code,
  ]).utf8_lossy()
  code.lines()
    .map(line => copy line.trim())
    .filter(line => not line.is_empty() and not line.starts_with("//"))
}

test "the rules' code hasn't been edited since rules_version was last considered" {
  expect digest(code_lines()) == recorded_code
}

test "the rules use no module whose edits would go unnoticed" {
  own_modules = code_lines().filter(line => {
    ["import .", "import /", "part "].any(start => line.starts_with(start))
  })

  expect own_modules.all(
    line => line is "import ./dates" | "import ./html_enclosures \{ Enclosures }"
      | "import ./html_style \{ Style }" | "import ./html_gaps \{ Gap, OpenElements }"
      | "import ./html_text" | "import ./mail \{ Mail }" | "import ./quotes" | "import ./words"
  )
}

const headers: List<Text> = [
  "From: Ann Lee <ann@example.org>, bob@example.org\nDate: Mon, 4 Jan 2027 10:00:00 +0100",
  "From: =?iso-8859-1?Q?Zo=EB?= <zoe@example.org>\nDate: 4 Jan 27 10:00 EST",
  "From: nobody\nDate: 4 Jan 2027 10:00 XYZ\nSubject: Re: =?utf-8?B?Y2Fmw6k=?=\n folded",
  "From: nobody\nDate: 4 Jan 2027 10:00 pm Pacific Standard Time",
  "Date: soon\nContent-Type: text/plain; charset=iso-8859-1; format=flowed; delsp=yes",
  "Content-Type: text/plain; charset=utf-8\nContent-Transfer-Encoding: quoted-printable",
  "Content-Type: text/plain; charset=unknown\nContent-Transfer-Encoding: base64",
  "Content-Type: text/html; charset=utf-8",
  "Content-Type: text/html",
  "Content-Type: multipart/alternative; boundary=edge",
  "Content-Type: multipart/mixed; boundary=edge",
]

const parts = """
  --edge
  Content-Type: text/plain

  plain
  --edge
  Content-Type: text/html

  <p>rich</p>
  --edge
  Content-Type: message/rfc822

  Subject: attached

  attached
  --edge--
  """

const bodies: List<Text> = [
  samples.outlook_reply,
  samples.proton_reply,
  parts,
  "Yes.\n> marked\n  > indented\n| barred\n-- \nSignature",
  "Yes.\nOn Monday, Ann <ann@example.org> wrote:\nUnmarked",
  "Yes.\nOn 4 Jan 2027, at 09:00, Ann\nLee wrote:\n[...]\n> marked\nNo.",
  "On Monday the auditor wrote:\nall is well\nAm Montag schrieb Ann:\n> Ja",
  "Yes.\n-----Original Message-----\nUnmarked",
  "Yes.\n- Original message\nOriginal message -\nMine",
  "Yes.\n*From:* Ann\n*Sent:* Monday\nUnmarked",
  "Ann's e-mail: Straße, ﬁnal ca\u{ad}fé, 3.14 予算 fre \night na=C3=AFve bro=\nken",
  "<title>T</title><p>fr<b>eight</b><td>caf&eacute;<blockquote>theirs</blockquote><pre>a\n> b</pre>",
  `Yes<div class="yahoo_quoted">theirs</div><div class="gmail_quote">mine</div><img alt="alt">`,
  "a<iframe><b>b</b></iframe> c<noframes>d</noframes> e<noembed>f</noembed>",
  "<meta charset=iso-2022-jp>\u{1b}$BEl5~\u{1b}(B",
  "bWluZQ0+IHRoZWlycwo=",
  "<p style='white-space: pre-wrap'>a\n> b</p>c<a style='display: block'>d</a>e",
  "a<sup>1</sup>b 2<sup>nd</sup> c<img>d<a style='float: left'>e</a><p style='display: flex'>f<a>g",
  parts.replace("\nplain\n", "\n\u{200e}\n"),
  "Yes.\n\u{200f}> marked\n\u{feff}On\u{a0}Monday, Ann <ann@example.org> wrote:\nUnmarked",
]

// A message with each of these characters between two letters.
fn characters(first: u32, end: u32) -> Text {
  var file = "Content-Type: text/plain; charset=utf-8\n\n"
  for code in first..end {
    if Char.of(code) is some(c) { file.add("a{c}b\n") }
  }

  file
}

// Its problems are left out, since the index doesn't keep them.
fn answer(file: Str) -> Text {
  decoded = mail.decode(file)
  "{decoded.date?.seconds() else -1} {decoded.sender} {decoded.words}"
}

test "mail is decoded as it was when this version of the rules was recorded" {
  files = headers.flat_map(header => bodies.map(body => "{header}\n\n{body}\n"))
    + [characters(0, 0x20100), characters(0xe0000, 0xe0200)]
  expect digest(files.map(file => answer(file))) == recorded_answers(mail.rules_version)
}
