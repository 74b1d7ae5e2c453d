// Helpers that several modules' tests share.
import system
import ./draft { Draft }
import ./mail
import ./segment { Stamp }

// Returns a draft of files with these paths and contents.
pub fn draft_of(files: [(Str, Str)]) -> Draft {
  var gathered = Draft()
  for (path, contents) in files {
    stamp = Stamp { size: contents.size, modified: system.FileTime.from_seconds(0), inode: 1 }
    gathered.add(draft.prepare(path, stamp, mail.decode(contents)))
  }

  gathered
}

pub const outlook_reply = """
  Approved.

  From: Ann Lee <ann@example.org>
  Date: Monday, June 3, 2024 at 10:02
  To: Bob <bob@example.org>
  Subject: Plans

  The quarterly freight budget is ready.
  """

pub const footnoted_html = "<p>Your cashback<sup>1</sup> comes on the 21<sup>st</sup>.</p>"
  + "<p><sup>1</sup>Terms apply to CO<sub>2</sub> <b>in</b>voices.</p>"

pub const proton_reply = """
  ------- Original Message -------
  On Monday, June 3rd, 2024 at 10:02, Ann Lee <ann@example.org> wrote:

  > Is it paid?

  The invoice is overdue.
  """

// Badly nested HTML, and texts that several rules apply to, each with a word and its excerpt.
pub table OddMessage | kind: Str | word: Str | excerpt: Str {
  open_quote         | "html"    | "zebra"   | "[zebra]"
  open_pre           | "html"    | "zebra"   | "[zebra] one two"
  open_block         | "html"    | "zebra"   | "[zebra] onetwo three"
  open_float         | "html"    | "zebra"   | "[zebra] one twothree"
  two_headings       | "plain"   | "yes"     | "[Yes]."
  marked_last        | "plain"   | "yes"     | "[Yes]. … theirs"
  uuencoded          | "plain"   | "freight" | "Yes. … Ship the [freight]."
}

pub fn OddMessage.file(self) -> Text {
  headings = "Yes.\n\nOn Monday, Cy <cy@ex.org> wrote:\ntheirs\n\nFrom: Bob\nSent: Sunday\n\n"
  body: Text = match self {
    :open_quote => "zebra<div><blockquote>theirs</div>after"
    :open_pre => "zebra<div><pre>one</div>two\n&gt; three"
    :open_block => `zebra <b><span style="display:block">one</b>two</span>three`
    :open_float => `zebra <b><span style="float:left">one</b>two</span>three`
    :two_headings => "{headings}older"
    :marked_last => "{headings}> older"
    :uuencoded => "Yes.\nbegin 644 a.txt\n#86)C\n`\nend\nShip the freight."
  }

  "From: ann@ex.org\nDate: 3 Mar 2024 10:00 UT\nContent-Type: text/{@kind}\n\n{body}\n"
}
