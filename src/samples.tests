// Helpers that several modules' tests share.
import system
import ./draft { Draft }
import ./mail
import ./segment { Stamp }

// Returns a draft of files with these paths and contents.
pub fn draft_of(files: [(Str, Str)]) -> Draft {
  var gathered = Draft()
  for (path, contents) in files {
    stamp = Stamp { size: contents.size, modified: system.FileTime.from_seconds(0), inode: 1 }
    gathered.add(draft.prepare(path, stamp, mail.decode(contents)))
  }

  gathered
}

pub const outlook_reply = """
  Approved.

  From: Ann Lee <ann@example.org>
  Date: Monday, June 3, 2024 at 10:02
  To: Bob <bob@example.org>
  Subject: Plans

  The quarterly freight budget is ready.
  """

pub const footnoted_html = "<p>Your cashback<sup>1</sup> comes on the 21<sup>st</sup>.</p>"
  + "<p><sup>1</sup>Terms apply to CO<sub>2</sub> <b>in</b>voices.</p>"

pub const proton_reply = """
  ------- Original Message -------
  On Monday, June 3rd, 2024 at 10:02, Ann Lee <ann@example.org> wrote:

  > Is it paid?

  The invoice is overdue.
  """
