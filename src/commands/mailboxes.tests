// The mail that the tests of commands begin with, and the lines that a search prints for it.
import server/scenarios { CommandResult, run_command }
import ../main { with_files }

// Runs the scene once this folder of the files has been indexed.
pub fn with_indexed(folder: Str, files: [(Str, [u8])], scene: fn()) {
  with_files(files, () => {
    expect run_command("update {folder}").exit_code == 0
    scene()
  })
}

pub const budget = """
  From: Ann Lee <ann@example.com>
  Date: Mon, 4 Jan 2027 10:00:00 +0100
  Subject: Plans

  The quarterly freight budget is ready, but one invoice is now long overdue.
  """

pub const reply = """
  From: bob@example.com
  Date: Tue, 5 Jan 2027 08:30:00 +0000
  Subject: Re: Plans

  Thanks.

  On Monday, Ann Lee wrote:
  > The quarterly freight budget is ready, but one invoice is now long overdue.
  """

pub const budget_line = "/here/mail/cur/1\t2027-01-04T09:00:00Z\tAnn Lee <ann@example.com>\n"
pub const reply_line = "/here/mail/new/2\t2027-01-05T08:30:00Z\tbob@example.com\n"

const budget_and_reply: [(Str, [u8])] = [("mail/cur/1", budget), ("mail/new/2", reply)]

pub fn with_mail(scene: fn()) { with_files(budget_and_reply, scene) }

pub fn with_index(scene: fn()) { with_indexed("mail", budget_and_reply, scene) }

const from_ann = """
  From: Ann Lee <ann@ex.org>
  Date: Sun, 31 Mar 2024 23:30:00 -0200
  Subject: Re: Freight budget

  Agreed.

  On Fri, 29 Mar 2024, Bob <bob@ex.org> wrote:
  > Is the freight budget secret?

  The FREIGHT
    budget is $5,000 (+3%)!
  """

// Its body is "See you at the café."
const from_joanna = """
  From: Joanna <jo@ex.org>
  Date: Sun, 31 Mar 2024 23:59:59 +0000
  Subject: Freight budget
  Content-Type: text/plain; charset=utf-8
  Content-Transfer-Encoding: base64

  U2VlIHlvdSBhdCB0aGUgY2Fmw6ku
  """

const from_zoe = """
  From: Zoë Müller <zoe@corp.example>
  Content-Type: text/html

  <p>Budget first, <b>then</b> freight &amp; a freight budget.</p><blockquote>secret</blockquote>
  """

pub const line_a = "/here/Mail/.Work/cur/A\t2024-04-01T01:30:00Z\tAnn Lee <ann@ex.org>"
pub const line_b = "/here/Mail/.Workshop/cur/B\t2024-03-31T23:59:59Z\tJoanna <jo@ex.org>"
pub const line_c = "/here/Mail/cur/C\t-\tZoë Müller <zoe@corp.example>"

pub fn with_three_senders(scene: fn()) {
  files: [(Str, [u8])] = [
    ("Mail/.Work/cur/A", from_ann),
    ("Mail/.Workshop/cur/B", from_joanna),
    ("Mail/cur/C", from_zoe),
  ]

  with_indexed("Mail", files, scene)
}

// Each of the three has this phrase.
pub fn search_with(options: Str) -> CommandResult {
  run_command("search 'freight budget' {options}")
}
