# Reviews

## 2027-01-07, at 9c06284

Tried with the built program: about 150 messages with odd HTML, quotes, parts, charsets, senders and
dates, 40 that were built to be slow, and `--show` on 20,000 of random Unicode. `watch` was compared
with the folders through 1,600 bursts of random changes, pauses and kills, and followed 100,000
renames. The log was cut and changed at each of its first 700 bytes. `--links` was tried with odd
names and folders, four searches at once, and links renamed meanwhile. Not tried: mutt itself, denied
modes, and a full disk under the index.

### Bugs

1. **`--links` deletes a real file that takes a link's name while it's clearing.** With 100,000
   links in `found/cur`, start `search --links found zebra`. Once the last name in sorted order has
   gone, rename a real message over the first, as an editor's save does. It should be kept, since
   README.md says "Real mail is never cleared out", and rule 7 says that mail is only read. It was
   deleted, with exit code 0. The window was about 2 s here, and is far shorter with few links.
2. **HTML words that a reader sees apart are joined, so they can't be found.** Each of these is the
   whole body of a text/html message. The search should find it, by rule 8. It exits with 1, and
   `update` gives no warning.

   | Body | Search | Indexed as |
   |-|-|-|
   | `<p>Your cashback<sup>1</sup> is ready.</p>` | `cashback` | cashback1 |
   | `<div>Thanks<img alt="x" src="cid:a" width=20>See you Monday</div>` | `thanks` | ThanksSee |
   | `<div style="display:flex;justify-content:space-between"><span>Invoice</span><span>overdue</span></div>` | `invoice` or `overdue` | Invoiceoverdue |

   The last also fails with `float:left` and `float:right` on the spans, in place of the flex box.
   The first is found if its footnote is written as `&sup1;`.
3. **A date whose unknown zone is more than one word is lost.** With
   `Date: Sun, 3 Mar 2024 10:00:00 Pacific Standard Time`, a search should print
   2024-03-03T10:00:00Z, since NOTES.md takes a date with no known zone as UTC. It prints `-`, and
   `--since 2024` leaves the message out. `update` does log it as having no valid date.
   `GMT Standard Time` and `Europe/Paris` also get `-`, while `IST` works.

### For the owner to decide

Each of these was seen. Most are limits that README.md or NOTES.md gives.

- **`--links` on the wrong folder.** A maildir whose messages are all links, as with git-annex, loses
  them all, and so their names and flags. A real inbox that happens to be empty is filled with links.
- **Searches into one FOLDER wait without a word.** If the first has more output than a pipe holds,
  a second one in the same pipeline hangs:
  `search --links f all | { read line; search --links f zebra; }`.
- **A log.0 that's cut short from outside isn't reported,** unless its first line is hit. Until the
  next update, a search answers from an older state. It returned a removed file, with exit code 0.
- **`--from` can't see a name that's in a comment.** `From: ann@ex.org (Ann Lee)` is printed as
  ann@ex.org, and `--from "ann lee"` doesn't find it. Older mail and list archives use that form.
- **The author's words are lost** in answers below an Outlook heading ("See my answers below"), in
  text that's indented by Gmail's `<blockquote>`, and in a line or table cell that happens to begin
  with `>`. A text/enriched body isn't indexed at all, and isn't logged.
- **Other people's words are counted** in a Yahoo reply's plain part if an older `>` quote is below
  it, in Thunderbird's forwards, and below Zoho's `---- On … wrote ---`. So is the attribution itself
  if it's `--- On … wrote:`, or is wrapped after "Inc." or "Jr.".
- **A message with two hard links** that's edited in place keeps its old words under its other name
  while `watch` runs.
- **Any folder called cur or new is taken for mail.** Watching a tree with `docs/new/a.txt` in it
  makes that file a match.

## 2027-01-07, again, at af6a36f

This looked where the review above didn't. The code is the same, so its bugs are still open.

Nothing was found in these, all with the built program:
- Denied modes on mail, on folders at and above the named ones, on the index and on `--links`' folder,
  also while `watch` ran. Named folders that nest, swap or are made again, and 300 at once.
- 1,280 runs of `update` in which system calls failed (a full disk, a quota, EIO, too many files), and
  `watch` with a full disk and with no inotify watches left. These were injected with strace.
- 100,000 searches beside 3,000 runs of `update`.
- 2,000 queries with narrowing and `--show`, whose lines and order were compared with a separate
  model, on an index that the first version had begun.
- Names that aren't UTF-8, extreme file times and arguments, and output that's full or closed.

About 150 more odd messages gave bugs 1 to 4. Not tried: mutt itself, and a disk that's really full.

### Bugs

Each body below is text/plain, and `update` gives no warning for any of them.

1. **A list item that reads "- Original message" loses the rest of the author's text.**

       I attach:
       - Original message
       - Bounce report

       Please pay the invoice.

   `search invoice` should find it, by rule 8, since nothing here is a "-----Original Message-----"
   line. It exits with 1, and so does `search bounce`. The same happens after "Original message -".
   With `*` for the bullets, it's found.
2. **An "On … wrote:" line that's wrapped before two closing brackets is counted.**

       Yes.

       On 3 Mar 2024, at 10:00, Bob Lee <bob@ex.org <mailto:bob@ex.org
       >> wrote:
       > Ship it?

   `search bob` should exit with 1, by rule 1: the line is wrapped over two lines, and the first has a
   digit and doesn't end a sentence. It finds the message, and `--show` prints that line as the
   author's. With `<bob@ex.org` and then `> wrote:`, it's left out.
3. **An unmarked quote is counted again after a uuencoded file.**

       Yes.

       -----Original Message-----
       From: Bob
       Sent: Sunday

       See this.
       begin 644 a.txt
       #86)C
       `
       end
       Ship the freight.

   The message has one part, which NOTES.md says is quoted to its end, so `search freight` should exit
   with 1. It finds it, and `--show` prints `Yes. … Ship the [freight].`, against rule 13.
4. **A sender whose header is folded with a tab is printed garbled.** With `From: Ann`, and then a
   line of a tab and `Lee <ann@ex.org>`, the sender should be `Ann Lee <ann@ex.org>`, as it is if the
   fold has a space. That's valid mail. It's printed with U+FFFD in place of the space.
5. **A path's C1 control characters are printed as they are.** For a message named `cur/c`, U+009B,
   `31m`, NOTES.md says that the control character is printed as `?`. The bytes c2 9b are printed,
   which some terminals take for the start of an escape. In a sender, they're replaced.

### For the owner to decide

Each of these was seen.

- **Ordinary mail can make an update take over 1 GB.** 64 messages, each with 1 MB of CSV rows of
  random numbers as its body, took 1,282 MB. 2,000 of 32 KB took 1,027 MB. Rule 10 only speaks of one
  file, but README.md's figures of 270 MB and 800 MB suggest less.
- **HTML paragraphs have no blank line between them for the quote rules.** In a reply of
  `<p>From: London</p><p>The budget is 500.</p>` above an `<hr>` and Outlook's heading, all from
  "From: London" on is lost. As plain text with blank lines, it's found.
- **A mail folder that's a link is passed over without a word.** With `Mail/.Archive` as a link to a
  maildir on another disk, `update Mail` indexes none of it, logs nothing about it, and exits with 0.
- **Naming fewer folders drops the others' mail,** as README.md says. So `update Mail/.Work` undoes
  the rest of the index, with exit code 0 and only a count in the log.
- **A deleted message's words can still be read in the index's files,** until its segment is merged.
- **`--links Mail/cur` is accepted,** and makes cur, new and tmp among the real mail.
- **More words that can't be found:** "invoice" in "ℹ️Invoice" and "budget" in "1️⃣Budget", whose emoji
  count as a letter and a digit; "co2" in "CO₂"; "don't" if its apostrophe is U+02BC; and a Korean
  word with a particle, as "예산" in "예산을".
- **More bodies that are passed over without a warning:** text/markdown, application/pgp, S/MIME's
  opaque signed mail, and a text part that isn't the first in a multipart/related. A list's plain
  footer that's added as the last alternative is indexed in place of the message.
- **`--from` can't see what's before an unquoted colon.** `From: Acme: Billing <a@ex.org>` is printed
  as `Billing <a@ex.org>`, so `--from acme` doesn't find it.
