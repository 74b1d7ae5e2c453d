# Reviews

## 2027-01-07, at 9c06284

Tried with the built program: about 150 messages with odd HTML, quotes, parts, charsets, senders and
dates, 40 that were built to be slow, and `--show` on 20,000 of random Unicode. `watch` was compared
with the folders through 1,600 bursts of random changes, pauses and kills, and followed 100,000
renames. The log was cut and changed at each of its first 700 bytes. `--links` was tried with odd
names and folders, four searches at once, and links renamed meanwhile. Not tried: mutt itself, denied
modes, and a full disk under the index.

### Bugs

1. **`--links` deletes a real file that takes a link's name while it's clearing.** With 100,000
   links in `found/cur`, start `search --links found zebra`. Once the last name in sorted order has
   gone, rename a real message over the first, as an editor's save does. It should be kept, since
   README.md says "Real mail is never cleared out", and rule 7 says that mail is only read. It was
   deleted, with exit code 0. The window was about 2 s here, and is far shorter with few links.
2. **HTML words that a reader sees apart are joined, so they can't be found.** Each of these is the
   whole body of a text/html message. The search should find it, by rule 8. It exits with 1, and
   `update` gives no warning.

   | Body | Search | Indexed as |
   |-|-|-|
   | `<p>Your cashback<sup>1</sup> is ready.</p>` | `cashback` | cashback1 |
   | `<div>Thanks<img alt="x" src="cid:a" width=20>See you Monday</div>` | `thanks` | ThanksSee |
   | `<div style="display:flex;justify-content:space-between"><span>Invoice</span><span>overdue</span></div>` | `invoice` or `overdue` | Invoiceoverdue |

   The last also fails with `float:left` and `float:right` on the spans, in place of the flex box.
   The first is found if its footnote is written as `&sup1;`.
3. **A date whose unknown zone is more than one word is lost.** With
   `Date: Sun, 3 Mar 2024 10:00:00 Pacific Standard Time`, a search should print
   2024-03-03T10:00:00Z, since NOTES.md takes a date with no known zone as UTC. It prints `-`, and
   `--since 2024` leaves the message out. `update` does log it as having no valid date.
   `GMT Standard Time` and `Europe/Paris` also get `-`, while `IST` works.

### For the owner to decide

Each of these was seen. Most are limits that README.md or NOTES.md gives.

- **`--links` on the wrong folder.** A maildir whose messages are all links, as with git-annex, loses
  them all, and so their names and flags. A real inbox that happens to be empty is filled with links.
- **Searches into one FOLDER wait without a word.** If the first has more output than a pipe holds,
  a second one in the same pipeline hangs:
  `search --links f all | { read line; search --links f zebra; }`.
- **A log.0 that's cut short from outside isn't reported,** unless its first line is hit. Until the
  next update, a search answers from an older state. It returned a removed file, with exit code 0.
- **`--from` can't see a name that's in a comment.** `From: ann@ex.org (Ann Lee)` is printed as
  ann@ex.org, and `--from "ann lee"` doesn't find it. Older mail and list archives use that form.
- **The author's words are lost** in answers below an Outlook heading ("See my answers below"), in
  text that's indented by Gmail's `<blockquote>`, and in a line or table cell that happens to begin
  with `>`. A text/enriched body isn't indexed at all, and isn't logged.
- **Other people's words are counted** in a Yahoo reply's plain part if an older `>` quote is below
  it, in Thunderbird's forwards, and below Zoho's `---- On … wrote ---`. So is the attribution itself
  if it's `--- On … wrote:`, or is wrapped after "Inc." or "Jr.".
- **A message with two hard links** that's edited in place keeps its old words under its other name
  while `watch` runs.
- **Any folder called cur or new is taken for mail.** Watching a tree with `docs/new/a.txt` in it
  makes that file a match.
