# Notes

## Open questions about the spec
None.

## Rules that must always hold
The owner has accepted the known limits in README.md, and these rules and the ones below give way to
them.

1. A search finds the person who said something: no word of a quote that the rules below recognize,
   or of its heading or "On … wrote:" line, gets a position. Other quotes may be counted.
2. Positions in a message's text rise by exactly one from each counted word to the next.
3. A phrase matches a message exactly where its words are consecutive, and a proximity query exactly
   where they're within the stated distance.
4. Once a file's removal has been applied, no query returns it, unless something else cuts the
   index's log short.
5. Indexing the same file twice leaves the same postings as indexing it once.
6. A crash in the middle of an update loses nothing that was applied, and leaves an index that works.
7. My mail is only ever read.
8. What the author wrote in a subject or a chosen plain or HTML part is found, by its words as
   they're split below. That's unless one of the quote rules leaves its line out, or it's past the
   first 64 MiB of its file, the first 1 MiB of its header or the first 4 MiB of its body's text, or
   rule 10 skips its file, or its file is part of a move that's still being applied.
9. An older index that has caught up answers as a fresh one does.
10. However large one file is, it can't make an update or `--show` take 1 GB of memory, or keep
    other mail from being found. A file that's built to exhaust memory may be skipped.
11. No index file, and no maildir's cur, new or tmp, is ever made directly in a folder called cur or
    new.
12. Making an index changes no file of mine, and no error advises removing a folder that holds
    anything but an index's files.
13. An excerpt shows only counted text of the very message on its line, never a word of a quote
    that's left out, and its brackets mark a true match.
14. Narrowing only takes lines away, and showing only adds fields: the lines that are left are in
    the order that they have without these options.
15. A search reads mail only for `--show`, and then only the files that it prints.
16. Once a search with `--links` has exited with 0 or 1, the links in FOLDER's cur and new lead to
    exactly the files that it printed, one each.
17. A search without `--links` writes nothing.
18. `--links` never deletes or changes a regular file, whatever else is going on in FOLDER.
19. However many different words my messages have, they can't make `update` or `watch` take 1 GB of
    memory.

## Other rules
- A word is a run of letters and digits, so "Ann's" and "e-mail" are two words each. In Chinese,
  Japanese, Thai, Lao, Khmer and Burmese, each letter is a word.
- A phrase may run from the subject into the body, or across a quote that was left out. The subject
  "Freight" and the body "Budget is ready" match "freight budget".
- A line is marked, and so quoted, if it begins with `>`, after any spaces, or is inside an HTML
  quote. Each part, plain or HTML, is looked at by itself. A uuencoded file ends a part, and the text
  after it is another.
- The quote rules see a line as a reader does. Invisible characters, such as direction marks, are
  passed over, and any run of spaces of any kind is one space.
- An "On … wrote:" line is left out if a marked line is next, if it ends the part, or if it has an
  `@` or a time of day (a digit, a colon and a digit) in it. "On Monday the auditor wrote:" before
  the author's own text is counted.
- An "On … wrote:" line may be wrapped over three lines, if the first has a digit and doesn't end a
  sentence. Only the English wording is known. So one that's wrapped after "a.m." is counted, and
  "On 5 May we ship" is left out, with the line after it, if "Ann wrote:" and a quote come next. Its
  last piece may be "> wrote:", but not ">> wrote:".
- An "Original Message" line with one or more hyphens on both sides is left out. It quotes the rest
  of its part, unless the next thing below it is a marked line, passing over blank lines and one
  "On … wrote:" line.
- A part is quoted to its end from a "From:" line that's directly above a "Sent:" line.
- It's also quoted to its end from a "From:" line that has "Sent:" or "Date:", then "To:", then
  "Subject:" lines below it, before any blank line. Other lines may come between them. Spaces and
  asterisks before these names are ignored.
- It's also quoted to its end from an "On … wrote:" line with a mail address in it, if a word of that
  part is counted above it, and no line below it is marked. "@ann" and "Ann @ home" aren't addresses.
- An answer below or inside an unmarked quote is lost with it.
- Other unmarked quotes are counted: Gmail's forwards, headings in other languages, a quote with no
  word of the author's above it, and one that goes on in another part, as after a picture.
- Everything that's marked like a quote is one, even the author's ">From here" (an mbox escape),
  ">5% over", and text that's indented by a `<blockquote>` or follows an unclosed one.
- In HTML, every `<blockquote>` is a quote, and so is Yahoo's `<div class="yahoo_quoted">`.
- Nothing inside `<iframe>`, `<noframes>` or `<noembed>` is counted.
- HTML whose header names no charset is read as UTF-8 if it's that and not just ASCII, and otherwise
  in the charset that its `<meta>` names.
- An element's own `style` can make it a block, or keep its line breaks. Style sheets are ignored, and
  text that a style hides is counted.
- An `<img>`, or an edge of a float, of a child of a flex box or a grid, or of a `<sup>`, only stands
  as a space between two letters or digits that would be one word. So an excerpt has none in
  `note.<sup>1</sup>`. It never ends a line for the quote rules.
- Inline flex boxes and grids count too, and so do older spellings such as `-ms-flexbox`.
- For those edges, an element ends at its end tag or that of an element around it, and a `<p>` also
  where a block begins. A stray end tag is no edge. Only the innermost 100,000 open elements are
  known.
- An HTML part and a plain one that isn't its alternative, such as a list's footer, are both indexed.
- A blank plain part counts as none. Attachments and attached messages aren't indexed.
- The body of a multipart whose boundary never appears isn't counted, and the message is logged.
- U+2028 isn't a line break.
- Flowed text with delsp=yes has its wrapped lines joined first. Other flowed text is read as it is.
- A malformed message is logged, and indexed as far as it can be read.
- After a valid date and time, a zone that's missing or isn't known is taken as UTC, however it's
  written. So are "GMT+1" and a known name with more words after it, such as "CET Central European
  Time". An offset such as -0800 counts if it comes first, whatever follows it.
- Neighboring words are 1 apart. Between phrases, the distance is from the end of one to the start
  of the other, and they can't overlap, so a word isn't near itself.
- Matches are ranked by BM25, against the average length of the matching messages. Ties go to the
  newest, and then by path. Scores are rounded to about nine digits first, so that equal ones tie. A
  message with no date counts as the oldest.
- For ranking, a phrase or a NEAR counts as one term. NEAR matches once for each place where its
  first side has the second within the distance.
- A message is a regular file, not named with a leading dot, directly in a folder called cur or new.
  Links below the named folders aren't followed. Flags in a file's name, such as T, are ignored.
- A file that's cut at 64 MiB in the middle of a UTF-8 character loses that character. It may also
  be logged as malformed, as it would be if it ended there.
- A word is split by the cut at 4 MiB if an accent or an invisible character comes directly after
  it.
- A body's text is measured in UTF-8, with its quotes and spaces, and one byte for each line break.
  An HTML quote's lines each take one more, as a plain one's `>` would. The subject isn't part of
  it.
- A file that needs over 600 MiB of memory counts as one that can't be decoded.
- A folder that can't be read is logged, and keeps the messages that it had in the index.
- A file is read again when its size, time or inode changes, or if it was indexed under other rules.
  If it then can't be read, it leaves the index. `watch` only sees an edit under the name that it was
  made by, and not under another hard link.
- An update with nothing to do reads no mail, and writes no segment and no record. The log's own
  upkeep is allowed: opening it rewrites its end mark, and may trim or copy it.
- An index is known by what's in its log.0 or log.1, and not by their names. One that has lost both
  is refused, like any other folder that isn't empty. One whose making was cut short before the
  log's first line is only finished if nothing else is in its folder. So a log.0 and a log.1 that
  are alone, and hold no more than that would leave (nothing, a line break or a few zeros), are
  taken for its own.
- Once there's an index, it removes any file that's named like a segment, such as segment-1, and
  that it doesn't use.
- An ASCII control character in a path is printed as `?`.
- A segment whose directory and largest page of words come to over 16 MiB isn't merged with others,
  which keeps rule 19. So mail with millions of repeats of one word leaves more files in the index.
- A removed message's words stay in the index's files, unseen, until its segment is next merged.
- `watch` waits 0.1 s for a burst of changes to settle. It tries again after a minute if the disk is
  full, or a file couldn't be read for a reason other than its mode. Any other failure of the index
  ends it.
- A named folder has to exist at the start. If it's later moved away, its messages leave the index,
  and it's looked for every 10 s. So is a folder that can't be watched, as when inotify's limit is
  reached.
- If a named folder's path comes to lead elsewhere, as when a link on the way is repointed, `watch`
  follows it within about 20 s. Other changes that Linux doesn't report, as on a network disk, are
  found at the next start.
- `--from` takes its TEXT as one phrase, even if it has `NEAR/5` or quotation marks in it.
- `--since` and `--until` go by the printed date, so one after the year 9999 counts as its last day.
  If either is repeated, its last value is used.
- `--in` follows the links on the way to FOLDER, and none below it. FOLDER needn't be readable, or
  hold any indexed mail.
- For `--show`, a file has changed if its size, time or inode has, or if it now gives another date,
  sender or number of counted words. A message that was indexed under other rules is shown by
  today's, so that number is ignored for it, and so is a date where it had none. It no longer matches
  unless it matches the whole query.
- In a subject or an excerpt, every kind of space or line break counts as one, even a no-break space,
  a form feed or U+2028. Invisible characters are dropped, but for a zero-width space between two
  others.
- An excerpt's 60 and 120 characters are counted as they're printed, with any ` … `. The word that a
  cut would split is a word by the usual rules, so a cut may leave "-mail" of "e-mail".
- If two of a NEAR's pairs begin and end together, the excerpt shows the one in the query's order.
- `--links` clears out every link in cur and new, whoever made it, and any pipe or folder there. It
  leaves the rest of FOLDER alone, with what's in tmp, apart from its own tmp/mailsearch-clearing.
- A regular file at any depth in cur, new or tmp/mailsearch-clearing makes `--links` refuse FOLDER.
  That goes for a name with a leading dot too, which may be mail that's being copied. One that only
  arrives once the clearing is over isn't noticed, unless it has a name that's about to be linked.
- Rule 18 relies on no other program writing to the random names in tmp/mailsearch-clearing, since
  Linux can't remove a name only if it's still a link's.
- `--links` makes any missing folders above FOLDER too. It refuses a FOLDER whose cur, new or tmp is
  a link. If it's repeated, its last value is used.
- A link has its file's real name and path, even where a `?` is printed. If the number makes a name
  too long for the disk, FOLDER can't be filled.
- If FOLDER can't be filled, or the search is killed, it may be left with only some of the old links
  or of the new. If output is lost once the links are in place, as after `| head`, they stay.
- Searches with the same FOLDER take turns. One waits until the other has printed its last line.
