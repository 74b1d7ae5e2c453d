# Notes

## Open questions about the spec
None.

## Rules that must always hold
The owner has accepted the known limits in README.md, and these rules and the ones below give way to
them.

1. A search finds the person who said something: no word of a quote that's recognized, or of its
   heading or "On … wrote:" line, gets a position. Other quotes may be counted.
2. Positions in a message's text rise by exactly one from each counted word to the next.
3. A phrase matches a message exactly where its words are consecutive, and a proximity query exactly
   where they're within the stated distance.
4. What the author wrote in a subject or a chosen plain or HTML part is found, by its words as
   they're split below. That's unless a quote rule leaves its line out, or it's past the first
   64 MiB of its file, the first 1 MiB of its header or the first 4 MiB of its body's text, or rule 9
   skips its file, or its file is part of a move that's still being applied.
5. Once a file's removal has been applied, no query returns it, unless something else cuts the
   index's log short.
6. Indexing the same file twice leaves the same postings as indexing it once, and an older index
   that has caught up answers as a fresh one does.
7. A crash in the middle of an update loses nothing that was applied, and leaves an index that works.
8. My files are safe. Mail is only ever read, making an index changes no file of mine, and `--links`
   never deletes or changes a regular file, whatever else is going on in FOLDER. No error advises
   removing a folder that holds anything but an index's files.
9. However large one file is, and however many different words my messages have, `update`, `watch`
   and `--show` take less than 1 GB of memory. A file that's built to exhaust memory may be skipped,
   but it can't keep other mail from being found.
10. No index file, and no maildir's cur, new or tmp, is ever made directly in a folder called cur or
    new.
11. An excerpt shows only counted text of the very message on its line, never a word of a quote
    that's left out, and its brackets mark a true match.
12. Narrowing only takes lines away, and showing only adds fields: the lines that are left are in
    the order that they have without these options.
13. A search reads mail only for `--show`, and then only the files that it prints. It writes only
    for `--links`.
14. Once a search with `--links` has exited with 0 or 1, the links in FOLDER's cur and new lead to
    exactly the files that it printed, one each.

## Other rules

### Messages
- A message is a regular file, not named with a leading dot, directly in a folder called cur or new.
  Links below the named folders aren't followed. Flags in a file's name, such as T, are ignored.
- A malformed message is indexed as far as it can be read. So one that's a multipart whose boundary
  never appears is found by its subject, and not by its body.
- An HTML part and a plain one that isn't its alternative, such as a list's footer, are both indexed.
- A blank plain part counts as none. Attachments and attached messages aren't indexed.
- A uuencoded file ends a part, and the text after it is another.
- Flowed text with delsp=yes has its wrapped lines joined first. Other flowed text is read as it is.
- After a valid date and time, a zone that's missing or isn't known is taken as UTC, however it's
  written. So are "GMT+1" and a known name with more words after it, such as "CET Central European
  Time". An offset such as -0800 counts if it comes first, whatever follows it.
- A file that's cut at 64 MiB in the middle of a UTF-8 character loses that character. It may also
  be logged as malformed, as it would be if it ended there.
- A body's text is measured in UTF-8, with its quotes and spaces, and one byte for each line break.
  An HTML quote's lines each take one more, as a plain one's `>` would. The subject isn't part of
  it.
- A word is split by the cut at 4 MiB if an accent or an invisible character comes directly after
  it.
- A file that needs over 600 MiB of memory counts as one that can't be decoded.

### Quotes
- Each part, plain or HTML, is looked at by itself. So an unmarked quote that goes on in another
  part, as after a picture, is counted there, and a word in an earlier part isn't above a heading.
- The quote rules see a line as a reader does. Invisible characters, such as direction marks, are
  passed over, and any run of spaces of any kind is one space. U+2028 isn't a line break.
- A `>` marks a line after any spaces, and whatever follows it, as in ">From here" (an mbox escape)
  or ">5% over".
- An HTML quote is any `<blockquote>`, or Yahoo's `<div class="yahoo_quoted">`. One that's never
  closed lasts to the end of its part.
- An "On … wrote:" line may be wrapped over three lines, if the first has a digit. Its last piece may
  be "> wrote:". A time of day in it is a digit, a colon and a digit. "@ann" and "Ann @ home" aren't
  mail addresses.
- An "Original Message" line is left out even if a marked quote comes next. Blank lines and one
  "On … wrote:" line may come between them.
- Other lines may come between the fields of Outlook's longer heading. Spaces and asterisks before a
  field's name are ignored.

### HTML
- HTML whose header names no charset is read as UTF-8 if it's that and not just ASCII, and otherwise
  in the charset that its `<meta>` names.
- Nothing inside `<iframe>`, `<noframes>` or `<noembed>` is counted.
- An element's own `style` can make it a block, or keep its line breaks. Style sheets are ignored, and
  text that a style hides is counted.
- An edge that stands as a space between words never ends a line for the quote rules. Inline flex
  boxes and grids make such edges too, and so do older spellings such as `-ms-flexbox`.
- For those edges, an element ends at its end tag or that of an element around it, and a `<p>` also
  where a block begins. A stray end tag is no edge. Only the innermost 100,000 open elements are
  known.
- A quote, preformatted text and a block that a style makes each end only at their own end tag, and
  not at that of an element around them.

### Searching
- A word is a run of letters and digits, so "Ann's" and "e-mail" are two words each. In Chinese,
  Japanese, Thai, Lao, Khmer and Burmese, each letter is a word.
- A phrase may run from the subject into the body, or across a quote that was left out. The subject
  "Freight" and the body "Budget is ready" match "freight budget".
- Neighboring words are 1 apart. Between phrases, the distance is from the end of one to the start
  of the other, and they can't overlap, so a word isn't near itself.
- Matches are ranked by BM25, against the average length of the matching messages. Ties go to the
  newest, and then by path. Scores are rounded to about nine digits first, so that equal ones tie. A
  message with no date counts as the oldest.
- For ranking, a phrase or a NEAR counts as one term. NEAR matches once for each place where its
  first side has the second within the distance.
- An ASCII control character in a path is printed as `?`.
- `--from` takes its TEXT as one phrase, even if it has `NEAR/5` or quotation marks in it.
- `--since` and `--until` go by the printed date, so one after the year 9999 counts as its last day.
- If `--since`, `--until` or `--links` is repeated, its last value is used.
- `--in` follows no link below FOLDER. FOLDER needn't be readable, or hold any indexed mail.

### `--show`
- A file has changed if its size, time or inode has, or if it now gives another date, sender or
  number of counted words. A message that was indexed under other rules is shown by today's, so that
  number is ignored for it, and so is a date where it had none. It no longer matches unless it
  matches the whole query.
- In a subject or an excerpt, every kind of space or line break counts as one, even a no-break space,
  a form feed or U+2028. Invisible characters are dropped, but for a zero-width space between two
  others.
- An excerpt keeps up to 120 characters between a NEAR's sides. Those and the 60 on each side are
  counted as they're printed, with any ` … `. The word that a cut would split is a word by the usual
  rules, so a cut may leave "-mail" of "e-mail".
- If two of a NEAR's pairs begin and end together, the excerpt shows the one in the query's order.

### `--links`
- It clears out any pipe or folder in cur and new too. It leaves the rest of FOLDER alone, with
  what's in tmp, apart from its own tmp/mailsearch-clearing.
- The regular file that makes it refuse FOLDER may be at any depth, or have a name with a leading
  dot, which may be mail that's being copied. One that only arrives once the clearing is over isn't
  noticed, unless it has a name that's about to be linked.
- Rule 8 relies on no other program writing to the random names in tmp/mailsearch-clearing, since
  Linux can't remove a name only if it's still a link's.
- It makes any missing folders above FOLDER too. It refuses a FOLDER whose cur, new or tmp is a link.
- A link has its file's real name and path, even where a `?` is printed. If the number makes a name
  too long for the disk, FOLDER can't be filled.
- If FOLDER can't be filled, or the search is killed, it may be left with only some of the old links
  or of the new. If output is lost once the links are in place, as after `| head`, they stay.
- A search keeps its turn at FOLDER until it has printed its last line.

### Updating and watching
- A folder that can't be read is logged, and keeps the messages that it had in the index.
- A file is read again when its size, time or inode changes, or if it was indexed under other rules.
  If it then can't be read, it leaves the index.
- An update with nothing to do reads no mail, and writes no segment and no record. The log's own
  upkeep is allowed: opening it rewrites its end mark, and may trim or copy it.
- `watch` waits 0.1 s for a burst of changes to settle. It tries again after a minute if the disk is
  full, or a file couldn't be read for a reason other than its mode. Any other failure of the index
  ends it.
- A named folder has to exist at the start. If it's later moved away, its messages leave the index,
  and it's looked for every 10 s. So is a folder that can't be watched, as when inotify's limit is
  reached.
- If a named folder's path comes to lead elsewhere, as when a link on the way is repointed, `watch`
  follows it within about 20 s. Other changes that Linux doesn't report, as on a network disk, are
  found at the next start.

### The index's folder
- An index is known by what's in its log.0 or log.1, and not by their names. One that has lost both
  is refused, like any other folder that isn't empty. One whose making was cut short before the
  log's first line is only finished if nothing else is in its folder. So a log.0 and a log.1 that
  are alone, and hold no more than that would leave (nothing, a line break or a few zeros), are
  taken for its own.
- Once there's an index, it removes any file that's named like a segment, such as segment-1, and
  that it doesn't use.
- A segment whose directory and largest page of words come to over 16 MiB isn't merged with others,
  which keeps rule 9. So mail with millions of repeats of one word leaves more files in the index.
