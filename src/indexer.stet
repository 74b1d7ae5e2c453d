// Brings the index into line with a survey of the mail folders.
import logging
import ./batches
import ./catalog { Files }
import ./draft { Draft }
import ./index { Index }
import ./maildirs { MailFile, Survey }
import ./reading { Skipped }
import ./segment { Stamp }

pub fn apply(
  edit index: Index,
  survey: Survey,
  limits: batches.Limits = batches.Limits {},
) -> Skipped {
  // A file that the survey found to be gone has left the index.
  claim if succeeds {
    every name in survey.gone(old index.catalog.files) { not index.catalog.files.has(name) }
  }

  // No entry is left from an older version of a file that it saw, or from other rules.
  claim if succeeds {
    every name, file in survey.present {
      is_current_or_absent(index.catalog.files, name, file.stamp)
    }
  }

  // A file that it neither saw nor found to be gone is still there, even after a failure.
  claim every name, known in old index.catalog.files {
    if not survey.gone(old index.catalog.files).has(name) and not survey.present.has(name) {
      index.catalog.files.get(name)?.stamp == known.stamp
    }
  }

  var skipped = Skipped {}
  for _, e in survey.failures { skipped.add(e) }
  var gone = survey.gone(index.catalog.files)
  spec all_gone = gone
  stale = survey.stale(name => index.catalog.files.get(name)?.stamp)

  // This finishes a merge that was cut short. Changes come first, as they need much less room.
  if stale.is_empty() and gone.is_empty() { index.compact() }
  var done = 0
  while done < stale.size or not gone.is_empty() {
    invariant every name in gone { all_gone.has(name) }
    invariant every name in all_gone { gone.has(name) or not index.catalog.files.has(name) }
    invariant every name, file in survey.present {
      is_current_or_absent(index.catalog.files, name, file.stamp)
        or any at in done..stale.size { stale[at].name == name }
    }

    invariant every name, known in old index.catalog.files {
      all_gone.has(name)
        or survey.present.has(name)
        or index.catalog.files.get(name)?.stamp == known.stamp
    }

    waiting = stale[done..]
    (gathered, count) = batches.read_next(waiting, limits, edit skipped)
    batch = waiting[..count]
    prove every file in batch { survey.present.get(file.name)?.stamp == file.stamp }
    prove every path, message in gathered.messages {
      survey.present.get(path)?.stamp == message.stamp
    }

    // What the index has for a file that changed and can't be read is out of date.
    gone.append(unread(batch, gathered, index.catalog.files))
    index.update(gathered, gone)
    done += batch.size
    logging.log(:info, "updated the index", numbers: [
      ("indexed", gathered.messages.size),
      ("removed", gone.size),
      ("waiting", stale.size - done),
      ("total", index.catalog.files.size),
    ])
    gone.clear()
    index.compact()
  }

  skipped
}

spec fn is_current_or_absent(files: Files, name: Text, stamp: Stamp) -> Bool {
  files.get(name) is not some(known) or known.stamp == stamp
}

// Returns the files that are in the index and the batch, but not in its draft.
fn unread(batch: [MailFile], gathered: Draft, indexed: Files) -> List<Text> {
  claim every name: Text {
    result.has(name)
      == (indexed.has(name)
        and not gathered.messages.has(name)
        and any file in batch { file.name == name })
  }

  batch
    .map(file => copy file.name)
    .filter(name => indexed.has(name) and not gathered.messages.has(name))
}
