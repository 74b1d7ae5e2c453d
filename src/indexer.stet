// Brings the index into line with a survey of the mail folders.
import cores
import io
import logging
import ./catalog { Files }
import ./draft { Draft, Prepared }
import ./index { Index }
import ./mail
import ./mail_file
import ./maildirs { MailFile, Survey }
import ./segment { Stamp }

// A batch is applied as one update, so its size limits the work that a crash wastes.
const batch_bytes = 64 << 20
const overhead_per_file = 1 << 10

// Text whose words are all different takes some 50 times its size in memory. So a batch ends early
// once its draft has taken this much, and the cores only share out a little of it at a time.
const draft_memory = 256 << 20
const round_bytes = 8 << 20
const files_per_round = 512

type Reading = ready(Prepared, Remarks) | unreadable(io.Error) | undecodable

// What the log should say about a message that was indexed.
data Remarks { is_file_cut: Bool, is_text_cut: Bool, problems: List<Text> }

// What was left out. A file that has just disappeared doesn't count.
pub data Skipped { count: Int = 0, is_worth_retrying: Bool = false }

fn Skipped.add(edit self, e: io.Error) {
  @count += 1
  if e.reason is not :denied { @is_worth_retrying = true }  // A change of mode is reported anyway.
}

pub fn apply(
  edit index: Index,
  survey: Survey,
  max_batch_bytes: Int = batch_bytes,
  max_draft_memory: Size = draft_memory,
) -> Skipped {
  // A file that the survey found to be gone has left the index.
  claim if succeeds {
    every name in survey.gone(old index.catalog.files) { not index.catalog.files.has(name) }
  }

  // No entry is left from an older version of a file that it saw, or from other rules.
  claim if succeeds {
    every name, file in survey.present {
      is_current_or_absent(index.catalog.files, name, file.stamp)
    }
  }

  // A file that it neither saw nor found to be gone is still there, even after a failure.
  claim every name, known in old index.catalog.files {
    if not survey.gone(old index.catalog.files).has(name) and not survey.present.has(name) {
      index.catalog.files.get(name)?.stamp == known.stamp
    }
  }

  var skipped = Skipped {}
  for _, e in survey.failures { skipped.add(e) }
  var gone = survey.gone(index.catalog.files)
  spec all_gone = gone
  stale = survey.stale(name => index.catalog.files.get(name)?.stamp)

  // This finishes a merge that was cut short. Changes come first, as they need much less room.
  if stale.is_empty() and gone.is_empty() { index.compact() }
  var done = 0
  while done < stale.size or not gone.is_empty() {
    invariant every name in gone { all_gone.has(name) }
    invariant every name in all_gone { gone.has(name) or not index.catalog.files.has(name) }
    invariant every name, file in survey.present {
      is_current_or_absent(index.catalog.files, name, file.stamp)
        or any at in done..stale.size { stale[at].name == name }
    }

    invariant every name, known in old index.catalog.files {
      all_gone.has(name)
        or survey.present.has(name)
        or index.catalog.files.get(name)?.stamp == known.stamp
    }

    offered = first_files(stale[done..], max_batch_bytes)
    (gathered, count) = read_batch(offered, max_draft_memory, edit skipped)
    batch = offered[..count]
    prove every file in batch { survey.present.get(file.name)?.stamp == file.stamp }
    prove every path, message in gathered.messages {
      survey.present.get(path)?.stamp == message.stamp
    }

    // What the index has for a file that changed and can't be read is out of date.
    gone.append(unread(batch, gathered, index.catalog.files))
    index.update(gathered, gone)
    done += batch.size
    logging.log(:info, "updated the index", numbers: [
      ("indexed", gathered.messages.size),
      ("removed", gone.size),
      ("waiting", stale.size - done),
      ("total", index.catalog.files.size),
    ])
    gone.clear()
    index.compact()
  }

  skipped
}

spec fn is_current_or_absent(files: Files, name: Text, stamp: Stamp) -> Bool {
  files.get(name) is not some(known) or known.stamp == stamp
}

// Returns the files that are in the index and the batch, but not in its draft.
fn unread(batch: [MailFile], gathered: Draft, indexed: Files) -> List<Text> {
  claim every name: Text {
    result.has(name)
      == (indexed.has(name)
        and not gathered.messages.has(name)
        and any file in batch { file.name == name })
  }

  batch
    .map(file => copy file.name)
    .filter(name => indexed.has(name) and not gathered.messages.has(name))
}

// Returns the files up to the one that reaches `max_bytes`.
fn first_files(files: [MailFile], max_bytes: Int) -> [MailFile] {
  claim result.size <= files.size and every at, file in result { identical(file, files[at]) }

  var room = max_bytes
  for at, file in files {
    if file.stamp.size >= room - overhead_per_file { return files[..at + 1] }
    room -= file.stamp.size + overhead_per_file
  }

  files
}

// Reads the files until the draft is full. Returns it, and how many of them it got through.
fn read_batch(files: [MailFile], max_memory: Size, edit skipped: Skipped) -> (Draft, Size) {
  claim if succeeds {
    result.1 <= files.size and is_read_from(result.0, files[..result.1])
  }

  var gathered = Draft(), done = 0
  while done < files.size and gathered.memory() <= max_memory {
    round = first_files(files[done..].first_items(files_per_round), round_bytes)
    done += round.size
    readings = cores.map(round, file => read_file(file))
    prove every at, reading in readings {
      if reading is :ready(prepared, _) {
        prepared.message.path == round[at].name and prepared.message.stamp == round[at].stamp
      }
    }

    for at, reading in readings {
      invariant is_read_from(gathered, files[..done])

      name = round[at].name
      match reading {
        :ready(prepared, remarks) => {
          gathered.add(prepared)
          remarks.log(name)
        }
        :unreadable(e) if maildirs.means_absent(e) => {}
        :unreadable(e) => {
          maildirs.log_unreadable(name, e)
          skipped.add(e)
        }
        :undecodable => {
          logging.error("skipped a message that couldn't be decoded", [("path", "{name}")])
          skipped.count += 1
        }
      }
    }
  }

  (gathered, done)
}

fn Remarks.log(self, name: Str) {
  if @is_file_cut {
    logging.warn("read only the start of a large file", [
      ("path", "{name}"),
      ("limit", "{mail_file.max_file_bytes >> 20} MiB"),
    ])
  }

  if @is_text_cut {
    logging.warn("indexed only the start of a long text", [
      ("path", "{name}"),
      ("limit", "{mail_file.max_text_bytes >> 20} MiB"),
    ])
  }

  if not @problems.is_empty() {
    logging.warn("indexed a malformed message", [
      ("path", "{name}"),
      ("problems", "{@problems.join("; ")}"),
    ])
  }
}

spec fn is_read_from(gathered: Draft, files: [MailFile]) -> Bool {
  every path, message in gathered.messages {
    any file in files { file.name == path and file.stamp == message.stamp }
  }
}

fn read_file(file: MailFile) -> Reading {
  claim if result is :ready(prepared, _) {
    prepared.message.path == file.name and prepared.message.stamp == file.stamp
  }

  claim if result is :ready(prepared, _) {
    any mail.decode(decoded_file) returned decoded {
      prepared.text == decoded.words and any mail_file.read(path, _) returned start {
        path == file.path and start.bytes == decoded_file
      }
    }
  }

  claim before mail.decode(given, text_limit) { given.size <= 64 << 20 and text_limit == 4 << 20 }

  mail_file.isolated(() => {
    contents = mail_file.read(file.path) catch e { return Reading.unreadable(e) }
    decoded = contents.decode()
    remarks = Remarks {
      is_file_cut: contents.is_cut,
      is_text_cut: decoded.is_text_cut,
      problems: decoded.problems,
    }

    Reading.ready(draft.prepare(file.name, file.stamp, decoded), remarks)
  }) catch _ {
    :undecodable
  }
}
