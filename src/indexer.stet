// Brings the index into line with a survey of the mail folders.
import cores
import io
import logging
import tasks
import ./draft { Draft, Prepared }
import ./index { Index }
import ./mail
import ./maildirs { MailFile, Survey }

// A batch is held in memory, and applied as one update. So its size limits both the memory that's
// needed and the work that a crash wastes.
const batch_bytes = 64 << 20
const overhead_per_file = 1 << 10

const files_per_round = 512  // how many the cores share out at a time

type Reading = ready(Prepared, problems: List<Text>) | unreadable(io.Error) | undecodable

// What was left out. A file that has just disappeared doesn't count.
pub data Skipped { count: Int = 0, is_worth_retrying: Bool = false }

fn Skipped.add(edit self, e: io.Error) {
  @count += 1
  if e.reason is not :denied { @is_worth_retrying = true }  // A change of mode is reported anyway.
}

pub fn apply(edit index: Index, survey: Survey, max_batch_bytes: Int = batch_bytes) -> Skipped {
  var skipped = Skipped {}
  for _, e in survey.failures { skipped.add(e) }
  var gone = survey.gone(index.catalog.files)
  stale = survey.stale(name => index.catalog.files.get(name)?.stamp)

  // This finishes a merge that was cut short. Changes come first, as they need much less room.
  if stale.is_empty() and gone.is_empty() { index.compact() }
  var done = 0
  while done < stale.size or not gone.is_empty() {
    batch = first_batch(stale[done..], max_batch_bytes)
    gathered = read_batch(batch, edit skipped)

    // What the index has for a file that changed and can't be read is out of date.
    for file in batch {
      if index.catalog.files.has(file.name) and not gathered.messages.has(file.name) {
        gone.push(file.name)
      }
    }

    index.update(gathered, gone)
    done += batch.size
    logging.log(:info, "updated the index", numbers: [
      ("indexed", gathered.messages.size),
      ("removed", gone.size),
      ("waiting", stale.size - done),
      ("total", index.catalog.files.size),
    ])
    gone.clear()
    index.compact()
  }

  skipped
}

fn first_batch(files: [MailFile], max_bytes: Int) -> [MailFile] {
  var room = max_bytes
  for at, file in files {
    if file.stamp.size >= room - overhead_per_file { return files[..at + 1] }
    room -= file.stamp.size + overhead_per_file
  }

  files
}

fn read_batch(files: [MailFile], edit skipped: Skipped) -> Draft {
  var gathered = Draft()
  for round in files.chunks(files_per_round) {
    for at, reading in cores.map(round, file => read_file(file)) {
      name = round[at].name
      match reading {
        :ready(prepared, problems) => {
          gathered.add(prepared)
          if not problems.is_empty() {
            logging.warn("indexed a malformed message", [
              ("path", "{name}"),
              ("problems", "{problems.join("; ")}"),
            ])
          }
        }
        :unreadable(e) if maildirs.means_absent(e) => {}
        :unreadable(e) => {
          maildirs.log_unreadable(name, e)
          skipped.add(e)
        }
        :undecodable => {
          logging.error("skipped a message that couldn't be decoded", [("path", "{name}")])
          skipped.count += 1
        }
      }
    }
  }

  gathered
}

fn read_file(file: MailFile) -> Reading {
  contents = io.read(file.path) catch e { return :unreadable(e) }

  // Anyone can send mail. A message that hit a bug would otherwise stop every later run too.
  tasks.isolated(() => {
    decoded = mail.decode(contents)
    Reading.ready(draft.prepare(file.name, file.stamp, decoded), decoded.problems)
  }) catch _ {
    :undecodable
  }
}
