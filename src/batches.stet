// Decides how many files go into one update of the index, and reads them on all the cores.
import cores
import ./draft { Draft }
import ./maildirs { MailFile }
import ./reading { Skipped, read_file }

pub data Limits {
  // A batch is applied as one update, so its size limits the work that a crash wastes.
  bytes: Int = 64 << 20,
  // Text whose words are all different takes some 50 times its size in memory. So a batch ends
  // early once its draft has taken this much.
  draft_memory: Size = 256 << 20,
}

const overhead_per_file = 1 << 10

// The cores only share out a little of a batch at a time, since the draft is measured in between.
const round_bytes = 8 << 20
const files_per_round = 512

// Reads the first of the waiting files into a draft. Returns it, and how many it got through.
pub fn read_next(waiting: [MailFile], limits: Limits, edit skipped: Skipped) -> (Draft, Size) {
  claim if succeeds {
    result.1 <= waiting.size and is_read_from(result.0, waiting[..result.1])
  }

  files = first_files(waiting, limits.bytes)
  var gathered = Draft(), done = 0
  while done < files.size and gathered.memory() <= limits.draft_memory {
    round = first_files(files[done..].first_items(files_per_round), round_bytes)
    done += round.size
    readings = cores.map(round, file => read_file(file))
    prove every at, outcome in readings {
      if outcome is :ready(prepared, _) {
        prepared.message.path == round[at].name and prepared.message.stamp == round[at].stamp
      }
    }

    for at, outcome in readings {
      // Without this, the claim takes a long search.
      invariant is_read_from(gathered, files[..done])

      if outcome is :ready(prepared, _) { gathered.add(prepared) }
      outcome.report(round[at].name, edit skipped)
    }
  }

  (gathered, done)
}

pub spec fn is_read_from(gathered: Draft, files: [MailFile]) -> Bool {
  every path, message in gathered.messages {
    any file in files { file.name == path and file.stamp == message.stamp }
  }
}

// Returns the files up to the one that reaches `max_bytes`.
fn first_files(files: [MailFile], max_bytes: Int) -> [MailFile] {
  claim result.size <= files.size and every at, file in result { identical(file, files[at]) }

  var room = max_bytes
  for at, file in files {
    if file.stamp.size >= room - overhead_per_file { return files[..at + 1] }
    room -= file.stamp.size + overhead_per_file
  }

  files
}
