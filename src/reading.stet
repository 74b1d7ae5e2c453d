// Reads a mail file for the index, and reports what was wrong with it.
import io
import logging
import ./draft { Prepared }
import ./mail
import ./mail_file
import ./maildirs { MailFile }

pub type Reading = ready(Prepared, Remarks) | unreadable(io.Error) | undecodable

// What the log should say about a message that was indexed.
pub data Remarks { is_file_cut: Bool, is_text_cut: Bool, problems: List<Text> }

pub fn read_file(file: MailFile) -> Reading {
  claim if result is :ready(prepared, _) {
    prepared.message.path == file.name and prepared.message.stamp == file.stamp
  }

  claim if result is :ready(prepared, _) {
    any mail.decode(decoded_file) returned decoded {
      prepared.text == decoded.words and any mail_file.read(path, _) returned start {
        path == file.path and start.bytes == decoded_file
      }
    }
  }

  claim before mail.decode(given, text_limit) { given.size <= 64 << 20 and text_limit == 4 << 20 }

  mail_file.isolated(() => {
    contents = mail_file.read(file.path) catch e { return Reading.unreadable(e) }
    decoded = contents.decode()
    remarks = Remarks {
      is_file_cut: contents.is_cut,
      is_text_cut: decoded.is_text_cut,
      problems: decoded.problems,
    }

    Reading.ready(draft.prepare(file.name, file.stamp, decoded), remarks)
  }) catch _ {
    :undecodable
  }
}

// What was left out. A file that has just disappeared doesn't count.
pub data Skipped { count: Int = 0, is_worth_retrying: Bool = false }

pub fn Skipped.add(edit self, e: io.Error) {
  @count += 1
  if e.reason is not :denied { @is_worth_retrying = true }  // A change of mode is reported anyway.
}

// Logs anything that the user should know about this file, and counts it if it was skipped.
pub fn Reading.report(self, name: Str, edit skipped: Skipped) {
  match self {
    :ready(_, remarks) => remarks.log(name)
    :unreadable(e) if maildirs.means_absent(e) => {}
    :unreadable(e) => {
      maildirs.log_unreadable(name, e)
      skipped.add(e)
    }
    :undecodable => {
      logging.error("skipped a message that couldn't be decoded", [("path", "{name}")])
      skipped.count += 1
    }
  }
}

fn Remarks.log(self, name: Str) {
  if @is_file_cut {
    logging.warn("read only the start of a large file", [
      ("path", "{name}"),
      ("limit", "{mail_file.max_file_bytes >> 20} MiB"),
    ])
  }

  if @is_text_cut {
    logging.warn("indexed only the start of a long text", [
      ("path", "{name}"),
      ("limit", "{mail_file.max_text_bytes >> 20} MiB"),
    ])
  }

  if not @problems.is_empty() {
    logging.warn("indexed a malformed message", [
      ("path", "{name}"),
      ("problems", "{@problems.join("; ")}"),
    ])
  }
}
