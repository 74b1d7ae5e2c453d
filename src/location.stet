// Looks at the folder that's named for the index, without changing it.
import crc
import error
import io
import server/wal
import ./segment

pub const log_name = "log"

pub type Holding =
  | nothing  // or only the start of an index, whose making was cut short
  | index
  | index_and_more
  | other_files

// Names alone don't say whose files these are, since anyone may have a log.0.
pub fn holding(path: Path) -> Holding {
  folder = io.Folder.open_to_read(path)
  entries = folder.list()
  logs = entries.filter(entry => entry.stat.kind is :file and is_log_name(entry.name))
  for log in logs {
    if begins_like_log(folder.open(log.name)) {
      return if entries.all(entry => is_for_index(entry)) { :index } else { :index_and_more }
    }
  }

  if logs.size < entries.size { return :other_files }
  if logs.all(log => log.stat.size == 0) or is_unfinished_log(path) {
    :nothing
  } else {
    :other_files
  }
}

fn is_log_name(name: Str) -> Bool { name == "{log_name}.0" or name == "{log_name}.1" }

// The log saves what it drops after a crash in its .torn file.
fn is_for_index(entry: io.Entry) -> Bool {
  entry.stat.kind is :file
    and (is_log_name(entry.name)
      or entry.name == "{log_name}.torn"
      or (segment.number_of(entry.name) is some(number)
        and entry.name == segment.file_name(number)))
}

const log_start_bytes = 256
const spare_log = "\n{"-".repeat(62)}\n"

// `wal` can't tell a damaged log from someone else's file, and adds to either as it opens them. One
// of its two files begins with line breaks, and then a line that starts with its own checksum. The
// other is usually a spare.
fn begins_like_log(file: io.File) -> Bool {
  var buffer = List.filled(log_start_bytes, u8(0))
  size = file.read_at(0, edit buffer)
  start = buffer[..size]
  if start == spare_log.bytes { return true }
  (checksum, some(rest)) = start[start.skip(0, "\n")..].cut('\n').0.cut(' ') else return false
  not rest.is_empty() and checksum.to_int() == Int(crc.crc32c(0, rest))
}

// Whether both files are there, with no more than a part of the log's first write in them.
fn is_unfinished_log(path: Path) -> Bool {
  wal.read(path, log_name, _ => false) catch error.Error { cause: :damaged | :missing, .. } {
    return false
  }

  true
}
