// Reads and decodes one mail file, within the limits on its size, its text and its memory.
import io
import tasks
import ./mail { Mail }

// Only this much of a file is read, as if it ended there.
pub const max_file_bytes = 64 << 20

// Only this much of the body's text is looked at, as if it ended there.
pub const max_text_bytes = 4 << 20

// One file mustn't make an update take 1 GB. This fits any text within the limits on size, and
// leaves room for the rest of a batch. Only a file that's built to swell, as by millions of
// attributes in one tag, needs more.
const max_memory = 600 << 20

// Does the work on one file, and fails with a `tasks.StopReport` if that panics or needs too much
// memory. Anyone can send mail, and a message that hit a bug would otherwise stop every later run.
pub fn isolated<R: Copy + Owned, E: Copy>(work: concurrent fn() -> R fails E) -> R {
  tasks.isolated(limits: tasks.Limits { memory: max_memory }, () => work())
}

// What's read of a file, which is all of it unless it's cut.
pub type FileStart { pub readonly bytes: List<u8>, pub readonly is_cut: Bool }

pub fn FileStart.decode(self) -> Mail { mail.decode(@bytes, max_text_bytes) }

pub fn read(path: Path, max_bytes: Size = max_file_bytes) -> FileStart {
  claim if succeeds { result.bytes.size <= max_bytes }
  claim if succeeds and not result.is_cut {
    any io.read(named, _) returned contents { named == path and contents == result.bytes }
  }

  whole = io.read(path, max_bytes) catch io.Error { reason: :too_large, .. } {
    return read_cut(io.open(path), max_bytes)
  }

  FileStart { bytes: whole, is_cut: false }
}

// Like `read`, for a caller that has opened the file to check it, and so knows its size.
pub fn read_open(file: io.File, size: Int) -> FileStart {
  claim if succeeds { result.bytes.size <= max_file_bytes }

  if size > max_file_bytes { return read_cut(file, max_file_bytes) }
  FileStart { bytes: file.read_all(max_file_bytes), is_cut: false }
}

fn read_cut(file: io.File, max_bytes: Size) -> FileStart {
  claim if succeeds { result.bytes.size <= max_bytes and result.is_cut }

  var bytes = file.read_exact(0, max_bytes) else fail file.error(:changed)

  // Half a character would make UTF-8 that isn't labeled look like some other charset.
  bytes.truncate(bytes.trim_partial_char().size)
  FileStart { bytes, is_cut: true }
}
