// Makes a maildir of links to a search's matches, for a mail program to open.
import io
import system
import unix { FileControl }
import ./segment { Message }

// Makes the maildir if it's missing, and links to each of the messages from its cur.
pub fn fill(path: Path, messages: [Message]) {
  maildir = io.Folder.open_or_create(path)
  for name in ["cur", "new", "tmp"] { maildir.make_folders(name) }
  cur = maildir.subfolder("cur")
  for at, message in messages { add_link(cur, link_name(at + 1, message.path), message.path) }
  cur.sync()
}

// The file's own name comes last, since a mail program reads the flags from its end.
fn link_name(line_number: Int, target: Str) -> Text {
  file_name = target.cut_last('/').1 else panic("the index has absolute paths")
  "{line_number}.{file_name}"
}

// `make_symlink` only links to what the program may change, and it may not change mail.
fn add_link(cur: io.Folder, name: Str, target: Str) {
  made =
    FileControl.any_link_in(system.raw_name_bytes(target), cur.handle, system.raw_name_bytes(name))

  if made is :failed(reason) { fail cur.error(name, reason) }
}
