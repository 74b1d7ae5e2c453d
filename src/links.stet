// Makes a maildir of links to a search's matches, for a mail program to open.
import io
import system
import unix { FileControl }
import ./segment { Message }

// The maildir has this regular file in its cur or new, which clearing them out would destroy.
pub data HoldsMail { path: Text }

// Makes the maildir if it's missing, and leaves just a link to each message in its cur and new.
// No other search changes them until the lock that it returns is dropped.
pub fn fill(path: Path, messages: [Message]) -> io.Lock {
  // No mail is lost: a name is only removed if it was seen to be something other than a file.
  claim before io.Folder.remove(from, name, _) { was_seen_not_to_be_file(from, name) }
  claim never uses files except [
    files.read,
    io.Folder.open_or_create,
    io.Folder.make_folders,
    io.Folder.lock,
    io.Folder.remove,
    io.Folder.sync,
    add_link,
  ]

  // Links are only made once cur and new have been seen to be empty, and then one for each message.
  claim before add_link(_, _, _) { last leftovers returned names and names.is_empty() }
  claim if succeeds { last leftovers returned names and names.is_empty() }
  claim before io.Folder.remove(_, _, _) { not add_link called }
  claim if succeeds { add_link.calls.size == messages.size }
  claim if succeeds {
    every at, message in messages {
      any add_link(_, name, target) returned _ {
        target == message.path and name == link_name(at + 1, message.path)
      }
    }
  }

  maildir = io.Folder.open_or_create(path)
  _ = leftovers(maildir)  // One that's refused isn't even given the folders that it lacks.
  for name in ["cur", "new", "tmp"] { maildir.make_folders(name) }
  cur = maildir.subfolder("cur")

  // The maildir's top may be the index's folder too, which a watcher keeps locked.
  lock = cur.lock()
  clear(maildir)
  for at, message in messages { add_link(cur, link_name(at + 1, message.path), message.path) }
  for name in ["cur", "new"] { maildir.sync(name) }
  lock
}

spec fn was_seen_not_to_be_file(maildir: io.Folder, name: Str) -> Bool {
  any io.Folder.walk(walked, folder, _, _) returned entries {
    identical(walked, maildir) and folder is "cur" | "new" and any entry in entries {
      name == "{folder}/{entry.name}" and entry.stat.kind is not :file
    }
  }
}

// It looks again until nothing is left, since a mail program may rename a link meanwhile.
fn clear(maildir: io.Folder) {
  loop {
    names = leftovers(maildir)
    if names.is_empty() { return }
    for name in reverse names { maildir.remove(name, durable: false) }
  }
}

// Returns all that's below cur and new, with each folder before what it holds.
fn leftovers(maildir: io.Folder) -> List<Text> {
  claim if succeeds {
    every name in result { was_seen_not_to_be_file(maildir, name) }
  }

  var names = List<Text>()
  for folder in ["new", "cur"] {
    if not maildir.exists(folder) { continue }
    for entry in maildir.walk(folder, _ => true) {
      name = "{folder}/{entry.name}"
      if entry.stat.kind is :file | :unknown { fail HoldsMail { path: maildir.name_of(name) } }
      names.push(name)
    }
  }

  names
}

// The file's own name comes last, since a mail program reads the flags from its end.
fn link_name(line_number: Int, target: Str) -> Text {
  file_name = target.cut_last('/').1 else panic("the index has absolute paths")
  "{line_number}.{file_name}"
}

// `make_symlink` only links to what the program may change, and it may not change mail.
fn add_link(cur: io.Folder, name: Str, target: Str) {
  claim FileControl.any_link_in.calls.size <= 1
  claim never uses files except [FileControl.any_link_in]
  claim if succeeds {
    any FileControl.any_link_in(to, _, at) returned :done {
      to == system.raw_name_bytes(target) and at == system.raw_name_bytes(name)
    }
  }

  made =
    FileControl.any_link_in(system.raw_name_bytes(target), cur.handle, system.raw_name_bytes(name))

  if made is :failed(reason) { fail cur.error(name, reason) }
}
