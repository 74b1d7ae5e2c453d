// Makes a maildir of links to a search's matches, for a mail program to open.
import backoff
import io
import system
import unix { FileControl }
import uuid
import ./maildirs
import ./segment { Message }

// Where a link waits to be removed. It's not tmp itself, whose old files mail programs delete.
const aside_folder = "tmp/mailsearch-clearing"

// The maildir has this regular file, which clearing it out would destroy.
pub data HoldsMail { path: Text }

// Makes the maildir if it's missing, and leaves just a link to each message in its cur and new.
// No other search changes them until the lock that it returns is dropped.
pub fn fill(path: Path, messages: [Message]) -> io.Lock {
  // No mail is lost. Nothing is removed or replaced in cur or new, where a file may arrive at any
  // moment, but only once it has been moved aside and then seen not to be a file.
  claim before io.Folder.remove(from, name, _) {
    is_aside(name) and was_just_seen_not_to_be_file(from, name)
  }

  claim before io.Folder.rename(_, _, to, _, into) { is_aside(to) and into is none }
  claim never uses files except [
    files.read,
    io.Folder.open_or_create,
    io.Folder.make_folders,
    io.Folder.lock,
    io.Folder.rename,
    io.Folder.rename_new,
    io.Folder.remove,
    io.Folder.remove_folder_if_empty,
    io.Folder.sync,
    add_link,
  ]

  // Links are only made once cur and new have been seen to be empty, and then one for each message.
  claim before add_link(_, _, _) { last leftovers returned names and names.is_empty() }
  claim if succeeds { last leftovers returned names and names.is_empty() }
  claim before io.Folder.remove(_, _, _) { not add_link called }
  claim before io.Folder.rename(_, _, _, _, _) { not add_link called }
  claim if succeeds { add_link.calls.size == messages.size }
  claim if succeeds {
    every at, message in messages {
      any add_link(_, name, target) returned _ {
        target == message.path and name == link_name(at + 1, message.path)
      }
    }
  }

  maildirs.check_not_for_mail(path)
  maildir = io.Folder.open_or_create(path)
  _ = leftovers(maildir)  // One that's refused isn't even given the folders that it lacks.
  for name in ["cur", "new", "tmp"] { maildir.make_folders(name) }
  cur = maildir.subfolder("cur")

  // The maildir's top may be the index's folder too, which a watcher keeps locked.
  lock = cur.lock()
  clear(maildir)
  for at, message in messages { add_link(cur, link_name(at + 1, message.path), message.path) }
  for name in ["cur", "new"] { maildir.sync(name) }
  lock
}

spec fn is_aside(name: Str) -> Bool { name.starts_with("tmp/mailsearch-clearing/") }

spec fn was_just_seen_not_to_be_file(maildir: io.Folder, name: Str) -> Bool {
  last io.Folder.stat(folder, seen) returned some(stat)
    and identical(folder, maildir)
    and seen == name
    and stat.kind is not :file | :unknown
}

fn clear(maildir: io.Folder) {
  discard_all(maildir) catch e {
    _ = maildir.remove_folder_if_empty(aside_folder) catch _ { false }
    fail e
  }

  _ = maildir.remove_folder_if_empty(aside_folder)
}

// It looks again until nothing is left, since a mail program may rename a link meanwhile.
fn discard_all(maildir: io.Folder) {
  loop {
    names = leftovers(maildir)
    if names.is_empty() { return }
    maildir.make_folders(aside_folder)
    for name in reverse names { discard(maildir, name) }
    maildir.sync(aside_folder)  // A move isn't durable until both its folders are synced.
  }
}

// Returns all that's below cur and new, or that an earlier search left aside, with each folder
// before what it holds.
fn leftovers(maildir: io.Folder) -> List<Text> {
  var names = List<Text>()
  for folder in ["new", "cur", aside_folder] {
    entries = maildir.walk(folder, _ => true) catch io.Error { reason: :missing, .. } { continue }
    for entry in entries {
      name = "{folder}/{entry.name}"
      if may_be_mail(entry.stat) { fail HoldsMail { path: maildir.name_of(name) } }
      names.push(name)
    }
  }

  names
}

fn may_be_mail(stat: io.Stat) -> Bool { stat.kind is :file | :unknown }

// Removes what has this name now, unless it's a file, or a folder with something in it.
fn discard(maildir: io.Folder, name: Str) {
  // Looking again means that a file is hardly ever moved, even for a moment.
  stat = maildir.stat(name) else return
  if may_be_mail(stat) { fail HoldsMail { path: maildir.name_of(name) } }
  if stat.kind is :folder {
    _ = maildir.remove_folder_if_empty(name, durable: false)
  } else {
    discard_link(maildir, name)
  }
}

// Linux can't remove a name only if it's still a link's. So whatever has the name is moved to one
// that no other program knows, and looked at there.
fn discard_link(maildir: io.Folder, name: Str) {
  aside = "{aside_folder}/{uuid.v4(Random.bytes(16))}"
  moved = {
    // On NFS, `rename_new` takes two steps, and would lose a file that arrived between them.
    maildir.rename(name, aside, durable: false)
    maildir.stat(aside)
  } catch e {
    if maildirs.means_absent(e) { return }
    _ = put_back(maildir, aside, name)  // Even a rename that fails may have moved it.
    fail e
  }

  stat = moved else return
  if may_be_mail(stat) {
    fail HoldsMail { path: maildir.name_of(put_back(maildir, aside, name)) }
  }

  if stat.kind is :folder {
    _ = put_back(maildir, aside, name)
  } else {
    maildir.remove(aside, durable: false)
  }
}

// Returns the name that it's left with, which is `aside` if its own has been taken.
fn put_back(maildir: io.Folder, aside: Str, name: Str) -> Text {
  backoff.retry_any_failure(() => {
    maildir.rename_new(aside, name) catch io.Error { reason: :exists | :missing, .. } {}
  })

  if maildir.exists(aside) { aside } else { name }
}

// The file's own name comes last, since a mail program reads the flags from its end.
fn link_name(line_number: Int, target: Str) -> Text {
  file_name = target.cut_last('/').1 else panic("the index has absolute paths")
  "{line_number}.{file_name}"
}

// `make_symlink` only links to what the program may change, and it may not change mail.
fn add_link(cur: io.Folder, name: Str, target: Str) {
  claim FileControl.any_link_in.calls.size <= 1
  claim never uses files except [FileControl.any_link_in]
  claim if succeeds {
    any FileControl.any_link_in(to, _, at) returned :done {
      to == system.raw_name_bytes(target) and at == system.raw_name_bytes(name)
    }
  }

  made =
    FileControl.any_link_in(system.raw_name_bytes(target), cur.handle, system.raw_name_bytes(name))

  if made is :failed(reason) { fail cur.error(name, reason) }
}
