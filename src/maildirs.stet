// Looks at the mail folders, to learn which messages are there now.
import io
import logging
import ./mail
import ./segment { Stamp }

// A folder that the user named, with any number of maildirs at or below it.
pub type Root {
  pub readonly path: Path,
  name: Text,             // its absolute path, with no links and no slash at the end
  identity: (Int, Int)?,  // its device and inode, or none if it can't be reached
}

pub fn Root.open(path: Path) -> Root {
  _ = io.Folder.open_to_read(path)
  Root.locate(path)
}

fn Root.locate(path: Path) -> Root {
  Root {
    path,
    name: real_name(path),
    identity: io.stat(path).map(stat => (stat.device, stat.inode)),
  }
}

fn real_name(path: Path) -> Text { io.real_path(path).trim_suffix("/") }

// Returns what the names of the messages below this folder begin with. It needn't be readable.
pub fn folder_name(path: Path) -> Text {
  name = real_name(path)
  if io.stat(path)?.kind is not some(:folder) { fail io.error(path, :not_folder) }
  name
}

// Returns the root as its path leads now, which changes if a link or a folder on the way does. One
// that can't be reached keeps its name, and a look at it says why.
pub fn Root.located_again(self) -> Root {
  Root.locate(@path) catch _ { Root { ..self, identity: none } }
}

pub fn Root.is_same_place(self, other: Root) -> Bool {
  @name == other.name and @identity == other.identity
}

// A message is known by its absolute path, so that a search works from any folder.
pub fn Root.name_of(self, below: Str) -> Text {
  if below.is_empty() { @name } else { "{@name}/{below}" }
}

// A maildir keeps its messages in cur/ and new/. Those in tmp/ are still being delivered.
pub fn is_message_folder(name: Str) -> Bool { name is "cur" | "new" }

// A folder that the program was to write in is a maildir's cur or new.
pub data AmongMail { path: Text }

// Fails if its files would be taken for messages, once links are followed. It needn't exist yet.
pub fn check_not_for_mail(path: Path) {
  resolved = io.real_path(path) catch io.Error { reason: :missing, .. } { path.display() }
  names = resolved.split('/').filter(name => name is not "" | ".")
  if names.last() is some(name) and is_message_folder(name) {
    fail AmongMail { path: path.display() }
  }
}

pub fn is_message(path: Str) -> Bool {
  (folder, some(name)) = path.cut_last('/') else return false
  folder.cut_last('/') is (_, some(folder_name))
    and is_message_folder(folder_name)
    and not name.starts_with(".")
}

pub data MailFile { name: Text, path: Path, stamp: Stamp }

// What was seen in the places that were looked at.
pub type Survey {
  pub readonly present: Map<Text, MailFile> = Map(),
  pub readonly failures: Map<Text, io.Error> = Map(),  // the places that couldn't be looked at
  rewritten: Set<Text> = Set(),
  files: Set<Text> = Set(),
  folders: Set<Text> = Set(),
  entered: Set<Text> = Set(),  // the folders that were seen not to be links
}
  claim every name, file in @present {
    file.name == name and file.stamp.rules_version == mail.rules_version
  }

pub fn Survey.new() -> Survey { Survey {} }

// Looks at all the roots. Nothing outside them counts as present.
pub fn Survey.of_everything(roots: [Root]) -> Survey {
  var survey = Survey { folders: Set.of([""]) }
  for root in roots { survey.look_at_folder(root, "") }
  survey
}

pub fn Survey.look_at_file(edit self, root: Root, below: Str) {
  name = root.name_of(below)
  if not is_message(name) { return }
  _ = @files.add(name)
  if below.cut_last('/') is (folder, some(_)) and not @can_enter(root, folder) { return }
  path = path_in(root, below)
  stat = io.stat_no_follow(path) catch e {
    @note_failure(name, e)
    return
  }

  if stat is some(found) { @note(name, path, found) }
}

// A file that's written twice within a tick of the disk's clock can keep its stamp.
pub fn Survey.look_at_rewritten_file(edit self, root: Root, below: Str) {
  _ = @rewritten.add(root.name_of(below))
  @look_at_file(root, below)
}

pub fn Survey.look_at_folder(edit self, root: Root, below: Str) {
  name = root.name_of(below)
  _ = @folders.add(name)
  if not @can_enter(root, below) { return }
  var unreadable = List<(Text, io.Error)>()
  entries = io.walk(
    path_in(root, below),
    _ => true,
    (inner, e) => unreadable.push(("{name}/{inner}", e)),
  ) catch e {
    @note_failure(name, e)
    return
  }

  for (inner, e) in unreadable { @note_failure(inner, e) }
  for entry in entries { @note("{name}/{entry.name}", entry.path, entry.stat) }
}

// Whether this is a folder that can be reached from the root without following a link. One may have
// taken a folder's place since the event that led here, and no removal behind it would be reported.
fn Survey.can_enter(edit self, root: Root, below: Str) -> Bool {
  if below.is_empty() or @entered.has(root.name_of(below)) { return true }
  if below.cut_last('/') is (parent, some(_)) and not @can_enter(root, parent) { return false }
  stat = io.stat_no_follow(path_in(root, below)) catch e {
    @note_failure(root.name_of(below), e)
    return false
  }

  if stat?.kind is not some(:folder) { return false }
  _ = @entered.add(root.name_of(below))
  true
}

fn path_in(root: Root, below: Str) -> Path {
  if below.is_empty() { return root.path }
  root.path.inside(below) else panic("the system names only what's below the root")
}

fn Survey.note(edit self, name: Str, path: Path, stat: io.Stat) {
  if stat.kind is :folder or not is_message(name) { return }
  if stat.kind is not :file {
    logging.warn("skipped what isn't a regular file", [("path", "{name}")])
    return
  }

  stamp = Stamp {
    size: stat.size,
    modified: stat.modified,
    inode: stat.inode,
    rules_version: mail.rules_version,
  }

  @present[name] = MailFile { name, path, stamp }
}

pub fn means_absent(e: io.Error) -> Bool { e.reason is :missing | :not_folder }

pub fn log_unreadable(name: Str, e: io.Error) {
  logging.warn("skipped what can't be read", [("path", "{name}"), ("reason", "{e.reason}")])
}

fn Survey.note_failure(edit self, name: Str, e: io.Error) {
  if means_absent(e) { return }
  log_unreadable(name, e)
  @failures[name] = e
}

// Returns the files that the index lacks, has an older version of, or read by other rules.
pub fn Survey.stale(self, indexed_stamp: fn(Str) -> Stamp?) -> List<MailFile> {
  claim every file in result { @present.get(file.name)?.stamp == file.stamp }
  claim every name, file in @present {
    indexed_stamp(name) == file.stamp or any each in result { each.name == name }
  }

  @present.filter_map((name, file) => {
    if indexed_stamp(name) != file.stamp or @rewritten.has(name) { some(copy file) } else { none }
  })
}

// Returns the indexed files that are known to be gone. One that couldn't be looked for isn't.
pub fn Survey.gone<V>(self, indexed: Map<Text, V>) -> List<Text> {
  claim every name: Text {
    result.has(name)
      == (indexed.has(name)
        and not @present.has(name)
        and @was_looked_for(name)
        and not any place, _ in @failures { is_within(name, place) })
  }

  suspects = if @folders.is_empty() {
    @files.keys().filter(name => indexed.has(name))
  } else {
    indexed.filter_map((name, _) => if @present.has(name) { none } else { some(copy name) })
  }

  prove every name, _ in indexed {
    if not @present.has(name) and @was_looked_for(name) { suspects.has(name) }
  }

  unreadable = Set.of(@failures.keys())
  prove every name in suspects {
    is_at_or_below(name, unreadable) == any place, _ in @failures { is_within(name, place) }
  }

  suspects.filter(name => {
    was_looked_for = @files.has(name) or is_at_or_below(name, @folders)
    was_looked_for and not @present.has(name) and not is_at_or_below(name, unreadable)
  })
}

spec fn Survey.was_looked_for(self, name: Text) -> Bool {
  @files.has(name) or any folder in @folders { is_within(name, folder) }
}

pub spec fn is_within(name: [u8], place: [u8]) -> Bool {
  name.starts_with(place) and (name.size == place.size or name[place.size] == '/')
}

pub fn is_at_or_below(name: Str, places: Set<Text>) -> Bool {
  claim result == any listed in places { is_within(name, listed) }

  var place = name
  while not places.has(place) {
    invariant is_within(name, place)
    invariant every listed in places {
      if is_within(name, listed) { listed.size <= place.size }
    }

    (parent, some(_)) = place.cut_last('/') else return false
    place = parent
  }

  true
}
