// These tests use a fake disk and simulated time. test/watch.sh uses real ones.
import file_details
import system { Disks, FakeDisk, FakeLog }
import unix { FakeWatch }
import ./searches

with Fs, Disk, Disks, FileInfo, FileControl = FakeDisk.new(),
  Watch = FakeWatch.new(),
  Log = FakeLog.new()

// Delivers a message as a mail server does, by way of tmp/.
fn deliver(maildir: Str, name: Str, body: Str = "word") {
  top = system.any_path(maildir)
  for folder in ["tmp", "new", "cur"] { io.make_folders("{top}/{folder}") }
  io.save("{top}/tmp/{name}", "\n{body}")
  io.rename("{top}/tmp/{name}", "{top}/new/{name}")
}

// Returns what a search finds a second from now.
fn found_soon(phrase: Str = "word") -> Text {
  _ = tasks.sleep(1s)
  searches.found(phrase).join(" ")
}

// Runs the scene while home/ and work/ are watched. It begins with one message in the index.
fn while_watching<E>(scene: fn() fails E) {
  deliver("home", "1")
  io.make_folders("work")
  while_watching_roots([Root.open("home"), Root.open("work")], () => {
    expect found_soon() == "home/new/1"
    scene()
  })
}

pub fn while_watching_roots<E>(roots: [Root], scene: fn() fails E) {
  tasks.cancel_when(
    () => scene(),
    () => {
      {
        var index = Index.open("index")
        run(edit index, roots)
      } catch e {
        panic("the watcher failed: {e}")
      }
    },
  )
}

test "a message is followed as it arrives, is read, is filed and is deleted" {
  while_watching(() => {
    deliver("work/inbox", "2")
    expect found_soon() == "home/new/1 work/inbox/new/2"
    io.rename("home/new/1", "home/cur/1:2,S")
    expect found_soon() == "home/cur/1:2,S work/inbox/new/2"
    io.rename("home/cur/1:2,S", "work/inbox/cur/1:2,S")
    expect found_soon() == "work/inbox/cur/1:2,S work/inbox/new/2"
    io.remove("work/inbox/new/2")
    expect found_soon() == "work/inbox/cur/1:2,S"
  })
}

test "a whole folder is followed as it's moved in, renamed and moved out" {
  while_watching(() => {
    deliver("outside", "2")
    io.rename("outside", "work/a")
    expect found_soon() == "home/new/1 work/a/new/2"
    io.rename("work/a", "work/b")
    deliver("work/b", "3")
    expect found_soon() == "home/new/1 work/b/new/2 work/b/new/3"
    io.rename("work/b", "outside")
    expect found_soon() == "home/new/1"
  })
}

test "a root that's moved away leaves the index, and is watched again when it's back" {
  while_watching(() => {
    io.rename("home", "away")
    expect found_soon() == ""
    io.rename("away", "home")
    _ = tasks.sleep(rewatch_delay)
    deliver("home", "2")
    expect found_soon() == "home/new/1 home/new/2"
  })
}

test "a file that's rewritten is read again, even if its stamp is the same" {
  while_watching(() => {
    before = io.stat("home/new/1") else panic("it was delivered")
    file = io.open_to_write("home/new/1")
    file.write_at(1, "else")
    file.close()
    file_details.set_times("home/new/1", before.modified, before.modified)
    expect io.stat("home/new/1") == before
    expect found_soon("else") == "home/new/1" and found_soon() == ""
  })
}

test "a file that's changed with no close to follow is read again" {
  while_watching(() => {
    file = io.open_to_write("home/new/1")
    file.resize(0)
    expect found_soon() == ""
    file.close()
  })
}

test "after lost events, the folders are looked at again" {
  while_watching(() => {
    Fs.files["home/new/unreported"] = copy "\nword".bytes
    Watch.emit(-1, :events_lost, false, 0, [])
    expect found_soon() == "home/new/1 home/new/unreported"
  })
}

test "the index catches up once a full disk has room" {
  while_watching(() => {
    deliver("home", "2")
    Fs.free_bytes = 0
    expect found_soon() == "home/new/1"
    Fs.free_bytes = 1 << 30
    _ = tasks.sleep(retry_delay)
    expect found_soon() == "home/new/1 home/new/2"
  })
}

// Leaves the watcher with a merge that there's no room for. The index is inside the root, as it is
// for `watch ~`.
fn while_disk_is_full<E>(scene: fn() fails E) {
  many_words = List.filled_by(5000, n => "w{n}").join(" ")
  for name in ["1", "2"] { deliver("home", name, "word {many_words}") }
  while_watching_roots([Root.open(".")], () => {
    expect found_soon() == "home/new/1 home/new/2"
    io.remove("home/new/2")
    Fs.free_bytes = 10_000
    expect found_soon() == "home/new/1"
    scene()
  })
}

fn tries_on_full_disk() -> Int { Log.lines.count(line => line.contains("the disk is full")) }

test "a merge that fills the disk isn't set off again by its own files" {
  while_disk_is_full(() => {
    expect tries_on_full_disk() == 1
    _ = tasks.sleep(retry_delay)
    expect tries_on_full_disk() == 2
  })
}

table OtherFile | path: Str {
  log           | "mailsearch.log"
  in_index      | "index/notes"
  undelivered   | "home/tmp/3"
  hidden        | "home/new/.3"
  servers_own   | "home/dovecot.index"
}

type Touch = write(OtherFile) | remove(OtherFile) | rename(OtherFile, to: OtherFile)

test "no change to a file that isn't a message makes the watcher work" (touches: [Touch; 4]) {
  while_disk_is_full(() => {
    for touch in touches {
      match touch {
        :write(file) => io.append_lines(system.any_path(file.path), "line\n")
        :remove(file) => io.remove(system.any_path(file.path))
        :rename(file, to) => if Fs.files.has(file.path) {
          io.rename(system.any_path(file.path), system.any_path(to.path))
        }
      }

      before = Fs.changes_tried
      _ = tasks.sleep(1s)
      expect Fs.changes_tried == before
    }
  })
}

test "a file that couldn't be read for a moment is tried again" {
  while_watching(() => {
    deliver("home", "2")
    Fs.read.answer_next(:failed(:too_many))
    expect found_soon() == "home/new/1"
    _ = tasks.sleep(retry_delay)
    expect found_soon() == "home/new/1 home/new/2"
  })
}

table Maildir | path: Str {
  first       | "work/a"
  second      | "work/b"
  unwatched   | "outside"
}

type Name = x | y
type Word = red | green
data Spot { maildir: Maildir, name: Name }

type Step =
  | deliver(Spot, Word)
  | move(Spot, to: Spot)
  | remove(Spot)
  | move_maildir(Maildir, to: Maildir, leaves_link: Bool)
  | remove_maildir(Maildir)
  | lose_events
  | pause(Pause)

type Steps = List<Step> where it.size <= 12

// The watcher may be anywhere in its wait for changes to settle.
type Pause = Int where 0 <= it <= 150

fn Maildir.folder(self) -> Path { system.any_path(@path) }
fn Spot.path(self) -> Text { "{@maildir.path}/new/{@name.name}" }
fn Spot.file(self) -> Path { system.any_path(@path()) }

// The way to it from work/.
fn Maildir.link_target(self) -> Path {
  match self {
    :first => "a"
    :second => "b"
    :unwatched => "../outside"
  }
}

fn make_maildir(maildir: Maildir) {
  if io.stat_no_follow(maildir.folder())?.kind is not some(:folder) { io.remove(maildir.folder()) }
  io.make_folders("{maildir.folder()}/new")
}

fn remove_maildir(edit mail: Map<Spot, Word>, maildir: Maildir) {
  io.remove_tree(maildir.folder())
  mail.retain((spot, _) => spot.maildir != maildir)
}

// Takes the step on the disk, and in a plain map of the mail.
fn play(edit mail: Map<Spot, Word>, step: Step) {
  match step {
    :deliver(spot, word) => {
      make_maildir(spot.maildir)
      deliver(spot.maildir.path, spot.name.name, word.name)
      mail[spot] = word
    }
    :move(spot, to) => if mail.swap_remove(spot) is some(word) {
      make_maildir(to.maildir)
      io.rename(spot.file(), to.file())
      mail[to] = word
    }
    :remove(spot) => if mail.swap_remove(spot) is not none { io.remove(spot.file()) }
    :move_maildir(maildir, to, leaves_link) => if maildir != to {
      make_maildir(maildir)
      remove_maildir(edit mail, to)
      io.rename(maildir.folder(), to.folder())
      if leaves_link {
        file_details.make_symlink(to.link_target(), maildir.folder())
      }

      mail = Map.of_pairs(mail.map((spot, word) => {
        (if spot.maildir == maildir { Spot { ..spot, maildir: to } } else { spot }, word)
      }))
    }
    :remove_maildir(maildir) => remove_maildir(edit mail, maildir)
    :lose_events => Watch.emit(-1, :events_lost, false, 0, [])
    :pause(ms) => _ = tasks.sleep(Duration.from_ms(ms))
  }
}

fn check_rounds(rounds: [List<Step>]) {
  while_watching(() => {
    var mail = Map<Spot, Word>()
    for steps in rounds {
      for step in steps { play(edit mail, step) }
      for word in Word.all {
        spots = mail.keys().filter(spot => spot.maildir != :unwatched and mail[spot] == word)
        expect found_soon(word.name) == spots.map(spot => spot.path()).sorted().join(" ")
      }

      expect found_soon() == "home/new/1"
    }
  })
}

test "after any changes to the folders, a search finds just the files that are there" (
  rounds: [Steps; 3],
) {
  check_rounds(rounds)
}

test "a link that's left in place of a maildir isn't followed" {
  spot = Spot { maildir: :first, name: :x }
  moved = Spot { ..spot, maildir: each(Maildir.second, :unwatched) }
  move = Step.move_maildir(:first, moved.maildir, true)
  check_rounds([
    [:deliver(spot, :red)],
    each<List<Step>>([move], [:deliver(spot, :green), move]),
    [:remove(moved)],
  ])
}

test "mail that's moved along with the link that names it is found by its new path" {
  deliver("old", "1")
  file_details.make_symlink("old", "mail")
  while_watching_roots([Root.open("mail")], () => {
    expect found_soon() == "old/new/1"
    io.rename("old", "moved")
    io.remove("mail")
    file_details.make_symlink("moved", "mail")
    _ = tasks.sleep(rewatch_delay)
    expect found_soon() == "moved/new/1"
  })
}

test "mail leaves the index when a folder above the named one is moved" {
  deliver("above/mail", "1")
  while_watching_roots([Root.open("above/mail")], () => {
    expect found_soon() == "above/mail/new/1"
    io.rename("above", "away")
    _ = tasks.sleep(rewatch_delay)
    expect found_soon() == ""
  })
}

// The watcher is given "link/mail", and the link leads to one of these.
type Volume = left | right

type Rearrangement =
  | deliver(Volume, Name)
  | repoint(Volume)
  | remove_link
  | swap_volumes
  | remove_volume(Volume)
  | pause(Pause)

type Rearrangements = List<Rearrangement> where it.size <= 5

fn Volume.folder(self) -> Path { system.any_path(@name) }

fn rearrange(step: Rearrangement) {
  match step {
    :deliver(volume, name) => deliver("{volume.name}/mail", name.name)
    :repoint(volume) => {
      io.remove("link")
      file_details.make_symlink(volume.folder(), "link")
    }
    :remove_link => io.remove("link")
    :swap_volumes => {
      for volume in Volume.all { io.make_folders(volume.folder()) }
      io.rename("left", "spare")
      io.rename("right", "left")
      io.rename("spare", "right")
    }
    :remove_volume(volume) => io.remove_tree(volume.folder())
    :pause(ms) => _ = tasks.sleep(Duration.from_ms(ms))
  }
}

fn real_paths_in(folder: Path) -> Text {
  if not io.exists(folder) { return "" }
  io.list_names(folder).map(name => io.real_path("{folder}/{name}")).join(" ").replace("/here/", "")
}

test "whatever happens on the way to a root, a search finds the files that it leads to now" (
  rounds: [Rearrangements; 3],
) {
  deliver("left/mail", "1")
  file_details.make_symlink("left", "link")
  while_watching_roots([Root.open("link/mail")], () => {
    expect found_soon() == "left/mail/new/1"
    for steps in rounds {
      for step in steps { rearrange(step) }
      _ = tasks.sleep(rewatch_delay * 2)
      expect found_soon() == real_paths_in("link/mail/new")
    }
  })
}

type Edit = empty | append(Word) | reopen | rename | pause(Pause)
type Edits = List<Edit> where it.size <= 4

test "after any edits in place, a message is found by just the words that it has now" (
  rounds: [Edits; 3],
) {
  while_watching(() => {
    var file = io.open_to_write("home/new/1"), name = 1, written = List<Word>()
    for edits in rounds {
      for each_edit in edits {
        match each_edit {
          :empty => {
            file.resize(0)
            written.clear()
          }
          :append(word) => {
            file.add("\n{word.name}")
            written.push(word)
          }
          :reopen => file = io.open_to_write("home/new/{name}")
          :rename => {
            io.rename("home/new/{name}", "home/new/{name + 1}")
            name += 1
          }
          :pause(ms) => _ = tasks.sleep(Duration.from_ms(ms))
        }
      }

      for word in Word.all {
        expect found_soon(word.name) == if written.has(word) { "home/new/{name}" } else { "" }
      }
    }
  })
}
