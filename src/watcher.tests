// These tests use a fake disk and simulated time. test/watch.sh uses real ones.
import file_details
import system { Disks, FakeDisk, FakeLog }
import unix { FakeWatch }
import ./query
import ./search

with Fs, Disk, Disks, FileInfo, FileControl = FakeDisk.new(),
  Watch = FakeWatch.new(),
  Log = FakeLog.new()

// Delivers a message as a mail server does, by way of tmp/.
fn deliver(maildir: Str, name: Str, body: Str = "word") {
  top = system.any_path(maildir)
  for folder in ["tmp", "new", "cur"] { io.make_folders("{top}/{folder}") }
  io.save("{top}/tmp/{name}", "\n{body}")
  io.rename("{top}/tmp/{name}", "{top}/new/{name}")
}

// Returns what a search finds a second from now.
fn found(phrase: Str = "word") -> Text {
  _ = tasks.sleep(1s)
  paths = search.run("index", query.parse([phrase])).map(message => message.path)
  paths.sorted().join(" ").replace("/here/", "")
}

// Runs the scene while home/ and work/ are watched. It begins with one message in the index.
fn while_watching<E>(scene: fn() fails E) {
  deliver("home", "1")
  io.make_folders("work")
  tasks.cancel_when(
    () => {
      expect found() == "home/new/1"
      scene()
    },
    () => {
      {
        var index = Index.open("index")
        run(edit index, [Root.open("home"), Root.open("work")])
      } catch e {
        panic("the watcher failed: {e}")
      }
    },
  )
}

test "a message is followed as it arrives, is read, is filed and is deleted" {
  while_watching(() => {
    deliver("work/inbox", "2")
    expect found() == "home/new/1 work/inbox/new/2"
    io.rename("home/new/1", "home/cur/1:2,S")
    expect found() == "home/cur/1:2,S work/inbox/new/2"
    io.rename("home/cur/1:2,S", "work/inbox/cur/1:2,S")
    expect found() == "work/inbox/cur/1:2,S work/inbox/new/2"
    io.remove("work/inbox/new/2")
    expect found() == "work/inbox/cur/1:2,S"
  })
}

test "a whole folder is followed as it's moved in, renamed and moved out" {
  while_watching(() => {
    deliver("outside", "2")
    io.rename("outside", "work/a")
    expect found() == "home/new/1 work/a/new/2"
    io.rename("work/a", "work/b")
    deliver("work/b", "3")
    expect found() == "home/new/1 work/b/new/2 work/b/new/3"
    io.rename("work/b", "outside")
    expect found() == "home/new/1"
  })
}

test "a root that's moved away leaves the index, and is watched again when it's back" {
  while_watching(() => {
    io.rename("home", "away")
    expect found() == ""
    io.rename("away", "home")
    _ = tasks.sleep(rewatch_delay)
    deliver("home", "2")
    expect found() == "home/new/1 home/new/2"
  })
}

test "a file that's rewritten is read again, even if its stamp is the same" {
  while_watching(() => {
    before = io.stat("home/new/1") else panic("it was delivered")
    file = io.open_to_write("home/new/1")
    file.write_at(1, "else")
    file.close()
    file_details.set_times("home/new/1", before.modified, before.modified)
    expect io.stat("home/new/1") == before
    expect found("else") == "home/new/1" and found() == ""
  })
}

test "after lost events, the folders are looked at again" {
  while_watching(() => {
    Fs.files["home/new/unreported"] = copy "\nword".bytes
    Watch.emit(-1, :events_lost, false, 0, [])
    expect found() == "home/new/1 home/new/unreported"
  })
}

test "the index catches up once a full disk has room" {
  while_watching(() => {
    deliver("home", "2")
    Fs.free_bytes = 0
    expect found() == "home/new/1"
    Fs.free_bytes = 1 << 30
    _ = tasks.sleep(retry_delay)
    expect found() == "home/new/1 home/new/2"
  })
}

test "a file that couldn't be read for a moment is tried again" {
  while_watching(() => {
    deliver("home", "2")
    Fs.read.answer_next(:failed(:too_many))
    expect found() == "home/new/1"
    _ = tasks.sleep(retry_delay)
    expect found() == "home/new/1 home/new/2"
  })
}
