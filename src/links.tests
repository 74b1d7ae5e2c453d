// These try what a search does with whatever has taken a link's name just after its last look.
import system { FakeDisk }

with Fs, Disk, FileInfo, FileControl = FakeDisk.new()

fn open_maildir() -> io.Folder {
  maildir = io.Folder.open_or_create("found")
  for name in ["cur", aside_folder] { maildir.make_folders(name) }
  maildir
}

test "a file is put back, whatever its mode" {
  maildir = open_maildir()
  maildir.save("cur/1", "mine", mode: each(0x1a4, 0x1))
  before = maildir.stat("cur/1")
  expect discard_link(maildir, "cur/1") fails HoldsMail { path: "found/cur/1" }
  expect maildir.stat("cur/1") == before and maildir.list_names(aside_folder).is_empty()
}

test "a folder is put back, with what's in it" {
  maildir = open_maildir()
  Fs.write_file("found/cur/1/message", "mine")
  discard_link(maildir, "cur/1")
  expect maildir.read_text("cur/1/message") == "mine"
}

test "a file whose name is taken again stays aside, and later searches leave it there" {
  Fs.supports_new_renames = each(true, false)
  maildir = open_maildir()
  aside = "{aside_folder}/0"
  maildir.save(aside, "first")
  maildir.save("cur/1", "second")
  expect put_back(maildir, aside, "cur/1") == aside
  expect maildir.read_text("cur/1") == "second"

  maildir.remove("cur/1")
  expect fill("found", []) fails HoldsMail { path: "found/tmp/mailsearch-clearing/0" }
  expect maildir.read_text(aside) == "first"
}
