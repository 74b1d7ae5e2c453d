import io
import system { FakeDisk, FakeLog }
import ./batches { Limits }
import ./maildirs { Root }
import ./searches { found }

with Fs, Disk, FileInfo, FileControl = FakeDisk.new(), Log = FakeLog.new()

fn deliver(name: Str, body: Str) {
  Fs.write_file("mail/{name}", "From: ann@example.com\nDate: 4 Jan 2027 10:00 UT\n\n{body}")
}

fn catch_up(edit index: Index, limits: Limits = Limits {}) -> Skipped {
  apply(edit index, Survey.of_everything([Root.open("mail")]), limits)
}

test "files that appear, move, change and disappear are followed" {
  limits = each(Limits { bytes: 1 }, Limits { bytes: 2200 }, Limits {})
  var index = Index.open("index")
  for name in ["1", "2", "3", "4"] { deliver("new/{name}", "first") }
  expect catch_up(edit index, limits) == Skipped {}
  expect found("first") == ["mail/new/1", "mail/new/2", "mail/new/3", "mail/new/4"]

  io.make_folders("mail/cur")
  io.rename("mail/new/1", "mail/cur/1:2,S")
  io.remove("mail/new/2")
  deliver("new/3", "second")
  expect catch_up(edit index, limits) == Skipped {}
  expect found("first") == ["mail/cur/1:2,S", "mail/new/4"] and found("second") == ["mail/new/3"]
}

test "a batch ends once its draft is full, and the next ones index the rest" {
  var index = Index.open("index")
  for number in 0..1100 { deliver("new/{number}", "word w{number}") }
  survey = Survey.of_everything([Root.open("mail")])
  expect apply(edit index, survey, Limits { draft_memory: 100_000 }) == Skipped {}
  expect Log.lines.filter(line => line.starts_with("info")) == [
    "info: updated the index indexed=1024 removed=0 waiting=76 total=1024",
    "info: updated the index indexed=76 removed=0 waiting=0 total=1100",
  ]

  for number in 0..1100 { expect found("word w{number}") == ["mail/new/{number}"] }
}

test "when nothing has changed, nothing is written" {
  var index = Index.open("index")
  deliver("new/1", "word")
  _ = catch_up(edit index)
  before = Fs.changes_tried
  _ = catch_up(edit index)
  expect Fs.changes_tried == before
  expect Log.lines.filter(line => line.starts_with("info"))
    == ["info: updated the index indexed=1 removed=0 waiting=0 total=1"]
}

test "a file that can't be read is logged and skipped, and a malformed one is logged and indexed" {
  var index = Index.open("index")
  deliver("new/locked", "word")
  _ = catch_up(edit index)
  deliver("new/locked", "changed")
  Fs.write_file("mail/new/bare", "word")
  survey = Survey.of_everything([Root.open("mail")])
  Fs.denied = ["mail/new/locked"]
  expect apply(edit index, survey) == Skipped { count: 1 }
  expect found("word") == ["mail/new/bare"]
  expect Log.lines.any(line => line.contains("can't be read") and line.contains("new/locked"))
  expect Log.lines.any(line => line.contains("malformed") and line.contains("new/bare"))
}

test "a file that disappears before it's read is passed over" {
  var index = Index.open("index")
  deliver("new/1", "word")
  survey = Survey.of_everything([Root.open("mail")])
  io.remove("mail/new/1")
  expect apply(edit index, survey) == Skipped {} and index.catalog.files.is_empty()
}

test "a merge that there's no room for doesn't hold up a removal" {
  var index = Index.open("index")
  many_words = List.filled_by(5000, n => "w{n}").join(" ")
  for name in ["1", "2", "3", "4"] { deliver("new/{name}", "word {many_words}") }
  _ = catch_up(edit index)
  for name in ["1", "2", "3"] {
    io.remove("mail/new/{name}")
    Fs.free_bytes = 10_000
    _ = catch_up(edit index) catch io.Error { reason: :full, .. } { Skipped {} }
    expect not found("word").has("mail/new/{name}")
  }

  expect io.list_names("index").filter(name => name.starts_with("segment")) == ["segment-0"]
}
