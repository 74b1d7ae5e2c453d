import file_details
import system { FakeDisk, FakeLog }

with Fs, Disk, FileInfo, FileControl = FakeDisk.new(), Log = FakeLog.new()

fn root_with(files: [Str]) -> Root {
  for file in files { Fs.files["mail/{file}"] = [] }
  Root.open("mail")
}

fn indexed(names: [Str]) -> Map<Text, Bool> { Map.of(names, name => ("/here/{name}", true)) }

test "messages are the regular files in any cur or new folder" {
  root =
    root_with(["cur/1:2,S", "new/2", ".Sent/cur/3", "a/b/new/4", "tmp/5", "cur/.6", "renew/7", "8"])
  file_details.make_symlink("1:2,S", "mail/cur/link")
  expect Survey.of_everything([root]).present.keys().sorted() == [
    "/here/mail/.Sent/cur/3", "/here/mail/a/b/new/4", "/here/mail/cur/1:2,S", "/here/mail/new/2",
  ]
  expect Log.lines.size == 1 and Log.lines[0].contains("cur/link")
}

test "a file is gone only if it was looked for" {
  root = root_with(["cur/1", "a/cur/2"])
  known = indexed([
    "mail/cur/1", "mail/cur/3", "mail/a/cur/2", "mail/a/cur/4", "mail/ab/cur/5", "old/cur/6",
  ])
  var survey = Survey()
  for below in ["cur/1", "cur/3", "cur/never"] { survey.look_at_file(root, below) }
  expect survey.gone(known) == ["/here/mail/cur/3"]
  survey.look_at_folder(root, "a")
  expect survey.gone(known) == ["/here/mail/cur/3", "/here/mail/a/cur/4"]
  survey.look_at_folder(root, "ab")
  expect survey.gone(known).size == 3 and survey.failures.is_empty()
  expect Survey.of_everything([root]).gone(known).size == 4
}

test "the messages of a folder that can't be read aren't taken to be gone" {
  root = root_with(["a/cur/1", "b/cur/2"])
  Fs.denied = [each("mail/a/cur", "mail/a", "mail")]
  survey = Survey.of_everything([root])
  expect survey.gone(indexed(["mail/a/cur/1", "mail/b/cur/2"])).is_empty()
  expect survey.failures.size == 1
}

test "a root has to be a folder" {
  Fs.files["file"] = []
  expect Root.open("file") fails io.Error { reason: :not_folder, .. }
  expect Root.open("none") fails io.Error { reason: :missing, .. }
}

test "a file that can't be looked at isn't taken to be gone" {
  root = root_with(["a/cur/1"])
  Fs.denied = [each("mail/a/cur", "mail/a", "mail")]
  var survey = Survey()
  survey.look_at_file(root, "a/cur/1")
  expect survey.gone(indexed(["mail/a/cur/1"])).is_empty() and survey.failures.size == 1
}
