import system { FakeDisk, FakeLog }
import ./index { Index }
import ./indexer
import ./maildirs { Root, Survey }
import ./query
import ./search

with Fs, Disk, FileInfo, FileControl = FakeDisk.new(), Log = FakeLog.new()

const path = "mail/cur/1"
const original = "From: ann@ex.org\nDate: 4 Jan 2027 10:00 UT\n\nfreight budget ready"
const as_shown = Fields { subject: "", excerpt: "[freight] budget ready" }

fn asked() -> Query { query.parse(["freight", "budget"]) }

fn indexed_message() -> Message {
  Fs.write_file(path, original)
  var index = Index.open("index")
  _ = indexer.apply(edit index, Survey.of_everything([Root.open("mail")]))
  search.run("index", asked())[0]
}

fn expect_warning(message: Message, reason: Str) {
  Log.lines.clear()
  expect fields_for(message, asked()) is none
  expect Log.lines == ["warn: can't show a message path=\"/here/{path}\" reason={reason}"]
}

const has_changed = "it has changed since it was indexed"

fn set_time(time: system.FileTime) { file_details.set_times("mail/cur/1", time, time) }

// Writes over the file, and puts its time back.
fn overwrite(message: Message, contents: Str) {
  file = io.open_to_write("mail/cur/1")
  file.write_at(0, contents)
  set_time(message.stamp.modified)
}

test "a file with another size, time or inode isn't shown, though it reads the same" {
  message = indexed_message()
  expect fields_for(message, asked()) == as_shown
  match each(0..3) {
    0 => overwrite(message, "{original}\n")
    1 => set_time(system.FileTime.from_seconds(0))
    else => {
      io.save("mail/cur/1", original)
      set_time(message.stamp.modified)
    }
  }

  expect_warning(message, has_changed)
}

test "another message isn't shown, though its file has the same stamp" {
  message = indexed_message()
  (was, now) = each(("ann", "bob"), ("4 Jan", "5 Jan"), ("ready", "is in"))
  overwrite(message, original.replace(was, now))
  expect_warning(message, has_changed)
}

test "a file has to match the whole query still" {
  message = indexed_message()
  overwrite(message, original.replace(each("reight", "budget"), "orward"))
  expect_warning(message, "it no longer matches")
}

test "a message that was indexed under other rules is shown by today's" {
  message = indexed_message()
  older = Message { ..message, stamp: Stamp { ..message.stamp, rules_version: 1 }, word_count: 9 }
  expect fields_for(older, asked()) == as_shown
}

test "a message is shown though other rules found no date in it, but not if they found another" {
  message = indexed_message()
  stamp = Stamp { ..message.stamp, rules_version: 4 }
  expect fields_for(Message { ..message, stamp, date: none }, asked()) == as_shown
  expect_warning(Message { ..message, stamp, date: Moment.epoch() }, has_changed)
  expect_warning(Message { ..message, date: none }, has_changed)
}

test "a file that can't be read isn't shown" {
  message = indexed_message()
  Fs.denied = [path]
  expect_warning(message, "access is denied")
}
