// An index that was made under earlier rules has to catch up, though no mail file has changed. One
// that an earlier program made under today's rules has to be left as it is.
import codec
import io
import system { Disks, FakeDisk, FakeLog }
import tasks
import time
import unix { FakeWatch }
import server/wal
import ./batches
import ./draft { Draft }
import ./index { Index }
import ./indexer
import ./location
import ./mail { Mail }
import ./maildirs { Root, Survey }
import ./query
import ./reading { Skipped }
import ./samples { OddMessage }
import ./search
import ./searches { found }
import ./segment { Stamp }
import ./showing
import ./watcher { while_watching_roots }

with Fs, Disk, Disks, FileInfo, FileControl = FakeDisk.new(),
  Watch = FakeWatch.new(),
  Log = FakeLog.new()

// The files that the first version of the program wrote for the mail in `restore_first_index`.
const first_log_0 = """
  0a323138343231333439362031200a0a3431363030303834313920313520c17bbc83c35d5d882cc082766bfcfa000240
  600a0a33373534353238373332203d35300a
  """

const first_segment = """
  81b645a2052b08c60d3a743989b1c9e083050777defcfa08621b9033856b0118c64f626f62406578616d706c652e6f72
  67181d502f686572652f6d61696c2f6375722f31e083050777defcfa09621b9033856b0218b44f626f62406578616d70
  6c652e6f726701502f686572652f6d61696c2f6375722f36b305a1bc81abedb81802c56b65834300010f423032430001
  0e4231304300010c44323032344300010b4133440002030143616e6e4300010148617070726f7665644300010d426174
  440002110043626f624300011a46627564676574430001084464617465440002060c476578616d706c65430001194766
  726569676874430001024466726f6d4300011b4269734300010a446a756e6543000104436c656543000109466d6f6e64
  6179440002070c436f7267470002001500010045706c616e734300011849717561727465726c794300011c4572656164
  7943000115477375626a65637443000117437468654300011042746f08434b90830816fc191b56a102f461fcfa00187c
  6162413082f461fcfa187c18f4028d3ddfb270010000000000006d61696c73656731
  """

// The files that the first program with version 7 of the rules wrote for `OddMessage.all`.
const seventh_log_0 = """
  0a323138343231333439362031200a0a3334323935393838353520313520c17bbc83c35d5d882cc082766bfcfa000740
  600a0a33373534353238373332203d35300a
  """

const seventh_segment = """
  81b645a7052b08c60d3a743989b1c91e00c80eacbe1206840507fcac77defcfa0d07621b9033856b0618944a616e6e40
  65782e6f726702581a2f686572652f6d61696c2f6375722f6d61726b65645f6c6173741e00c80eacbe1206840507fcac
  77defcfa0a07621b9033856b0318804a616e6e4065782e6f72670358192f686572652f6d61696c2f6375722f6f70656e
  5f626c6f636b1e00c80eacbe1206840507fcac77defcfa0b07621b9033856b04187d4a616e6e4065782e6f7267035819
  2f686572652f6d61696c2f6375722f6f70656e5f666c6f61741e00c80eacbe1206840507fcac77defcfa0907621b9033
  856b02186b4a616e6e4065782e6f726703572f686572652f6d61696c2f6375722f6f70656e5f7072651e00c80eacbe12
  06840507fcac77defcfa0807621b9033856b01186c4a616e6e4065782e6f72670158192f686572652f6d61696c2f6375
  722f6f70656e5f71756f74651e00c80eacbe1206840507fcac77defcfa0c07621b9033856b0518924a616e6e4065782e
  6f726701581b2f686572652f6d61696c2f6375722f74776f5f68656164696e67731e00c80eacbe1206840507fcac77de
  fcfa0e07621b9033856b0718784a616e6e4065782e6f72670458182f686572652f6d61696c2f6375722f7575656e636f
  646564cf2974b581abedab02c56b658343060103476672656967687446020101000101436f6e6543010101466f6e6574
  776f4306010144736869704306010243746865430001014674686569727343010102457468726565430301024374776f
  430201024874776f746872656549000100040100000100437965734c010100000100000100000100457a65627261eace
  a376830816fc191b56a102f461fcfa0019e7016162416682f461fcfa19e701188b07d660a9dd72020000000000006d61
  696c73656731
  """

// Each of those has the same log.1, and the rest of its log.0 is zeros.
const log_1 = """
  0a2d2d2d2d2d2d2d2d2d2d2d2d2d2d2d2d2d2d2d2d2d2d2d2d2d2d2d2d2d2d2d2d2d2d2d2d2d2d2d2d2d2d2d2d2d2d2d
  2d2d2d2d2d2d2d2d2d2d2d2d2d2d2d0a
  """

const log_0_size = 69_632

fn from_hex(lines: Str) -> List<u8> {
  codec.from_hex(lines.replace("\n", "")) else panic("it's hex")
}

fn deliver(name: Str, body: Str) {
  Fs.write_file("mail/{name}", "From: bob@example.org\nSubject: Plans\n\n{body}\n")
}

fn restore_index(log_0: Str, segment_0: Str) {
  var log = from_hex(log_0)
  log.grow_to(log_0_size, 0)
  io.make_private_folders("index")
  Fs.write_file("index/log.0", log)
  Fs.write_file("index/log.1", from_hex(log_1))
  Fs.write_file("index/segment-0", from_hex(segment_0))
}

fn restore_first_index() {
  deliver("cur/1", samples.outlook_reply)
  deliver("cur/6", samples.proton_reply)
  restore_index(first_log_0, first_segment)

  // The files have to look unchanged, or they'd be read again for that reason alone.
  index = Index.open("index")
  for name, file in survey().present {
    saved = index.catalog.files[name].stamp
    expect (saved.size, saved.modified, saved.inode)
      == (file.stamp.size, file.stamp.modified, file.stamp.inode)
  }

  expect found("freight budget") == ["mail/cur/1"] and found("invoice NEAR/5 overdue").is_empty()
}

fn survey() -> Survey { Survey.of_everything([Root.open("mail")]) }

// Does what one run of `update` does.
fn update(folder: Path = "index") -> Skipped {
  var index = Index.open(folder)
  indexer.apply(edit index, survey())
}

test "an update brings the first version's index up to date, and the next writes nothing" {
  restore_first_index()
  expect update() == Skipped {}
  expect found("freight budget").is_empty() and found("invoice NEAR/5 overdue") == ["mail/cur/6"]

  files = copy Fs.files
  expect update() == Skipped {} and Fs.files == files
}

test "the watcher brings the first version's index up to date as it starts" {
  restore_first_index()
  while_watching_roots([Root.open("mail")], () => {
    _ = tasks.sleep(1s)
    expect found("freight budget").is_empty() and found("invoice NEAR/5 overdue") == ["mail/cur/6"]
  })
}

// Adds one segment to the index, as if some earlier rules had counted these words in each file.
fn add_older_entries(names: [Str], rules_version: Int, words: [Text]) {
  var gathered = Draft()
  for name in names {
    file = survey().present["/here/mail/{name}"]
    counted = Mail { date: none, sender: "", words, problems: [] }
    gathered.add(draft.prepare(file.name, Stamp { ..file.stamp, rules_version }, counted))
  }

  var index = Index.open("index")
  index.update(gathered, [])
}

test "an index that counted frames, and missed a charset, catches up in one update" {
  html = "Content-Type: text/html\n\n"
  Fs.write_file("mail/cur/1", "{html}<p>freight</p><iframe><a href=x></iframe><p>budget</p>")
  Fs.write_file("mail/cur/2", "{html}<meta charset=iso-2022-jp>\u{1b}$BEl5~\u{1b}(B")
  add_older_entries(["cur/1", "cur/2"], rules_version: 3, words: ["href"])
  expect update() == Skipped {} and found("href").is_empty()
  expect found("freight budget") == ["mail/cur/1"] and found("東京") == ["mail/cur/2"]
}

test "an index that joined HTML words, and lost a list and a date, catches up in one update" {
  Fs.write_file("mail/cur/1", "Content-Type: text/html\n\n{samples.footnoted_html}")
  Fs.write_file("mail/cur/2", "\nI attach:\n- Original message\n\nPlease pay the invoice.")
  Fs.write_file("mail/cur/3", "Date: Sun, 3 Mar 2024 10:00:00 Pacific Standard Time\n\nzebra")
  add_older_entries(["cur/1", "cur/2", "cur/3"], rules_version: 4, words: ["cashback1"])
  expect update() == Skipped {} and found("cashback1").is_empty()
  expect found("cashback") == ["mail/cur/1"] and found("invoice") == ["mail/cur/2"]
  expect search.run("index", query.parse(["zebra"]))[0].date == time.parse("2024-03-03T10:00:00Z")
}

type Word = red | green | blue
type Words = List<Word> where it.size <= 4

// A file's words, and the ones that some earlier rules counted for it.
data OldEntry { words: Words, counted: Words }
type OldEntries = List<OldEntry> where 1 <= it.size <= 6

// What may happen before an update that runs to its end.
type Event = merge | failed_update(after_changes: Changes) | unreadable_folder
type Changes = Int where 0 <= it <= 40
type Events = List<Event> where it.size <= 3

// Gives each file a segment of its own, with a stamp as the first version saved it.
fn make_older_index(entries: [OldEntry]) {
  for number, entry in entries {
    name = "{number % 2}/cur/{number}"
    deliver(name, entry.words.map(word => word.name).join(" "))
    add_older_entries([name], rules_version: 1, words: entry.counted.map(word => copy word.name))
  }
}

fn go_through(event: Event) {
  var index = Index.open("index")
  match event {
    :merge => index.compact(2)
    :failed_update(after_changes) => {
      Fs.failing_changes = [after_changes]
      _ = indexer.apply(edit index, survey(), batches.Limits { bytes: 1 }) catch _ { Skipped {} }
      Fs.failing_changes = []
      Disk.restart(after_changes)
    }
    :unreadable_folder => {
      Fs.denied = ["mail/0"]
      expect indexer.apply(edit index, survey()).count == 1
      Fs.denied = []
    }
  }
}

// Returns the index's segments and its log's records. The log's files aren't compared, since
// opening it may trim their padding, or copy the records from one to the other.
fn saved_data() -> List<List<u8>> {
  var saved = Fs.files.filter_map((name, bytes) => if name.starts_with("index/segment") {
    some(copy bytes)
  } else {
    none
  })

  wal.read("index", location.log_name, record => {
    saved.push(record)
    true
  })

  saved
}

test "an older index that has caught up answers as a fresh one" (
  entries: OldEntries,
  events: Events,
) {
  make_older_index(entries)
  for event in events { go_through(event) }
  expect update() == Skipped {} and update("fresh") == Skipped {}
  for text in ["plans", "red", "green", "blue", "red green", "red NEAR/2 blue"] {
    clauses = query.parse([text])
    expect search.run("index", clauses) == search.run("fresh", clauses)
  }

  before = saved_data()
  expect update() == Skipped {} and saved_data() == before
}

// Once `rules_version` is raised, this needs the files that the new version writes.
test "an index that was made under today's rules stays current, and answers as it did" {
  for message in OddMessage.all { Fs.write_file("mail/cur/{message.name}", message.file()) }
  restore_index(seventh_log_0, seventh_segment)
  before = saved_data()
  expect update() == Skipped {} and saved_data() == before and Log.lines.is_empty()
  expect found("yes ship") == ["mail/cur/uuencoded"] and found("begin").is_empty()
  for message in OddMessage.all {
    clauses = query.parse([message.word])
    indexed = search.run("index", clauses).first_where(each => each.path.ends_with(message.name))
    expect indexed is some(known) and showing.fields_for(known, clauses)?.excerpt == message.excerpt
  }
}
