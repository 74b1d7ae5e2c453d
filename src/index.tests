import system { FakeDisk, FakeLog }
import tasks
import ./postings { Damaged }
import ./query
import ./samples { draft_of }
import ./search
import ./searches { found }
import ./segment { Segment }

with Fs, Disk, FileInfo, FileControl = FakeDisk.new(), Log = FakeLog.new()

// Returns the live postings of a word, as they are on disk.
fn Index.postings_of(self, word: Str) -> List<Text> {
  var found = List<Text>()
  for number, contents in @catalog.manifest.segments {
    stored = Segment.open(@folder, number)
    bytes = stored.postings(word)
    for posting in postings.read(bytes).filter(posting => contents.is_live(posting.slot)) {
      found.push("{stored.messages([posting.slot])[0].path} {postings.unpack(posting.packed).list}")
    }
  }

  found.sorted()
}

fn segment_files() -> List<Text> {
  io.list_names("index").filter(name => name.starts_with("segment-"))
}

test "positions run on from the subject through the body, and quotes get none" {
  var index = Index.open("index")
  index.update(
    draft_of([("a", "Subject: one two\n\nthree\nOn Monday, Ann wrote:\n> one\nfour one")]),
    [],
  )
  expect ["one", "two", "three", "four"].flat_map(word => index.postings_of(word))
    == ["a [0, 4]", "a [1]", "a [2]", "a [3]"]
  expect index.postings_of(each("on", "ann", "wrote")).is_empty()
}

test "indexing a file twice leaves the same postings as indexing it once" (text: Text) {
  file = "\nword {text}"
  var once = Index.open("once"), twice = Index.open("twice")
  once.update(draft_of([("a", file), ("b", "\nword")]), [])
  twice.update(draft_of([("a", file), ("b", "\nword")]), [])
  twice.update(draft_of([("a", file)]), [])
  for word in draft_of([("a", file)]).sorted_words() {
    expect twice.postings_of(word) == once.postings_of(word)
  }
}

test "what was applied is there after a power loss" {
  var index = Index.open("index")
  index.update(draft_of([("a", "\nword"), ("b", "\nword"), ("c", "\nword")]), [])
  index.update(draft_of([("b", "\nnew word")]), ["a", "unknown"])
  files = copy index.catalog.files
  Disk.restart(each(0..10))
  reopened = Index.open("index")
  expect reopened.catalog.files == files and reopened.postings_of("word") == ["b [1]", "c [0]"]
}

test "an update that the disk refuses changes nothing, and can be tried again" {
  var index = Index.open("index")
  index.update(draft_of([("a", "\nword")]), [])
  Fs.failing_changes = [each(0..12)]
  index.update(draft_of([("b", "\nword")]), ["a"]) catch _ {
    expect index.catalog.files.keys() == ["a"] and index.postings_of("word") == ["a [0]"]
    index.update(draft_of([("b", "\nword")]), ["a"])
  }

  Fs.failing_changes = []
  Disk.restart(0)
  expect Index.open("index").postings_of("word") == ["b [0]"]
}

test "a segment that a crash left behind is removed, and other files are left alone" {
  _ = Index.open("index")
  Disk.restart(0)
  for name in ["segment-0", "segment-notes", "notes"] { Fs.files["index/{name}"] = [] }
  _ = Index.open("index")
  expect segment_files() == ["segment-notes"] and Fs.files.has("index/notes")
}

test "an index can't be opened for changes twice" {
  _first = Index.open("index")
  expect Index.open("index") fails Busy {}
}

test "many small updates leave few segments, and the same postings" {
  var index = Index.open("index")
  for number in 0..70 {
    index.update(draft_of([("{number.zero_pad(2)}", "\nword w{number} word")]), [])
    index.compact()
  }

  expect segment_files().size == 7  // 70 is 64 + 6 × 1.
  expect index.postings_of("word") == List.filled_by(70, number => "{number.zero_pad(2)} [0, 2]")
  expect index.postings_of("w9") == ["09 [1]"]
}

test "a segment that's too much for a merge to hold is left alone, until it's half removed" {
  long = "a".repeat(20_000)
  bulky = each("0 ".repeat(50_000), "{long}1 {long}2 {long}3")
  var index = Index.open("index")
  for (name, body) in [("a", bulky), ("b", "one"), ("c", "two")] {
    index.update(draft_of([(name, "\nword {body}"), ("{name}2", "")]), [])
  }

  index.compact(2, max_input_bytes: 40_000)
  expect segment_files() == ["segment-0", "segment-3"]
  index.update(Draft(), ["a2"])
  index.compact(2, max_input_bytes: 40_000)
  expect segment_files() == ["segment-3", "segment-4"]
  expect index.postings_of("word") == ["a [0]", "b [0]", "c [0]"]
}

test "a merge keeps the words of every page, and drops those of removed messages" {
  odd = List.filled_by(4000, n => "w{2 * n + 1}").join(" ")
  every_third = List.filled_by(4000, n => "w{3 * n}").join(" ")
  var index = Index.open("index")
  index.update(draft_of([("gone", "\nsecret"), ("a", "\n{odd}"), ("b", "")]), [])
  index.update(draft_of([("c", "\n{every_third}"), ("d", "")]), ["gone"])
  index.compact(2)
  expect segment_files() == ["segment-2"] and not Fs.files["index/segment-2"].contains("secret")
  for n in 0..12_000 by 499 {
    in_a: List<Text> = if n % 2 == 1 and n < 8000 { ["a [{n / 2}]"] } else { [] }
    in_c: List<Text> = if n % 3 == 0 { ["c [{n / 3}]"] } else { [] }
    expect index.postings_of("w{n}") == in_a + in_c
  }

  index.update(Draft(), ["a", "b", "c", "d"])
  index.compact()
  expect segment_files().is_empty()
}

test "the log stays short, and its checkpoints lose nothing" {
  var index = Index.open("index")
  index.log.set_checkpoint_size(1)
  for number in 0..50 {
    index.update(draft_of([("{number % 3}", "\nword")]), [])
    index.compact(2)
  }

  files = copy index.catalog.files
  expect Fs.files["index/log.0"].trim_chars("\0").size < 2000
  Disk.restart(each(0..4))
  expect Index.open("index").catalog.files == files
}

test "if the index is removed and made again, its old writer can't harm the new one" {
  var old_index = Index.open("index")
  old_index.update(draft_of([("a", "\nword")]), [])
  io.remove_tree("index")
  var new_index = Index.open("index")
  for path in ["b", "c"] { new_index.update(draft_of([(path, "\nword")]), []) }
  old_index.compact() catch _ {}
  expect old_index.update(draft_of([("d", "\nword")]), []) fails _
  expect new_index.postings_of("word") == ["b [0]", "c [0]"]
}

test "an index whose files were removed is still held by its writer" {
  _first = Index.open("index")
  for name in io.list_names("index") { io.remove("index/{name}") }
  expect Index.open("index") fails Busy {}
}

test "an index that has a file twice is damaged, since a removal would miss one of them" {
  var index = Index.open("index")
  index.update(draft_of([("a", "\nword")]), [])
  io.copy_file("index/segment-0", "index/segment-1")
  index.log.append(Update { added: NewSegment { number: 1, size: 1 } }.record())
  Disk.restart(0)
  expect Index.open("index") fails Damaged {}
}

test "a merge that finds other files than are on record is refused, and loses none" {
  var index = Index.open("index"), other = Index.open("other")
  index.update(draft_of([("a", "\nword"), ("b", "\nword")]), [])
  index.update(draft_of([("c", "\nword"), ("d", "\nword")]), [])
  (first, second) = each(("d", "c"), ("c", "unknown"), ("c", "a"))
  other.update(draft_of([(first, "\nword"), (second, "\nword")]), [])
  io.copy_file("other/segment-0", "index/segment-1")

  before = copy index.catalog
  expect index.compact(2) fails Damaged {}
  expect index.catalog == before
}

// Each update adds the next file and removes the one before, so the result tells which were
// applied.
fn Index.advance_to(edit self, number: Int) {
  @update(draft_of([("{number}", "\nword")]), ["{number - 1}"])
}

fn Index.start() -> Index {
  var index = Index.open("index")
  index.log.set_checkpoint_size(1)
  index.update(draft_of([("0", "\nword"), ("kept", "\nword")]), [])
  index
}

// How many updates the writer has finished.
port Progress {
  get() readonly -> Int
  set(applied: Int)
}

shared type Counter { applied: Int = 0 }

Counter is Progress {
  fn get(self) -> Int { @applied }
  fn set(edit self, applied: Int) { @applied = applied }
}

test "a search during updates sees one state, and never an outdated one"
    with Progress = Counter {} {
  var index = Index.start()
  simulate(only: [], () => {
    _ = tasks.all(
      () => for number in 1..=6 {
        index.advance_to(number)
        Progress.set(number)
        index.compact(2)
      },
      () => tasks.map_index(
        2,
        _ => for _ in 0..6 {
          earliest = Progress.get()
          paths = found("word")
          expect paths.size == 2 and paths[1] == "kept"
          expect paths[0].to_int() is some(seen) and earliest <= seen <= Progress.get() + 1
        },
      ),
    )
  })
}

test "a writer that carries on after the disk has failed loses nothing that it applied" {
  var index = Index.start()
  first = each(0..40)

  // Each entry is how many changes work before the next one fails.
  are_in_a_row = each(true, false)
  Fs.failing_changes =
    List.filled_by(each(1, 2, 3, 8), at => if are_in_a_row and at > 0 { 0 } else { first + at })
  var applied = 0, tried = 0
  for _ in 0..3 {
    {
      tried = applied + 1
      index.advance_to(tried)
      applied = tried
      index.compact(2)
    } catch _ {}

    expect index.catalog.files.keys().sorted() == ["{applied}", "kept"]
  }

  // An update that failed may still have reached the log.
  Fs.failing_changes = []
  Disk.restart(each(0..3))
  paths = found("word")
  expect paths == ["{applied}", "kept"] or paths == ["{tried}", "kept"]
  expect Index.open("index").catalog.files.keys().sorted() == paths
}

test "while a failed record is still in the log, the segment that it names is kept" {
  var stuck_count = 0
  for first in 0..12 {
    folder = system.any_path("index-{first}")
    var index = Index.open(folder)
    index.update(draft_of([("a", "\nword")]), [])
    Fs.failing_changes = [first] + List.filled(50, 0)
    index.update(draft_of([("b", "\nword")]), []) catch _ {}
    if not index.log.is_ok() {
      stuck_count += 1
      index.compact()
      expect io.exists("{folder}/segment-1")
      Fs.failing_changes = []
      index.compact()
      expect not io.exists("{folder}/segment-1")
      expect search.run(folder, query.parse(["word"])).map(message => message.path[..]) == ["a"]
    }

    Fs.failing_changes = []
  }

  expect stuck_count > 0
}

test "wherever the power fails as an index is made, it's then finished" {
  Disk.power_loss_after = each(0..25)
  { _ = Index.open("index") } catch _ {}
  Disk.restart(each(0..10))
  _ = Index.start()
  expect found("word") == ["0", "kept"]
}

test "wherever the power fails later, the index opens beside another file" {
  var index = Index.start()
  io.save("index/thesis.txt", "mine")
  Disk.power_loss_after = each(0..60)
  {
    for number in 1..=3 { index.advance_to(number) }
  } catch _ {}

  Disk.restart(each(0..3))
  expect Index.open("index").catalog.files.has("kept")
    and io.read_text("index/thesis.txt") == "mine"
}
