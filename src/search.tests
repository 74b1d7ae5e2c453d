import system { FakeDisk, FakeLog }
import ./index { Index }
import ./samples { draft_of }
import ./searches { ranked }

with Fs, Disk, FileInfo, FileControl = FakeDisk.new(), Log = FakeLog.new()

fn index_of(files: [(Str, Str)]) -> Index {
  var opened = Index.open("index")
  opened.update(draft_of(files), [])
  opened
}

test "a search finds who said something, and not who quoted it" {
  _index = index_of([
    ("said", "\nThe quarterly\nfreight budget is late."),
    ("quoted", "\n> The quarterly freight budget is late.\nWhy?"),
    ("apart", "\nThe quarterly budget for freight"),
  ])
  expect ranked(["quarterly freight budget"]) == ["said"]
  expect ranked(["quarterly NEAR/2 freight"]) == ["said"]
  expect ranked(["freight", "budget", "for"]) == ["apart"]
  expect ranked(["freight", "why"]) == []
}

test "more matches, a shorter message and a rarer word each rank higher" {
  _index = index_of([
    ("long", "\ncommon x x x x x x x"),
    ("short", "\ncommon x x x"),
    ("more common", "\ncommon common rare x"),
    ("more rare", "\ncommon rare rare x"),
  ])
  expect ranked(["common"]) == ["more common", "more rare", "short", "long"]
  expect ranked(["common", "rare"]) == ["more rare", "more common"]
}

test "among equal matches the newest is first, and one with no date is last" {
  _index = index_of([
    ("b", "\nword"),
    ("a", "\nword"),
    ("old", "Date: 1 Jan 1960 00:00 UT\n\nword"),
    ("new", "Date: 1 Jan 9999 00:00 UT\n\nword"),
  ])
  expect ranked(["word"]) == ["new", "old", "a", "b"]
}

test "a missing segment is reported as damage, and not passed over" {
  _index = index_of([("a", "\nword")])
  io.remove("index/segment-0")
  expect ranked(["word"]) fails Damaged {}
}

type Word = a | b | c
type Line { is_quoted: Bool, words: List<Word> }
type File = one | two | three
type Step = write(File, List<Line>) | remove(File) | compact | restart

fn spelled(words: [Word]) -> Text { words.map(word => word.name).join(" ") }

// Plays the steps on an index, and returns the counted words of each file that should be left.
fn play(steps: [Step]) -> Map<Text, List<Word>> {
  var opened = Index.open("index"), model = Map<Text, List<Word>>()
  for step in steps {
    match step {
      :write(file, lines) => {
        body = lines.map(line => "{if line.is_quoted { ">" } else { "" }} {spelled(line.words)}")
        opened.update(draft_of([(file.name, "\n{body.join("\n")}")]), [])
        model[file.name] = lines.filter(line => not line.is_quoted).flat_map(line => line.words)
      }
      :remove(file) => {
        opened.update(draft_of([]), [file.name])
        _ = model.swap_remove(file.name)
      }
      :compact => opened.compact(2)
      :restart => {
        Disk.restart(steps.size)
        opened = Index.open("index")
      }
    }
  }

  model
}

fn has_near(words: [Word], first: Word, second: Word, distance: Int) -> Bool {
  for i, one in words {
    for j, other in words {
      if one == first and other == second and i != j and (i - j).abs() <= distance { return true }
    }
  }

  false
}

test "after any changes, a search finds what reading each file would" (
  steps: List<Step>,
  first: Word,
  second: Word,
  third: Word,
) {
  model = play(steps)
  for phrase in [spelled([first]), spelled([first, second]), spelled([first, second, third])] {
    expected = model.keys().filter(name => spelled(model[name]).contains(phrase))
    expect ranked([phrase]).sorted() == expected.sorted()
  }

  for distance in 1..4 {
    expected = model.keys().filter(name => has_near(model[name], first, second, distance))
    expect ranked([first.name, "NEAR/{distance}", second.name]).sorted() == expected.sorted()
  }
}
