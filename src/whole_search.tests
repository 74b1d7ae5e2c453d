// Compares all that a search returns, in order, with a slow model that reads every message's words.
// The model follows NOTES.md, and shares no code with matching or ranking.
import system { FakeDisk, FakeLog }
import ./index { Index }
import ./samples { draft_of }
import ./searches { ranked }

with Fs, Disk, FileInfo, FileControl = FakeDisk.new(), Log = FakeLog.new()

type Word = a | b | c
type File = one | two | three | four | five

// These are in order, from what counts as the oldest.
table Sent  | header: Str {
  undated   | ""
  long_ago  | "Date: 1 Jan 1960 00:00 UT\n"
  morning   | "Date: 4 Jan 2027 12:00 +0300\n"
  later     | "Date: 4 Jan 2027 09:00:01 UT\n"
  far_ahead | "Date: 1 Jan 9999 00:00 UT\n"
}

type Words = List<Word> where it.size <= 12
data Letter { sent: Sent = :undated, words: Words }

// One update. A file that's in both lists is written.
data Batch { written: List<(File, Letter)>, gone: List<File> = [] }

type Step = update(Batch) | compact | restart
type Steps = List<Step> where it.size <= 8

type Phrase = List<Word> where 1 <= it.size <= 3
type Distance = Int where 1 <= it <= 4
type Clause = word(Word) | phrase(Phrase) | near(Phrase, Phrase, Distance)
type Query = List<Clause> where 1 <= it.size <= 3

type Mailbox = Map<File, Letter>

fn spelled(words: [Word]) -> Text { words.map(word => word.name).join(" ") }

fn Clause.text(self) -> Text {
  match self {
    :word(word) => word.name
    :phrase(phrase) => spelled(phrase)
    :near(first, second, distance) => "{spelled(first)} NEAR/{distance} {spelled(second)}"
  }
}

// Plays the steps on an index, and returns the messages that should be left.
fn play(steps: [Step]) -> Mailbox {
  var opened = Index.open("index"), mailbox = Mailbox()
  for step in steps {
    match step {
      :update(batch) => {
        written = Map.of_pairs(batch.written)
        files = written.map((file, letter) => {
          (file.name, "{letter.sent.header}\n{spelled(letter.words)}")
        })

        opened.update(
          draft_of(files.map(((name, contents)) => (name, contents[..]))),
          batch.gone.map(file => copy file.name),
        )
        for file in batch.gone { _ = mailbox.swap_remove(file) }
        for file, letter in written { mailbox[file] = letter }
      }
      :compact => opened.compact(2)
      :restart => {
        Disk.restart(steps.size)
        opened = Index.open("index")
      }
    }
  }

  mailbox
}

fn starts(words: [Word], phrase: [Word]) -> List<Int> {
  List.filled_by(words.size, at => at).filter(at => words[at..].first_items(phrase.size) == phrase)
}

fn times_matched(words: [Word], clause: Clause) -> Int {
  match clause {
    :word(word) => words.count(each => each == word)
    :phrase(phrase) => starts(words, phrase).size
    :near(first, second, distance) => starts(words, first).count(one => {
      starts(words, second).any(other => {
        words_between = max(other - one - first.size, one - other - second.size)
        0 <= words_between < distance
      })
    })
  }
}

// BM25 as it's usually written, with k1 = 1.2 and b = 0.75.
fn bm25(words: [Word], clauses: [Clause], mailbox: Mailbox, average_size: F64) -> F64 {
  clauses.sum(clause => {
    having = F64(mailbox.count((_, letter) => times_matched(letter.words, clause) > 0))
    idf = ((F64(mailbox.size) + 1.0) / (having + 0.5)).ln()
    tf = F64(times_matched(words, clause))
    idf * tf * 2.2 / (tf + 1.2 * (0.25 + 0.75 * F64(words.size) / average_size))
  })
}

// Scores that are closer than this differ only by the order of their arithmetic.
const rounding_error = 1e-12

fn model(mailbox: Mailbox, clauses: [Clause]) -> List<Text> {
  var files = mailbox.keys().filter(file => {
    clauses.all(clause => times_matched(mailbox[file].words, clause) > 0)
  })

  average_size = F64(files.sum(file => mailbox[file].words.size)) / F64(files.size)
  files.sort_with((one, other) => {
    lead = bm25(mailbox[one].words, clauses, mailbox, average_size)
      - bm25(mailbox[other].words, clauses, mailbox, average_size)
    newer_by = Int(mailbox[one].sent) - Int(mailbox[other].sent)
    if lead.abs() > rounding_error {
      lead > 0.0
    } else if newer_by != 0 {
      newer_by > 0
    } else {
      one.name < other.name
    }
  })

  files.map(file => copy file.name)
}

fn check_search(mailbox: Mailbox, clauses: [Clause]) {
  arguments = clauses.map(clause => clause.text())
  expect (arguments, ranked(arguments)) == (arguments, model(mailbox, clauses))
}

// It starts with every file, since a ranking says little unless several messages match.
test "after any changes, a search returns the model's messages in the model's order" (
  letters: [Letter; 5],
  steps: Steps,
  clauses: Query,
) {
  written = List.filled_by(letters.size, at => (File.all[at], letters[at]))
  mailbox = play([Step.update(Batch { written })] + steps)
  check_search(mailbox, clauses)
  for clause in clauses { check_search(mailbox, [clause]) }
  for word in Word.all {
    check_search(mailbox, [:word(word)])
    check_search(mailbox, Word.all.filter(other => other != word).map(other => :word(other)))
  }

  check_search(mailbox, Word.all.map(word => :word(word)))
}

fn letter_with(counts: [Int], sent: Sent) -> Letter {
  Letter { sent, words: Word.all.flat_map(word => List.filled(counts[Int(word)], word)) }
}

// Plays one update that writes these letters, and a blank one to each file that's left.
fn play_letters(letters: [Letter]) -> Mailbox {
  written = File.all.map(file => (file, copy letters.get(Int(file)) else Letter { words: [] }))
  play([:update(Batch { written })])
}

test "equal scores tie, in whatever order their clauses are added up" {
  (x, y, z) = (each(1..=3), each(1..=3), each(1..=3))
  _ = play_letters([
    letter_with([x, y, z], :long_ago),
    letter_with([y, z, x], :morning),
    letter_with([z, x, y], :later),
  ])
  expect ranked(["a", "b", "c"]) == ["three", "two", "one"]
}

test "more matches in a longer message can tie with fewer in a shorter one" {
  (short, long) = each((Sent.morning, Sent.later), (Sent.later, Sent.morning))
  _ = play_letters([letter_with([1, 1, 0], short), letter_with([7, 3, 0], long)])
  expect ranked(["b"]) == if short is :later { ["one", "two"] } else { ["two", "one"] }
}
