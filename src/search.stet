// Answers a query from the index's files. It takes no lock, so it works during an update.
import io
import tasks
import server/wal
import ./index
import ./manifest { Contents, Manifest }
import ./positions { WordPositions }
import ./postings { Damaged, Posting, Slot }
import ./query { Clause, Query }
import ./ranking { Hit }
import ./segment { Message, Segment }

type Source { segment: Segment, contents: Contents }

const retry_delay = 10ms

// Returns the messages that match, best first.
pub fn run(folder: Path, clauses: Query) -> List<Message> {
  sources = open_sources(folder)
  var hits = List<Hit>(), frequencies = List.filled(clauses.size, 0)
  for source in sources {
    counts = clauses.map(clause => count_matches(source, clause))
    for clause, by_slot in counts { frequencies[clause] += by_slot.size }
    slots = counts[0].keys().filter(slot => counts.all(by_slot => by_slot.has(slot)))
    for at, message in take source.segment.messages(slots) {
      hits.push(Hit { message, counts: counts.map(by_slot => by_slot[slots[at]]) })
    }
  }

  ranking.rank(hits, frequencies, sources.sum(source => source.contents.live_count()))
}

// Opens the segments of one manifest, so that the whole search sees the index at one moment.
fn open_sources(folder: Path) -> List<Source> {
  var manifest = read_manifest(folder)
  loop {
    if open_all(folder, manifest) is some(sources) { return sources }

    // An update has just dropped a segment, unless the manifest is still the same.
    newer = read_manifest(folder)
    if newer == manifest { fail Damaged {} }
    manifest = newer
  }
}

fn open_all(folder: Path, manifest: Manifest) -> List<Source>? {
  opened = io.Folder.open_to_read(folder)
  var sources = List<Source>()
  for number, contents in manifest.segments {
    segment = Segment.open(opened, number) catch io.Error { reason: :missing, .. } { return none }

    sources.push(Source { segment, contents })
  }

  sources
}

fn read_manifest(folder: Path) -> Manifest {
  loop {
    var manifest = Manifest()
    wal.read(folder, index.log_name, record => manifest.replay(record)) catch e {
      // A checkpoint has replaced the log that was being read.
      if e.cause is :busy and tasks.sleep(retry_delay) is :woke { continue }
      fail e
    }

    return manifest
  }
}

// Returns how many times the clause matches in each live message where it does.
fn count_matches(source: Source, clause: Clause) -> Map<Slot, Size> {
  claim if succeeds {
    every slot, _ in result { source.contents.is_live(slot) }
  }

  words = clause.words()
  stored = words.map(word => source.segment.postings(word))
  lists = stored.map(bytes => postings.read(bytes))
  rarest = lists.min_by(list => list.size) else panic("a clause has a word")
  var counts = Map<Slot, Size>()
  for posting in rarest {
    if not source.contents.is_live(posting.slot) { continue }
    found = positions_in(posting.slot, words, lists) else continue
    count = clause.count_in(found)
    if count > 0 { counts[posting.slot] = count }
  }

  counts
}

// Returns where these words are in one message, or none unless it has them all.
fn positions_in(slot: Slot, words: [Text], lists: [List<Posting>]) -> WordPositions? {
  var found = WordPositions()
  for at, list in lists {
    posting = try list.get(list.partition_point(each => each.slot < slot))
    if posting.slot != slot { return none }
    found[words[at]] = postings.unpack(posting.packed)
  }

  found
}
