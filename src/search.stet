// Answers a query from the index's files. It takes no lock, so it works during an update.
import io
import tasks
import server/wal
import ./location
import ./manifest { Contents, Manifest }
import ./matching
import ./postings { Damaged, Slot }
import ./query { Clause, Query }
import ./ranking { Hit }
import ./segment { Message, Segment }

type Source { segment: Segment, contents: Contents }

const retry_delay = 10ms

// Returns the messages that match, best first.
pub fn run(folder: Path, clauses: Query) -> List<Message> {
  // It returns the hits of every segment, and nothing else.
  claim if succeeds {
    any open_sources(_) returned sources {
      every source in sources {
        any hits_in(searched, asked, _) returned _ {
          identical(searched, source) and asked == clauses
        }
      }
    }
  }

  claim if succeeds {
    every hits_in(_, _, _) returned hits {
      every hit in hits { result.has(hit.message) }
    }
  }

  claim if succeeds {
    every message in result {
      any hits_in(_, _, _) returned hits {
        any hit in hits { hit.message == message }
      }
    }
  }

  sources = open_sources(folder)
  var hits = List<Hit>(), frequencies = List.filled(clauses.size, 0)
  for at, source in sources {
    invariant every done in sources[..at] {
      any hits_in(searched, asked, _) returned _ { identical(searched, done) and asked == clauses }
    }

    invariant every hits_in(_, _, _) returned found {
      every hit in found { hits.has(hit) }
    }

    hits.append(hits_in(source, clauses, edit frequencies))
  }

  ranking.rank(hits, frequencies, sources.sum(source => source.contents.live_count()))
}

// Returns one segment's messages that match every clause, and adds to each clause's frequency.
fn hits_in(source: Source, clauses: Query, edit frequencies: List<Int>) -> List<Hit> {
  claim before Segment.messages(segment, slots) {
    identical(segment, source.segment) and every slot in slots { source.contents.is_live(slot) }
  }

  claim before Segment.messages(_, slots) {
    every slot: Slot {
      every text: List<Text> {
        if was_read_as(slot, text) {
          slots.has(slot)
            == (source.contents.is_live(slot) and every clause in clauses { clause.matches(text) })
        }
      }
    }
  }

  claim if succeeds {
    any Segment.messages(_, _) returned messages { result.map(hit => hit.message) == messages }
  }

  var counts = List<Map<Slot, Size>>()
  for at, clause in clauses {
    invariant counts.size == at
    invariant every by_slot in counts {
      every slot, _ in by_slot { source.contents.is_live(slot) }
    }

    invariant every slot: Slot {
      every text: List<Text> {
        if was_read_as(slot, text) {
          every done in 0..at {
            counts[done].has(slot)
              == (source.contents.is_live(slot) and clauses[done].matches(text))
          }
        }
      }
    }

    counts.push(count_matches(source, clause))
  }

  for clause, by_slot in counts { frequencies[clause] += by_slot.size }
  slots = slots_in_all(counts)
  var hits = List<Hit>()
  for at, message in take source.segment.messages(slots) {
    hits.push(Hit { message, counts: counts.map(by_slot => by_slot[slots[at]]) })
  }

  hits
}

fn slots_in_all(counts: [Map<Slot, Size>]) -> List<Slot> {
  require counts.size > 0
  claim every slot: Slot {
    result.has(slot) == every by_slot in counts { by_slot.has(slot) }
  }

  claim result.all_distinct(slot => slot)

  counts[0].keys().filter(slot => counts.all(by_slot => by_slot.has(slot)))
}

// Opens the segments of one manifest, so that the whole search sees the index at one moment.
fn open_sources(folder: Path) -> List<Source> {
  claim if succeeds {
    any read_manifest(_) returned manifest { are_sources_of(result, manifest) }
  }

  var manifest = read_manifest(folder)
  loop {
    invariant any read_manifest(_) returned seen { identical(seen, manifest) }

    if open_all(folder, manifest) is some(sources) { return sources }

    // An update has just dropped a segment, unless the manifest is still the same.
    newer = read_manifest(folder)
    if newer == manifest { fail Damaged {} }
    manifest = newer
  }
}

// Whether there's a source for each segment, with the manifest's record of what's live in it.
spec fn are_sources_of(sources: [Source], manifest: Manifest) -> Bool {
  sources.size == manifest.segments.size and every at, entry in manifest.segments.entry_list() {
    sources[at].segment.number == entry.key and identical(sources[at].contents, entry.value)
  }
}

fn open_all(folder: Path, manifest: Manifest) -> List<Source>? {
  claim if succeeds and result is some(sources) { are_sources_of(sources, manifest) }

  opened = io.Folder.open_to_read(folder)
  var sources = List<Source>()
  for number, contents in manifest.segments {
    segment = Segment.open(opened, number) catch io.Error { reason: :missing, .. } { return none }

    sources.push(Source { segment, contents })
  }

  sources
}

fn read_manifest(folder: Path) -> Manifest {
  loop {
    var manifest = Manifest()
    wal.read(folder, location.log_name, record => manifest.replay(record)) catch e {
      // A checkpoint has replaced the log that was being read.
      if e.cause is :busy and tasks.sleep(retry_delay) is :woke { continue }
      fail e
    }

    return manifest
  }
}

// Whether all the postings that were read give this slot the positions of this text's words.
spec fn was_read_as(slot: Slot, text: [Text]) -> Bool {
  every Segment.postings(_, word) returned bytes {
    postings.records(postings.stored_in(bytes, 0), slot, word, text)
  }
}

// Returns how many times the clause matches in each live message where it does.
fn count_matches(source: Source, clause: Clause) -> Map<Slot, Size> {
  claim before Segment.postings(segment, _) { identical(segment, source.segment) }
  claim if succeeds {
    every slot, _ in result { source.contents.is_live(slot) }
  }

  claim every slot: Slot {
    every text: List<Text> {
      if succeeds and was_read_as(slot, text) {
        result.has(slot) == (source.contents.is_live(slot) and clause.matches(text))
      }
    }
  }

  words = clause.words()
  var stored = List<List<u8>>()
  for at, word in words {
    invariant stored.size == at
    invariant every slot: Slot {
      every text: List<Text> {
        if was_read_as(slot, text) {
          every done in 0..at {
            postings.records(postings.stored_in(stored[done], 0), slot, words[done], text)
          }
        }
      }
    }

    stored.push(source.segment.postings(word))
  }

  lists = stored.map(bytes => postings.read(bytes))
  matching.count_in_postings(source.contents, clause, words, lists)
}
