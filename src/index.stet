// Changes the index, which is a folder of segments and a write-ahead log of its manifest.
//
// An update first writes and syncs its new segment, and then appends one record to the log. That
// record is the moment it's applied, so a crash can leave at most a file that nothing refers to.
import io
import server/wal
import ./draft { Draft }
import ./manifest { Manifest, NewSegment, Place, SegmentNumber, Update }
import ./merging { FanIn }
import ./segment { Message, Segment, Stamp }

pub const log_name = "log"
const segment_prefix = "segment-"
const checkpoint_bytes = 64 << 10  // Every search replays the log, so it's kept short.

pub fn segment_path(folder: Path, number: SegmentNumber) -> Path {
  "{folder}/{segment_name(number)}"
}

fn segment_name(number: SegmentNumber) -> Text { "{segment_prefix}{number}" }

pub data Indexed { place: Place, stamp: Stamp }

// Only one process at a time can have an index open for changes.
pub unique type Index {
  folder: Path,
  log: wal.BlockingLog,
  manifest: Manifest,
  pub readonly files: Map<Text, Indexed>,  // the live messages, by path
  // It's ahead of the manifest's after a failed update, whose record a search may have seen.
  next_number: SegmentNumber,
}

// Creates the index if there's none.
pub fn Index.open(folder: Path) -> Index {
  io.make_private_folders(folder)
  var manifest = Manifest()
  var log = wal.open_blocking(folder, log_name, record => manifest.replay(record))
  log.set_checkpoint_size(checkpoint_bytes)
  var index = Index { folder, log, manifest, files: Map(), next_number: manifest.next_number }
  for number, contents in manifest.segments {
    slots = contents.live_slots()
    messages = Segment.open(segment_path(folder, number)).messages(slots)
    for at, message in messages {
      index.note(message, Place { segment: number, slot: slots[at] })
    }
  }

  index.remove_unused_files()
  index
}

fn Index.note(edit self, message: Message, place: Place) {
  @files[message.path] = Indexed { place, stamp: message.stamp }
}

// Removes the messages at the `gone` paths, and adds the draft's, each in place of any earlier one
// with its path. If it fails, `files` still says what the index holds.
pub fn Index.update(edit self, draft: Draft, gone: [Text]) {
  paths = draft.messages.keys()
  removed = (paths + gone).filter_map(path => @files.get(path)?.place)
  if removed.is_empty() and paths.is_empty() { return }
  added = if paths.is_empty() {
    none
  } else {
    @write_segment((edit writer) => draft.write_to(edit writer))
  }

  @commit(Update { added, removed })

  for path in gone { _ = @files.swap_remove(path) }
  if added is some(new) {
    for slot, message in draft.messages.values() {
      @note(message, Place { segment: new.number, slot })
    }
  }
}

// Merges segments until there are few, and removes the old ones. No search's answer changes.
pub fn Index.compact(edit self, fan_in: FanIn = 8) {
  loop {
    @remove_unused_files()
    @merge(merging.choose(@manifest, fan_in) else return)
  }
}

fn Index.merge(edit self, numbers: [SegmentNumber]) {
  if numbers.all(number => @manifest.segments[number].live_count() == 0) {
    return @commit(Update { dropped: numbers })
  }

  folder = @folder
  sources = numbers.map(number => (segment_path(folder, number), @manifest.segments[number]))
  var paths = List<Text>()
  added = @write_segment((edit writer) => { paths = merging.merge(sources, edit writer) })
  @commit(Update { added, dropped: numbers })
  for slot, path in paths { @files[path].place = Place { segment: added.number, slot } }
}

fn Index.write_segment<E>(edit self, fill: fn(edit segment.Writer) fails E) -> NewSegment {
  number = @next_number
  @next_number += 1
  path = segment_path(@folder, number)
  var writer = segment.Writer.create(path)
  size = {
    fill(edit writer)
    writer.finish()
  } catch e {
    io.remove(path) catch _ {}  // The disk may be full. If this fails too, a later sweep gets it.
    fail e
  }

  io.sync_parent(path)
  NewSegment { number, size }
}

fn Index.commit(edit self, update: Update) {
  // Nothing is applied in memory that a crash could lose.
  claim before Manifest.apply(_, _) { wal.BlockingLog.append returned _ }

  @log.append(update.record())
  @manifest.apply(update)
  @log.checkpoint_if_due(put => put(@manifest.record()))
}

// Removes the segments that are no longer needed, or that an update didn't finish.
fn Index.remove_unused_files(edit self) {
  // Until the log is repaired, a restart might replay a record that needs one of them.
  if not @log.repair() { return }
  for name in io.list_names(@folder) {
    if name.strip_prefix(segment_prefix) is some(digits)
        and digits.parse_digits(10) is some(parsed)
        and SegmentNumber.of(parsed) is some(number)
        and not @manifest.segments.has(number) {
      io.remove(segment_path(@folder, number))
    }
  }
}
