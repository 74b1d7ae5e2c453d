// Changes the index, which is a folder of segments and a write-ahead log of its manifest.
//
// An update first writes and syncs its new segment, and then appends one record to the log. That
// record is the moment it's applied, so a crash can leave at most a file that nothing refers to.
import io
import server/wal
import ./draft { Draft }
import ./manifest { Manifest, NewSegment, Place, SegmentNumber, Update }
import ./merging { FanIn }
import ./segment { Message, Segment, Stamp }

pub const log_name = "log"
const owner_only = 0x180           // the mode 600, since mail can be read back from a segment
const checkpoint_bytes = 64 << 10  // Every search replays the log, so it's kept short.

// Another process has the index open for changes.
pub data Busy {}

pub data Indexed { place: Place, stamp: Stamp }

// Only one process at a time can have an index open for changes.
pub unique type Index {
  path: Path,
  // It's held open, so that a new index that takes its name is out of this writer's reach.
  folder: io.Folder,
  lock: io.Lock,
  log: wal.BlockingLog,
  manifest: Manifest,
  pub readonly files: Map<Text, Indexed>,  // the live messages, by path
  // It's ahead of the manifest's after a failed update, whose record a search may have seen.
  next_number: SegmentNumber,
}

// Creates the index if there's none.
pub fn Index.open(path: Path) -> Index {
  io.make_private_folders(path)
  folder = io.Folder.open_to_edit(path)
  lock = folder.lock(0s) catch io.Error { reason: :busy, .. } { fail Busy {} }
  var manifest = Manifest()
  var log = wal.open_blocking(path, log_name, record => manifest.replay(record))
  log.set_checkpoint_size(checkpoint_bytes)
  var index = Index {
    path,
    folder,
    lock,
    log,
    manifest,
    files: Map(),
    next_number: manifest.next_number,
  }

  for number, contents in manifest.segments {
    slots = contents.live_slots()
    messages = Segment.open(index.folder, number).messages(slots)
    for at, message in messages {
      index.note(message, Place { segment: number, slot: slots[at] })
    }
  }

  index.remove_unused_files()
  index
}

fn Index.note(edit self, message: Message, place: Place) {
  @files[message.path] = Indexed { place, stamp: message.stamp }
}

// Removes the messages at the `gone` paths, and adds the draft's, each in place of any earlier one
// with its path. If it fails, `files` still says what the index holds.
pub fn Index.update(edit self, draft: Draft, gone: [Text]) {
  // What the index had for a file that's gone, or that's indexed again, is no longer live.
  claim if succeeds {
    every path, known in old @files {
      if gone.has(path) or draft.messages.has(path) { not @manifest.is_live(known.place) }
    }
  }

  paths = draft.messages.keys()
  removed = (paths + gone).filter_map(path => @files.get(path)?.place)
  if removed.is_empty() and paths.is_empty() { return }
  @remove_unused_files()  // An update that failed may have left one.
  added = if paths.is_empty() {
    none
  } else {
    @write_segment((_, edit writer) => draft.write_to(edit writer))
  }

  @commit(Update { added, removed })

  for path in gone { _ = @files.swap_remove(path) }
  if added is some(new) {
    for slot, message in draft.messages.values() {
      @note(message, Place { segment: new.number, slot })
    }
  }
}

// Merges segments until there are few, and removes the old ones. No search's answer changes.
pub fn Index.compact(edit self, fan_in: FanIn = 8) {
  loop {
    @remove_unused_files()
    @merge(merging.choose(@manifest, fan_in) else return)
  }
}

fn Index.merge(edit self, numbers: [SegmentNumber]) {
  if numbers.all(number => @manifest.segments[number].live_count() == 0) {
    return @commit(Update { dropped: numbers })
  }

  sources = numbers.map(number => (number, @manifest.segments[number]))
  var paths = List<Text>()
  added =
    @write_segment((folder, edit writer) => { paths = merging.merge(folder, sources, edit writer) })
  @commit(Update { added, dropped: numbers })
  for slot, path in paths { @files[path].place = Place { segment: added.number, slot } }
}

fn Index.write_segment<E>(
  edit self,
  fill: fn(io.Folder, edit segment.Writer) fails E,
) -> NewSegment {
  claim if succeeds { segment.Writer.finish returned _ and io.sync returned _ }

  number = @next_number
  @next_number += 1
  name = segment.file_name(number)
  var writer = segment.Writer(@folder.create_new(name, replacing: none, mode: owner_only))
  size = {
    fill(@folder, edit writer)
    writer.finish()
  } catch e {
    // The disk may be full. If this fails too, a later sweep gets it.
    @folder.remove(name) catch _ {}
    fail e
  }

  // A handle is no more use once a sync through it has failed, so this takes a new one.
  io.sync(@path)
  NewSegment { number, size }
}

fn Index.commit(edit self, update: Update) {
  // Nothing is applied in memory that a crash could lose.
  claim before Manifest.apply(_, _) { wal.BlockingLog.append returned _ }
  claim if succeeds {
    every place in update.removed { not @manifest.is_live(place) }
  }

  @log.append(update.record())
  @manifest.apply(update)
  @log.checkpoint_if_due(put => put(@manifest.record()))
}

// Removes the segments that are no longer needed, or that an update didn't finish.
fn Index.remove_unused_files(edit self) {
  // Until the log is repaired, a restart might replay a record that needs one of them.
  if not @log.repair() { return }
  for name in @folder.list_names() {
    number = segment.number_of(name) else continue
    if not @manifest.segments.has(number) { @folder.remove(segment.file_name(number)) }
  }
}
