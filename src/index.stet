// Changes the index, which is a folder of segments and a write-ahead log of its manifest.
//
// An update first writes and syncs its new segment, and then appends one record to the log. That
// record is the moment it's applied, so a crash can leave at most a file that nothing refers to.
import io
import server/wal
import ./catalog { Catalog, Change, Files }
import ./draft { Draft }
import ./location { log_name }
import ./maildirs
import ./manifest { Manifest, NewSegment, Place, SegmentNumber, Update }
import ./merging { FanIn }
import ./segment

const owner_only = 0x180           // the mode 600, since mail can be read back from a segment
const checkpoint_bytes = 64 << 10  // Every search replays the log, so it's kept short.

// Another process has the index open for changes.
pub data Busy {}

// The folder has no index, and isn't empty.
pub data Occupied {}

// Only one process at a time can have an index open for changes.
pub unique type Index {
  path: Path,
  // It's held open, so that a new index that takes its name is out of this writer's reach.
  folder: io.Folder,
  lock: io.Lock,
  log: wal.BlockingLog,
  pub readonly catalog: Catalog,
  // It's ahead of the manifest's after a failed update, whose record a search may have seen.
  next_number: SegmentNumber,
}
  claim @next_number >= @catalog.manifest.next_number

// Creates the index if the folder is missing or empty.
pub fn Index.open(path: Path) -> Index {
  maildirs.check_not_for_mail(path)
  io.make_private_folders(path)
  folder = io.Folder.open_to_edit(path)
  lock = folder.lock(0s) catch io.Error { reason: :busy, .. } { fail Busy {} }
  if location.holding(path) is :other_files { fail Occupied {} }
  var manifest = Manifest()
  var log = wal.open_blocking(path, log_name, record => manifest.replay(record))
  log.set_checkpoint_size(checkpoint_bytes)
  next_number: SegmentNumber = manifest.next_number
  catalog = Catalog.load(folder, manifest)
  var index = Index { path, folder, lock, log, catalog, next_number }
  index.remove_unused_files()
  index
}

// Removes the messages at the `gone` paths, and adds the draft's, each in place of any earlier one
// with its path. If it fails, the catalog still says what the index holds.
pub fn Index.update(edit self, draft: Draft, gone: [Text]) {
  // What the index had for a file that's gone, or that's indexed again, is no longer live.
  claim if succeeds {
    every path, known in old @catalog.files {
      if gone.has(path) or draft.messages.has(path) { not @catalog.manifest.is_live(known.place) }
    }
  }

  // Each of the draft's files is in the index, a gone one isn't, and the others are as they were.
  claim if succeeds {
    every path: Text {
      if draft.messages.get(path) is some(message) {
        @catalog.files.get(path)?.stamp == message.stamp
      } else if gone.has(path) {
        not @catalog.files.has(path)
      } else {
        @catalog.files.get(path) == (old @catalog.files).get(path)
      }
    }
  }

  claim if fails { identical(@catalog, old @catalog) }
  claim before Index.commit(_, change) { has_written(change) }

  stamps = draft.stamps()
  removed = @catalog.places_of(stamps.keys() + gone)
  if removed.is_empty() and stamps.is_empty() { return }
  @remove_unused_files()  // An update that failed may have left one.
  added = if stamps.is_empty() {
    none
  } else {
    @write_segment((_, edit writer) => draft.write_to(edit writer))
  }

  @commit(Change { update: Update { added, removed }, gone, added: stamps })
}

// Merges segments until there are few, and removes the old ones. No search's answer changes.
pub fn Index.compact(
  edit self,
  fan_in: FanIn = 8,
  max_input_bytes: Int = merging.max_bytes_per_input,
) {
  claim has_same_files(@catalog.files, old @catalog.files)

  loop {
    @remove_unused_files()
    @merge(merging.choose(@folder, @catalog.manifest, fan_in, max_input_bytes) else return)
  }
}

spec fn has_same_files(files: Files, others: Files) -> Bool {
  every path: Text { files.get(path)?.stamp == others.get(path)?.stamp }
}

fn Index.merge(edit self, numbers: [SegmentNumber]) {
  // No file is lost or brought back, whether or not it succeeds.
  claim has_same_files(@catalog.files, old @catalog.files)
  claim before Index.commit(_, change) { has_written(change) }

  sources = numbers.map(number => (number, @catalog.manifest.segments[number]))
  if sources.all(((_, contents)) => contents.live_slots().is_empty()) {
    return @commit(Change { update: Update { dropped: numbers } })
  }

  var moved = Map<Text, Place>()
  added =
    @write_segment((folder, edit writer) => { moved = merging.merge(folder, sources, edit writer) })
  stamps = @catalog.stamps_of(moved)
  prove added.size == stamps.size
  prove every _, known in @catalog.files {
    numbers.has(known.place.segment) == merging.is_live_in(sources, known.place)
  }

  prove every path, known in @catalog.files { numbers.has(known.place.segment) == moved.has(path) }

  @commit(Change { update: Update { added, dropped: numbers }, added: stamps })
}

// Whether the new segment, if there is one, has been synced, and was given the change's files in
// the order of their slots.
spec fn has_written(change: Change) -> Bool {
  change.update.added is none
    or (io.sync returned _
      and last segment.Writer.finish(writer) returned _
      and writer.paths == change.added.keys())
}

inline fn Index.write_segment<E>(
  edit self,
  fill: fn(io.Folder, edit segment.Writer) fails E,
) -> NewSegment {
  claim if succeeds { segment.Writer.finish returned _ and io.sync returned _ }

  number = @next_number
  @next_number += 1
  name = segment.file_name(number)
  var writer = segment.Writer(@folder.create_new(name, replacing: none, mode: owner_only))
  size = {
    fill(@folder, edit writer)
    writer.finish()
  } catch e {
    // The disk may be full. If this fails too, a later sweep gets it.
    @folder.remove(name) catch _ {}
    fail e
  }

  // A handle is no more use once a sync through it has failed, so this takes a new one.
  io.sync(@path)
  NewSegment { number, size }
}

fn Index.commit(edit self, change: Change) {
  proved require @catalog.allows(change)
  proved require change.update.added is not some(new) or new.number < @next_number

  // Nothing is applied in memory that a crash could lose.
  claim before Manifest.apply(_, update) {
    any wal.BlockingLog.append(_, record) returned _ { record == update.record() }
  }

  claim if succeeds { change.leads_to(old @catalog.files, @catalog.files) }
  claim if succeeds {
    every place in change.update.removed { not @catalog.manifest.is_live(place) }
  }

  claim if fails { identical(@catalog, old @catalog) }

  @log.append(change.update.record())
  @catalog.apply(change)
  @log.checkpoint_if_due(put => put(@catalog.manifest.record()))
}

// Removes the segments that are no longer needed, or that an update didn't finish.
fn Index.remove_unused_files(edit self) {
  claim before io.Folder.remove(_, name) {
    wal.BlockingLog.repair returned true and any number: SegmentNumber {
      name == segment.file_name(number) and not (old @catalog).manifest.segments.has(number)
    }
  }

  // Until the log is repaired, a restart might replay a record that needs one of them.
  if not @log.repair() { return }
  for name in @folder.list_names() {
    number = segment.number_of(name) else continue
    if not @catalog.manifest.segments.has(number) { @folder.remove(segment.file_name(number)) }
  }
}
