// The catalog is what the index's writer keeps in memory: the manifest, and which file each of its
// live messages came from.
import io
import ./manifest { Contents, Manifest, Place, SegmentNumber, Update }
import ./postings { Damaged, Slot }
import ./segment { Segment, Stamp }

pub data Indexed { place: Place, stamp: Stamp }

pub type Files = Map<Text, Indexed>  // by path

pub type Catalog { pub readonly manifest: Manifest, pub readonly files: Files }
  // Each file has a live message of its own, and no other message is live.
  claim every _, known in @files { @manifest.is_live(known.place) }
  claim are_apart(@files)
  claim every place: Place {
    if @manifest.is_live(place) { has_file_at(@files, place) }
  }

spec fn are_apart(files: Files) -> Bool {
  every path, known in files {
    every other_path, other in files { path == other_path or known.place != other.place }
  }
}

spec fn has_file_at(files: Files, place: Place) -> Bool {
  any _, known in files { known.place == place }
}

// An update of the manifest, and what it means for the files.
pub data Change {
  update: Update,
  gone: List<Text> = [],
  added: Map<Text, Stamp> = Map(),  // the new segment's files, in the order of their slots
}

// Whether the update retires the messages of just the files that are gone or added again, and adds
// one for each added file.
pub spec fn Catalog.allows(self, change: Change) -> Bool {
  update = change.update
  @manifest.can_apply(update)
    and (update.added?.size else 0) == change.added.size
    and (every place in update.removed { place.segment < @manifest.next_number })
    and (every number in update.dropped { number < @manifest.next_number })
    and every path, known in @files {
      (update.removed.has(known.place) or update.dropped.has(known.place.segment))
        == (change.gone.has(path) or change.added.has(path))
    }
}

// Whether `files` is `before` without the gone files, and with the added ones in their new places.
pub spec fn Change.leads_to(self, before: Files, files: Files) -> Bool {
  (every path: Text {
    @added.has(path) or files.get(path) == if @gone.has(path) { none } else { before.get(path) }
  })
    and every slot, entry in @added.entry_list() {
      files.get(entry.key) is some(known)
        and known.stamp == entry.value
        and known.place.slot == slot
        and known.place.segment == @update.added?.number
    }
}

pub fn Catalog.apply(edit self, change: Change) {
  proved require @allows(change)
  claim change.leads_to(old @files, @files)
  claim every place in change.update.removed { not @manifest.is_live(place) }
  claim @manifest.next_number
    == if change.update.added is some(new) { new.number + 1 } else { old @manifest.next_number }

  @manifest.apply(change.update)
  remove_all(edit @files, change.gone)
  if change.update.added is some(new) { add_all(edit @files, new.number, change.added) }

  // A live message is either one that was added, or one whose file was left alone.
  prove every place: Place {
    if @manifest.is_live(place) { has_file_at(@files, place) }
  } by {
    if (old @files).entry_list().first_where(entry => entry.value.place == place) is some(entry) {
      prove @files.get(entry.key) == entry.value
    } else {
      prove @files.get(change.added.entry_list()[place.slot].key)?.place == place
    }
  }
}

// Returns where the messages of these files are, passing over any that the index doesn't have.
pub fn Catalog.places_of(self, paths: [Text]) -> List<Place> {
  claim every place in result { @manifest.is_live(place) }
  claim every path, known in @files { result.has(known.place) == paths.has(path) }

  paths.filter_map(path => @files.get(path)?.place)
}

// Returns the stamps of the files that a merge found in these places. It fails unless that's where
// they're on record.
pub fn Catalog.stamps_of(self, found: Map<Text, Place>) -> Map<Text, Stamp> {
  claim if succeeds { result.keys() == found.keys() }
  claim if succeeds {
    every path, place in found {
      @files.get(path) is some(known) and known.place == place and result.get(path) == known.stamp
    }
  }

  var stamps = Map<Text, Stamp>()
  for path, place in found {
    known = @files.get(path) else fail Damaged {}
    if known.place != place { fail Damaged {} }
    stamps[path] = known.stamp
  }

  stamps
}

fn remove_all(edit files: Files, gone: [Text]) {
  claim every path: Text {
    files.get(path) == if gone.has(path) { none } else { (old files).get(path) }
  }

  for path in gone { _ = files.swap_remove(path) }
}

fn add_all(edit files: Files, segment: SegmentNumber, added: Map<Text, Stamp>) {
  claim every path: Text { added.has(path) or files.get(path) == (old files).get(path) }
  claim every slot, entry in added.entry_list() {
    files.get(entry.key) is some(known)
      and known.stamp == entry.value
      and known.place.slot == slot
      and known.place.segment == segment
  }

  for slot, entry in added.entry_list() {
    files[entry.key] = Indexed { place: Place { segment, slot }, stamp: entry.value }
  }
}

// Reads the path and stamp of each live message. It fails if two have the same path, since only one
// of them could ever be removed.
pub fn Catalog.load(folder: io.Folder, take manifest: Manifest) -> Catalog {
  claim if succeeds { identical(result.manifest, old manifest) }

  var files = Files()
  for number, contents in manifest.segments {
    invariant every _, known in files {
      manifest.is_live(known.place) and not _rest.has(known.place.segment)
    }

    invariant every place: Place {
      if manifest.is_live(place) and not _rest.has(place.segment) { has_file_at(files, place) }
    }

    load_segment(edit files, Segment.open_as_writer(folder, number), number, contents)
  }

  Catalog { manifest, files }
}

fn load_segment(edit files: Files, source: Segment, number: SegmentNumber, contents: Contents) {
  proved require are_apart(files)
  proved require every _, known in files { known.place.segment != number }
  claim if succeeds { are_apart(files) }
  claim every path, known in old files { files.get(path) == known }
  claim every path, known in files {
    (old files).get(path) == known
      or (known.place.segment == number and contents.is_live(known.place.slot))
  }

  claim if succeeds {
    every slot: Slot {
      if contents.is_live(slot) { has_file_at(files, Place { segment: number, slot }) }
    }
  }

  slots = contents.live_slots()
  for at, message in source.messages(slots) {
    invariant every path, known in files {
      (old files).get(path) == known
        or (known.place.segment == number and slots[..at].has(known.place.slot))
    }

    invariant every slot in slots[..at] { has_file_at(files, Place { segment: number, slot }) }

    if files.has(message.path) { fail Damaged {} }
    files[message.path] = Indexed {
      place: Place { segment: number, slot: slots[at] },
      stamp: message.stamp,
    }
  }
}
