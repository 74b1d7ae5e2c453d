// A segment is a file that indexes some messages, and never changes once it's written.
//
// It has pages of messages, pages of words in order with their postings, a directory of those
// pages, and a trailer that says where the directory is. Each page ends with its checksum. So a
// search reads only the directory and the pages that it needs.
import bytes { Bytes }
import crc
import io
import printf
import system
import ./postings { Damaged, Slot }

// What a file looked like when it was read, and the rules that it was read by. If either changes,
// it's read again.
pub data Stamp {
  size: Int,
  modified: system.FileTime,
  inode: Int,
  rules_version: Int = 1,  // The first version of the program didn't save this.
}

pub data Message { path: Text, stamp: Stamp, date: Moment?, sender: Text, word_count: Size }

// A sender is whatever a stranger wrote, so it's kept from adding lines or driving the terminal.
pub fn Message.printed_sender(self) -> Text { printf.replace_control_chars(@sender) }

pub data Entry { word: Text, postings: List<u8> }
data Extent { start: Size, size: Size }

data MessagePage is Bytes { messages: List<Message> }
data WordPage is Bytes { entries: List<Entry> }

data Directory is Bytes {
  message_count: Size,
  message_pages: List<Extent>,
  word_pages: List<(List<u8>, Extent)>,  // each with a `separator` from the page before
}

const messages_per_page = 64
const word_page_bytes = 32 << 10  // A word with more postings than this has a page to itself.
const checksum_bytes = 4
const magic = "mailseg1"
const trailer_bytes = 8 + magic.size

const name_prefix = "segment-"

pub fn file_name(number: Size) -> Text { "{name_prefix}{number}" }

// Returns none if this isn't the name of a segment.
pub fn number_of(name: Str) -> Size? {
  Size.of(try (try name.strip_prefix(name_prefix)).parse_digits(10))
}

// Writes a new segment: its messages in the order of their slots, and its words in sorted order.
pub type Writer {
  file: io.File,
  written: Size = 0,
  directory: Directory = Directory { message_count: 0, message_pages: [], word_pages: [] },
  messages: List<Message> = [],
  entries: List<Entry> = [],
  entry_bytes: Size = 0,
  last_saved_word: Text = "",
  pub readonly paths: ProofOnly<List<Text>> = proof_only([]),  // of its messages, by slot
}
  claim @paths.size == @directory.message_count

pub fn Writer.new(take file: io.File) -> Writer { Writer { file } }

pub fn Writer.add_message(edit self, take message: Message) -> Slot {
  claim @paths == old @paths + [old message.path]
  claim if succeeds { result == old @paths.size }

  @paths = proof_only(@paths + [message.path])
  @messages.push(message)
  @directory.message_count += 1
  if @messages.size == messages_per_page { @end_message_page() }
  @directory.message_count - 1
}

pub fn Writer.add_word(edit self, word: Str, postings: [u8]) {
  require @entries.last() is not some(last) or last.word < word
  claim @paths == old @paths

  size = word.size + postings.size
  if @entry_bytes + size > word_page_bytes { @end_word_page() }
  @entries.push(Entry { word, postings })
  @entry_bytes += size
}

// Ends the file and syncs it, but not its name. Returns how many messages it has.
pub fn Writer.finish(edit self) -> Size {
  claim if succeeds { io.File.sync returned _ }
  claim before io.File.add(_, _) { io.File.sync never called }  // So the sync covers all of it.
  claim if succeeds { result == old @paths.size }

  @end_message_page()
  @end_word_page()
  directory = @add_page(bytes.encode(@directory))
  @file.add(concat([u64(directory.start).le_bytes(), magic]))
  @file.sync()
  @directory.message_count
}

fn Writer.end_message_page(edit self) {
  if @messages.is_empty() { return }
  extent = @add_page(bytes.encode(MessagePage { messages: replace(edit @messages, []) }))
  @directory.message_pages.push(extent)
}

fn Writer.end_word_page(edit self) {
  page = WordPage { entries: replace(edit @entries, []) }
  first = page.entries.first() else return
  extent = @add_page(bytes.encode(page))
  @directory.word_pages.push((separator(@last_saved_word, first.word), extent))
  @last_saved_word = page.entries[page.entries.size - 1].word
  @entry_bytes = 0
}

// Returns the shortest start of `next` that sorts after `previous`. Every search reads the
// directory, and a whole word may be megabytes of someone's pasted data.
fn separator(previous: [u8], next: [u8]) -> List<u8> {
  var common = 0
  while common < min(previous.size, next.size) and previous[common] == next[common] { common += 1 }
  copy next.first_items(common + 1)
}

fn Writer.add_page(edit self, take page: List<u8>) -> Extent {
  page.put_le32(crc.crc32c(0, page))
  @file.add(page)
  extent = Extent { start: @written, size: page.size }
  @written += page.size
  extent
}

// An open segment, which can still be read after its file has been removed.
pub type Segment { file: io.File, directory: Directory, pub readonly number: ProofOnly<Size> }

pub fn Segment.open(folder: io.Folder, number: Size) -> Segment {
  file = folder.open(file_name(number))
  end = Size.of(file.size() - trailer_bytes) else fail Damaged {}
  trailer = file.read_exact(end, trailer_bytes) else fail Damaged {}
  if not trailer.ends_with(magic) { fail Damaged {} }
  start = Size.of(trailer.load_le64(0)) else fail Damaged {}
  size = Size.of(end - start) else fail Damaged {}
  directory = bytes.try_decode<Directory>(read_page(file, Extent { start, size }))
    else fail Damaged {}
  Segment { file, directory, number: proof_only(number) }
}

// For the index's writer, which is the only one that removes segments, a missing one is damage.
pub fn Segment.open_as_writer(folder: io.Folder, number: Size) -> Segment {
  Segment.open(folder, number) catch io.Error { reason: :missing, .. } { fail Damaged {} }
}

fn read_page(file: io.File, extent: Extent) -> List<u8> {
  var page = file.read_exact(extent.start, extent.size) else fail Damaged {}
  size = Size.of(page.size - checksum_bytes) else fail Damaged {}
  if page.le32(size) != crc.crc32c(0, page[..size]) { fail Damaged {} }
  page.truncate(size)
  page
}

// Returns the most of its bytes that a merge holds at once: the directory's, and one page of words.
pub fn Segment.bytes_held_by_merge(self) -> Int {
  pages = @directory.word_pages
  pages.sum(((start, _)) => start.size) + (pages.map(((_, extent)) => extent.size).max() else 0)
}

// Returns the messages in these slots. It's quickest if they're in order.
pub fn Segment.messages(self, slots: [Slot]) -> List<Message> {
  claim if succeeds { result.size == slots.size }

  var found = List<Message>()
  runs = slots.chunks_by(slot => slot / messages_per_page)
  for at, run in runs {
    invariant found.size == runs[..at].sum(each => each.size)

    extent = @directory.message_pages.get(run[0] / messages_per_page) else fail Damaged {}
    page = bytes.try_decode<MessagePage>(read_page(@file, extent)) else fail Damaged {}
    for slot in run {
      found.push(page.messages.get(slot % messages_per_page) else fail Damaged {})
    }
  }

  found
}

// Returns a word's postings, which are empty if no message here has it.
pub fn Segment.postings(self, word: Str) -> List<u8> {
  pages = @directory.word_pages
  (_, extent) =
    pages.get(pages.partition_point(((start, _)) => start[..] <= word.bytes) - 1) else return []
  for entry in take @entries_at(extent) {
    if entry.word == word { return entry.postings }
  }

  []
}

pub fn Segment.word_page_count(self) -> Size { @directory.word_pages.size }

pub fn Segment.word_page(self, number: Size) -> List<Entry> {
  @entries_at(@directory.word_pages[number].1)
}

fn Segment.entries_at(self, extent: Extent) -> List<Entry> {
  page = bytes.try_decode<WordPage>(read_page(@file, extent)) else fail Damaged {}
  page.entries
}
