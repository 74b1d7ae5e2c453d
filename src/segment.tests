import system { FakeDisk }

with Fs, Disk, FileInfo, FileControl = FakeDisk.new()

fn message(number: Int) -> Message {
  stamp = Stamp { size: number, modified: system.FileTime.from_seconds(number), inode: number }
  Message { path: "/mail/cur/{number}", stamp, date: none, sender: "ann", word_count: 1 }
}

fn word(number: Int) -> Text { "w{number.zero_pad(4)}" }

// Every hundredth word needs more than a page.
fn postings_of(number: Int) -> List<u8> {
  List.filled(if number % 100 == 50 { word_page_bytes + 1 } else { 500 }, u8(number % 256))
}

fn write(count: Size) {
  var writer = Writer(io.create_new("segment-0", replacing: none))
  for number in 0..count { expect writer.add_message(message(number)) == number }
  for number in 0..count { writer.add_word(word(number), postings_of(number)) }
  expect writer.finish() == count
}

test "messages and words are found on whichever page they are" {
  count = each(0, 1, 64, 65, 200)
  write(count)
  segment = Segment.open(io.Folder.open_to_read("."), 0)
  expect segment.directory.message_count == count
  slots = List.filled_by(count, slot => Slot(slot))
  expect segment.messages(slots) == slots.map(slot => message(slot))
  for number in 0..count { expect segment.postings(word(number)) == postings_of(number) }
  for absent in ["", "a", "w0000x", "z"] { expect segment.postings(absent).is_empty() }
}

fn read_everything() {
  segment = Segment.open(io.Folder.open_to_read("."), 0)
  _ = segment.messages([0])
  _ = segment.postings(word(0))
}

test "a changed or missing byte is noticed, wherever it is" {
  write(1)
  whole = copy Fs.files["segment-0"]
  for at in 0..whole.size {
    Fs.files["segment-0"] = concat([whole[..at], [whole[at] ^ 1], whole[at + 1..]])
    expect read_everything() fails Damaged {}
    Fs.files["segment-0"] = copy whole[..at]
    expect read_everything() fails Damaged {}
  }
}

test "a long word is found, and doesn't swell the directory" {
  long = "a".repeat(100_000)
  sorted: List<Text> = ["a", long, "b{long}", "é{long}", "ê{long}"]
  var writer = Writer(io.create_new("segment-0", replacing: none))
  for at, each in sorted { writer.add_word(each, [u8(at)]) }
  _ = writer.finish()
  segment = Segment.open(io.Folder.open_to_read("."), 0)
  for at, each in sorted { expect segment.postings(each) == [u8(at)] }
  expect segment.word_page_count() == 5 and bytes.encode(segment.directory).size < 200
}
