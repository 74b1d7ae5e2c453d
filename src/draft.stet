// Gathers the postings of some messages in memory, and saves them as a segment.
import ./mail { Mail }
import ./positions
import ./postings
import ./segment { Message, Stamp }

// A message that's ready to be added. Making one is most of the work, and any core can do it.
pub type Prepared { pub readonly message: Message, packed: List<(Text, List<u8>)> }

pub fn prepare(path: Str, stamp: Stamp, mail: Mail) -> Prepared {
  Prepared {
    message: Message {
      path,
      stamp,
      date: mail.date,
      sender: mail.sender,
      word_count: mail.words.size,
    },
    packed: positions.of_words(mail.words).map((word, found) => (word, postings.pack(found))),
  }
}

pub type Draft {
  pub readonly messages: Map<Text, Message> = Map(),  // by path, in the order of their slots
  words: Map<Text, postings.Writer> = Map(),
}
  claim every path, message in @messages { message.path == path }

pub fn Draft.new() -> Draft { Draft {} }

pub fn Draft.add(edit self, prepared: Prepared) {
  require not @messages.has(prepared.message.path)

  slot = @messages.size
  @messages[prepared.message.path] = prepared.message
  for (word, packed) in prepared.packed {
    @words.get_or_insert(word, postings.Writer()).add(slot, packed)
  }
}

// Returns each file's stamp, in the order of their slots.
pub fn Draft.stamps(self) -> Map<Text, Stamp> {
  claim result.keys() == @messages.keys()
  claim every path: Text { result.get(path) == @messages.get(path)?.stamp }

  var stamps = Map<Text, Stamp>()
  for path, message in @messages { stamps[path] = message.stamp }
  stamps
}

pub fn Draft.sorted_words(self) -> List<Text> {
  var words = @words.keys()
  words.sort()
  words
}

pub fn Draft.write_to(self, edit writer: segment.Writer) {
  claim if succeeds { writer.paths == old writer.paths + @messages.keys() }

  for _, message in @messages { _ = writer.add_message(message) }

  // allow(slow-guard): it compares two words.
  for word in @sorted_words() { writer.add_word(word, @words[word].bytes) }
}
