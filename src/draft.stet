// Gathers the postings of some messages in memory, and saves them as a segment.
import ./mail { Mail }
import ./positions
import ./postings { Slot, Stored }
import ./segment { Message, Stamp }

// A message that's ready to be added. Making one is most of the work, and any core can do it.
pub type Prepared {
  pub readonly message: Message,
  packed: List<(Text, List<u8>)>,
  pub readonly text: ProofOnly<List<Text>>,  // the counted words
}
  // It has each of the text's words once, with just the positions at which the text has it.
  claim @packed.all_distinct(each => each.0)
  claim every word in @text {
    any each in @packed { each.0 == word }
  }
  claim every (word, packed) in @packed { has_positions(packed, word, @text) }

spec fn has_positions(packed: [u8], word: Text, text: [Text]) -> Bool {
  every position: Size {
    postings.unpacked(packed, 0).has(position) == (position < text.size and text[position] == word)
  }
}

pub fn prepare(path: Str, stamp: Stamp, mail: Mail) -> Prepared {
  claim result.text == mail.words and result.message.word_count == mail.words.size
  claim result.message.path == path and result.message.stamp == stamp

  Prepared {
    message: Message {
      path,
      stamp,
      date: mail.date,
      sender: mail.sender,
      word_count: mail.words.size,
    },
    packed: positions.of_words(mail.words).map((word, found) => (word, postings.pack(found))),
    text: proof_only(mail.words),
  }
}

pub type Draft {
  pub readonly messages: Map<Text, Message> = Map(),  // by path, in the order of their slots
  words: Words = Map(),
  added_bytes: Int = 0,  // of each message's words and their positions
  pub readonly texts: ProofOnly<List<List<Text>>> = proof_only([]),  // by slot
}
  claim every path, message in @messages { message.path == path }
  claim @texts.size == @messages.size
  // A message's postings depend only on its own counted words.
  claim every word: Text {
    every slot, text in @texts { postings.records(stored_for(@words, word), slot, word, text) }
  }
  claim every word: Text {
    every stored in stored_for(@words, word) { stored.slot < @texts.size }
  }

type Words = Map<Text, postings.Writer>

spec fn stored_for(words: Words, word: Text) -> [Stored] {
  if words.get(word) is some(writer) { postings.stored_in(writer.bytes, 0) } else { [] }
}

pub fn Draft.new() -> Draft { Draft {} }

// What a word takes apart from its bytes, in the map and in the list that's sorted to write it.
const overhead_per_word = 160

// Returns roughly how many bytes of memory it takes to hold and write.
pub fn Draft.memory(self) -> Int { @words.size * overhead_per_word + 2 * @added_bytes }

pub fn Draft.add(edit self, prepared: Prepared) {
  require not @messages.has(prepared.message.path)
  claim @texts == old @texts + [prepared.text]
  claim @messages.values() == (old @messages).values() + [prepared.message]
  claim every path, message in @messages {
    (path == prepared.message.path and message == prepared.message)
      or (old @messages).get(path) == message
  }

  slot = @messages.size
  @messages[prepared.message.path] = prepared.message
  add_postings(edit @words, slot, prepared.packed)
  @added_bytes += prepared.packed.sum(((word, packed)) => word.size + packed.size)
  @texts = proof_only(@texts + [prepared.text])
}

fn add_postings(edit words: Words, slot: Slot, packed: [(Text, List<u8>)]) {
  claim every word: Text {
    stored_for(words, word) == stored_for(old words, word) + added_for(packed, word, slot)
  }

  for at, (word, positions_of_word) in packed {
    invariant every other: Text {
      stored_for(words, other)
        == stored_for(old words, other) + added_for(packed[..at], other, slot)
    }

    words.get_or_insert(word, postings.Writer()).add(slot, positions_of_word)
  }
}

spec fn added_for(packed: [(Text, List<u8>)], word: Text, slot: Slot) -> [Stored] {
  packed.filter(each => each.0 == word).map(each => Stored { slot, packed: each.1 })
}

// Returns each file's stamp, in the order of their slots.
pub fn Draft.stamps(self) -> Map<Text, Stamp> {
  claim result.keys() == @messages.keys()
  claim every path: Text { result.get(path) == @messages.get(path)?.stamp }

  var stamps = Map<Text, Stamp>()
  for path, message in @messages { stamps[path] = message.stamp }
  stamps
}

pub fn Draft.sorted_words(self) -> List<Text> {
  var words = @words.keys()
  words.sort()
  words
}

pub fn Draft.write_to(self, edit writer: segment.Writer) {
  claim before segment.Writer.add_word(_, word, bytes) {
    @words.get(word) is some(stored) and bytes == stored.bytes
  }

  claim if succeeds {
    every word, _ in @words {
      any segment.Writer.add_word(_, written, _) returned _ { written == word }
    }
  }

  claim if succeeds { writer.paths == old writer.paths + @messages.keys() }

  for _, message in @messages { _ = writer.add_message(message) }

  // allow(slow-guard): it compares two words.
  for word in @sorted_words() { writer.add_word(word, @words[word].bytes) }
}
