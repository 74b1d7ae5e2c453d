// Keeps just the matches that pass a search's options.
import ./positions { Phrase }
import ./segment { Message }
import ./words

pub table Mistake | message: LogLine {
  no_sender_words | "--from needs a word of the sender's name or address"
}

// An empty list lets every message pass.
pub data Filter { senders: List<Phrase> = [] }

pub fn parse_sender(text: Str) -> Phrase {
  Phrase.of(words.split(text)) else fail Mistake.no_sender_words
}

pub fn Filter.keeps(self, message: Message) -> Bool {
  claim result == (@senders.is_empty() or any sender in @senders { is_from(message, sender) })

  @has_sender_of(message)
}

spec fn is_from(message: Message, sender: Phrase) -> Bool {
  any start: Size {
    positions.reads(words.split(message.printed_sender()), sender, start)
  }
}

fn Filter.has_sender_of(self, message: Message) -> Bool {
  if @senders.is_empty() { return true }
  printed = words.split(message.printed_sender())
  @senders.any(sender => not positions.starts_in(printed, sender).is_empty())
}
