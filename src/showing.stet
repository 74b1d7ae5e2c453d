// Reads a match's file again, for its subject and an excerpt. The index keeps neither.
import file_details
import io
import logging
import printf
import system
import tasks
import ./earliest
import ./excerpt
import ./mail { Mail }
import ./mail_file
import ./query { Query }
import ./segment { Message, Stamp }
import ./words

// Neither has a character that could add a field or a line, or drive the terminal.
pub data Fields { subject: Text, excerpt: Text }

table Obstacle | reason: LogLine {
  changed      | "it has changed since it was indexed"
  unmatched    | "it no longer matches"
}

// Logs why, and returns none, if the message can't be shown.
pub fn fields_for(message: Message, clauses: Query) -> Fields? {
  mail_file.isolated(() => fields_of(read_again(message), clauses)) catch failure {
    reason: LogLine = match failure {
      io.Error(e) => "{e.reason}"
      Obstacle(obstacle) => obstacle.reason
      tasks.StopReport(_) => "it couldn't be decoded"
    }

    logging.warn("can't show a message", [("path", "{message.path}"), ("reason", reason)])
    return none
  }
}

fn read_again(message: Message) -> Mail {
  claim before file_details.open_regular_file(path) { path == system.any_path(message.path) }
  claim before mail.decode(given, text_limit) { given.size <= 64 << 20 and text_limit == 4 << 20 }
  claim if succeeds {
    result.sender == message.sender
      and (result.date == message.date
        or (message.date is none and message.stamp.rules_version != mail.rules_version))
  }

  // It's opened once, so that the file that's checked is the one that's read.
  file = file_details.open_regular_file(system.any_path(message.path))
  contents = file.fail_if_changed(() => {
    if not is_unchanged(file.stat(), message.stamp) { fail Obstacle.changed }
    mail_file.read_open(file, message.stamp.size)
  })

  decoded = contents.decode()
  if not is_as_indexed(decoded, message) { fail Obstacle.changed }
  decoded
}

fn is_unchanged(stat: io.Stat, stamp: Stamp) -> Bool {
  stat.size == stamp.size and stat.modified == stamp.modified and stat.inode == stamp.inode
}

// A file can be written over and keep its stamp, as when its time is put back.
fn is_as_indexed(decoded: Mail, message: Message) -> Bool {
  // Other rules may have counted other words, or found no date.
  had_other_rules = message.stamp.rules_version != mail.rules_version
  (decoded.date == message.date or (had_other_rules and message.date is none))
    and decoded.sender == message.sender
    and (decoded.words.size == message.word_count or had_other_rules)
}

fn fields_of(decoded: Mail, clauses: Query) -> Fields {
  claim if succeeds {
    every clause in clauses { clause.matches(decoded.words) }
  }

  claim if succeeds {
    is_one_field(result.subject) and is_one_field(result.excerpt)
  }

  if clauses.any(clause => earliest.find(decoded.words, clause) is none) { fail Obstacle.unmatched }
  found = excerpt.of(decoded, clauses[0]) else panic("a message shows all its counted words")
  Fields {
    subject: printf.replace_control_chars(words.as_seen(decoded.subject)),
    excerpt: printf.replace_control_chars(found),
  }
}

spec fn is_one_field(text: Text) -> Bool {
  every byte in text.bytes { byte >= ' ' and byte != 0x7f }
}
