// Keeps just the matches that pass a search's options.
import time { Date, YearMonth }
import ./maildirs
import ./positions { Phrase }
import ./segment { Message }
import ./words

pub table Mistake | message: LogLine {
  no_sender_words | "--from needs a word of the sender's name or address"
  bad_since       | "--since needs a real date, as YYYY, YYYY-MM or YYYY-MM-DD"
  bad_until       | "--until needs a real date, as YYYY, YYYY-MM or YYYY-MM-DD"
  backward_dates  | "--since begins after --until ends"
}

// The days from one to another in UTC, with both of those.
pub data Period { first: Date, last: Date }

const all_days = Period {
  first: Date { year: 0, month: 1, day: 1 },
  last: Date { year: 9999, month: 12, day: 31 },
}

// An option that wasn't given is empty or none, and lets every message pass.
pub data Filter { senders: List<Phrase> = [], period: Period? = none, folders: Set<Text> = Set() }

pub fn parse_sender(text: Str) -> Phrase {
  Phrase.of(words.split(text)) else fail Mistake.no_sender_words
}

// Returns none if neither end is given.
pub fn parse_period(since: Text?, until: Text?) -> Period? {
  if since is none and until is none { return none }
  var period = all_days
  if since is some(text) {
    period.first = (days_of(text) else fail Mistake.bad_since).first
  }

  if until is some(text) {
    period.last = (days_of(text) else fail Mistake.bad_until).last
  }

  if period.first > period.last { fail Mistake.backward_dates }
  period
}

// Reads YYYY, YYYY-MM or YYYY-MM-DD.
fn days_of(text: Str) -> Period? {
  if Date.parse(text) is some(day) { return Period { first: day, last: day } }
  if YearMonth.parse(text) is some(month) {
    return Period { first: month.first_day(), last: month.last_day() }
  }

  Period { first: try Date.parse("{text}-01-01"), last: try Date.parse("{text}-12-31") }
}

pub fn Filter.keeps(self, message: Message) -> Bool {
  claim result
    == ((@senders.is_empty() or any sender in @senders { is_from(message, sender) })
      and (@period is not some(period) or is_sent_in(message, period))
      and (@folders.is_empty()
        or any folder in @folders { maildirs.is_within(message.path, folder) }))

  (@period is not some(period) or is_sent_in(message, period))
    and (@folders.is_empty() or maildirs.is_at_or_below(message.path, @folders))
    and @has_sender_of(message)
}

fn is_sent_in(message: Message, period: Period) -> Bool {
  claim if message.date is none { not result }
  claim if message.date is some(moment) and time.min_millis <= moment.ms() <= time.max_millis {
    result == (period.first.start_of_day() <= moment < period.last.start_of_day() + 24h)
  }

  message.date is some(moment) and period.first <= time.date(moment) <= period.last
}

spec fn is_from(message: Message, sender: Phrase) -> Bool {
  any start: Size {
    positions.reads(words.split(message.printed_sender()), sender, start)
  }
}

fn Filter.has_sender_of(self, message: Message) -> Bool {
  if @senders.is_empty() { return true }
  printed = words.split(message.printed_sender())
  @senders.any(sender => not positions.starts_in(printed, sender).is_empty())
}
