import system
import ./segment { Stamp }

fn message_with(date: Moment?) -> Message {
  stamp = Stamp { size: 0, modified: system.FileTime.from_seconds(0), inode: 1 }
  Message { path: "/mail/cur/1", stamp, date, sender: "", word_count: 0 }
}

test "only the three forms of a real date are read" {
  text = each(
    "",
    "24",
    "02024",
    "+024",
    "-024",
    " 2024",
    "2024-",
    "2024-00",
    "2024-13",
    "2024-1",
    "202401",
    "2024-01-",
    "2024-01-00",
    "2024-04-31",
    "1900-02-29",
    "2024-01-1",
    "2024/01/01",
    "２０２４",
    "2024-01-01T00:00:00Z",
  )
  expect parse_period(text, none) fails :bad_since
  expect parse_period(none, text) fails :bad_until
}

const dates: List<Text> = [
  "0000", "1969", "1969-12-31", "1970-01", "2023-02", "2023-12-31", "2024", "2024-01-01", "2024-02",
  "2024-02-29", "2024-03", "2024-12", "9999",
]

// The printed dates that are at or just beside an end of one of those.
const moments: List<Text> = [
  "0000-01-01T00:00:00Z", "1968-12-31T23:59:59Z", "1969-12-31T23:59:59Z", "1970-01-01T00:00:00Z",
  "2023-02-28T23:59:59Z", "2023-03-01T00:00:00Z", "2023-12-31T23:59:59Z", "2024-01-01T00:00:00Z",
  "2024-01-31T23:59:59Z", "2024-02-29T23:59:59Z", "2024-03-01T00:00:00Z", "2024-12-31T23:59:59Z",
  "2025-01-01T00:00:00Z", "9999-12-31T23:59:59Z",
]

test "the dates that pass are those whose printed form begins within the two" {
  (since, until) = (each(dates), each(dates))
  shared_size = min(since.size, until.size)
  if since[..shared_size] > until[..shared_size] {
    expect parse_period(since, until) fails :backward_dates
    return
  }

  filter = Filter { period: parse_period(since, until) }
  expect not filter.keeps(message_with(date: none))
  for printed in moments {
    passes = printed[..since.size] >= since and printed[..until.size] <= until
    expect (printed, filter.keeps(message_with(date: time.parse(printed)))) == (printed, passes)
  }
}

test "a date after the year 9999 counts as its last day, as it's printed" {
  filter = Filter { period: parse_period("9999-12-31", "9999") }
  expect filter.keeps(message_with(date: Moment.from_ms(time.max_millis) + 2h))
}
