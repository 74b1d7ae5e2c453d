// Reads a message's Date header.
import zone

pub fn parse(header: Str) -> Moment? {
  parsed = try (zone.parse_email_date(header) else parse_with_any_zone(header))

  // RFC 5322 says to take an unknown zone as UTC.
  :unique(moment) = parsed.moment_in(zone.Zone.new_utc()) else panic("UTC's clocks never change")
  moment
}

const separators = ascii_set(" \t\r\n,")
const clock_chars = ascii_set("0123456789:.")

// The library refuses an unknown zone that isn't one plain word, so this finds where the time ends.
fn parse_with_any_zone(header: Str) -> zone.ParsedTime? {
  text = without_comments(header)
  end = text.skip(try text.find(':'), clock_chars)
  var time = copy text[..end]
  var rest = text[end..].split_in(separators).filter(piece => not piece.is_empty())
  if rest.first() is some(piece) and is_am_or_pm(piece) { time.add(" {rest.remove(0)}") }

  // In asctime's order, the year comes after the time, on either side of the zone.
  if zone.parse_email_date(time) is none {
    time.add(" {rest.remove(try rest.find_where(piece => is_year(piece)))}")
  }

  // An offset counts whatever follows it, but a name may just begin another: GMT Standard Time.
  if rest.first() is some(first)
      and (rest.size == 1 or first.bytes.any(byte => byte.is_digit()))
      and zone.parse_email_date("{time} {first}") is some(parsed)
      and parsed.offset is not none {
    return parsed
  }

  zone.parse_email_date(time)
}

fn is_am_or_pm(piece: Str) -> Bool { piece.lower_ascii().replace(".", "") is "am" | "pm" }

fn is_year(piece: Str) -> Bool {
  piece.size == 4 and piece.parse_digits(10) is some(1000..=9999)
}

// Each comment becomes a space. One that isn't closed runs to the end.
fn without_comments(header: Str) -> Text {
  var text = "", depth = 0
  for c in header.chars {
    if c == '(' {
      depth += 1
      text.push(' ')
    } else if depth == 0 {
      text.push_char(c)
    } else if c == ')' {
      depth -= 1
    }
  }

  text
}
