// These read each date from a whole message, so that its header is unfolded and decoded too.
import time
import ./mail { decode }

test "a date with no zone is taken as UTC" {
  expect decode("Date: 4 Jan 2027 10:00\n\n").date == time.parse("2027-01-04T10:00:00Z")
}

// Ways to write 22:05 on 3 March 2024, with ZONE where the zone goes.
table DateForm | text: Str {
  usual        | "Sun, 3 Mar 2024 22:05:00 ZONE"
  short        | "3 Mar 24 22:05\n\tZONE"
  commented    | "(at 1:00) 3 Mar 2024 (a (b) 2:00) 22:05:00 ZONE (c)"
  english      | "March 3rd, 2024 at 10:05 p.m., ZONE"
  twelve_hour  | "3-Mar-2024 10:05:00PM ZONE"
  asctime      | "Sun Mar 3 22:05:00 ZONE 2024"
  zone_last    | "Sun Mar 3 10:05:00 PM 2024 ZONE"
}

fn DateForm.read_with(self, zone: Str, day: Str = "3") -> Moment? {
  decode("Date: {@text.replace("3", day).replace("ZONE", zone)}\n\n").date
}

// Any two of these make a zone that isn't known, though some are known alone.
const zone_pieces: List<Text> = [
  "Pacific", "Time", "W.", "America/Lima", "Etc/GMT+5", "EST5EDT", "UTC+1", "PST", "CET", "Zeit,",
  "Mitteleuropäische", "東京", "\"GMT\"", "+9999", "?", "=?utf-8?Q?=C3=A9t=C3=A9?=",
]

type ZonePieces = List<u8> where 2 <= it.size <= 5

test "after a valid date and time, any unknown zone is UTC" (form: DateForm, pieces: ZonePieces) {
  zone = pieces.map(piece => copy zone_pieces[Int(piece) % zone_pieces.size]).join(" ")
  expect (zone, form.read_with(zone)) == (zone, time.parse("2024-03-03T22:05:00Z"))

  // It doesn't hide an offset that comes before it, or make up for a day that doesn't exist.
  expect (zone, form.read_with("+0100 {zone}")) == (zone, time.parse("2024-03-03T21:05:00Z"))
  expect form.read_with(zone, day: "32") is none
}

test "a zone of one piece is UTC unless it's known" {
  (form, zone) = (each(DateForm.all), each(zone_pieces))
  expect form.read_with(zone) == time.parse(match zone {
    "PST" => "2024-03-04T06:05:00Z"
    "CET" => "2024-03-03T21:05:00Z"
    else => "2024-03-03T22:05:00Z"
  })
}

test "a zone may touch the time, or not be UTF-8, but it doesn't stand in for a valid time" {
  ten = time.parse("2024-03-03T10:00:00Z")
  expect decode(
    "Date: 3 Mar 2024 {each("10:00Europe/Paris", "10:00 (Pacific", "11:00+0100", "2:00PST")}\n\n"
  ).date == ten
  expect decode(concat(["Date: 3 Mar 2024 10:00 Mitteleurop", [0xe4], "ische Zeit\n\n"])).date
    == ten
  for clock in ["", "GMT+01:00", "25:00", "10:61", "10:", "10:00:00.5"] {
    expect (clock, decode("Date: 3 Mar 2024 {clock} Pacific Time\n\n").date) == (clock, none)
  }
}
