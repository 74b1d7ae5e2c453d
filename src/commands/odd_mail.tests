// What `update` logs for a message that's odd or malformed, and what a search then prints.
import server/scenarios { run_command, write_file }
import ./machine { nothing_found, printing }
import ./mailboxes { with_mail }

test "a date whose zone is long and unknown is taken as UTC" with scenarios {
  with_mail(() => {
    (date, printed) = each<(Text, Text)>(
      (
        "3 Mar 2024 10:00:00 {each("Pacific Standard Time", "GMT Standard Time", "Europe/Paris")}",
        "2024-03-03T10:00:00Z",
      ),
      ("3 Mar 2024 10:00:00 {each("PST", "-0800 Pacific Standard Time")}", "2024-03-03T18:00:00Z"),
      ("31 Feb 2024 10:00:00 Pacific Standard Time", "-"),
    )

    write_file("mail/new/3", "From: ann@ex.org\nDate: Sun, {date}\n\nzebra")
    expect run_command("update mail").stderr.contains("no valid date") == (printed == "-")
    found = printing(["/here/mail/new/3\t{printed}\tann@ex.org"])
    expect run_command("search zebra") == found
    expect run_command("search zebra --since 2024")
      == if printed == "-" { nothing_found } else { found }
  })
}
