// What `update` logs for a message that's odd or malformed, and what a search then prints.
import server/scenarios { run_command, write_file }
import ../main { with_files }
import ./machine { nothing_found, paths_in, printing }
import ./mailboxes { with_mail }

test "a date whose zone is long and unknown is taken as UTC" with scenarios {
  with_mail(() => {
    (date, printed) = each<(Text, Text)>(
      (
        "3 Mar 2024 10:00:00 {each("Pacific Standard Time", "GMT Standard Time", "Europe/Paris")}",
        "2024-03-03T10:00:00Z",
      ),
      ("3 Mar 2024 10:00:00 {each("PST", "-0800 Pacific Standard Time")}", "2024-03-03T18:00:00Z"),
      ("31 Feb 2024 10:00:00 Pacific Standard Time", "-"),
    )

    write_file("mail/new/3", "From: ann@ex.org\nDate: Sun, {date}\n\nzebra")
    expect run_command("update mail").stderr.contains("no valid date") == (printed == "-")
    found = printing(["/here/mail/new/3\t{printed}\tann@ex.org"])
    expect run_command("search zebra") == found
    expect run_command("search zebra --since 2024")
      == if printed == "-" { nothing_found } else { found }
  })
}

const dated = "Date: 3 Mar 2024 10:00 UT\n"

// Runs the scene once an update has logged this file as malformed, and has succeeded all the same.
fn with_malformed(name: Str, contents: Str, scene: fn()) {
  with_files([("Mail/cur/{name}", contents)], () => {
    result = run_command("update Mail")
    expect result.exit_code == 0
    expect result.stderr.contains("indexed a malformed message path=\"/here/Mail/cur/{name}\"")
    scene()
  })
}

test "a multipart whose boundary never appears is found by its subject alone" with scenarios {
  header = "From: ann@ex.org\n{dated}Subject: Plans\nContent-Type: multipart/mixed; boundary=edge"
  with_malformed("1:2,ST", "{header}\n\nzebra\n", () => {
    expect paths_in(run_command("search plans")) == ["/here/Mail/cur/1:2,ST"]
    expect run_command("search zebra") == nothing_found
  })
}

test "a subject that's too long for a header is dropped, with the fields after it" with scenarios {
  with_malformed(
    "1",
    "From: ann@ex.org\nSubject: {"giraffe ".repeat(250_000)}\n{dated}\nzebra\n",
    () => {
      expect run_command("search giraffe") == nothing_found
      expect run_command("search --show zebra")
        == printing(["/here/Mail/cur/1\t-\tann@ex.org\t\t[zebra]"])
    },
  )
}
