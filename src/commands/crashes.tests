// What an update leaves if it's killed, if the disk or the power fails, or if it isn't alone.
import server/scenarios {
  check_all_or_nothing, check_concurrent, power_loss, remove_file, run_command, write_file,
}
import ./mailboxes { reply, with_index, with_mail }

// The next update adds a segment, removes half of the old one, and so also rewrites that.
fn change_the_mail() {
  remove_file("mail/new/2")
  write_file("mail/cur/2:2,S", reply)
  write_file("mail/new/3", "Subject: More plans\n\n")
}

fn paths_found(query: Str) -> List<Text> {
  result = run_command("search {query}")
  expect result.stderr == ""
  result.stdout.lines().map(line => line.cut('\t').0.replace("/here/mail/", "")).sorted()
}

test "whatever stops the first update, the next one finishes the index" with scenarios {
  with_mail(() => {
    _ = simulate(() => run_command("update mail"))
    expect run_command("update mail").exit_code == 0
    expect paths_found("plans") == ["cur/1", "new/2"]
  })
}

// The faults that are left out can make an update skip a mail file, as it should. The next test has
// those too.
test "after a kill or a power loss, a search sees all of an update or none" with scenarios {
  with_index(() => {
    change_the_mail()
    check_all_or_nothing("update mail", reads: ["search plans"], except: [
      :error,
      :cancel,
      :task_panic,
    ])
  })
}

test "whatever fails, an update leaves out only what it says that it skipped" with scenarios {
  with_index(() => {
    change_the_mail()
    before: List<Text> = ["cur/1", "new/2"]
    after: List<Text> = ["cur/1", "cur/2:2,S", "new/3"]
    result = simulate(() => run_command("update mail"))
    skips = result.stderr.lines().filter(line => line.contains(": skipped "))
    updated = ["cur/1", "cur/2:2,S", "new/2", "new/3"].map(path => copy path).filter(path => {
      is_skipped = ["/{path}", "/{path.cut('/').0}", ""].any(place => {
        skips.any(line => line.contains("path=\"/here/mail{place}\""))
      })

      if is_skipped { before.has(path) } else { after.has(path) }
    })

    found = paths_found("plans")
    if result.exit_code is 0 | 1 {
      expect found == updated and skips.is_empty() == (result.exit_code == 0)
    } else {
      expect found == updated or found == before
    }

    expect run_command("update mail").exit_code == 0
    power_loss()
    expect paths_found("plans") == after
  })
}

test "a message that can't be decoded is reported, and doesn't stop the rest" with scenarios {
  with_mail(() => {
    result = simulate(replay: "task_panic(Fs.read, 1)", () => run_command("update mail"))
    expect result.exit_code == 1
    expect result.stderr.contains(`couldn't be decoded path="/here/mail/cur/1"`)
    expect paths_found("plans") == ["new/2"]
    expect run_command("update mail").exit_code == 0 and paths_found("plans") == ["cur/1", "new/2"]
  })
}

test "two commands at once act as if one ran after the other" with scenarios {
  with_index(() => {
    change_the_mail()
    (first, second) = each(
      ("update mail", "update mail"),
      ("update mail", "search plans"),
      ("search plans", "update mail"),
    )
    check_concurrent(first, second, reads: ["search plans"], busy: ["another mailsearch"])
  })
}
