// These tests run the real main on a simulated machine. Those in commands/ do too, by subject.
import server/scenarios { CommandResult, run_command, write_file }
import ./commands/machine { refusal }
import ./commands/mailboxes { budget_line, reply_line, with_index, with_mail }

// Runs the scene on a machine that has these files. It's here since only this file can name `main`.
pub fn with_files(files: [(Str, [u8])], settings: [Str] = ["HOME=home"], scene: fn()) {
  scenarios.run(main, autostart: false, settings, files, scene)
}

test "a search prints paths, dates and senders, best match first" with scenarios {
  with_index(() => {
    expect run_command("search 'quarterly freight budget'") == CommandResult { stdout: budget_line }
    expect run_command("search invoice NEAR/4 overdue") == CommandResult { stdout: budget_line }
    expect run_command("search invoice NEAR/3 overdue") == CommandResult { exit_code: 1 }
    expect run_command("search plans") == CommandResult { stdout: reply_line + budget_line }
    expect run_command("search plans -n 1") == CommandResult { stdout: reply_line }
  })
}

test "a sender or a file's name can't forge a line of output" with scenarios {
  with_mail(() => {
    write_file("mail/new/a\nb", "From: =?utf-8?Q?x=0Ay=1B?= <e@f>\n\nodd")
    _ = run_command("update mail")
    expect run_command("search odd").stdout == "/here/mail/new/a?b\t-\tx\u{fffd}y\u{fffd} <e@f>\n"
  })
}

test "a mistyped folder is refused, and doesn't empty the index" with scenarios {
  with_index(() => {
    expect run_command("update mial") == refusal(`"mial": no such file or folder`)
    expect run_command("search freight").stdout == budget_line
  })
}
