// `search --show`.
import server/scenarios { remove_file, run_command, write_file }
import ../samples
import ./machine { nothing_found, printing }
import ./mailboxes { budget, line_a, line_b, line_c, search_with, with_mail, with_three_senders }

const shown_a = "{line_a}\tRe: Freight budget\tAgreed. … The [FREIGHT budget] is $5,000 (+3%)!"
const shown_b = "{line_b}\tFreight budget\t[Freight budget] … See you at the café."
const shown_c = "{line_c}\t\tBudget first, then freight & a [freight budget]."

fn excerpts(arguments: Str) -> List<Text> {
  lines = run_command("search --show {arguments}").stdout
  lines.lines().sorted().map(line => copy line.split('\t').list()[4])
}

test "--show adds each line's subject and an excerpt" with scenarios {
  with_three_senders(() => {
    expect search_with("--show") == printing([shown_a, shown_b, shown_c])
    expect search_with("--show --from @ex.org --until 2024-03 --in Mail") == printing([shown_b])
    expect run_command("search --show secret") == nothing_found
  })
}

test "an excerpt marks the query's first phrase, or each side of its first NEAR" with scenarios {
  with_three_senders(() => {
    expect excerpts("freight NEAR/3 budget") == [
      "Agreed. … The [FREIGHT] [budget] is $5,000 (+3%)!",
      "[Freight] [budget] … See you at the café.",
      "[Budget] first, then [freight] & a freight budget.",
    ]
    expect excerpts("'budget see'") == ["Freight [budget … See] you at the café."]
    expect excerpts("cafe freight") == ["See you at the [café]."]
  })
}

test "an excerpt has a space where HTML keeps two words apart" with scenarios {
  with_mail(() => {
    write_file("mail/new/3", "Content-Type: text/html\n\n{samples.footnoted_html}")
    _ = run_command("update mail")
    expect excerpts("cashback")
      == ["Your [cashback] 1 comes on the 21st. 1 Terms apply to CO2 invoices."]
  })
}

test "a subject or an excerpt can't add a field or a line, or drive the terminal" with scenarios {
  with_mail(() => {
    write_file("mail/new/3", "Subject: =?utf-8?Q?Q3=09=0D=0Aplan?=\n\ncargo\u{1b}[2J budget")
    write_file("mail/new/4", "Subject: =?utf-8?Q?_odd=1B=00=E2=80=AE_?=\n\n")
    _ = run_command("update mail")
    expect run_command("search --show cargo")
      == printing(["/here/mail/new/3\t-\t\tQ3 plan\t[cargo]\u{fffd}[2J budget"])
    expect run_command("search --show odd")
      == printing(["/here/mail/new/4\t-\t\todd\u{fffd}\u{fffd}\t[odd]\u{fffd}\u{fffd}"])
  })
}

test "a file that has gone or changed isn't shown, and is only warned of if it's printed"
    with scenarios {
  with_three_senders(() => {
    remove_file("Mail/.Work/cur/A")
    write_file("Mail/.Workshop/cur/B", "From: Bob <bob@ex.org>\n\n{"freight budget ".repeat(20)}")
    result = search_with("--show")
    expect result.exit_code == 0
    expect result.stdout.lines() == ["{line_a}\t-\t-", "{line_b}\t-\t-", shown_c]
    expect result.stderr.lines() == [
      `warn: can't show a message path="/here/Mail/.Work/cur/A" reason=no such file or folder`,
      `warn: can't show a message path="/here/Mail/.Workshop/cur/B" `
        + `reason=it has changed since it was indexed`,
    ]

    expect search_with("--show --from zoe") == printing([shown_c])
    expect not search_with("--show -n 1").stderr.contains("cur/B")
    expect search_with("") == printing([line_a, line_b, line_c])
  })
}

test "whatever fails, each line is shown in full, or is warned of" with scenarios {
  with_three_senders(() => {
    result = simulate(() => search_with("--show"))
    if result.exit_code == 2 {
      // Either output was lost, or the index couldn't be read, which comes before any output.
      expect result.stderr.contains(`mailsearch: "standard output"`)
        or (result.stdout == "" and not result.stderr.contains("/Mail/"))
      return
    }

    expected = [shown_a, shown_b, shown_c].map(shown => {
      fields = shown.split('\t').list()
      is_warned_of = result.stderr.contains("can't show a message path=\"{fields[0]}\"")
      if is_warned_of { "{fields[..3].join("\t")}\t-\t-" } else { copy shown }
    })

    whole = "{expected.join("\n")}\n"
    if result.exit_code == 137 {
      expect whole.starts_with(result.stdout)  // The program was killed.
    } else {
      expect result.exit_code == 0 and result.stdout == whole
    }
  })
}
