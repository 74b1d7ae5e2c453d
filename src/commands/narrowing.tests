// `search` with --from, --since, --until and --in.
import server/scenarios { run_command, write_file }
import ./machine { make_link, nothing_found, printing, refusal }
import ./mailboxes {
  line_a, line_b, line_c, search_with, with_indexed, with_mail, with_three_senders,
}

test "--from keeps the messages whose sender has any of its phrases" with scenarios {
  with_three_senders(() => {
    expect search_with("") == printing([line_a, line_b, line_c])
    expect search_with("--from ann") == printing([line_a])
    expect search_with("--from 'zoe muller'") == printing([line_c])
    expect search_with("--from @ex.org") == printing([line_a, line_b])
    expect search_with("--from zoe --from joanna") == printing([line_b, line_c])
    expect search_with("-n 1 --from zoe") == printing([line_c])
    expect search_with("--from {each("bob", "'lee ex'", "'ann NEAR/1 lee'")}") == nothing_found
    expect search_with("--from ann --from @")
      == refusal("--from needs a word of the sender's name or address")
    expect run_command("search ... --from ann") == refusal("the query has no words")
  })
}

test "--from goes by the sender as it's printed" with scenarios {
  with_mail(() => {
    write_file("mail/new/3", "From: Jo\u{200e}anna <e@f>\n\nodd")
    _ = run_command("update mail")
    expect run_command("search odd --from anna")
      == printing(["/here/mail/new/3\t-\tJo\u{fffd}anna <e@f>"])
    expect run_command("search odd --from joanna") == nothing_found
  })
}

test "each of a message's senders is printed, and passes --from" with scenarios {
  senders = "Ann Lee <ann@ex.org>, bob@ex.org"
  with_indexed(
    "Mail",
    [("Mail/cur/1", "From: {senders}\nDate: 3 Mar 2024 10:00 UT\n\nzebra")],
    () => {
      expect run_command("search zebra {each("", "--from bob")}")
        == printing(["/here/Mail/cur/1\t2024-03-03T10:00:00Z\t{senders}"])
    },
  )
}

test "narrowing keeps the order, though the messages that are left would rank otherwise alone"
    with scenarios {
  with_mail(() => {
    write_file("mail/cur/short", "From: cy@example.com\n\ncargo")
    write_file("mail/cur/twice", "From: cy@example.com\n\ncargo cargo and four more words")
    _ = run_command("update mail")
    alone = run_command("search cargo").stdout.lines().map(line => copy line)
    write_file("mail/cur/long", "From: di@example.com\n\ncargo{" filler".repeat(500)}")
    _ = run_command("update mail")
    expect run_command("search cargo").stdout.lines().first_items(2) == [alone[1], alone[0]]
    expect run_command("search cargo --from cy") == printing([alone[1], alone[0]])
  })
}

test "--since and --until include the whole of their year, month or day" with scenarios {
  with_three_senders(() => {
    expect search_with("--until 2024-03") == printing([line_b])
    expect search_with("--since 2024-04-01") == printing([line_a])
    expect search_with("--since 2024 --until 2024") == printing([line_a, line_b])
    expect search_with("--since 2024-04-01 --until 2024-04") == printing([line_a])
    expect search_with(each("--since 0000", "--until 9999")) == printing([line_a, line_b])
    expect search_with("--since 2024-04 --from joanna") == nothing_found
  })
}

test "if --since or --until is repeated, its last value is used" with scenarios {
  with_three_senders(() => {
    expect search_with("--since 2025 --since 2024") == printing([line_a, line_b])
    expect search_with("--since 2024 --since 2025") == nothing_found
    expect search_with("--until 2023 --until 2024") == printing([line_a, line_b])
    expect search_with("--until 2024 --until 2023") == nothing_found
  })
}

test "a bad date is explained" with scenarios {
  with_three_senders(() => {
    is_bad = "needs a real date, as YYYY, YYYY-MM or YYYY-MM-DD"
    expect search_with("--since {each("2023-02-29", "yesterday")}") == refusal("--since {is_bad}")
    expect search_with("--until 2024-3") == refusal("--until {is_bad}")
    expect search_with("--since 2024-04 --until 2024-03-31")
      == refusal("--since begins after --until ends")
  })
}

test "--in keeps the messages at or below any of its folders" with scenarios {
  with_three_senders(() => {
    make_link("work", "Mail/.Work")
    folder = each("Mail/.Work", "work/", "work/cur", "/here/Mail/cur/../.Work/.")
    expect search_with("--in {folder}") == printing([line_a])
    expect search_with("--in Mail/cur --in {folder}") == printing([line_a, line_c])
    expect search_with("--in {folder} --from joanna") == nothing_found
    expect search_with("--in {folder} --in {each("Mail", "/")}")
      == printing([line_a, line_b, line_c])
  })
}

test "--in has to name a folder, though it may have no mail" with scenarios {
  with_three_senders(() => {
    expect search_with("--in Mail --in Mail/nowhere")
      == refusal(`"Mail/nowhere": no such file or folder`)
    expect search_with("--in Mail/cur/C") == refusal(`"Mail/cur/C": it isn't a folder`)
    expect search_with("--in home") == nothing_found
  })
}
