fn own(text: Str) -> Text {
  own_lines(text.lines()).filter(line => not line.is_blank()).join("|")
}

test "quoted lines are left out, wherever they are" {
  expect own("Yes.\n> Ship it?\n>> Ready\n  > indented\n\u{a0}> too\nAnd 3 > 2.")
    == "Yes.|And 3 > 2."
  expect own("") == "" and own(">") == ""
}

test "a quote's attribution is left out, even if it's wrapped" {
  attribution = each(
    "On Monday, Ann wrote:",
    "  On Monday, Ann wrote: ",
    "On Mon, Jan 4, 2027 at 9:00 AM Ann Lee <ann@example.com>\nwrote:",
    "On Mon, Jan 4, 2027 at 9:00 AM Ann Lee <\nann@example.com> wrote:",
    "On Mon, Jan 4, 2027 at 9:00 AM Ann Lee <ann@example.com\n> wrote:",
    "On 4 Jan 2027, at 09:00, Ann\nLee of Freight and\nLogistics wrote:",
  )
  expect own("Yes.\n{attribution}{each("\n", "\n\n \n")}> Ship it?\nThanks") == "Yes.|Thanks"
  expect own("Yes.\n{attribution}\n") == "Yes."
}

test "the author's own sentences that begin with On are kept" {
  expect own("On Monday the auditor wrote:\nall is well")
    == "On Monday the auditor wrote:|all is well"
  expect own("On second thought, no\nAnn wrote:\n> Ship?") == "On second thought, no|Ann wrote:"
  expect own("On 5 May we ship.\nAnn wrote:\n> When?") == "On 5 May we ship.|Ann wrote:"
  expect own("On 5 May we ship\nOn Monday, Ann wrote:\n> When?") == "On 5 May we ship"
  expect own("On 5 May we ship\n> On Monday, Ann wrote:\n>> When?") == "On 5 May we ship"
}

test "an attribution with an address is left out even if no marked quote follows" {
  expect own("On Monday, Ann <ann@example.com> wrote:\n\nI agree.") == "I agree."
}

test "a time of day is a digit, a colon and a digit" {
  expect own(each("On 9:0 wrote:", "On 5 May, Ann\n9:05\nwrote:") + "\nAgreed.") == "Agreed."
  line = "On {each("9: 05", "9 :05", "9.05", "day:5", "5:May")} the auditor wrote:"
  expect own("{line}\nAgreed.") == "{line}|Agreed."
}

test "only a mail address makes an attribution quote the unmarked text below it" {
  address =
    each("a@b", "<ann+x@example.org>", "@ann (ann@example.org)", "zoë@école.fr", `"A L"@b.org`)
  expect own("Yes.\nOn Monday, {address} wrote:\nShip it?") == "Yes."
  other = each("@ann", "Ann (@ann)", "Ann @ Freight", "Ann\u{a0}@ann", "Ann@ Freight")
  expect own("Yes.\nOn Monday, {other} wrote:\nAgreed.") == "Yes.|Agreed."
}

test "the unmarked quote that Outlook adds is left out" {
  expect own("Yes.\n-----Original Message-----\nFrom: Ann\n\nShip it?") == "Yes."
  expect own("Yes.\n\nFrom: Ann\nSent: Monday\nTo: Bob\n\nShip it?") == "Yes."
  expect own("Yes.\n*From:* Ann\n*Sent:* Monday\n\nShip it?") == "Yes."
  expect own("From: Oslo\nTo: Bergen\nOriginal message") == "From: Oslo|To: Bergen|Original message"
}
