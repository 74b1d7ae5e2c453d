import ./mail

fn said(file: Str) -> Text { authors_text(mail.decode(file).texts) }

test "the author's text reads as written, with one space for each run" {
  expect said("\n\n  Café,\u{a0} OK?\r\n\r\n\tYes\u{2028}\u{ad}(3%)! \n\n") == "Café, OK? Yes (3%)!"
  expect said("Content-Type: text/html\n\n<p>fr<b>eight</b> &amp;</p><td>more") == "freight & more"
}

test "one ellipsis stands between two stretches, and none at the ends" {
  expect said("\n> a\nYes.\n\n> b\n \n> c\n\nNo.\n> d\n") == "Yes. … No."
  parts = ["Yes.\n> a", "", "> b\nNo.", "Maybe."].map(body => "--edge\n\n{body}\n").join("")
  expect said("Content-Type: multipart/mixed; boundary=edge\n\n{parts}--edge--\n")
    == "Yes. … No. … Maybe."
}
