import ./samples { OddMessage }

fn said(file: Str) -> Text { authors_text(mail.decode(file).texts) }

test "the author's text reads as written, with one space for each run" {
  expect said("\n\n  Café,\u{a0} OK?\r\n\r\n\tYes\u{2028}\u{ad}(3%)! \n\n") == "Café, OK? Yes (3%)!"
  expect said("Content-Type: text/html\n\n<p>fr<b>eight</b> &amp;</p><td>more") == "freight & more"
}

test "one ellipsis stands between two stretches, and none at the ends" {
  expect said("\n> a\nYes.\n\n> b\n \n> c\n\nNo.\n> d\n") == "Yes. … No."
  parts = ["Yes.\n> a", "", "> b\nNo.", "Maybe."].map(body => "--edge\n\n{body}\n").join("")
  expect said("Content-Type: multipart/mixed; boundary=edge\n\n{parts}--edge--\n")
    == "Yes. … No. … Maybe."
}

fn shown(subject: Str, body: Str, asked: Str) -> Text? {
  of(mail.decode("Subject: {subject}\n\n{body}"), query.parse([asked])[0])
}

test "the subject is only used if no match lies wholly in the body" {
  expect shown("Re: freight", "A FREIGHT-budget.", "freight") == "A [FREIGHT]-budget."
  expect shown("Re: freight", "Budget, then.", "freight budget") == "Re: [freight … Budget], then."
  expect shown("Re: freight", "Budget, then.", "then NEAR/2 freight")
    == "Re: [freight] … Budget, [then]."
  expect shown("Re: freight", "> A freight budget.", "freight") == "Re: [freight]"
  expect shown("Re: freight", "> A freight budget.", "budget") is none
}

test "an odd message's excerpt has just what's counted of it" {
  message = each(OddMessage.all)
  expect of(mail.decode(message.file()), query.parse([message.word])[0]) == message.excerpt
}

test "a long text is cut to whole words on each side, and between a NEAR's sides" {
  body = "invoice {List.filled_by(40, n => "item{n + 10}").join(" ")} overdue"
  expect shown("", body, "item30")
    == "item22 item23 item24 item25 item26 item27 item28 item29 [item30] "
      + "item31 item32 item33 item34 item35 item36 item37 item38"
  expect shown("", body, "overdue NEAR/41 invoice")
    == "[invoice] item10 item11 item12 item13 item14 item15 item16 item17 … "
      + "item42 item43 item44 item45 item46 item47 item48 item49 [overdue]"
}

test "the limits are 60 and 120 code points" {
  letter = each("x", "é", "𐐀")
  (fits, too_long) = (letter.repeat(59), letter.repeat(60))
  expect shown("", "z {fits} a {fits} z", "a") == "{fits} [a] {fits}"
  expect shown("", "z {too_long} a {too_long} z", "a") == "[a]"
  expect shown("", "a {letter.repeat(118)} b", "a NEAR/2 b") == "[a] {letter.repeat(118)} [b]"
  expect shown("", "a {letter.repeat(119)} b", "a NEAR/2 b") == "[a] … [b]"
}

test "each letter of a script without spaces may be cut at, but not from its accent" {
  many = "予".repeat(59)
  expect shown("", "予予{many}算{many}予予", "算") == "予{many}[算]{many}予"
  expect shown("", "ﾃﾞ{many}算{many}ﾃﾞ", "算") == "{many}[算]{many}"
}

// The model follows NOTES.md. It's told what each token is, and tries every place for a match.
table Token | text: Str                            | word: Str {
  upper     | "A"                                  | "a"
  accented  | "a\u{301}"                           | "a"
  other     | "b"                                  | "b"
  medium    | "Éléphantesques"                     | "elephantesques"
  long      | "xxxxxxxxxxxxxxxxxxxxxxxxxxxxxxxxxx" | "xxxxxxxxxxxxxxxxxxxxxxxxxxxxxxxxxx"
}

table Gap | written: Str                    | seen: Str {
  space   | " \t"                           | " "
  hyphen  | "-"                             | "-"
  dashes  | " ———————————————————————— 🙂 " | " ———————————————————————— 🙂 "
  line    | ".\n\n"                         | ". "
  quote   | "\n> a b\n"                     | " … "
}

type Side = List<Bool> where 1 <= it.size <= 2
type Distance = Int where 1 <= it <= 12
type Tokens = List<(Gap, Token)> where it.size <= 16

fn words_of(side: Side) -> List<Str> {
  side.map(is_a => if is_a { "a" } else { "b" })
}

// Each character of a text, with the position of the word that it's in.
type Cells = List<(Char, Int?)>

fn text_of(cells: [(Char, Int?)]) -> Text { cells.map(((c, _)) => "{c}").join("") }

fn model_start(cells: [(Char, Int?)]) -> Cells {
  var kept = copy cells.first_items(60)
  if cells.get(60) is some((_, some(cut_word))) { kept.retain(((_, word)) => word != cut_word) }
  while kept.last() is some((' ', _)) { _ = kept.pop() }
  kept
}

fn model_end(cells: [(Char, Int?)]) -> Cells { model_start(cells.reversed()).reversed() }

// Returns the first and last word of each side of the earliest match.
fn model_match(tokens: Tokens, first: Side, near: (Side, Distance)?) -> List<(Int, Int)>? {
  text = tokens.map(((_, token)) => token.word)
  for start in 0..text.size {
    for end in start + 1..=text.size {
      run = text[start..end]
      (second, distance) = near else {
        if run == words_of(first) { return [(start, end - 1)] }
        continue
      }

      for (left, right) in [
        (words_of(first), words_of(second)),
        (words_of(second), words_of(first)),
      ] {
        if run.first_items(left.size) == left
            and run.last_items(right.size) == right
            and 0 <= run.size - left.size - right.size < distance {
          return [(start, start + left.size - 1), (end - right.size, end - 1)]
        }
      }
    }
  }

  none
}

fn model(tokens: Tokens, first: Side, near: (Side, Distance)?) -> Text? {
  var cells = Cells()
  for at, (gap, token) in tokens {
    if at > 0 { cells.append(gap.seen.char_list().map(c => (c, none))) }
    cells.append(token.text.char_list().map(c => (c, some(at))))
  }

  var excerpt = "", done = 0
  for (first_word, last_word) in try model_match(tokens, first, near) {
    start = try cells.find_where(((_, word)) => word == first_word)
    gap = cells[done..start]
    excerpt.add(
      if done == 0 {
        text_of(model_end(gap))
      } else if gap.size <= 120 {
        text_of(gap)
      } else {
        "{text_of(model_start(gap))} … {text_of(model_end(gap))}"
      }
    )

    done = 1 + try cells.find_last_where(((_, word)) => word == last_word)
    excerpt.add("[{text_of(cells[start..done])}]")
  }

  excerpt + text_of(model_start(cells[done..]))
}

test "an excerpt is the model's" (tokens: Tokens, first: Side, near: (Side, Distance)?) {
  var body = "", asked = words_of(first).join(" ")
  for at, (gap, token) in tokens {
    body.add("{if at > 0 { gap.written } else { "" }}{token.text}")
  }

  if near is some((second, distance)) { asked.add(" NEAR/{distance} {words_of(second).join(" ")}") }
  expect shown("", body, asked) == model(tokens, first, near)
}
