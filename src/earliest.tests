import ./words

// Returns the text with the earliest match in brackets.
fn marked(text: Str, asked: Str) -> Text? {
  var pieces = words.split(text)
  sides: List<WordSpan> = match try find(pieces, query.parse([asked])[0]) {
    :phrase(span) => [span]
    :near(one, other) => [one, other]
  }

  for span in sides {
    pieces[span.start].insert(0, "[")
    pieces[span.end - 1].add("]")
  }

  pieces.join(" ")
}

test "a phrase is found where it first stands whole" {
  expect marked("a x a b a b", "a b") == "a x [a b] a b"
  expect marked(each("", "a", "b a"), "a b") is none
}

test "a NEAR's pair is the one that begins earliest, and then ends earliest" {
  expect marked("a a x b b", each("a NEAR/3 b", "b NEAR/3 a")) == "[a] a x [b] b"
  expect marked("a a x b b", "b NEAR/2 a") == "a [a] x [b] b"
  expect marked("b x a b", "a NEAR/2 b") == "[b] x [a] b"
  expect marked("a b a b", "a NEAR/2 a b") == "[a b] [a] b"
  expect marked("a x x b", "a NEAR/2 b") is none
}

test "a NEAR's sides don't overlap, and are in the query's order if either would do" {
  expect marked("a b", each("a NEAR/5 a", "a b NEAR/5 b")) is none
  expect marked("a a a", "a NEAR/1 a a") == "[a] [a a]"
  expect marked("a a a", "a a NEAR/1 a") == "[a a] [a]"
}
