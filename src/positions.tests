fn phrase(text: Str) -> Phrase { text.words().map(word => copy word) }
fn numbered(text: Str) -> WordPositions { of_words(phrase(text)) }

test "positions rise by one from each word to the next" {
  expect numbered("a b a").map((word, found) => "{word} {found.list}") == ["a [0, 2]", "b [1]"]
  expect of_words([]).is_empty()
}

test "a phrase needs its words in order, with nothing between" {
  found = numbered("a b c a a a x b")
  expect phrase_starts(found, phrase("a b c")) == [0]
  expect phrase_starts(found, phrase("a a")) == [3, 4]
  expect phrase_starts(found, phrase(each("b a", "a c", "x b z", "z"))) == []
}

test "the distance counts from one word to the other, in either order" {
  found = numbered("invoice 1 2 3 4 overdue")
  expect near_starts(found, phrase("invoice"), phrase("overdue"), 5) == [0]
  expect near_starts(found, phrase("overdue"), phrase("invoice"), 5) == [5]
  expect near_starts(found, phrase("invoice"), phrase("overdue"), 4) == []
  expect near_starts(found, phrase("overdue"), phrase("invoice"), 4) == []
  expect near_starts(found, phrase("invoice 1"), phrase("4 overdue"), 3) == [0]
  expect near_starts(found, phrase("invoice 1"), phrase("4 overdue"), 2) == []
}

test "a word isn't near itself" {
  expect near_starts(numbered("a b"), phrase("a"), phrase(each("a", "a b")), 1 << 56) == []
  expect near_starts(numbered("a b a"), phrase("a"), phrase("a"), 2) == [0, 2]
}
