test "each argument is a phrase" {
  expect parse(["Quarterly freight-budget", "Ann"])
    == [:phrase(["quarterly", "freight", "budget"]), :phrase(["ann"])]
  expect parse([`"a b" "c d"`]) == [:phrase(["a", "b"]), :phrase(["c", "d"])]
}

test "NEAR joins the phrases on its two sides" {
  expected: Query = [:near(["invoice"], ["long", "overdue"], 5)]
  expect parse(["invoice", "NEAR/5", "long overdue"]) == expected
  expect parse(["invoice NEAR/5 long overdue"]) == expected
  expect parse([`invoice NEAR/5 "long overdue"`]) == expected
  expect parse(["NEAR the dock"]) == [:phrase(["near", "the", "dock"])]
}

test "a query that makes no sense is refused" {
  expect parse([each("", "?!")]) fails :no_words
  expect parse(["a NEAR/{each("", "0", "-1", "x", "99999999999999999999")} b"]) fails :bad_distance
  expect parse([each("NEAR/1", "a NEAR/1", "NEAR/1 b", "a NEAR/1 NEAR/1 b")]) fails :missing_side
  expect parse(["a NEAR/1 b NEAR/1 c"]) fails :chained
}

test "a clause counts its matches" {
  found = positions.of_words(words.split("a b x a b"))
  expect parse(["a b", "x NEAR/1 a", "b a"]).map(clause => clause.count_in(found)) == [2, 1, 0]
}
