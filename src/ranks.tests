import ./helpers { camp_of }

fn places_of(rows: [Str]) -> List<Int?> { places(merits(camp_of(rows))) }

fn scores_of(rows: [Str]) -> Text {
  merits(camp_of(rows)).map(own => own.map(known => known.score.percent()) else "none").join(" ")
}

test "tied students share the average of their ranks" {
  test = camp_of(["a 9", "b 9", "c -", "d 4", "e 0", "f 0", "g 0"]).tests[0]
  expect [9, 4, 0].map(total => doubled_rank(test, total)) == [3, 6, 10]
}

test "a score is the share of the field that was beaten" {
  expect scores_of(["a 9", "b 5", "c 5", "d 0"]) == "87.50 50.00 50.00 12.50"
}

test "only the order on a test matters, and not how hard it was" {
  expect scores_of(["a 21 0", "b 2 1", "c 1 2"]) == scores_of(["a 3 19", "b 2 20", "c 1 21"])
}

test "an absence is left out, and a zero is not" {
  expect scores_of(["a 9 -", "b 5 3", "c 1 2"]) == "83.33 60.00 20.00"
  expect scores_of(["a 9 0", "b 5 3", "c 1 2"]) == "50.00 66.67 33.33"
}

// The coaches know of these two cases, and have kept the rule.
test "an absence can do better than full marks, on a test where many tie" {
  others: [Str] = ["c 1 7", "d 0 7", "e 0 7", "f 0 7"]
  expect places_of(["a 7 7", "b 6 -"] + others)[..2] == [2, 1]
  expect places_of(["a 7 7", "b 6 7"] + others)[..2] == [1, 2]
}

test "an absence can do worse than a zero, on a test where many tie" {
  others: [Str] = ["a 7 0", "b 6 0", "c 5 0", "d 4 0"]
  expect places_of(others + ["e 3 -", "f 2 0"])[4..] == [6, 5]
  expect places_of(others + ["e 3 0", "f 2 0"])[4..] == [5, 6]
}

test "a student who sat nothing has no score and no place" {
  expect scores_of(["a - -", "b 0 -"]) == "none 50.00"
  expect places_of(["a - -", "b 0 -"]) == [none, 1]
}

test "the best test breaks a tie before the marks do" {
  expect places_of(["a 30 0", "b 29 28", "c 0 29"]) == [1, 3, 2]
}

test "the last tiebreak averages over the problems that were sat" {
  // a and b both score 50%, at best and overall. b has more marks in all, but fewer per problem.
  expect places_of(["a 5 -", "b 5 3"]) == [1, 2]

  var camp = camp_of(["a 6 -", "b - 8"])
  camp.tests[1].problem_count = 2
  expect places(merits(camp)) == [1, 2]
}

test "a tie that survives the tiebreaks is a shared place" {
  expect places_of(["a 9 9", "b 5 3", "c 3 5", "d 0 0"]) == [1, 2, 2, 4]
}
