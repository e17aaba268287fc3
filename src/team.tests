test "the best students are selected" {
  expect select([3, 1, none, 2], 2) == [:out, :selected, :unranked, :selected]
}

test "a tie across the last place is unresolved" {
  expect select([1, 2, 2, 4], 2) == [:selected, :unresolved, :unresolved, :out]
  expect select([1, 1, 1], 2) == [:unresolved, :unresolved, :unresolved]
}

test "a tie on one side of the cut needs no decision" {
  expect select([1, 1, 3, 3], 2) == [:selected, :selected, :out, :out]
}

test "a student with no score doesn't fill a spare place" {
  expect select([none, 1], 6) == [:unranked, :selected]
}

test "students are listed by place, with no score last" {
  expect in_order([none, 2, 1, 2]) == [2, 1, 3, 0]
}
