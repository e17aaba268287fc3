import ./helpers { camp_of }

fn pairs(rows: [Str], size: Int) -> List<Text> {
  camp = camp_of(rows)
  decisions(review.of(camp, size).full).map(found => {
    names = "{camp.students[found.ahead]}>{camp.students[found.behind]}"
    "{names} {found.gap.percent()} {found.decided_by.name}"
  })
}

test "each student is paired with the nearest across the cut, closest first" {
  expect pairs(["a 1", "b 2", "c 3", "d 4", "e 5", "f -"], 2)
    == ["d>c 20.00 score", "e>c 40.00 score", "d>b 40.00 score", "d>a 60.00 score"]
}

test "a later tiebreak is a closer decision" {
  expect pairs(["a 30 0", "b 29 28", "c 0 29"], 1)
    == ["a>c 0.00 mark_per_problem", "a>b 0.00 best_test"]
  expect pairs(["a 30 0", "b 29 28", "c 0 29"], 2) == ["c>b 0.00 best_test", "a>b 0.00 best_test"]
}

test "students on each side of an unresolved tie are compared with it" {
  expect pairs(["a 9", "b 5", "c 5", "d 1"], 2) == ["a>b 37.50 score", "c>d 37.50 score"]
}

test "there's nothing to list if everyone gets the same verdict" {
  expect pairs(["a 9", "b 5"], 2).is_empty()
  expect pairs(["a 5", "b 5"], 1).is_empty()
  expect pairs(["a -"], 1).is_empty()
}
