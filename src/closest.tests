import ./drawn { Drawn }
import ./helpers { camp_of, reviewed }
import ./model
import ./review

fn pairs(rows: [Str], size: Int) -> List<Text> {
  camp = camp_of(rows)
  decisions(review.of(camp, size).full).map(found => {
    names = "{camp.students[found.ahead]}>{camp.students[found.behind]}"
    "{names} {found.gap.percent()} {found.decided_by.name}"
  })
}

test "each student is paired with the nearest across the cut, closest first" {
  expect pairs(["a 1", "b 2", "c 3", "d 4", "e 5", "f -"], 2)
    == ["d>c 20.00 score", "e>c 40.00 score", "d>b 40.00 score", "d>a 60.00 score"]
}

test "a later tiebreak is a closer decision" {
  expect pairs(["a 30 0", "b 29 28", "c 0 29"], 1)
    == ["a>c 0.00 mark_per_problem", "a>b 0.00 best_test"]
  expect pairs(["a 30 0", "b 29 28", "c 0 29"], 2) == ["c>b 0.00 best_test", "a>b 0.00 best_test"]
}

test "students on each side of an unresolved tie are compared with it" {
  expect pairs(["a 9", "b 5", "c 5", "d 1"], 2)
    == ["a>b 37.50 score", "a>c 37.50 score", "c>d 37.50 score", "b>d 37.50 score"]
}

test "there's nothing to list if everyone gets the same verdict" {
  expect pairs(["a 9", "b 5"], 2).is_empty()
  expect pairs(["a 5", "b 5"], 1).is_empty()
  expect pairs(["a -"], 1).is_empty()
}

// Returns the decisions, so that a test can see which kinds it has met.
fn expect_model(camp: Drawn) -> List<model.Decision> {
  (_, findings) = reviewed(camp)
  found = decisions(findings.full)
  expected = model.decisions(camp, model.selections(:by_ranks, camp).full)
  expect found.map(own => (Int(own.ahead), Int(own.behind)))
    == expected.map(own => (own.ahead, own.behind))

  for at, own in found {
    expect F64(own.gap.numerator) / F64(own.gap.denominator) == expected[at].gap.value()
    expect Int(own.decided_by) == expected[at].tiebreak
    for test, rerun in findings.without {
      expect own.is_reversed_in(rerun) == expected[at].reversed_without.has(test)
    }
  }

  expected
}

test "the closest decisions match the model" (camp: Drawn) { _ = expect_model(camp) }

test "the closest decisions match the model on two thousand camps" {
  set_time_limit(120s)
  met = drawn.camps(2000).flat_map(camp => expect_model(camp))
  for tiebreak in 0..=2 { expect met.count(own => own.tiebreak == tiebreak) >= 10 }
  expect met.count(own => own.reversed_without.size > 1) >= 10
}
