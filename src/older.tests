import sim
import tasks
import ./helpers { camp_of }

test "Python totals each paper, and an absence has no total" (papers: List<sheet.Paper>) {
  totals = total_test(sheet.Test { name: "A", problem_count: 1, papers }).totals
  expect totals.size == papers.size
  for student, paper in papers {
    match paper {
      :marked(marks) => expect totals[student] == marks.sum(mark => Int(mark))
      :excused => expect totals[student] is none
    }
  }
}

test "Python scales by the top score, and leaves absences out" {
  expect standings(camp_of(["a 32 3", "b 1 -", "c - -", "d 32 -"])) == [
    Standing { place: 1, basis_points: 10_000 },
    Standing { place: 3, basis_points: 313 },
    none,
    Standing { place: 1, basis_points: 10_000 },
  ]
}

test "Python separates scores that are too close for the report, or a float, to tell apart" {
  // Each dropped one mark. b dropped it where the top score was higher, so it cost a little less.
  found = standings(camp_of(["a 3999999999 4000000001", "b 4000000000 4000000000"]))
  expect found == [at(2, 10_000), at(1, 10_000)]
}

// Stands in for a Python module that someone has changed, and gives these answers to any question.
type CannedPython { totals: List<Total> = [], standings: List<Standing?> = [] }

CannedPython is Older {
  fn totals(self, _papers: [List<Mark>]) -> List<Total> { @totals }
  fn standings(self, _tests: [List<Total?>], _count: Size) -> List<Standing?> { @standings }
}

fn accepts_totals(totals: List<Total>) -> Bool {
  sim.allow_panics(1)
  papers: List<Paper> = [:marked([7, 2]), :excused, :marked([0, 3])]
  test = sheet.Test { name: "A", problem_count: 2, papers }
  _ = tasks.isolated(() => with Older = CannedPython { totals } { total_test(test) }) catch _ {
    return false
  }

  true
}

test "a wrong total from Python stops the program" {
  expect accepts_totals([9, 3])
  expect not accepts_totals([7, 0]) and not accepts_totals([3, 9]) and not accepts_totals([9, 4])
  expect not accepts_totals([9]) and not accepts_totals([9, 3, 0])
}

fn accepts_standings(rows: [Str], answer: List<Standing?>) -> Bool {
  sim.allow_panics(1)
  camp = camp_of(rows)
  _ = tasks.isolated(() => with Older = CannedPython { standings: answer } {
    standings(camp)
  }) catch _ {
    return false
  }

  true
}

fn at(place: Int, basis_points: Int) -> Standing? { Standing { place, basis_points } }

test "different standings for identical records stop the program" {
  twins: [Str] = ["a 4 -", "b 8 1", "c 4 -"]
  expect accepts_standings(twins, [at(2, 5000), at(1, 10_000), at(2, 5000)])
  expect not accepts_standings(twins, [at(2, 5000), at(1, 10_000), at(3, 5000)])
  expect not accepts_standings(twins, [at(2, 5000), at(1, 10_000), at(2, 4999)])

  // An absence and a zero are different records.
  expect accepts_standings(["a 4 -", "b 4 0"], [at(1, 10_000), at(2, 5000)])
}

test "a score for a student who sat nothing stops the program, and so does a missing score" {
  rows: [Str] = ["a - 0", "b - -"]
  expect accepts_standings(rows, [at(1, 0), none])
  expect not accepts_standings(rows, [at(1, 0), at(1, 0)])
  expect not accepts_standings(rows, [none, none])
  expect not accepts_standings(rows, [at(1, 0)])
}
