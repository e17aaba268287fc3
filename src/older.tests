import ./helpers { camp_of }

test "Python totals each paper, and an absence has no total" (papers: List<sheet.Paper>) {
  totals = total_test(sheet.Test { name: "A", problem_count: 1, papers }).totals
  expect totals.size == papers.size
  for student, paper in papers {
    match paper {
      :marked(marks) => expect totals[student] == marks.sum(mark => Int(mark))
      :excused => expect totals[student] is none
    }
  }
}

test "Python scales by the top score, and leaves absences out" {
  expect standings(camp_of(["a 32 3", "b 1 -", "c - -", "d 32 -"])) == [
    Standing { place: 1, basis_points: 10_000 },
    Standing { place: 3, basis_points: 313 },
    none,
    Standing { place: 1, basis_points: 10_000 },
  ]
}
