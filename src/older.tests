test "Python totals each paper, and an absence has no total" (papers: List<sheet.Paper>) {
  totals = total_test(sheet.Test { name: "A", problem_count: 1, papers }).totals
  expect totals.size == papers.size
  for student, paper in papers {
    match paper {
      :marked(marks) => expect totals[student] == marks.sum(mark => Int(mark))
      :excused => expect totals[student] is none
    }
  }
}
