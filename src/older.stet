// Calls the camp's older Python module, python/camp_scoring.py. older.py answers the port.
import ./camp { Camp, Test, Total }
import ./sheet { Mark, Sheet }

// The place comes from the exact score. `basis_points` is that score rounded for printing.
pub data Standing { place: Int, basis_points: Int } where place >= 1 and 0 <= basis_points <= 10_000

pub port Older {
  totals(papers: [List<Mark>]) readonly -> List<Total>
    guarded claim result.size == papers.size

  standings(tests: [List<Total?>], student_count: Size) readonly -> List<Standing?>
    guarded claim result.size == student_count
}

// Only the papers that were sat go to Python, so an absence can't come back as a total.
fn total_test(test: sheet.Test) -> Test {
  var sitters = List<Size>(), papers = List<List<Mark>>()
  for student, paper in test.papers {
    if paper is :marked(marks) {
      sitters.push(student)
      papers.push(marks)
    }
  }

  var totals: List<Total?> = List.filled(test.papers.size, none)
  for at, total in Older.totals(papers) { totals[sitters[at]] = total }
  Test { name: test.name, problem_count: test.problem_count, totals }
}

pub fn total_papers(marks: Sheet) -> Camp {
  Camp { students: marks.students, tests: marks.tests.map(test => total_test(test)) }
}

// Scales each test by its top score. A student who sat no test has no standing.
pub fn standings(camp: Camp) -> List<Standing?> {
  Older.standings(camp.tests.map(test => test.totals), camp.students.size)
}
