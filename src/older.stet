// Calls the camp's older Python module, python/camp_scoring.py, and checks its answers. older.py
// answers the port.
import ./camp { Camp, Test, Total }
import ./rules
import ./sheet { Mark, Paper, Sheet }

// The place comes from the exact score. `basis_points` is that score rounded for printing.
pub data Standing { place: Int, basis_points: Int } where place >= 1 and 0 <= basis_points <= 10_000

pub port Older {
  totals(papers: [List<Mark>]) readonly -> List<Total>
    guarded claim result.size == papers.size
    guarded claim every at, marks in papers { result[at] == marks.sum() }

  standings(tests: [List<Total?>], student_count: Size) readonly -> List<Standing?>
    require every totals in tests { totals.size == student_count }
    guarded claim result.size == student_count
    // A student has a standing exactly if they sat a test.
    guarded claim every student, own in result {
      (own is none) == every totals in tests { totals[student] is none }
    }
    guarded claim treats_alike(tests, result)
}

// Says whether students with identical totals and absences have identical standings. It uses a map
// because comparing every pair slows a large camp down.
fn treats_alike(tests: [List<Total?>], found: [Standing?]) -> Bool {
  require every totals in tests { totals.size == found.size }
  claim if result {
    every a in 0..found.size {
      every b in 0..found.size {
        if every totals in tests { totals[a] == totals[b] } { found[a] == found[b] }
      }
    }
  }

  var by_record = Map<List<Total?>, Standing?>()
  for student, own in found {
    invariant every earlier in 0..student {
      by_record.get(record_of(tests, earlier)) == some(found[earlier])
    }

    if by_record.get_or_insert(record_of(tests, student), own) != own { return false }
  }

  true
}

fn record_of(tests: [List<Total?>], student: Size) -> List<Total?> {
  require every totals in tests { student < totals.size }

  tests.map(totals => totals[student])
}

// An excused paper has no total, and any other has the sum of its marks.
spec fn is_total_of(paper: Paper, total: Total?) -> Bool {
  match paper {
    :excused => total is none
    :marked(marks) => total is some(points) and points == marks.sum()
  }
}

pub spec fn is_totaled_test(marked: sheet.Test, totaled: Test) -> Bool {
  totaled.name == marked.name
    and totaled.problem_count == marked.problem_count
    and totaled.totals.size == marked.papers.size
    and every student, paper in marked.papers { is_total_of(paper, totaled.totals[student]) }
}

pub spec fn is_totaled(marks: Sheet, camp: Camp) -> Bool {
  camp.students == marks.students
    and camp.tests.size == marks.tests.size
    and every at, test in marks.tests { is_totaled_test(test, camp.tests[at]) }
}

// Only the papers that were sat go to Python, so an absence can't come back as a total.
fn total_test(test: sheet.Test) -> Test {
  claim is_totaled_test(test, result)

  var sitters = List<Size>(), papers = List<List<Mark>>()
  for student, paper in test.papers {
    invariant sitters.size == papers.size
    invariant every at, sitter in sitters {
      sitter < student and test.papers[sitter] is :marked(marks) and marks == papers[at]
    }

    invariant every earlier in 0..student {
      test.papers[earlier] is :excused or sitters.has(earlier)
    }

    if paper is :marked(marks) {
      sitters.push(student)
      papers.push(marks)
    }
  }

  var totals: List<Total?> = List.filled(test.papers.size, none)
  for at, total in Older.totals(papers) {
    invariant every student, paper in test.papers {
      if paper is :excused { totals[student] is none }
    }

    invariant every done in 0..at {
      is_total_of(test.papers[sitters[done]], totals[sitters[done]])
    }

    totals[sitters[at]] = total
  }

  Test { name: test.name, problem_count: test.problem_count, totals }
}

pub fn total_papers(marks: Sheet) -> Camp {
  claim is_totaled(marks, result)

  Camp { students: marks.students, tests: marks.tests.map(test => total_test(test)) }
}

spec fn sat_nothing(tests: [Test], student: Int) -> Bool {
  every test in tests { rules.total_of(test, student) is none }
}

// What's known of Python's standings, since the port's guards stop the program otherwise.
pub spec fn is_fair(tests: [Test], found: [Standing?]) -> Bool {
  (every student, own in found { (own is none) == sat_nothing(tests, student) })
    and every a in 0..found.size {
      every b in 0..found.size {
        if rules.have_same_totals(tests, a, b) { found[a] == found[b] }
      }
    }
}

// Says that Python was asked about just these tests, and gave these standings.
pub spec fn is_answer_for(tests: [Test], found: [Standing?]) -> Bool {
  any Older.standings(asked, _) returned answer {
    asked == tests.map(test => test.totals) and answer == found
  }
}

// Scales each test by its top score. A student who sat no test has no standing.
pub fn standings(camp: Camp) -> List<Standing?> {
  claim result.size == camp.students.size and is_fair(camp.tests, result)
  claim is_answer_for(camp.tests, result)

  Older.standings(camp.tests.map(test => test.totals), camp.students.size)
}

spec fn score_of(found: [Standing?], student: Int) -> Int? {
  if 0 <= student < found.size { found[student]?.basis_points } else { none }
}

// `rerun` has the standings with this test left out.
pub spec fn agree_on_absent(test: Test, full: [Standing?], rerun: [Standing?]) -> Bool {
  every student, total in test.totals {
    if total is none { score_of(rerun, student) == score_of(full, student) }
  }
}

// No single answer from Python shows whether it scored an absence, but the repeats do.
pub fn ignores_absences(test: Test, full: [Standing?], rerun: [Standing?]) -> Bool {
  claim result == agree_on_absent(test, full, rerun)

  for student, total in test.totals {
    if total is none and full[student]?.basis_points != rerun[student]?.basis_points {
      return false
    }
  }

  true
}
