// What both formulas start from: each student's total on each test. A student is known by their
// position in `Camp.students`.

pub type Total = Int where it >= 0

// A student who was excused has no total.
pub data Test { name: Text, problem_count: Int, totals: List<Total?> } where problem_count > 0

pub data Camp { students: List<Text>, tests: List<Test> }
  where every test in tests { test.totals.size == students.size }

pub fn Camp.without_test(self, left_out: Size) -> Camp {
  require left_out < @tests.size
  claim result.students == @students and result.tests == @tests.without(left_out)

  var tests = @tests
  _ = tests.remove(left_out)
  Camp { students: @students, tests }
}

pub spec fn with_entered(tests: [Test], test: Int, student: Int, total: Int) -> [Test] {
  held = tests.get(test) else return tests
  entered = Total.of(total) else return tests
  if student < 0 or student >= held.totals.size { return tests }
  tests.with_item_at(test, Test { ..held, totals: held.totals.with_item_at(student, entered) })
}

// Gives one student another total on one test, whether or not they sat it.
pub fn Camp.with_total(self, test: Size, student: Size, total: Total) -> Camp {
  require test < @tests.size and student < @students.size
  claim result.students == @students and result.tests == with_entered(@tests, test, student, total)

  var tests = @tests
  tests[test].totals[student] = total
  Camp { students: @students, tests }
}
