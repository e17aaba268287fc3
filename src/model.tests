// A plain model of the published rules. It calls none of the program's code, and has to stay that
// way, or one slip would change both.
import ./drawn { Drawn }
import ./review { Dependence, Selection }

pub type Formula = by_ranks | by_scaling

// A student's criteria, in order. Equal fractions this small divide to the same float, and unequal
// ones don't.
type Keys = (F64, F64, F64)

fn total(camp: Drawn, test: Int, student: Int) -> Int? {
  marks = try camp.rows[student][test]
  marks[..camp.problem_counts[test]].sum(mark => Int(mark))
}

// Lists the totals of those who sat a test, best first.
fn field(camp: Drawn, test: Int) -> List<Int> {
  camp.students().filter_map(student => total(camp, test, student)).sorted().reversed()
}

fn rank(falling: [Int], own: Int) -> F64 {
  first = falling.find(own) else panic("the student sat it")
  last = falling.find_last_where(other => other == own) else panic("the student sat it")
  F64(first + 1 + last + 1) / 2.0
}

fn keys_by_ranks(camp: Drawn, tests: [Int], student: Int) -> Keys? {
  var earned = 0.0, available = 0.0, best = 0.0, marks = 0, problems = 0
  for test in tests {
    own = total(camp, test, student) else continue
    falling = field(camp, test)
    points = F64(falling.size) - rank(falling, own) + 0.5
    earned += points
    available += F64(falling.size)
    best = max(best, points / F64(falling.size))
    marks += own
    problems += camp.problem_counts[test]
  }

  if problems == 0 { none } else { (earned / available, best, F64(marks) / F64(problems)) }
}

// Every top score, from 1 to 9, divides this.
const whole = 2520

fn keys_by_scaling(camp: Drawn, tests: [Int], student: Int) -> Keys? {
  var parts = 0, sat = 0
  for test in tests {
    own = total(camp, test, student) else continue
    top = field(camp, test)[0]
    if top > 0 { parts += whole * own / top }
    sat += 1
  }

  if sat == 0 { none } else { (F64(parts) / F64(whole * sat), 0.0, 0.0) }
}

fn select(formula: Formula, camp: Drawn, tests: [Int]) -> Selection {
  keys = camp.students().map(student => match formula {
    :by_ranks => keys_by_ranks(camp, tests, student)
    :by_scaling => keys_by_scaling(camp, tests, student)
  })

  falling = keys.filter_map(key => key).sorted().reversed()
  var expected = Selection { places: [], verdicts: [] }
  for own in keys {
    expected.places.push(own.map(key => 1 + (falling.find(key) else panic("it's listed"))))
    expected.verdicts.push(match own {
      none => :unranked
      some(_) if falling.size <= camp.seats => :selected
      some(key) if key > falling[camp.seats] => :selected
      some(key) if key == falling[camp.seats - 1] => :unresolved
      some(_) => :out
    })
  }

  expected
}

// One formula's selection, and its repeat with each test left out.
pub data Selections { full: Selection, without: List<Selection> }

pub fn selections(formula: Formula, camp: Drawn) -> Selections {
  tests = camp.tests()
  without = tests.map(left_out => select(formula, camp, tests.filter(test => test != left_out)))
  Selections { full: select(formula, camp, tests), without }
}

fn seat(selection: Selection, student: Int) -> Str {
  match selection.verdicts[student] {
    :selected => "yes"
    :unresolved => "maybe"
    :out | :unranked => "no"
  }
}

fn tests_that_matter(made: Selections, student: Int) -> List<Size> {
  var tests = List<Size>()
  for test, repeat in made.without {
    if seat(repeat, student) != seat(made.full, student) { tests.push(test) }
  }

  tests
}

pub fn dependence(ranked: Selections, scaled: Selections, student: Int) -> Dependence {
  Dependence {
    on_formula: seat(ranked.full, student) != seat(scaled.full, student),
    tests_by_ranks: tests_that_matter(ranked, student),
    tests_by_scaling: tests_that_matter(scaled, student),
  }
}
