// A plain model of the published rules. It calls none of the program's code, and has to stay that
// way, or one slip would change both.
import ./dependence { Dependence }
import ./drawn { Drawn }
import ./selection { Selection }

pub type Formula = by_ranks | by_scaling

// A student's criteria, in order. Equal fractions this small divide to the same float, and unequal
// ones don't.
pub type Keys = (F64, F64, F64)

// Both numbers are small multiples of a half, so a float holds them and their products exactly.
pub data Share { part: F64, whole: F64 }

pub data Record { score: Share, keys: Keys }

pub fn Share.value(self) -> F64 { @part / @whole }

pub fn total(camp: Drawn, test: Int, student: Int) -> Int? {
  marks = try camp.rows[student][test]
  marks[..camp.problem_counts[test]].sum(mark => Int(mark))
}

// Lists the totals of those who sat a test, best first.
pub fn field(camp: Drawn, test: Int) -> List<Int> {
  camp.students().filter_map(student => total(camp, test, student)).sorted().reversed()
}

pub fn rank(falling: [Int], own: Int) -> F64 {
  first = falling.find(own) else panic("the student sat it")
  last = falling.find_last_where(other => other == own) else panic("the student sat it")
  F64(first + 1 + last + 1) / 2.0
}

fn record_by_ranks(camp: Drawn, tests: [Int], student: Int) -> Record? {
  var earned = 0.0, available = 0.0, best = 0.0, marks = 0, problems = 0
  for test in tests {
    own = total(camp, test, student) else continue
    falling = field(camp, test)
    points = F64(falling.size) - rank(falling, own) + 0.5
    earned += points
    available += F64(falling.size)
    best = max(best, points / F64(falling.size))
    marks += own
    problems += camp.problem_counts[test]
  }

  if problems == 0 { return none }
  keys = (earned / available, best, F64(marks) / F64(problems))
  Record { score: Share { part: earned, whole: available }, keys }
}

// Every top score, from 1 to 9, divides this.
const whole = 2520

fn record_by_scaling(camp: Drawn, tests: [Int], student: Int) -> Record? {
  var parts = 0, sat = 0
  for test in tests {
    own = total(camp, test, student) else continue
    top = field(camp, test)[0]
    if top > 0 { parts += whole * own / top }
    sat += 1
  }

  if sat == 0 { return none }
  score = Share { part: F64(parts), whole: F64(whole * sat) }
  Record { score, keys: (score.value(), 0.0, 0.0) }
}

pub fn records(formula: Formula, camp: Drawn, tests: [Int]) -> List<Record?> {
  camp.students().map(student => match formula {
    :by_ranks => record_by_ranks(camp, tests, student)
    :by_scaling => record_by_scaling(camp, tests, student)
  })
}

fn select(formula: Formula, camp: Drawn, tests: [Int]) -> Selection {
  keys = records(formula, camp, tests).map(own => own?.keys)
  falling = keys.filter_map(key => key).sorted().reversed()
  var expected = Selection { places: [], verdicts: [] }
  for own in keys {
    expected.places.push(own.map(key => 1 + (falling.find(key) else panic("it's listed"))))
    expected.verdicts.push(match own {
      none => :unranked
      some(_) if falling.size <= camp.seats => :selected
      some(key) if key > falling[camp.seats] => :selected
      some(key) if key == falling[camp.seats - 1] => :unresolved
      some(_) => :out
    })
  }

  expected
}

// One formula's selection, and its repeat with each test left out.
pub data Selections { full: Selection, without: List<Selection> }

pub fn selections(formula: Formula, camp: Drawn) -> Selections {
  tests = camp.tests()
  without = tests.map(left_out => select(formula, camp, tests.filter(test => test != left_out)))
  Selections { full: select(formula, camp, tests), without }
}

pub fn seat(selection: Selection, student: Int) -> Str {
  match selection.verdicts[student] {
    :selected => "yes"
    :unresolved => "maybe"
    :out | :unranked => "no"
  }
}

fn tests_that_matter(made: Selections, student: Int) -> List<Size> {
  var tests = List<Size>()
  for test, repeat in made.without {
    if seat(repeat, student) != seat(made.full, student) { tests.push(test) }
  }

  tests
}

pub fn dependence(
  ranked: Selections,
  scaled: Selections,
  tried: [Remark],
  student: Int,
) -> Dependence {
  moving = tried.filter(own => seat(own.after, student) != seat(ranked.full, student))
  Dependence {
    on_formula: seat(ranked.full, student) != seat(scaled.full, student),
    tests_by_ranks: tests_that_matter(ranked, student),
    tests_by_scaling: tests_that_matter(scaled, student),
    remark: moving.map(own => own.marks.abs()).min(),
  }
}

// Lists the students best first, by name within a tie, and last those with no score.
pub fn best_first(selection: Selection) -> List<Int> {
  students = List.filled_by(selection.places.size, student => student)
  var listed = List<Int>()
  for place in 1..=students.size {
    listed.append(students.filter(student => selection.places[student] == place))
  }

  listed + students.filter(student => selection.places[student] is none)
}

// `tiebreak` is 0 if the scores differ.
pub data Decision {
  ahead: Int,
  behind: Int,
  gap: Share,
  tiebreak: Int,
  reversed_without: List<Size>,
}

fn decision(camp: Drawn, ahead: Int, behind: Int) -> Decision {
  better = record_by_ranks(camp, camp.tests(), ahead) else panic("they have a place")
  worse = record_by_ranks(camp, camp.tests(), behind) else panic("they have a place")
  gap = Share {
    part: better.score.part * worse.score.whole - worse.score.part * better.score.whole,
    whole: better.score.whole * worse.score.whole,
  }

  var reversed_without = List<Size>()
  for left_out in 0..camp.problem_counts.size {
    others = camp.tests().filter(test => test != left_out)
    nothing: Keys = (-1.0, 0.0, 0.0)
    first = record_by_ranks(camp, others, ahead)?.keys else nothing
    second = record_by_ranks(camp, others, behind)?.keys else nothing
    if second > first { reversed_without.push(left_out) }
  }

  tiebreak = if gap.part > 0.0 { 0 } else if better.keys.1 > worse.keys.1 { 1 } else { 2 }
  Decision { ahead, behind, gap, tiebreak, reversed_without }
}

// Tries every pair of students. Of two decisions that are just as close, one about a selected
// student comes first, and then the one whose students are listed nearer the cut.
pub fn decisions(camp: Drawn, ranked: Selection) -> List<Decision> {
  verdicts = ranked.verdicts
  order = best_first(ranked).filter(student => verdicts[student] != :unranked)
  places = order.map(student => ranked.places[student] else panic("they have a score"))
  best_not_selected =
    order.find_where(student => verdicts[student] != :selected).map(at => places[at])
  last_not_out = order.find_last_where(student => verdicts[student] != :out).map(at => places[at])

  var found = List<(Decision, Bool, Int, Int)>()
  for high, ahead in order {
    for low, behind in order {
      is_about_selected = verdicts[ahead] == :selected and places[low] == best_not_selected
      is_about_out = verdicts[behind] == :out and places[high] == last_not_out
      if is_about_selected or is_about_out {
        found.push((decision(camp, ahead, behind), is_about_selected, high, low))
      }
    }
  }

  found.sort_by(((own, is_about_selected, high, low)) => {
    (own.gap.value(), -own.tiebreak, not is_about_selected, -high, low)
  })

  found.map(entry => entry.0)
}

pub fn full_marks(camp: Drawn, test: Int) -> Int {
  List.filled_by(camp.problem_counts[test], problem => camp.top(test, problem)).sum()
}

// Enters marks that add up to this total, and selects again.
pub fn after_entering(camp: Drawn, test: Int, student: Int, new_total: Int) -> Selection {
  var marks: drawn.Paper = [0; 3], left = new_total
  for problem in 0..camp.problem_counts[test] {
    marks[problem] = min(left, camp.top(test, problem))
    left -= marks[problem]
  }

  if left != 0 { panic("the total is within full marks") }
  var edited = camp
  edited.rows[student][test] = marks
  select(:by_ranks, edited, camp.tests())
}

// Lists the excused papers as (student, test), in the order of the standings and then of the tests.
pub fn absences(camp: Drawn, ranked: Selection) -> List<(Int, Int)> {
  best_first(ranked).flat_map(student => {
    camp.tests().filter(test => camp.rows[student][test] is none).map(test => (student, test))
  })
}

pub data Remark { student: Int, test: Int, total: Int, marks: Int, after: Selection }

// Lists every re-mark that may be tried, whether or not it moves anyone, in the report's order.
pub fn remarks(camp: Drawn, ranked: Selection) -> List<Remark> {
  limit = camp.remark_limit() else return []
  var tried = List<Remark>()
  for amount in 1..=limit {
    for student in best_first(ranked) {
      for test in camp.tests() {
        own = total(camp, test, student) else continue
        for marks in [-amount, amount] {
          if not (0 <= own + marks <= full_marks(camp, test)) { continue }
          after = after_entering(camp, test, student, own + marks)
          tried.push(Remark { student, test, total: own, marks, after })
        }
      }
    }
  }

  tried
}
