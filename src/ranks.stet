// The new formula: tied ranks, the rule for absences, and the tiebreaks.
import ./camp { Camp, Test, Total }
import ./fraction { Fraction }
import ./rules

// All that decides a student's place, in the order that it's compared.
pub data Merit { score: Fraction, best_test: Fraction, mark_per_problem: Fraction }

pub table Criterion | label: Str {
  score             | "score"
  best_test         | "tiebreak 1, best test"
  mark_per_problem  | "tiebreak 2, mark per problem"
}

// Leaving out the absences changes no count of totals.
proof fn field_counts(totals: [Total?], total: Int) {
  claim totals.filter_map(own => own).size == totals.count(other => other is not none)
  claim totals.filter_map(own => own).count(other => other < total)
    == totals.count(other => other is some(points) and points < total)
  claim totals.filter_map(own => own).count(other => other <= total)
    == totals.count(other => other is some(points) and points <= total)

  if totals.size > 0 { field_counts(totals[..totals.size - 1], total) }
}

spec fn is_field_of(field: [Total], test: Test) -> Bool {
  field.is_sorted() and is_permutation(field, test.totals.filter_map(total => total))
}

// Lists the totals of those who sat a test, lowest first.
fn field_of(test: Test) -> List<Total> {
  claim is_field_of(result, test)

  test.totals.filter_map(total => total).sorted()
}

// Returns the share of a test's field that a total beats, where each equal total counts half, the
// student's own included. It's counted in halves, so the denominator is twice the field.
fn percentile(field: [Total], total: Total) -> Fraction {
  proved require field.is_sorted()
  claim result.numerator
    == field.count(other => other < total) + field.count(other => other <= total)
  claim result.denominator == 2 * field.size

  lower = field.partition_point(other => other < total)
  lower_or_level = field.partition_point(other => other <= total)
  Fraction { numerator: lower + lower_or_level, denominator: 2 * field.size }
}

// Returns twice the rank, counted from the top. Tied students share the average of their ranks, so
// two who tie for first both have rank 1.5.
pub fn doubled_rank(test: Test, total: Total) -> Int {
  claim result == rules.first_rank(test, total) + rules.last_rank(test, total)

  higher = test.totals.count(other => other is some(points) and points > total)
  level = test.totals.count(other => other == total)
  2 * higher + level + 1
}

// Says whether somebody sat the test, and all the totals on it are equal.
pub fn separates_nobody(test: Test) -> Bool {
  claim result
    == ((any total in test.totals { total is not none }) and every a in test.totals {
      every b in test.totals { a is none or b is none or a == b }
    })

  // The warning is true: all who sat such a test earn 50% on it, whatever they wrote.
  claim if result {
    every student in 0..test.totals.size {
      if rules.on_test(test, student) is some(own) { 2 * own.earned == own.available }
    }
  }

  first = test.totals.find_where(total => total is not none) else return false
  test.totals.all(total => total is none or total == test.totals[first])
}

// Returns none for an excused absence.
fn merit_on(test: Test, field: [Total], student: Size) -> Merit? {
  proved require is_field_of(field, test)
  claim rules.describes(rules.on_test(test, student), result)

  total = try test.totals[student]
  proof field_counts(test.totals, total)
  prove field.size == test.totals.count(other => other is not none)
  prove field.count(other => other < total)
    == test.totals.count(other => other is some(points) and points < total)
  prove field.count(other => other <= total)
    == test.totals.count(other => other is some(points) and points <= total)
  share = percentile(field, total)
  mark_per_problem = Fraction { numerator: total, denominator: test.problem_count }
  Merit { score: share, best_test: share, mark_per_problem }
}

// Pools a student's tests, by adding up what they earned and what was there to earn. So each test
// weighs as much as its field, and one that few students sat can't swing the score.
fn pool(a: Merit, b: Merit) -> Merit {
  Merit {
    score: add_parts(a.score, b.score),
    best_test: if b.best_test.exceeds(a.best_test) { b.best_test } else { a.best_test },
    mark_per_problem: add_parts(a.mark_per_problem, b.mark_per_problem),
  }
}

fn add_parts(a: Fraction, b: Fraction) -> Fraction {
  Fraction { numerator: a.numerator + b.numerator, denominator: a.denominator + b.denominator }
}

// Returns none for a student who sat none of the tests.
fn merit(tests: [Test], fields: [List<Total>], student: Size) -> Merit? {
  proved require fields.size == tests.size
    and every at, test in tests { is_field_of(fields[at], test) }
  claim rules.describes(rules.tally(tests, student), result)

  // Even a student who came last on every test has a score above zero.
  claim if result is some(own) { own.score.numerator > 0 }

  var pooled: Merit? = none
  for at, test in tests {
    // What's pooled so far is the rules' tally of the tests that are done.
    invariant rules.describes(rules.tally(tests[..at], student), pooled)

    earned = merit_on(test, fields[at], student) else continue
    pooled = if pooled is some(before) { pool(before, earned) } else { earned }
  }

  pooled
}

// Returns the first criterion on which two students differ, or none if their tie survives them all.
pub fn Merit.first_difference(self, other: Merit) -> Criterion? {
  if not @score.equals(other.score) { return :score }
  if not @best_test.equals(other.best_test) { return :best_test }
  if not @mark_per_problem.equals(other.mark_per_problem) { return :mark_per_problem }
  none
}

pub fn Merit.is_ahead_of(self, other: Merit) -> Bool {
  claim result == rules.beats(self, other)

  match @first_difference(other) else return false {
    :score => @score.exceeds(other.score)
    :best_test => @best_test.exceeds(other.best_test)
    :mark_per_problem => @mark_per_problem.exceeds(other.mark_per_problem)
  }
}

pub fn merits(camp: Camp) -> List<Merit?> {
  claim result.size == camp.students.size
  claim every student, own in result { rules.describes(rules.tally(camp.tests, student), own) }

  fields = camp.tests.map(test => field_of(test))
  List.filled_by(camp.students.size, student => merit(camp.tests, fields, student))
}

fn place(own: Merit, all: [Merit?]) -> Int {
  1 + all.count(other => other is some(rival) and rival.is_ahead_of(own))
}

// Numbers the students from 1, best first. Those who stay tied share a place, as in 1, 2, 2, 4.
pub fn places(all: [Merit?]) -> List<Int?> {
  claim rules.is_in_order(all, result)
  claim rules.is_numbered(all, result)

  all.map(own => own.map(known => place(known, all)))
}
