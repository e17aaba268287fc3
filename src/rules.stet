// The published rules for tied ranks, stated for proofs, and what follows from them. None of this
// is built. ranks.stet works the same answers out in its own way, and is proved to agree.
import ./camp { Camp, Test }
import ./fraction { Fraction }
import ./ranks { Merit }

// One student's record. Points are counted in halves.
pub spec data Tally {
  earned: Int,
  available: Int,
  best_earned: Int,
  best_available: Int,
  marks: Int,
  problems: Int,
}

pub spec fn total_of(test: Test, student: Int) -> Int? {
  if 0 <= student < test.totals.size { test.totals[student] } else { none }
}

// The students who have this total fill the ranks from `first_rank` to `last_rank`, and share the
// average of those.
pub spec fn first_rank(test: Test, total: Int) -> Int {
  1 + test.totals.count(other => other is some(points) and points > total)
}

pub spec fn last_rank(test: Test, total: Int) -> Int {
  test.totals.count(other => other is some(points) and points >= total)
}

// Rank r among n students earns n - r + 0.5 points out of n.
pub spec fn on_test(test: Test, student: Int) -> Tally? {
  claim if result is some(own) { own.earned > 0 and own.available > 0 }

  total = try total_of(test, student)
  field = test.totals.count(other => other is not none)
  earned = 2 * field - (first_rank(test, total) + last_rank(test, total)) + 1
  available = 2 * field
  Tally {
    earned,
    available,
    best_earned: earned,
    best_available: available,
    marks: total,
    problems: test.problem_count,
  }
}

pub spec fn tally(tests: [Test], student: Int) -> Tally? {
  claim (result is none) == every test in tests { total_of(test, student) is none }
  claim if result is some(own) { own.earned > 0 and own.available > 0 }

  if tests.size == 0 { return none }
  earlier = tally(tests[..tests.size - 1], student)
  latest = on_test(tests[tests.size - 1], student) else return earlier
  before = earlier else return latest
  is_new_best = latest.earned * before.best_available > before.best_earned * latest.available
  Tally {
    earned: before.earned + latest.earned,
    available: before.available + latest.available,
    best_earned: if is_new_best { latest.earned } else { before.best_earned },
    best_available: if is_new_best { latest.available } else { before.best_available },
    marks: before.marks + latest.marks,
    problems: before.problems + latest.problems,
  }
}

spec fn is_over(share: Fraction, numerator: Int, denominator: Int) -> Bool {
  share.numerator == numerator and share.denominator == denominator
}

pub spec fn describes(expected: Tally?, found: Merit?) -> Bool {
  record = expected else return found is none
  found is some(merit)
    and is_over(merit.score, record.earned, record.available)
    and is_over(merit.best_test, record.best_earned, record.best_available)
    and is_over(merit.mark_per_problem, record.marks, record.problems)
}

pub spec fn is_more(a: Fraction, b: Fraction) -> Bool {
  a.numerator * b.denominator > b.numerator * a.denominator
}

// The score decides, then the best test, and then the mark per problem.
pub spec fn beats(a: Merit, b: Merit) -> Bool {
  if is_more(a.score, b.score) { return true }
  if is_more(b.score, a.score) { return false }
  if is_more(a.best_test, b.best_test) { return true }
  if is_more(b.best_test, a.best_test) { return false }
  is_more(a.mark_per_problem, b.mark_per_problem)
}

// A lower place means a better merit, and students share a place only if nothing separates them.
pub spec fn is_in_order(merits: [Merit?], places: [Int?]) -> Bool {
  places.size == merits.size
    and (every student, own in merits { (places[student] is none) == (own is none) })
    and every a in 0..merits.size {
      every b in 0..merits.size {
        if merits[a] is some(x)
            and merits[b] is some(y)
            and places[a] is some(p)
            and places[b] is some(q) {
          (p < q) == beats(x, y) and (p == q) == (not beats(x, y) and not beats(y, x))
        }
      }
    }
}

// A place is one more than the number of students who are ahead.
pub spec fn is_numbered(merits: [Merit?], places: [Int?]) -> Bool {
  places.size == merits.size and every student, own in merits {
    if own is some(merit) {
      places[student] is some(place)
        and place == 1 + merits.count(other => other is some(rival) and beats(rival, merit))
    }
  }
}

// This is `beats`, for tallies.
spec fn outranks(a: Tally, b: Tally) -> Bool {
  if a.earned * b.available != b.earned * a.available {
    return a.earned * b.available > b.earned * a.available
  }

  if a.best_earned * b.best_available != b.best_earned * a.best_available {
    return a.best_earned * b.best_available > b.best_earned * a.best_available
  }

  a.marks * b.problems > b.marks * a.problems
}

spec fn place(tests: [Test], student_count: Int, student: Int) -> Int? {
  own = try tally(tests, student)
  1 + range_list(0, student_count)
    .count(other => tally(tests, other) is some(rival) and outranks(rival, own))
}

// The places straight from the totals, for claims about totals that the program may not have tried.
pub spec fn places(tests: [Test], student_count: Int) -> [Int?] {
  range_list(0, student_count).map(student => place(tests, student_count, student))
}

proof fn same_count_ahead(tests: [Test], merits: [Merit?], student: Int) {
  require 0 <= student < merits.size
  require every other, own in merits { describes(tally(tests, other), own) }
  claim if merits[student] is some(merit) and tally(tests, student) is some(own) {
    merits.count(other => other is some(rival) and beats(rival, merit))
      == range_list(0, merits.size)
        .count(other => tally(tests, other) is some(rival) and outranks(rival, own))
  }
}

pub proof fn places_are_determined(tests: [Test], merits: [Merit?], found: [Int?]) {
  require every student, own in merits { describes(tally(tests, student), own) }
  require is_in_order(merits, found) and is_numbered(merits, found)
  claim found == places(tests, merits.size)

  prove every student in 0..merits.size {
    found[student] == place(tests, merits.size, student)
  } by {
    same_count_ahead(tests, merits, student)
  }
}

// An excused absence leaves a student's score and tiebreaks just as if the test had never been
// held.
pub proof fn absence_is_left_out(camp: Camp, missed: Size, student: Size) {
  require missed < camp.tests.size and student < camp.students.size
  require camp.tests[missed].totals[student] is none
  claim if ranks.merits(camp) returns held
      and ranks.merits(camp.without_test(missed)) returns never_held {
    held[student] == never_held[student]
  }

  // Both merits are made from a tally, and a missed test adds nothing to that.
  tally_skips(camp.tests, missed, student)
}

pub proof fn tally_skips(tests: [Test], missed: Int, student: Int) {
  about tally(tests.without(missed), student)
  claim if 0 <= missed < tests.size and total_of(tests[missed], student) is none {
    tally(tests, student) == tally(tests.without(missed), student)
  }

  if 0 <= missed < tests.size - 1 { tally_skips(tests[..tests.size - 1], missed, student) }
}

pub spec fn have_same_totals(tests: [Test], a: Int, b: Int) -> Bool {
  every test in tests { total_of(test, a) == total_of(test, b) }
}

pub proof fn same_totals_same_tally(tests: [Test], a: Int, b: Int) {
  about have_same_totals(tests, a, b)
  claim if have_same_totals(tests, a, b) { tally(tests, a) == tally(tests, b) }
}

// Says that both students sat the same tests, and that b never outscored a.
pub spec fn is_never_outscored(tests: [Test], a: Int, b: Int) -> Bool {
  every test in tests {
    if total_of(test, a) is some(own) {
      total_of(test, b) is some(other) and other <= own
    } else {
      total_of(test, b) is none
    }
  }
}

pub proof fn better_totals_earn_more(tests: [Test], a: Int, b: Int) {
  about is_never_outscored(tests, a, b)
  claim if is_never_outscored(tests, a, b) {
    tally(tests, a) == tally(tests, b)
      or (tally(tests, a) is some(x)
        and tally(tests, b) is some(y)
        and x.available == y.available
        and x.earned > y.earned)
  }

  if tests.size > 0 { better_totals_earn_more(tests[..tests.size - 1], a, b) }
}
