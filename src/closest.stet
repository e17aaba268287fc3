// Finds the closest decisions in the selection by tied ranks.
import ./comparison { Comparison }
import ./fraction { Fraction }
import ./ranks { Criterion, Merit }
import ./rules { is_more }
import ./selection { Selection, is_marked, is_still_in, is_waiting, stands_above }
import ./team

// Two students on different sides of the cut. `gap` is the difference between their scores.
pub data Decision { ahead: Size, behind: Size, gap: Fraction, decided_by: Criterion }

spec fn merit_of(made: Comparison, student: Int) -> Merit? {
  if 0 <= student < made.merits.size { made.merits[student] } else { none }
}

spec fn is_level(a: Fraction, b: Fraction) -> Bool { not is_more(a, b) and not is_more(b, a) }

// The students are level on every criterion before this one, and not on this one.
spec fn first_differ_on(a: Merit, b: Merit, criterion: Criterion) -> Bool {
  match criterion {
    :score => not is_level(a.score, b.score)
    :best_test => is_level(a.score, b.score) and not is_level(a.best_test, b.best_test)
    :mark_per_problem => is_level(a.score, b.score)
      and is_level(a.best_test, b.best_test)
      and not is_level(a.mark_per_problem, b.mark_per_problem)
  }
}

spec fn is_difference(gap: Fraction, a: Fraction, b: Fraction) -> Bool {
  gap.denominator == a.denominator * b.denominator
    and gap.numerator == a.numerator * b.denominator - b.numerator * a.denominator
}

spec fn is_explained(own: Decision, full: Comparison) -> Bool {
  merit_of(full, own.ahead) is some(better)
    and merit_of(full, own.behind) is some(worse)
    and is_difference(own.gap, better.score, worse.score)
    and first_differ_on(better, worse, own.decided_by)
}

fn decision(full: Comparison, ahead: Size, behind: Size) -> Decision {
  claim result.ahead == ahead and result.behind == behind and is_explained(result, full)

  better = full.merits[ahead] else panic("a student with a place has a score")
  worse = full.merits[behind] else panic("a student with a place has a score")
  decided_by = better.first_difference(worse) else panic("tied students share a verdict")
  Decision { ahead, behind, gap: better.score.minus(worse.score), decided_by }
}

spec fn is_closer(a: Decision, b: Decision) -> Bool {
  is_more(b.gap, a.gap)
    or (is_level(a.gap, b.gap)
      and a.decided_by != b.decided_by
      and (b.decided_by == :score or a.decided_by == :mark_per_problem))
}

// Of two equal gaps, the one that needed a later tiebreak is closer.
pub fn Decision.is_closer_than(self, other: Decision) -> Bool {
  claim result == is_closer(self, other)

  if @gap.equals(other.gap) { return Int(@decided_by) > Int(other.decided_by) }
  other.gap.exceeds(@gap)
}

spec fn is_best_waiting(made: Selection, student: Int) -> Bool {
  is_waiting(made, student) and every other in 0..made.places.size {
    not (is_waiting(made, other) and stands_above(made, other, student))
  }
}

spec fn is_last_still_in(made: Selection, student: Int) -> Bool {
  is_still_in(made, student) and every other in 0..made.places.size {
    not (is_still_in(made, other) and stands_above(made, student, other))
  }
}

spec fn is_pair(made: Selection, ahead: Int, behind: Int) -> Bool {
  stands_above(made, ahead, behind)
    and ((is_marked(made, ahead, :selected) and is_best_waiting(made, behind))
      or (is_last_still_in(made, ahead) and is_marked(made, behind, :out)))
}

// No pair is left out. It holds for each of the students who tie for a side, so that no name picks
// one of them.
spec fn has_every_pair(found: [Decision], made: Selection) -> Bool {
  every a in 0..made.places.size {
    every b in 0..made.places.size {
      not is_pair(made, a, b) or any own in found { own.ahead == a and own.behind == b }
    }
  }
}

// Lists a student and all who tie with them.
fn sharing_place(made: Selection, student: Size?) -> List<Size> {
  claim every other in result { other < made.places.size }
  claim every other in 0..made.places.size {
    result.has(other) == (student is some(own) and made.places.get(own) == made.places.get(other))
  }

  own = student else return []
  everyone: List<Size> = List.filled_by(made.places.size, other => other)
  everyone.filter(other => made.places[other] == made.places[own])
}

// Both lists are best first. The pairs start with the students who are nearest the cut.
fn pair_up(full: Comparison, higher: [Size], lower: [Size]) -> List<Decision> {
  claim every own in result {
    is_explained(own, full) and higher.has(own.ahead) and lower.has(own.behind)
  }

  claim every ahead in higher {
    every behind in lower {
      any own in result { own.ahead == ahead and own.behind == behind }
    }
  }

  higher.reversed().flat_map(ahead => lower.map(behind => decision(full, ahead, behind)))
}

// Pairs each selected student with the best who wasn't selected, and each student who is out with
// the last who isn't. If several tie for either, each of them is paired.
fn across_the_cut(full: Comparison) -> List<Decision> {
  proved require team.is_ordered_cut(full.by_ranks.places, full.by_ranks.verdicts)
  claim every own in result { is_explained(own, full) }
  claim every own in result { is_pair(full.by_ranks, own.ahead, own.behind) }
  claim has_every_pair(result, full.by_ranks)

  made = full.by_ranks
  selected = made.students_who_are(:selected)
  tied = made.students_who_are(:unresolved)
  out = made.students_who_are(:out)
  best_waiting = sharing_place(made, tied.first() else out.first())
  last_still_in = sharing_place(made, tied.last() else selected.last())
  prove every student in 0..made.places.size {
    best_waiting.has(student) == is_best_waiting(made, student)
  }

  prove every student in 0..made.places.size {
    last_still_in.has(student) == is_last_still_in(made, student)
  }

  // If nobody is unresolved, the best who are out already meet every selected student.
  others_out = out.filter(student => not best_waiting.has(student))
  found = pair_up(full, selected, best_waiting) + pair_up(full, last_still_in, others_out)
  prove every a in 0..made.places.size {
    every b in 0..made.places.size {
      if is_pair(made, a, b) {
        (selected.has(a) and best_waiting.has(b)) or (last_still_in.has(a) and others_out.has(b))
      }
    }
  }

  prove has_every_pair(found, made)

  found
}

// The closest pair comes first.
pub fn decisions(full: Comparison) -> List<Decision> {
  proved require team.is_ordered_cut(full.by_ranks.places, full.by_ranks.verdicts)
  claim every own in result {
    is_explained(own, full) and is_pair(full.by_ranks, own.ahead, own.behind)
  }

  claim has_every_pair(result, full.by_ranks)
  claim every later in 0..result.size {
    every earlier in 0..later { not is_closer(result[later], result[earlier]) }
  }

  var found = across_the_cut(full)
  found.sort_with((a, b) => a.is_closer_than(b))
  found
}

// A student who is left with no score stands below one who has any.
pub fn Decision.is_reversed_in(self, rerun: Comparison) -> Bool {
  // A repeat that prefers the other student for the team always counts, and one that still prefers
  // the same student never does.
  claim if team.is_ordered_cut(rerun.by_ranks.places, rerun.by_ranks.verdicts) {
    was_ahead = selection.verdict_of(rerun.by_ranks, @ahead)
    was_behind = selection.verdict_of(rerun.by_ranks, @behind)
    (result or not team.is_better(was_behind, was_ahead))
      and not (result and team.is_better(was_ahead, was_behind))
  }

  claim if rules.is_in_order(rerun.merits, rerun.by_ranks.places) {
    result
      == (merit_of(rerun, @behind) is some(was_worse)
        and if merit_of(rerun, @ahead) is some(was_better) { rules.beats(was_worse, was_better) })
  }

  behind = rerun.by_ranks.places[@behind] else return false
  ahead = rerun.by_ranks.places[@ahead] else return true
  behind < ahead
}
