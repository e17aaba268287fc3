// Finds the closest decisions in the selection by tied ranks.
import ./fraction { Fraction }
import ./ranks { Criterion }
import ./review { Comparison }

// Two students on different sides of the cut. `gap` is the difference between their scores.
pub data Decision { ahead: Size, behind: Size, gap: Fraction, decided_by: Criterion }

fn decision(full: Comparison, ahead: Size, behind: Size) -> Decision {
  better = full.merits[ahead] else panic("a student with a place has a score")
  worse = full.merits[behind] else panic("a student with a place has a score")
  decided_by = better.first_difference(worse) else panic("tied students share a verdict")
  Decision { ahead, behind, gap: better.score.minus(worse.score), decided_by }
}

// Of two equal gaps, the one that needed a later tiebreak is closer.
fn Decision.is_closer_than(self, other: Decision) -> Bool {
  if @gap.equals(other.gap) { return Int(@decided_by) > Int(other.decided_by) }
  other.gap.exceeds(@gap)
}

// Pairs each selected student with the best who wasn't selected, and each student who is out with
// the last who isn't. The closest pair comes first.
pub fn decisions(full: Comparison) -> List<Decision> {
  selected = full.by_ranks.students_who_are(:selected)
  tied = full.by_ranks.students_who_are(:unresolved)
  out = full.by_ranks.students_who_are(:out)

  var found = List<Decision>()
  if (tied.first() else out.first()) is some(rival) {
    for student in reverse selected { found.push(decision(full, student, rival)) }
  }

  if (tied.last() else selected.last()) is some(rival) {
    for at, student in out {
      is_paired_already = at == 0 and tied.is_empty()
      if not is_paired_already { found.push(decision(full, rival, student)) }
    }
  }

  found.sort_with((a, b) => a.is_closer_than(b))
  found
}

pub fn Decision.is_reversed_in(self, rerun: Comparison) -> Bool {
  places = rerun.by_ranks.places
  places[@ahead] is some(ahead) and places[@behind] is some(behind) and behind < ahead
}
