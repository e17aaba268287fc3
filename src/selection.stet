// One selection of a team: each student's place and verdict, and what can be asked of those.
import ./camp { Camp, Test, with_entered }
import ./ranks
import ./rules
import ./team { TeamSize, Verdict }

// Each list has an item for each student.
pub data Selection { places: List<Int?>, verdicts: List<Verdict> }

pub fn of(take places: List<Int?>, size: TeamSize) -> Selection {
  verdicts = team.select(places, size)
  Selection { places, verdicts }
}

pub spec fn is_marked(made: Selection, student: Int, verdict: Verdict) -> Bool {
  made.verdicts.get(student) == verdict
}

// The student has a score, and wasn't selected.
pub spec fn is_waiting(made: Selection, student: Int) -> Bool {
  is_marked(made, student, :unresolved) or is_marked(made, student, :out)
}

// The student has a team place, or a share in the tie for one.
pub spec fn is_still_in(made: Selection, student: Int) -> Bool {
  is_marked(made, student, :selected) or is_marked(made, student, :unresolved)
}

pub spec fn stands_above(made: Selection, a: Int, b: Int) -> Bool {
  made.places.get(a) is some(some(higher))
    and made.places.get(b) is some(some(lower))
    and higher < lower
}

// A spec needs an answer for any number, so one that isn't a student's has no score.
pub spec fn verdict_of(made: Selection, student: Int) -> Verdict {
  made.verdicts.get(student) else :unranked
}

pub spec fn moves(before: Selection, after: Selection, student: Int) -> Bool {
  team.is_move(verdict_of(before, student), verdict_of(after, student))
}

// Lists them best first.
pub fn Selection.students_who_are(self, verdict: Verdict) -> List<Size> {
  claim team.is_best_first(result, @places)
  claim every student in 0..@places.size {
    result.has(student) == is_marked(self, student, verdict)
  }

  claim every later in 0..result.size {
    every earlier in 0..later { result[earlier] != result[later] }
  }

  team.in_order(@places).filter(student => @verdicts[student] == verdict)
}

// Says whether a student's team place differs between two selections. One who is out in the first
// and has no score in the second is off the team both times.
pub fn Selection.differs_for(self, other: Selection, student: Size) -> Bool {
  claim result == moves(self, other, student)

  @verdicts[student].differs_from(other.verdicts[student])
}

// Returns the students whose team places differ, in the order of this selection.
pub fn Selection.movers(self, other: Selection) -> List<Size> {
  claim every student in result { student < @places.size }
  claim every student in 0..@places.size { result.has(student) == moves(self, other, student) }

  team.in_order(@places).filter(student => @differs_for(other, student))
}

// The verdict that the published rules give a student, on these totals.
pub spec fn ruled_verdict(tests: [Test], student_count: Int, size: Int, student: Int) -> Verdict {
  opaque
  team.verdict_among(rules.places(tests, student_count), size, student)
}

pub spec fn is_selection_of(made: Selection, tests: [Test], student_count: Int, size: Int) -> Bool {
  made.verdicts.size == student_count
    and made.places.size == student_count
    and every student, own in made.verdicts {
      own == ruled_verdict(tests, student_count, size, student)
    }
}

// The verdict that a student would get if `writer` had this total on one test.
pub spec fn verdict_if(
  camp: Camp,
  size: Int,
  test: Int,
  writer: Int,
  total: Int,
  student: Int,
) -> Verdict {
  ruled_verdict(with_entered(camp.tests, test, writer, total), camp.students.size, size, student)
}

pub fn by_ranks(camp: Camp, size: TeamSize) -> Selection {
  claim is_selection_of(result, camp.tests, camp.students.size, size)

  merits = ranks.merits(camp)
  places = ranks.places(merits)
  proof rules.places_are_determined(camp.tests, merits, places)
  of(places, size)
}
