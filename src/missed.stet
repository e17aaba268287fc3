// Finds what each excused student would have got, had they sat the test.
import ./camp { Camp, Total }
import ./selection { Selection, verdict_if }
import ./team { TeamSize, Verdict }

// `verdicts` has the student's own verdict for each total, from zero to full marks.
pub data Paper { student: Size, test: Size, verdicts: List<Verdict> } where verdicts.size > 0

// These two compare the absence, which gave the student their verdict `now`, with sitting the test.
pub fn Paper.is_better_than_full_marks(self, now: Selection) -> Bool {
  claim result == team.is_better(now.verdicts[@student], @verdicts[@verdicts.size - 1])

  now.verdicts[@student].level > @verdicts[@verdicts.size - 1].level
}

pub fn Paper.is_worse_than_zero(self, now: Selection) -> Bool {
  claim result == team.is_better(@verdicts[0], now.verdicts[@student])

  now.verdicts[@student].level < @verdicts[0].level
}

spec fn is_excused(camp: Camp, test: Int, student: Int) -> Bool {
  camp.tests.get(test) is some(held) and held.totals.get(student) is some(none)
}

spec fn has_every_total(paper: Paper, camp: Camp, size: Int, full: Int) -> Bool {
  paper.verdicts.size == full + 1 and every total, verdict in paper.verdicts {
    verdict == verdict_if(camp, size, paper.test, paper.student, total, paper.student)
  }
}

spec fn could_move(
  camp: Camp,
  size: Int,
  now: Selection,
  test: Int,
  student: Int,
  full: Int,
) -> Bool {
  now.verdicts.get(student) is some(verdict) and any total in 0..=full {
    team.is_move(verdict, verdict_if(camp, size, test, student, total, student))
  }
}

// Says that it's an excused paper on which some total moves the student.
spec fn matters(
  camp: Camp,
  size: Int,
  now: Selection,
  full_marks: [Total],
  test: Int,
  student: Int,
) -> Bool {
  is_excused(camp, test, student)
    and full_marks.get(test) is some(full)
    and could_move(camp, size, now, test, student, full)
}

// The paper matters, and has a verdict for every total up to full marks.
spec fn is_tried_in_full(
  paper: Paper,
  camp: Camp,
  size: Int,
  now: Selection,
  full_marks: [Total],
) -> Bool {
  matters(camp, size, now, full_marks, paper.test, paper.student)
    and full_marks.get(paper.test) is some(full)
    and has_every_total(paper, camp, size, full)
}

spec fn lists(found: [Paper], test: Int, student: Int) -> Bool {
  any paper in found { paper.test == test and paper.student == student }
}

// Just the papers that matter are listed, each with the verdict that every total would give.
pub spec fn is_list_of(
  found: [Paper],
  camp: Camp,
  size: Int,
  now: Selection,
  full_marks: [Total],
) -> Bool {
  (every paper in found { is_tried_in_full(paper, camp, size, now, full_marks) })
    and every student in 0..camp.students.size {
      every test in 0..camp.tests.size {
        if matters(camp, size, now, full_marks, test, student) { lists(found, test, student) }
      }
    }
}

fn had_they_sat(camp: Camp, size: TeamSize, test: Size, student: Size, full: Total) -> Paper {
  claim result.student == student
    and result.test == test
    and has_every_total(result, camp, size, full)

  verdicts = List.filled_by(full + 1, total => {
    selection.by_ranks(camp.with_total(test, student, total), size).verdicts[student]
  })

  Paper { student, test, verdicts }
}

// Lists the excused papers on which some total moves the student, by standings and then by test.
pub fn papers(camp: Camp, size: TeamSize, now: Selection, full_marks: [Total]) -> List<Paper> {
  proved require now.places.size == camp.students.size
  claim is_list_of(result, camp, size, now, full_marks)

  var found = List<Paper>()
  order = team.in_order(now.places)
  for at, student in order {
    for test, held in camp.tests {
      invariant every paper in found { is_tried_in_full(paper, camp, size, now, full_marks) }
      invariant every done in order[..at] {
        every other in 0..camp.tests.size {
          if matters(camp, size, now, full_marks, other, done) { lists(found, other, done) }
        }
      }

      invariant every done in 0..test {
        if matters(camp, size, now, full_marks, done, student) { lists(found, done, student) }
      }

      if held.totals[student] is not none { continue }
      paper = had_they_sat(camp, size, test, student, full_marks[test])
      if paper.verdicts.any(verdict => verdict.differs_from(now.verdicts[student])) {
        found.push(paper)
      }
    }
  }

  found
}
