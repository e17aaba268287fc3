// Finds what each excused student would have got, had they sat the test.
import ./camp { Camp, Total }
import ./review { Selection }
import ./team { TeamSize, Verdict }

// `verdicts` has the student's own verdict for each total, from zero to full marks.
pub data Paper { student: Size, test: Size, verdicts: List<Verdict> } where verdicts.size > 0

// These two compare the absence, which gave the student their verdict `now`, with sitting the test.
pub fn Paper.is_better_than_full_marks(self, now: Selection) -> Bool {
  now.verdicts[@student].level > @verdicts[@verdicts.size - 1].level
}

pub fn Paper.is_worse_than_zero(self, now: Selection) -> Bool {
  now.verdicts[@student].level < @verdicts[0].level
}

fn had_they_sat(camp: Camp, size: TeamSize, test: Size, student: Size, full: Total) -> Paper {
  verdicts = List.filled_by(full + 1, total => {
    review.select_by_ranks(camp.with_total(test, student, total), size).verdicts[student]
  })

  Paper { student, test, verdicts }
}

// Lists the excused papers on which some total moves the student, by standings and then by test.
pub fn papers(camp: Camp, size: TeamSize, now: Selection, full_marks: [Total]) -> List<Paper> {
  var found = List<Paper>()
  for student in team.in_order(now.places) {
    for test, held in camp.tests {
      if held.totals[student] is not none { continue }
      paper = had_they_sat(camp, size, test, student, full_marks[test])
      if paper.verdicts.any(verdict => verdict.differs_from(now.verdicts[student])) {
        found.push(paper)
      }
    }
  }

  found
}
