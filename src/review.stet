// Gathers the findings that the report is written from. It compares the formulas, repeats that with
// each test left out, and has missed.stet and remark.stet try other totals if there are top marks.
import ./camp { Camp, Test, Total }
import ./comparison { Comparison, is_comparison_of }
import ./missed
import ./older
import ./remark
import ./team { TeamSize }

// Says which other totals to try. `full_marks` has an item for each test.
pub data Trials { full_marks: List<Total>, remark_limit: remark.Limit? }

// Without top marks, there's nothing to try.
pub fn trials_for(full_marks: List<Total>?, remark_limit: remark.Limit?) -> Trials? {
  Trials { full_marks: try full_marks, remark_limit }
}

// `without` has an item for each test, made with that test left out. `missed` is none if there are
// no top marks, and `remarks` is none if they weren't asked for.
pub data Review {
  full: Comparison,
  without: List<Comparison>,
  missed: List<missed.Paper>?,
  remarks: List<remark.Change>?,
}

// The full comparison is made from every test, and each repeat lacks just its own.
pub spec fn is_review_of(findings: Review, camp: Camp, size: Int) -> Bool {
  is_comparison_of(findings.full, camp.tests, camp.students.size, size)
    and findings.without.size == camp.tests.size
    and every test, rerun in findings.without {
      is_comparison_of(rerun, camp.tests.without(test), camp.students.size, size)
    }
}

// Missed papers are listed exactly if there are top marks, and re-marks if there's a limit too.
pub spec fn has_tried(findings: Review, camp: Camp, size: Int, trials: Trials?) -> Bool {
  given = trials else return findings.missed is none and findings.remarks is none
  now = findings.full.by_ranks
  findings.missed is some(papers)
    and missed.is_list_of(papers, camp, size, now, given.full_marks)
    and if given.remark_limit is some(limit) {
      findings.remarks is some(remarks)
        and remark.is_list_of(remarks, camp, size, now, given.full_marks, limit)
    } else {
      findings.remarks is none
    }
}

// An excused student's score is the same as in the repeat that lacks that test. By tied ranks, so
// are their tiebreaks.
spec fn leaves_absences_out(findings: Review, tests: [Test]) -> Bool {
  findings.without.size == tests.size and every at, rerun in findings.without {
    older.agree_on_absent(tests[at], findings.full.scaled, rerun.scaled)
      and every student, total in tests[at].totals {
        if total is none {
          rerun.merits.get(student) == findings.full.merits.get(student)
        }
      }
  }
}

pub fn of(camp: Camp, size: TeamSize, trials: Trials? = none) -> Review {
  claim is_review_of(result, camp, size)
  claim has_tried(result, camp, size, trials)
  claim leaves_absences_out(result, camp.tests)
  claim older.is_answer_for(camp.tests, result.full.scaled)
  claim every test, rerun in result.without {
    older.is_answer_for(camp.tests.without(test), rerun.scaled)
  }

  without = List.filled_by(camp.tests.size, test => comparison.of(camp.without_test(test), size))
  full = comparison.of(camp, size)
  for at, test in camp.tests {
    invariant every done in 0..at {
      older.agree_on_absent(camp.tests[done], full.scaled, without[done].scaled)
    }

    if not older.ignores_absences(test, full.scaled, without[at].scaled) {
      panic("the older formula has to leave an excused absence out of the score")
    }
  }

  Trials { full_marks, remark_limit } = trials
    else return Review { full, without, missed: none, remarks: none }
  papers = missed.papers(camp, size, full.by_ranks, full_marks)
  remarks = remark_limit.map(limit => remark.changes(camp, size, full.by_ranks, full_marks, limit))
  Review { full, without, missed: papers, remarks }
}
