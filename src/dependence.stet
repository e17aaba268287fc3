// Finds what each student's team place depends on: the formula, one test or a re-mark. A place is
// secure if it depends on none of them.
import ./camp { Camp, Total }
import ./comparison { Comparison }
import ./remark
import ./review { Review, Trials }
import ./selection { is_still_in, moves }
import ./team { TeamSize }

// The tests are those whose removal changes the student's team place under that formula.
// `remark` is the fewest marks, on anyone's paper, that change it.
pub data Dependence {
  on_formula: Bool,
  tests_by_ranks: List<Size>,
  tests_by_scaling: List<Size>,
  remark: Int?,
}

pub fn Dependence.is_empty(self) -> Bool {
  not @on_formula
    and @tests_by_ranks.is_empty()
    and @tests_by_scaling.is_empty()
    and @remark is none
}

spec fn is_moved_by_remark(findings: Review, student: Int) -> Bool {
  findings.remarks is some(remarks)
    and any change in remarks { moves(findings.full.by_ranks, change.after, student) }
}

// It's the size of the first listed re-mark that moves the student.
spec fn is_fewest(fewest: Int?, findings: Review, student: Int) -> Bool {
  marks = fewest else return not is_moved_by_remark(findings, student)
  findings.remarks is some(remarks) and any at, change in remarks {
    change.marks.abs() == marks
      and moves(findings.full.by_ranks, change.after, student)
      and every earlier in 0..at {
        not moves(findings.full.by_ranks, remarks[earlier].after, student)
      }
  }
}

fn fewest_marks(findings: Review, student: Size) -> Int? {
  claim is_fewest(result, findings, student)

  remarks = try findings.remarks
  smallest =
    try remarks.first_where(change => findings.full.by_ranks.differs_for(change.after, student))
  smallest.marks.abs()
}

pub fn of(findings: Review, student: Size) -> Dependence {
  claim result.on_formula == moves(findings.full.by_ranks, findings.full.by_scaling, student)

  // It names each test whose repeat moves the student, once and in order, and no other.
  claim result.tests_by_ranks.map(test => Int(test))
    == range_list(0, findings.without.size).filter(test => {
      moves(findings.full.by_ranks, findings.without[test].by_ranks, student)
    })

  claim result.tests_by_scaling.map(test => Int(test))
    == range_list(0, findings.without.size).filter(test => {
      moves(findings.full.by_scaling, findings.without[test].by_scaling, student)
    })

  claim is_fewest(result.remark, findings, student)

  var tests_by_ranks = List<Size>(), tests_by_scaling = List<Size>()
  for test, rerun in findings.without {
    if findings.full.by_ranks.differs_for(rerun.by_ranks, student) { tests_by_ranks.push(test) }
    if findings.full.by_scaling.differs_for(rerun.by_scaling, student) {
      tests_by_scaling.push(test)
    }
  }

  on_formula = findings.full.by_ranks.differs_for(findings.full.by_scaling, student)
  Dependence {
    on_formula,
    tests_by_ranks,
    tests_by_scaling,
    remark: fewest_marks(findings, student),
  }
}

spec fn is_off_both_teams(made: Comparison, student: Int) -> Bool {
  not is_still_in(made.by_ranks, student) and not is_still_in(made.by_scaling, student)
}

// Says whether a student has a place, or a tie for one, in any of the selections.
pub fn is_contender(findings: Review, student: Size) -> Bool {
  claim result
    != (is_off_both_teams(findings.full, student)
      and (every rerun in findings.without { is_off_both_teams(rerun, student) })
      and not is_moved_by_remark(findings, student))

  findings.full.by_ranks.verdicts[student] is :selected | :unresolved
    or not of(findings, student).is_empty()
}

spec fn is_selected_by_both(made: Comparison, student: Int) -> Bool {
  made.by_ranks.verdicts.get(student) == :selected
    and made.by_scaling.verdicts.get(student) == :selected
}

pub fn is_secure(findings: Review, student: Size) -> Bool {
  claim result
    == (is_selected_by_both(findings.full, student)
      and (every rerun in findings.without { is_selected_by_both(rerun, student) })
      and not is_moved_by_remark(findings, student))

  findings.full.by_ranks.verdicts[student] == :selected and of(findings, student).is_empty()
}

// What the coaches rely on. Give any paper that was sat any other total that's within the limit,
// and select again. If that moves a student, then the paper is listed, the student's Re-mark is no
// more than this change, and their place wasn't called secure.
pub proof fn no_remark_surprises(
  findings: Review,
  camp: Camp,
  size: TeamSize,
  trials: Trials,
  paper: remark.Paper,
  total: Total,
  student: Size,
) {
  require review.is_review_of(findings, camp, size)
    and review.has_tried(findings, camp, size, trials)
  require paper.test < camp.tests.size
    and paper.student < camp.students.size
    and student < camp.students.size
  require camp.tests[paper.test].totals[paper.student] == paper.total
  require trials.full_marks.get(paper.test) is some(full) and total <= full
  require trials.remark_limit is some(limit) and (total - paper.total).abs() <= limit
  claim if selection.by_ranks(camp.with_total(paper.test, paper.student, total), size) returns again
      and of(findings, student) returns dependence
      and is_contender(findings, student) returns is_in_table
      and is_secure(findings, student) returns is_called_secure
      and moves(findings.full.by_ranks, again, student) {
    findings.remarks is some(remarks)
      and (any change in remarks { change.paper == paper })
      and dependence.remark is some(fewest)
      and fewest <= (total - paper.total).abs()
      and is_in_table
      and not is_called_secure
  }

  marks = total - paper.total
  now = findings.full.by_ranks

  if marks != 0 and findings.remarks is some(remarks) {
    prove remark.covers(remarks, camp, size, now, paper, marks)
    prove every change in remarks {
      remark.would_move(camp, size, now, change.paper, change.marks, student)
        == moves(now, change.after, student)
    }
  }
}
