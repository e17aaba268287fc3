// Makes the selection by both formulas, repeats it with each test left out, and finds what each
// student's team place depends on.
import ./camp { Camp, Test, Total }
import ./comparison { Comparison, is_comparison_of }
import ./missed
import ./older
import ./remark
import ./selection { is_still_in, moves }
import ./team { TeamSize }

// Says which other totals to try. `full_marks` has an item for each test.
pub data Trials { full_marks: List<Total>, remark_limit: remark.Limit? }

// `without` has an item for each test, made with that test left out. `missed` is none if there are
// no top marks, and `remarks` is none if they weren't asked for.
pub data Review {
  full: Comparison,
  without: List<Comparison>,
  missed: List<missed.Paper>?,
  remarks: List<remark.Change>?,
}

// The tests are those whose removal changes the student's team place under that formula.
// `remark` is the fewest marks, on anyone's paper, that change it.
pub data Dependence {
  on_formula: Bool,
  tests_by_ranks: List<Size>,
  tests_by_scaling: List<Size>,
  remark: Int?,
}

// The full comparison is made from every test, and each repeat lacks just its own.
pub spec fn is_review_of(findings: Review, camp: Camp, size: Int) -> Bool {
  is_comparison_of(findings.full, camp.tests, camp.students.size, size)
    and findings.without.size == camp.tests.size
    and every test, rerun in findings.without {
      is_comparison_of(rerun, camp.tests.without(test), camp.students.size, size)
    }
}

// Missed papers are listed exactly if there are top marks, and re-marks if there's a limit too.
pub spec fn has_tried(findings: Review, camp: Camp, size: Int, trials: Trials?) -> Bool {
  given = trials else return findings.missed is none and findings.remarks is none
  now = findings.full.by_ranks
  findings.missed is some(papers)
    and missed.is_list_of(papers, camp, size, now, given.full_marks)
    and if given.remark_limit is some(limit) {
      findings.remarks is some(remarks)
        and remark.is_list_of(remarks, camp, size, now, given.full_marks, limit)
    } else {
      findings.remarks is none
    }
}

// An excused student's score is the same as in the repeat that lacks that test. By tied ranks, so
// are their tiebreaks.
spec fn leaves_absences_out(findings: Review, tests: [Test]) -> Bool {
  findings.without.size == tests.size and every at, rerun in findings.without {
    older.agree_on_absent(tests[at], findings.full.scaled, rerun.scaled)
      and every student, total in tests[at].totals {
        if total is none {
          rerun.merits.get(student) == findings.full.merits.get(student)
        }
      }
  }
}

pub fn of(camp: Camp, size: TeamSize, trials: Trials? = none) -> Review {
  claim is_review_of(result, camp, size)
  claim has_tried(result, camp, size, trials)
  claim leaves_absences_out(result, camp.tests)
  claim older.is_answer_for(camp.tests, result.full.scaled)
  claim every test, rerun in result.without {
    older.is_answer_for(camp.tests.without(test), rerun.scaled)
  }

  without = List.filled_by(camp.tests.size, test => comparison.of(camp.without_test(test), size))
  full = comparison.of(camp, size)
  for at, test in camp.tests {
    invariant every done in 0..at {
      older.agree_on_absent(camp.tests[done], full.scaled, without[done].scaled)
    }

    if not older.ignores_absences(test, full.scaled, without[at].scaled) {
      panic("the older formula has to leave an excused absence out of the score")
    }
  }

  Trials { full_marks, remark_limit } = trials
    else return Review { full, without, missed: none, remarks: none }
  papers = missed.papers(camp, size, full.by_ranks, full_marks)
  remarks = remark_limit.map(limit => remark.changes(camp, size, full.by_ranks, full_marks, limit))
  Review { full, without, missed: papers, remarks }
}

pub fn Review.dependence(self, student: Size) -> Dependence {
  claim result.on_formula == moves(@full.by_ranks, @full.by_scaling, student)

  // It names each test whose repeat moves the student, once and in order, and no other.
  claim result.tests_by_ranks.map(test => Int(test))
    == range_list(0, @without.size)
      .filter(test => { moves(@full.by_ranks, @without[test].by_ranks, student) })

  claim result.tests_by_scaling.map(test => Int(test))
    == range_list(0, @without.size)
      .filter(test => { moves(@full.by_scaling, @without[test].by_scaling, student) })

  claim is_fewest(result.remark, self, student)

  var tests_by_ranks = List<Size>(), tests_by_scaling = List<Size>()
  for test, rerun in @without {
    if @full.by_ranks.differs_for(rerun.by_ranks, student) { tests_by_ranks.push(test) }
    if @full.by_scaling.differs_for(rerun.by_scaling, student) { tests_by_scaling.push(test) }
  }

  on_formula = @full.by_ranks.differs_for(@full.by_scaling, student)
  Dependence { on_formula, tests_by_ranks, tests_by_scaling, remark: @fewest_marks(student) }
}

// It's the size of the first listed re-mark that moves the student.
spec fn is_fewest(fewest: Int?, findings: Review, student: Int) -> Bool {
  marks = fewest else return not is_moved_by_remark(findings, student)
  findings.remarks is some(remarks) and any at, change in remarks {
    change.marks.abs() == marks
      and moves(findings.full.by_ranks, change.after, student)
      and every earlier in 0..at {
        not moves(findings.full.by_ranks, remarks[earlier].after, student)
      }
  }
}

fn Review.fewest_marks(self, student: Size) -> Int? {
  claim is_fewest(result, self, student)

  remarks = try @remarks
  smallest = try remarks.first_where(change => @full.by_ranks.differs_for(change.after, student))
  smallest.marks.abs()
}

pub fn Dependence.is_empty(self) -> Bool {
  not @on_formula
    and @tests_by_ranks.is_empty()
    and @tests_by_scaling.is_empty()
    and @remark is none
}

spec fn is_selected_by_both(made: Comparison, student: Int) -> Bool {
  made.by_ranks.verdicts.get(student) == :selected
    and made.by_scaling.verdicts.get(student) == :selected
}

spec fn is_off_both_teams(made: Comparison, student: Int) -> Bool {
  not is_still_in(made.by_ranks, student) and not is_still_in(made.by_scaling, student)
}

spec fn is_moved_by_remark(findings: Review, student: Int) -> Bool {
  findings.remarks is some(remarks)
    and any change in remarks { moves(findings.full.by_ranks, change.after, student) }
}

// Says whether a student has a place, or a tie for one, in any of the selections.
pub fn Review.is_contender(self, student: Size) -> Bool {
  claim result
    != (is_off_both_teams(@full, student)
      and (every rerun in @without { is_off_both_teams(rerun, student) })
      and not is_moved_by_remark(self, student))

  @full.by_ranks.verdicts[student] is :selected | :unresolved or not @dependence(student).is_empty()
}

pub fn Review.is_secure(self, student: Size) -> Bool {
  claim result
    == (is_selected_by_both(@full, student)
      and (every rerun in @without { is_selected_by_both(rerun, student) })
      and not is_moved_by_remark(self, student))

  @full.by_ranks.verdicts[student] == :selected and @dependence(student).is_empty()
}

// What the coaches rely on. Give any paper that was sat any other total that's within the limit,
// and select again. If that moves a student, then the paper is listed, the student's Re-mark is no
// more than this change, and their place wasn't called secure.
pub proof fn no_remark_surprises(
  findings: Review,
  camp: Camp,
  size: TeamSize,
  trials: Trials,
  paper: remark.Paper,
  total: Total,
  student: Size,
) {
  require is_review_of(findings, camp, size) and has_tried(findings, camp, size, trials)
  require paper.test < camp.tests.size
    and paper.student < camp.students.size
    and student < camp.students.size
  require camp.tests[paper.test].totals[paper.student] == paper.total
  require trials.full_marks.get(paper.test) is some(full) and total <= full
  require trials.remark_limit is some(limit) and (total - paper.total).abs() <= limit
  claim if selection.by_ranks(camp.with_total(paper.test, paper.student, total), size) returns again
      and findings.dependence(student) returns dependence
      and findings.is_contender(student) returns is_in_table
      and findings.is_secure(student) returns is_secure
      and moves(findings.full.by_ranks, again, student) {
    findings.remarks is some(remarks)
      and (any change in remarks { change.paper == paper })
      and dependence.remark is some(fewest)
      and fewest <= (total - paper.total).abs()
      and is_in_table
      and not is_secure
  }

  marks = total - paper.total
  now = findings.full.by_ranks

  if marks != 0 and findings.remarks is some(remarks) {
    prove remark.covers(remarks, camp, size, now, paper, marks)
    prove every change in remarks {
      remark.would_move(camp, size, now, change.paper, change.marks, student)
        == moves(now, change.after, student)
    }
  }
}
