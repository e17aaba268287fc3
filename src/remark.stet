// Finds the papers on which a re-mark would change the team.
import ./camp { Camp, Total, with_entered }
import ./rules
import ./selection { Selection, verdict_if }
import ./team { TeamSize }

// The most marks that a re-mark may add or take away.
pub type Limit = Int where it >= 1

// A paper that was sat, and its present total.
pub data Paper { student: Size, test: Size, total: Total }

table Direction | sign: Int {
  lowered       | -1
  raised        | 1
}

// `marks` is negative if the paper is lowered. `after` is the selection that the new total gives.
pub data Change { paper: Paper, marks: Int, after: Selection }

pub spec fn is_on_sheet(paper: Paper, camp: Camp) -> Bool {
  camp.tests.get(paper.test) is some(held) and rules.total_of(held, paper.student) == paper.total
}

// A paper may be lowered as far as zero, or raised as far as full marks, by up to `limit`.
pub spec fn is_allowed(paper: Paper, marks: Int, full_marks: [Total], limit: Int) -> Bool {
  (-limit <= marks < 0 and paper.total + marks >= 0)
    or (0 < marks <= limit
      and full_marks.get(paper.test) is some(full)
      and paper.total + marks <= full)
}

spec fn is_smaller(marks: Int, than: Int) -> Bool { 0 < marks < than or than < marks < 0 }

pub spec fn would_move(
  camp: Camp,
  size: Int,
  now: Selection,
  paper: Paper,
  marks: Int,
  student: Int,
) -> Bool {
  now.verdicts.get(student) is some(verdict)
    and team.is_move(
      verdict,
      verdict_if(camp, size, paper.test, paper.student, paper.total + marks, student),
    )
}

// The change shows the selection that its total gives, and moves someone whom no smaller one does.
spec fn is_news(change: Change, camp: Camp, size: Int, now: Selection) -> Bool {
  paper = change.paper
  entered = with_entered(camp.tests, paper.test, paper.student, paper.total + change.marks)
  selection.is_selection_of(change.after, entered, camp.students.size, size)
    and any student in 0..camp.students.size {
      would_move(camp, size, now, paper, change.marks, student) and every marks: Int {
        if is_smaller(marks, change.marks) {
          not would_move(camp, size, now, paper, marks, student)
        }
      }
    }
}

// If this re-mark moves the student, then it's listed, or a smaller one that moves them is.
pub spec fn covers(
  found: [Change],
  camp: Camp,
  size: Int,
  now: Selection,
  paper: Paper,
  marks: Int,
) -> Bool {
  every student in 0..camp.students.size {
    if would_move(camp, size, now, paper, marks, student) {
      any change in found {
        change.paper == paper
          and (change.marks == marks or is_smaller(change.marks, marks))
          and would_move(camp, size, now, paper, change.marks, student)
      }
    }
  }
}

spec fn is_worth_listing(
  change: Change,
  camp: Camp,
  size: Int,
  now: Selection,
  full_marks: [Total],
  limit: Int,
) -> Bool {
  is_on_sheet(change.paper, camp)
    and is_allowed(change.paper, change.marks, full_marks, limit)
    and is_news(change, camp, size, now)
}

spec fn covers_paper(
  found: [Change],
  camp: Camp,
  size: Int,
  now: Selection,
  full_marks: [Total],
  limit: Int,
  paper: Paper,
) -> Bool {
  every marks: Int {
    if is_on_sheet(paper, camp) and is_allowed(paper, marks, full_marks, limit) {
      covers(found, camp, size, now, paper, marks)
    }
  }
}

pub spec fn is_list_of(
  found: [Change],
  camp: Camp,
  size: Int,
  now: Selection,
  full_marks: [Total],
  limit: Int,
) -> Bool {
  (every change in found { is_worth_listing(change, camp, size, now, full_marks, limit) })
    and (every paper: Paper {
      covers_paper(found, camp, size, now, full_marks, limit, paper)
    })
    and every later in 0..found.size {
      every earlier in 0..later { found[earlier].marks.abs() <= found[later].marks.abs() }
    }
}

// Tries each change up to `reach`, since a larger one can undo a smaller one, or move someone else.
fn changes_to(
  camp: Camp,
  size: TeamSize,
  now: Selection,
  paper: Paper,
  direction: Direction,
  reach: Int,
) -> List<Change> {
  proved require now.places.size == camp.students.size and now.verdicts.size == camp.students.size
  claim every change in result {
    change.paper == paper
      and 0 < direction.sign * change.marks <= reach
      and is_news(change, camp, size, now)
  }

  claim every marks: Int {
    if 0 < direction.sign * marks <= reach { covers(result, camp, size, now, paper, marks) }
  }

  var found = List<Change>()
  for step in 0..reach {
    invariant every change in found {
      change.paper == paper
        and 0 < direction.sign * change.marks <= step
        and is_news(change, camp, size, now)
    }

    invariant every marks: Int {
      if 0 < direction.sign * marks <= step { covers(found, camp, size, now, paper, marks) }
    }

    marks = direction.sign * (step + 1)
    remarked = camp.with_total(paper.test, paper.student, paper.total + marks)
    after = selection.by_ranks(remarked, size)
    moves_another = now.movers(after).any(student => {
      not found.any(smaller => now.differs_for(smaller.after, student))
    })

    if moves_another {
      // This is what `moves_another` means in the spec's terms, and it spares a long search.
      prove any student in 0..camp.students.size {
        would_move(camp, size, now, paper, marks, student) and every smaller in found {
          not would_move(camp, size, now, paper, smaller.marks, student)
        }
      }

      found.push(Change { paper, marks, after })
    }
  }

  found
}

// Lists each change that moves a student whom no smaller change to that paper, in that direction,
// moves. The smallest come first, and then they go by standings, by test, and lowering first.
pub fn changes(
  camp: Camp,
  size: TeamSize,
  now: Selection,
  full_marks: [Total],
  limit: Limit,
) -> List<Change> {
  proved require now.places.size == camp.students.size and now.verdicts.size == camp.students.size
  claim is_list_of(result, camp, size, now, full_marks, limit)

  var found = List<Change>()
  order = team.in_order(now.places)
  for at, student in order {
    invariant every change in found { is_worth_listing(change, camp, size, now, full_marks, limit) }
    invariant every paper: Paper {
      if order[..at].has(paper.student) {
        covers_paper(found, camp, size, now, full_marks, limit, paper)
      }
    }

    for test, held in camp.tests {
      invariant every paper: Paper {
        if order[..at].has(paper.student) or (paper.student == student and paper.test < test) {
          covers_paper(found, camp, size, now, full_marks, limit, paper)
        }
      }

      total = held.totals[student] else continue
      paper = Paper { student, test, total }
      found += changes_to(camp, size, now, paper, :lowered, min(limit, total))
      found += changes_to(camp, size, now, paper, :raised, min(limit, full_marks[test] - total))
    }
  }

  found.sort_by(change => change.marks.abs())
  found
}
