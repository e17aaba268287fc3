// Finds the papers on which a re-mark would change the team.
import ./camp { Camp, Total }
import ./review { Selection }
import ./team { TeamSize }

// The most marks that a re-mark may add or take away.
pub type Limit = Int where it >= 1

// A paper that was sat, and its present total.
pub data Paper { student: Size, test: Size, total: Total }

table Direction | sign: Int {
  lowered       | -1
  raised        | 1
}

// `marks` is negative if the paper is lowered. `after` is the selection that the new total gives.
pub data Change { paper: Paper, marks: Int, after: Selection }

// Tries each change up to `reach`, since a larger one can undo a smaller one, or move someone else.
fn changes_to(
  camp: Camp,
  size: TeamSize,
  now: Selection,
  paper: Paper,
  direction: Direction,
  reach: Int,
) -> List<Change> {
  var found = List<Change>()
  for step in 0..reach {
    marks = direction.sign * (step + 1)
    remarked = camp.with_total(paper.test, paper.student, paper.total + marks)
    after = review.select_by_ranks(remarked, size)
    is_news = now.movers(after).any(student => {
      not found.any(smaller => now.differs_for(smaller.after, student))
    })

    if is_news { found.push(Change { paper, marks, after }) }
  }

  found
}

// Lists each change that moves a student whom no smaller change to that paper, in that direction,
// moves. The smallest come first, and then they go by standings, by test, and lowering first.
pub fn changes(
  camp: Camp,
  size: TeamSize,
  now: Selection,
  full_marks: [Total],
  limit: Limit,
) -> List<Change> {
  var found = List<Change>()
  for student in team.in_order(now.places) {
    for test, held in camp.tests {
      total = held.totals[student] else continue
      paper = Paper { student, test, total }
      found += changes_to(camp, size, now, paper, :lowered, min(limit, total))
      found += changes_to(camp, size, now, paper, :raised, min(limit, full_marks[test] - total))
    }
  }

  found.sort_by(change => change.marks.abs())
  found
}
