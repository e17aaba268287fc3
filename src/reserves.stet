// Finds whom to call up, from the published standings, when a selected student can't go.
import ./review { Selection }
import ./team

pub type Count = Int where it >= 1

// A lower number is called up first. Students who share a place share a number, since only their
// names could put them in order.
pub data Reserve { student: Size, number: Int, is_tied: Bool }

// Lists the first `count` students who have a score and weren't selected, best first, and all who
// tie with the last of those.
pub fn of(made: Selection, count: Count) -> List<Reserve> {
  waiting: List<Int?> = List.filled_by(made.places.size, student => {
    if made.verdicts[student] == :selected { none } else { made.places[student] }
  })

  team.in_order(waiting).filter_map(student => {
    place = try waiting[student]
    ahead = waiting.count(other => other is some(rival) and rival < place)
    if ahead >= count { return none }
    Reserve { student, number: ahead + 1, is_tied: waiting.count(other => other == place) > 1 }
  })
}
