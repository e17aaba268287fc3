// Cuts a team from the standings. Both formulas use this, so neither can settle a tie by itself.

pub type TeamSize = Int where it >= 1

pub table Verdict | label: Str {
  selected        | "selected"
  unresolved      | "unresolved"
  out             | "out"
  unranked        | "no score"
}

fn verdict(own: Int?, places: [Int?], size: TeamSize) -> Verdict {
  place = own else return :unranked
  ahead = places.count(other => other is some(rival) and rival < place)
  ahead_or_level = places.count(other => other is some(rival) and rival <= place)
  if ahead_or_level <= size { :selected } else if ahead < size { :unresolved } else { :out }
}

// A lower place is better, and a student with no score has none.
pub fn select(places: [Int?], size: TeamSize) -> List<Verdict> {
  places.map(own => verdict(own, places, size))
}

// Lists the students best first, and then those with no score. Ties keep their order.
pub fn in_order(places: [Int?]) -> List<Size> {
  var students: List<Size> = List.filled_by(places.size, student => student)
  students.sort_by(student => (places[student] is none, places[student] else 0))
  students
}
