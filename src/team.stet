// Cuts a team from the standings. Both formulas use this, so neither can settle a tie by itself.

pub type TeamSize = Int where it >= 1

// A higher level is better for the student. One who has no score is off the team, like one who is
// out.
pub table Verdict | label: Str   | level: Int {
  selected        | "selected"   | 2
  unresolved      | "unresolved" | 1
  out             | "out"        | 0
  unranked        | "no score"   | 0
}

// The student would rather have verdict a: it's a place, or a share in the tie for one, that b
// isn't.
pub spec fn is_better(a: Verdict, b: Verdict) -> Bool {
  (a == :selected and b != :selected) or (a == :unresolved and b is :out | :unranked)
}

pub spec fn is_move(before: Verdict, after: Verdict) -> Bool {
  is_better(before, after) or is_better(after, before)
}

pub fn Verdict.differs_from(self, other: Verdict) -> Bool {
  claim result == is_move(self, other)

  @level != other.level
}

spec fn count_ahead(places: [Int?], place: Int) -> Int {
  places.count(other => other is some(rival) and rival < place)
}

spec fn count_through(places: [Int?], place: Int) -> Int {
  places.count(other => other is some(rival) and rival <= place)
}

// Says that the students who share a place need more room than those ahead of them leave, though
// there is some.
spec fn is_tie_for_last(places: [Int?], place: Int, size: Int) -> Bool {
  count_ahead(places, place) < size < count_through(places, place)
}

spec fn fits(own: Int?, places: [Int?], size: Int) -> Bool {
  own is some(place) and count_through(places, place) <= size
}

pub spec fn is_cut(places: [Int?], size: Int, verdicts: [Verdict]) -> Bool {
  verdicts.size == places.size and every student, own in places {
    (verdicts[student] == :selected) == fits(own, places, size)
      and (verdicts[student] == :unresolved)
        == (own is some(place) and is_tie_for_last(places, place, size))
      and (verdicts[student] == :unranked) == (own is none)
  }
}

// The verdict that `is_cut` gives one student.
pub spec fn verdict_among(places: [Int?], size: Int, student: Int) -> Verdict {
  some(some(place)) = places.get(student) else return :unranked
  if fits(place, places, size) { return :selected }
  if is_tie_for_last(places, place, size) { :unresolved } else { :out }
}

// The selected stand above the unresolved, and both stand above those who are out. Nothing but a
// place tells students apart.
pub spec fn is_ordered_cut(places: [Int?], verdicts: [Verdict]) -> Bool {
  verdicts.size == places.size
    and (every student, own in places { (verdicts[student] == :unranked) == (own is none) })
    and every a in 0..places.size {
      every b in 0..places.size {
        if places[a] is some(higher) and places[b] is some(lower) and higher <= lower {
          verdicts[a] == verdicts[b]
            or (higher < lower and (verdicts[a] == :selected or verdicts[b] == :out))
        }
      }
    }
}

fn verdict(own: Int?, places: [Int?], size: TeamSize) -> Verdict {
  place = own else return :unranked
  ahead = places.count(other => other is some(rival) and rival < place)
  ahead_or_level = places.count(other => other is some(rival) and rival <= place)
  if ahead_or_level <= size { :selected } else if ahead < size { :unresolved } else { :out }
}

// A lower place is better, and a student with no score has none.
pub fn select(places: [Int?], size: TeamSize) -> List<Verdict> {
  claim is_cut(places, size, result)
  claim is_ordered_cut(places, result)

  // Nobody is selected, or offered to the coaches, unless all who stand higher are selected.
  claim every a in 0..places.size {
    every b in 0..places.size {
      if places[a] is some(higher) and places[b] is some(lower) and higher < lower {
        result[a] == :selected or result[b] == :out
      }
    }
  }

  // The team is never too large.
  claim result.count(own => own == :selected) <= size

  proof never_too_many(places, size)
  places.map(own => verdict(own, places, size))
}

// Returns the worst place among `among` that fits in the team.
spec fn last_to_fit(among: [Int?], places: [Int?], size: Int) -> Int? {
  claim result is none or fits(result, places, size)
  claim every own in among {
    if fits(own, places, size) {
      own is some(place) and result is some(last) and place <= last
    }
  }

  if among.size == 0 { return none }
  own = among[among.size - 1]
  others = last_to_fit(among[..among.size - 1], places, size)
  if not fits(own, places, size) { return others }
  if own is some(place) and others is some(last) and place < last { others } else { own }
}

proof fn never_too_many(places: [Int?], size: Int) {
  require size >= 0
  claim places.count(own => fits(own, places, size)) <= size

  if last_to_fit(places, places, size) is some(last) {
    prove places.count(own => fits(own, places, size)) <= count_through(places, last)
  }
}

// No student is listed after one with a worse place, or with none.
pub spec fn is_best_first(students: [Size], places: [Int?]) -> Bool {
  (every student in students { student < places.size }) and every later in 0..students.size {
    every earlier in 0..later {
      if places[students[later]] is some(worse) {
        places[students[earlier]] is some(better) and better <= worse
      }
    }
  }
}

// Lists the students best first, and then those with no score. Ties keep their order.
pub fn in_order(places: [Int?]) -> List<Size> {
  claim is_best_first(result, places)
  claim result.size == places.size and every student in 0..places.size { result.has(student) }
  claim every later in 0..result.size {
    every earlier in 0..later { result[earlier] != result[later] }
  }

  var students: List<Size> = List.filled_by(places.size, student => student)
  students.sort_by(student => (places[student] is none, places[student] else 0))
  students
}
