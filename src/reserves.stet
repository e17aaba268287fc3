// Finds whom to call up, from the published standings, when a selected student can't go.
import ./selection { Selection, is_marked, is_waiting, stands_above }
import ./team { TeamSize }

pub type Count = Int where it >= 1

// A lower number is called up first. Students who share a place share a number, since only their
// names could put them in order.
pub data Reserve { student: Size, number: Int, is_tied: Bool }

spec fn is_level_with(made: Selection, a: Int, b: Int) -> Bool {
  a != b and made.places.get(a) == made.places.get(b)
}

spec fn waiting_ahead(made: Selection, student: Int) -> Int {
  range_list(0, made.places.size)
    .count(other => is_waiting(made, other) and stands_above(made, other, student))
}

// The places that an unresolved tie will fill.
spec fn open_places(made: Selection, size: Int) -> Int {
  if made.verdicts.has(:unresolved) {
    size - made.verdicts.count(own => own == :selected)
  } else {
    0
  }
}

spec fn turn(made: Selection, size: Int, student: Int) -> Int {
  if is_marked(made, student, :unresolved) { return 1 }
  1 + waiting_ahead(made, student) - open_places(made, size)
}

spec fn is_labeled_right(reserve: Reserve, made: Selection, size: Int) -> Bool {
  reserve.number == turn(made, size, reserve.student)
    and reserve.is_tied
      == any other in 0..made.places.size { is_level_with(made, other, reserve.student) }
}

spec fn is_called(called: [Reserve], student: Int) -> Bool {
  any reserve in called { reserve.student == student }
}

spec fn is_list_of(called: [Reserve], made: Selection, size: Int, count: Int) -> Bool {
  (every reserve in called {
    reserve.student < made.places.size and is_labeled_right(reserve, made, size)
  })
    and every student in 0..made.places.size {
      is_called(called, student)
        == (is_waiting(made, student) and turn(made, size, student) <= count)
    }
}

fn number_of(made: Selection, size: TeamSize, student: Size) -> Int {
  claim result == turn(made, size, student)

  if made.verdicts[student] == :unresolved { return 1 }

  place = made.places[student] else panic("a reserve has a score")
  var ahead = 0
  for other, own in made.places {
    if own is some(rival) and rival < place and made.verdicts[other] is :unresolved | :out {
      ahead += 1
    }
  }

  // Some of those who are tied will join the team, and won't be waiting then.
  if made.verdicts.has(:unresolved) { ahead -= size - made.verdicts.count(own => own == :selected) }

  ahead + 1
}

// Returns none unless the student is waiting, with a number of at most `count`.
fn as_reserve(made: Selection, size: TeamSize, count: Count, student: Size) -> Reserve? {
  claim (result is not none) == (is_waiting(made, student) and turn(made, size, student) <= count)
  claim if result is some(reserve) {
    reserve.student == student and is_labeled_right(reserve, made, size)
  }

  if made.verdicts[student] is :selected | :unranked { return none }
  number = number_of(made, size, student)
  if number > count { return none }

  var is_tied = false
  for other, place in made.places {
    if other != student and place == made.places[student] { is_tied = true }
  }

  Reserve { student, number, is_tied }
}

// Lists the students who have a score, weren't selected and have a number of at most `count`, best
// first.
pub fn of(made: Selection, size: TeamSize, count: Count) -> List<Reserve> {
  claim is_list_of(result, made, size, count)

  // Nobody is listed twice, or after a student who stands lower.
  claim every later in 0..result.size {
    every earlier in 0..later {
      result[earlier].student != result[later].student
        and not stands_above(made, result[later].student, result[earlier].student)
    }
  }

  team.in_order(made.places).filter_map(student => as_reserve(made, size, count, student))
}

// All who are selected stand higher than a student who is waiting.
proof fn split_those_ahead(made: Selection, student: Int) {
  require team.is_ordered_cut(made.places, made.verdicts) and is_waiting(made, student)
  claim if made.places[student] is some(place) {
    made.places.count(other => other is some(rival) and rival < place)
      == made.verdicts.count(own => own == :selected) + waiting_ahead(made, student)
  }

  spec everyone = range_list(0, made.places.size)
  prove made.verdicts.count(own => own == :selected)
    == everyone.count(other => is_marked(made, other, :selected))
  prove everyone.count(other => stands_above(made, other, student))
    == everyone.count(other => is_marked(made, other, :selected)) + waiting_ahead(made, student)
}

// An unresolved tie has more students than places, so whoever is below it comes after Reserve 1.
proof fn turns_follow_places(made: Selection, size: Int, a: Int, b: Int) {
  require team.is_cut(made.places, size, made.verdicts)
  require team.is_ordered_cut(made.places, made.verdicts)
  require is_waiting(made, a) and is_waiting(made, b)
  claim if stands_above(made, a, b) { turn(made, size, a) < turn(made, size, b) }
  claim if is_level_with(made, a, b) { turn(made, size, a) == turn(made, size, b) }

  split_those_ahead(made, a)
  split_those_ahead(made, b)
}

// What the students rely on, for any reserve and any other student.
pub proof fn nobody_is_passed_over(
  made: Selection,
  size: TeamSize,
  count: Count,
  reserve: Reserve,
  student: Size,
) {
  require team.is_cut(made.places, size, made.verdicts)
  require team.is_ordered_cut(made.places, made.verdicts) and student < made.places.size

  // A reserve has a score, and isn't on the team already.
  claim if of(made, size, count) returns called and called.has(reserve) {
    made.places.get(reserve.student) is some(some(_))
      and not is_marked(made, reserve.student, :selected)
  }

  // Whoever stands higher is on the team, or is called up first.
  claim if of(made, size, count) returns called
      and called.has(reserve)
      and stands_above(made, student, reserve.student) {
    is_marked(made, student, :selected)
      or any other in called { other.student == student and other.number < reserve.number }
  }

  // No tie is settled, whether by the numbers or by where the list ends.
  claim if of(made, size, count) returns called
      and called.has(reserve)
      and is_level_with(made, student, reserve.student) {
    called.has(Reserve { student, number: reserve.number, is_tied: true })
  }

  if is_waiting(made, student) and is_waiting(made, reserve.student) {
    turns_follow_places(made, size, student, reserve.student)
  }
}

// `is_going` says who is on the team, once the coaches have filled any open places from the tie.
spec fn is_settled(is_going: [Bool], made: Selection, size: Int) -> Bool {
  is_going.size == made.places.size
    and is_going.count(own => own) <= size
    and every student, own in is_going {
      is_marked(made, student, :unresolved) or own == is_marked(made, student, :selected)
    }
}

spec fn remain_through(made: Selection, size: Int, is_going: [Bool], last_turn: Int) -> Int {
  range_list(0, made.places.size).count(student => {
    is_waiting(made, student) and turn(made, size, student) <= last_turn and not is_going[student]
  })
}

// Take the best student whose number is too high. All who are waiting above them are listed, and
// the tie takes no more of those than it has places.
proof fn enough_above(made: Selection, size: Int, count: Int, is_going: [Bool], student: Int) {
  require team.is_cut(made.places, size, made.verdicts)
  require team.is_ordered_cut(made.places, made.verdicts)
  require is_settled(is_going, made, size)
  require is_waiting(made, student) and turn(made, size, student) > count >= 1
  claim remain_through(made, size, is_going, count) >= count
  decreases waiting_ahead(made, student)

  spec everyone = range_list(0, made.places.size)
  spec higher = everyone.find_where(other => {
    is_waiting(made, other)
      and stands_above(made, other, student)
      and turn(made, size, other) > count
  })

  if higher is some(other) {
    enough_above(made, size, count, is_going, other)
  } else {
    spec picked = everyone.count(other => is_marked(made, other, :unresolved) and is_going[other])
    prove made.verdicts.count(own => own == :selected)
      == everyone.count(other => is_marked(made, other, :selected))
    prove is_going.count(own => own) == everyone.count(other => is_going[other])
    prove picked <= open_places(made, size)
    prove waiting_ahead(made, student) <= remain_through(made, size, is_going, count) + picked
  }
}

// What the coaches rely on. However they settle a tie for the last place, `count` of the listed
// reserves remain, or else nobody with a score is left out.
pub proof fn enough_remain(made: Selection, size: TeamSize, count: Count, is_going: [Bool]) {
  require team.is_cut(made.places, size, made.verdicts)
  require team.is_ordered_cut(made.places, made.verdicts)
  require is_settled(is_going, made, size)
  claim if of(made, size, count) returns called {
    left = range_list(0, is_going.size).count(own => is_called(called, own) and not is_going[own])
    left >= count or every student, place in made.places {
      place is none or is_going[student] or is_called(called, student)
    }
  }

  spec unlisted = range_list(0, made.places.size)
    .find_where(student => is_waiting(made, student) and turn(made, size, student) > count)
  if unlisted is some(student) { enough_above(made, size, count, is_going, student) }
}
