// Finds whom to call up, from the published standings, when a selected student can't go.
import ./review { Selection, is_marked }
import ./team { TeamSize }

pub type Count = Int where it >= 1

// A lower number is called up first. Students who share a place share a number, since only their
// names could put them in order.
pub data Reserve { student: Size, number: Int, is_tied: Bool }

spec fn is_waiting(made: Selection, student: Int) -> Bool {
  is_marked(made, student, :unresolved) or is_marked(made, student, :out)
}

spec fn stands_higher(made: Selection, a: Int, b: Int) -> Bool {
  made.places.get(a) is some(some(own)) and made.places.get(b) is some(some(other)) and own < other
}

spec fn is_level_with(made: Selection, a: Int, b: Int) -> Bool {
  a != b and made.places.get(a) == made.places.get(b)
}

spec fn turn(made: Selection, student: Int) -> Int {
  1 + range_list(0, made.places.size)
    .count(other => is_waiting(made, other) and stands_higher(made, other, student))
}

spec fn is_true(reserve: Reserve, made: Selection) -> Bool {
  reserve.number == turn(made, reserve.student)
    and reserve.is_tied
      == any other in 0..made.places.size { is_level_with(made, other, reserve.student) }
}

spec fn is_list_of(called: [Reserve], made: Selection, count: Int) -> Bool {
  (every reserve in called {
    reserve.student < made.places.size and is_true(reserve, made)
  })
    and every student in 0..made.places.size {
      (any reserve in called { reserve.student == student })
        == (is_waiting(made, student) and turn(made, student) <= count)
    }
}

fn number(made: Selection, student: Size) -> Int {
  claim result == turn(made, student)

  place = made.places[student] else panic("a reserve has a score")
  var ahead = 0
  for other, own in made.places {
    if own is some(rival) and rival < place and made.verdicts[other] is :unresolved | :out {
      ahead += 1
    }
  }

  ahead + 1
}

fn as_reserve(made: Selection, student: Size) -> Reserve {
  claim result.student == student and is_true(result, made)

  var is_tied = false
  for other, place in made.places {
    if other != student and place == made.places[student] { is_tied = true }
  }

  Reserve { student, number: number(made, student), is_tied }
}

fn students_to_call(made: Selection, count: Count) -> List<Size> {
  claim team.is_best_first(result, made.places)
  claim every student in 0..made.places.size {
    result.has(student) == (is_waiting(made, student) and turn(made, student) <= count)
  }

  claim every later in 0..result.size {
    every earlier in 0..later { result[earlier] != result[later] }
  }

  team.in_order(made.places).filter(student => {
    made.verdicts[student] is :unresolved | :out and number(made, student) <= count
  })
}

// Lists the first `count` students who have a score and weren't selected, best first, and all who
// tie with the last of those.
pub fn of(made: Selection, count: Count) -> List<Reserve> {
  claim is_list_of(result, made, count)

  // Nobody is listed twice, or after a student who stands lower.
  claim every later in 0..result.size {
    every earlier in 0..later {
      result[earlier].student != result[later].student
        and not stands_higher(made, result[later].student, result[earlier].student)
    }
  }

  students_to_call(made, count).map(student => as_reserve(made, student))
}

// What the students rely on, for any reserve and any other student.
pub proof fn nobody_is_passed_over(made: Selection, count: Count, reserve: Reserve, student: Size) {
  require team.is_ordered_cut(made.places, made.verdicts) and student < made.places.size

  // A reserve has a score, and isn't on the team already.
  claim if of(made, count) returns called and called.has(reserve) {
    made.places.get(reserve.student) is some(some(_))
      and not is_marked(made, reserve.student, :selected)
  }

  // Whoever stands higher is on the team, or is called up first.
  claim if of(made, count) returns called
      and called.has(reserve)
      and stands_higher(made, student, reserve.student) {
    is_marked(made, student, :selected)
      or any other in called { other.student == student and other.number < reserve.number }
  }

  // No tie is settled, whether by the numbers or by where the list ends.
  claim if of(made, count) returns called
      and called.has(reserve)
      and is_level_with(made, student, reserve.student) {
    called.has(Reserve { student, number: reserve.number, is_tied: true })
  }
}

spec fn is_called(called: [Reserve], student: Int) -> Bool {
  any reserve in called { reserve.student == student }
}

// What the coaches rely on. `is_going` says who is on the team once they've settled any tie, in any
// way. Then `count` of the listed reserves remain, or else nobody with a score is left out.
pub proof fn enough_remain(made: Selection, size: TeamSize, count: Count, is_going: [Bool]) {
  require team.is_cut(made.places, size, made.verdicts)
  require team.is_ordered_cut(made.places, made.verdicts)
  require is_going.size == made.places.size and is_going.count(own => own) <= size
  require every student, own in is_going {
    if is_marked(made, student, :selected) { own }
  }

  claim if of(made, count) returns called {
    range_list(0, is_going.size)
          .count(student => is_called(called, student) and not is_going[student])
        >= count
      or every student, place in made.places {
        place is none or is_going[student] or is_called(called, student)
      }
  }
}
