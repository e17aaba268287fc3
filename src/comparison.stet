// Makes the selection by both formulas, from one set of tests.
import ./camp { Camp, Test }
import ./older
import ./ranks { Merit }
import ./rules
import ./selection { Selection, is_selection_of }
import ./team { TeamSize }

pub data Comparison {
  merits: List<Merit?>,
  scaled: List<older.Standing?>,
  by_ranks: Selection,
  by_scaling: Selection,
}

// The totals decide the merits, those decide the places, and those decide the verdicts. The older
// formula's places are the ones in its standings.
spec fn follows_from(made: Comparison, tests: [Test], student_count: Int, size: Int) -> Bool {
  made.merits.size == student_count
    and (every student, own in made.merits { rules.describes(rules.tally(tests, student), own) })
    and rules.is_in_order(made.merits, made.by_ranks.places)
    and rules.is_numbered(made.merits, made.by_ranks.places)
    and team.is_cut(made.by_ranks.places, size, made.by_ranks.verdicts)
    and made.scaled.size == student_count
    and older.is_fair(tests, made.scaled)
    and made.by_scaling.places == made.scaled.map(own => own?.place)
    and team.is_cut(made.by_scaling.places, size, made.by_scaling.verdicts)
}

spec fn stand_alike(made: Selection, a: Int, b: Int) -> Bool {
  made.places.get(a) == made.places.get(b) and made.verdicts.get(a) == made.verdicts.get(b)
}

// Students with identical totals and absences get identical standings, by both formulas.
spec fn twins_stand_alike(made: Comparison, tests: [Test]) -> Bool {
  every a in 0..made.merits.size {
    every b in 0..made.merits.size {
      if rules.have_same_totals(tests, a, b) {
        made.merits[a] == made.merits[b]
          and made.scaled.get(a) == made.scaled.get(b)
          and stand_alike(made.by_ranks, a, b)
          and stand_alike(made.by_scaling, a, b)
      }
    }
  }
}

// Nobody stands below a student who sat the same tests and never outscored them.
spec fn rewards_better_totals(places: [Int?], tests: [Test]) -> Bool {
  every a in 0..places.size {
    every b in 0..places.size {
      if rules.is_never_outscored(tests, a, b) and places[a] is some(own) {
        places[b] is some(other) and own <= other
      }
    }
  }
}

// A tie that survives the tiebreaks is never settled in favor of either student.
spec fn leaves_ties(made: Comparison) -> Bool {
  every a in 0..made.merits.size {
    every b in 0..made.merits.size {
      if made.merits[a] is some(x)
          and made.merits[b] is some(y)
          and not rules.beats(x, y)
          and not rules.beats(y, x) {
        made.by_ranks.verdicts.get(a) == made.by_ranks.verdicts.get(b)
      }
    }
  }
}

spec fn is_within_size(made: Selection, size: Int) -> Bool {
  made.verdicts.count(own => own == :selected) <= size
}

pub spec fn is_comparison_of(
  made: Comparison,
  tests: [Test],
  student_count: Int,
  size: Int,
) -> Bool {
  follows_from(made, tests, student_count, size)
    and is_selection_of(made.by_ranks, tests, student_count, size)
    and twins_stand_alike(made, tests)
    and rewards_better_totals(made.by_ranks.places, tests)
    and leaves_ties(made)
    and team.is_ordered_cut(made.by_ranks.places, made.by_ranks.verdicts)
    and team.is_ordered_cut(made.by_scaling.places, made.by_scaling.verdicts)
    and is_within_size(made.by_ranks, size)
    and is_within_size(made.by_scaling, size)
}

pub fn of(camp: Camp, size: TeamSize) -> Comparison {
  claim is_comparison_of(result, camp.tests, camp.students.size, size)
  claim older.is_answer_for(camp.tests, result.scaled)

  merits = ranks.merits(camp)
  scaled = older.standings(camp)
  by_ranks = selection.of(ranks.places(merits), size)
  proof rules.places_are_determined(camp.tests, merits, by_ranks.places)
  by_scaling = selection.of(scaled.map(own => own?.place), size)
  Comparison { merits, scaled, by_ranks, by_scaling }
}
