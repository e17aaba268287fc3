// Makes the selection by both formulas, repeats it with each test left out, and finds what each
// student's team place depends on.
import ./camp { Camp }
import ./older
import ./ranks { Merit }
import ./rules
import ./team { TeamSize, Verdict }

// Each list has an item for each student.
pub data Selection { places: List<Int?>, verdicts: List<Verdict> }

pub data Comparison {
  merits: List<Merit?>,
  scaled: List<older.Standing?>,
  by_ranks: Selection,
  by_scaling: Selection,
}

// `without` has an item for each test, made with that test left out.
pub data Review { full: Comparison, without: List<Comparison> }

// The tests are those whose removal changes the student's team place under that formula.
pub data Dependence { on_formula: Bool, tests_by_ranks: List<Size>, tests_by_scaling: List<Size> }

fn selection(take places: List<Int?>, size: TeamSize) -> Selection {
  verdicts = team.select(places, size)
  Selection { places, verdicts }
}

fn compare(camp: Camp, size: TeamSize) -> Comparison {
  // The totals decide the merits, those decide the places, and those decide the verdicts.
  claim result.merits.size == camp.students.size
  claim every student, own in result.merits {
    rules.describes(rules.tally(camp.tests, student), own)
  }

  claim rules.is_in_order(result.merits, result.by_ranks.places)
  claim team.is_cut(result.by_ranks.places, size, result.by_ranks.verdicts)
  claim team.is_cut(result.by_scaling.places, size, result.by_scaling.verdicts)

  // Students with identical totals and absences get identical standings.
  claim every a in 0..camp.students.size {
    every b in 0..camp.students.size {
      if rules.have_same_totals(camp.tests, a, b) {
        result.merits[a] == result.merits[b]
          and result.by_ranks.places[a] == result.by_ranks.places[b]
          and result.by_ranks.verdicts[a] == result.by_ranks.verdicts[b]
      }
    }
  }

  // Nobody stands below a student who sat the same tests and never outscored them.
  claim every a in 0..camp.students.size {
    every b in 0..camp.students.size {
      if rules.is_never_outscored(camp.tests, a, b) and result.by_ranks.places[a] is some(own) {
        result.by_ranks.places[b] is some(other) and own <= other
      }
    }
  }

  // A tie that survives the tiebreaks is never settled in favor of either student.
  claim every a in 0..camp.students.size {
    every b in 0..camp.students.size {
      if result.merits[a] is some(x)
          and result.merits[b] is some(y)
          and not rules.beats(x, y)
          and not rules.beats(y, x) {
        result.by_ranks.verdicts[a] == result.by_ranks.verdicts[b]
      }
    }
  }

  // Whatever places Python returns, neither team is too large.
  claim result.by_ranks.verdicts.count(own => own == :selected) <= size
  claim result.by_scaling.verdicts.count(own => own == :selected) <= size

  merits = ranks.merits(camp)
  scaled = older.standings(camp)
  by_ranks = selection(ranks.places(merits), size)
  by_scaling = selection(scaled.map(own => own?.place), size)
  Comparison { merits, scaled, by_ranks, by_scaling }
}

pub fn of(camp: Camp, size: TeamSize) -> Review {
  without = List.filled_by(camp.tests.size, test => compare(camp.without_test(test), size))
  Review { full: compare(camp, size), without }
}

// Lists them best first.
pub fn Selection.students_who_are(self, verdict: Verdict) -> List<Size> {
  team.in_order(@places).filter(student => @verdicts[student] == verdict)
}

// Says whether a student's team place differs between two selections. One who is out in the first
// and has no score in the second is off the team both times.
pub fn Selection.differs_for(self, other: Selection, student: Size) -> Bool {
  match (@verdicts[student], other.verdicts[student]) {
    (:out | :unranked, :out | :unranked) => false
    (before, after) => before != after
  }
}

pub fn Review.dependence(self, student: Size) -> Dependence {
  var tests_by_ranks = List<Size>(), tests_by_scaling = List<Size>()
  for test, rerun in @without {
    if @full.by_ranks.differs_for(rerun.by_ranks, student) { tests_by_ranks.push(test) }
    if @full.by_scaling.differs_for(rerun.by_scaling, student) { tests_by_scaling.push(test) }
  }

  on_formula = @full.by_ranks.differs_for(@full.by_scaling, student)
  Dependence { on_formula, tests_by_ranks, tests_by_scaling }
}

pub fn Dependence.is_empty(self) -> Bool {
  not @on_formula and @tests_by_ranks.is_empty() and @tests_by_scaling.is_empty()
}

spec fn is_selected_by_both(comparison: Comparison, student: Int) -> Bool {
  comparison.by_ranks.verdicts.get(student) == :selected
    and comparison.by_scaling.verdicts.get(student) == :selected
}

pub fn Review.is_secure(self, student: Size) -> Bool {
  claim result
    == (is_selected_by_both(@full, student)
      and every rerun in @without { is_selected_by_both(rerun, student) })

  @full.by_ranks.verdicts[student] == :selected and @dependence(student).is_empty()
}
