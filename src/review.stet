// Makes the selection by both formulas, repeats it with each test left out, and finds what each
// student's team place depends on.
import ./camp { Camp }
import ./older
import ./ranks { Merit }
import ./team { TeamSize, Verdict }

// Each list has an item for each student.
pub data Selection { places: List<Int?>, verdicts: List<Verdict> }

pub data Comparison {
  merits: List<Merit?>,
  scaled: List<older.Standing?>,
  by_ranks: Selection,
  by_scaling: Selection,
}

// `without` has an item for each test, made with that test left out.
pub data Review { full: Comparison, without: List<Comparison> }

// The tests are those whose removal changes the student's team place under that formula.
pub data Dependence { on_formula: Bool, tests_by_ranks: List<Size>, tests_by_scaling: List<Size> }

fn selection(take places: List<Int?>, size: TeamSize) -> Selection {
  verdicts = team.select(places, size)
  Selection { places, verdicts }
}

fn compare(camp: Camp, size: TeamSize) -> Comparison {
  merits = ranks.merits(camp)
  scaled = older.standings(camp)
  by_ranks = selection(ranks.places(merits), size)
  by_scaling = selection(scaled.map(own => own?.place), size)
  Comparison { merits, scaled, by_ranks, by_scaling }
}

pub fn of(camp: Camp, size: TeamSize) -> Review {
  without = List.filled_by(camp.tests.size, test => compare(camp.without_test(test), size))
  Review { full: compare(camp, size), without }
}

// Lists them best first.
pub fn Selection.students_who_are(self, verdict: Verdict) -> List<Size> {
  team.in_order(@places).filter(student => @verdicts[student] == verdict)
}

// Says whether a student's team place differs between two selections. One who is out in the first
// and has no score in the second is off the team both times.
pub fn Selection.differs_for(self, other: Selection, student: Size) -> Bool {
  match (@verdicts[student], other.verdicts[student]) {
    (:out | :unranked, :out | :unranked) => false
    (before, after) => before != after
  }
}

pub fn Review.dependence(self, student: Size) -> Dependence {
  var tests_by_ranks = List<Size>(), tests_by_scaling = List<Size>()
  for test, rerun in @without {
    if @full.by_ranks.differs_for(rerun.by_ranks, student) { tests_by_ranks.push(test) }
    if @full.by_scaling.differs_for(rerun.by_scaling, student) { tests_by_scaling.push(test) }
  }

  on_formula = @full.by_ranks.differs_for(@full.by_scaling, student)
  Dependence { on_formula, tests_by_ranks, tests_by_scaling }
}

pub fn Dependence.is_empty(self) -> Bool {
  not @on_formula and @tests_by_ranks.is_empty() and @tests_by_scaling.is_empty()
}

pub fn Review.is_secure(self, student: Size) -> Bool {
  @full.by_ranks.verdicts[student] == :selected and @dependence(student).is_empty()
}
