// Compares the whole review, from the sheet's text on, with a plain model of the published rules.
import random
import sim
import tasks
import ./camp { Total }
import ./dependence
import ./drawn { Drawn }
import ./helpers { camp_of, reviewed }
import ./model
import ./older { Older, Standing }
import ./sheet

fn expect_model(camp: Drawn) {
  (_, found) = reviewed(camp)
  ranked = model.selections(:by_ranks, camp)
  scaled = model.selections(:by_scaling, camp)
  expect found.full.by_ranks == ranked.full and found.full.by_scaling == scaled.full
  expect found.without.map(rerun => rerun.by_ranks) == ranked.without
  expect found.without.map(rerun => rerun.by_scaling) == scaled.without

  tried = model.remarks(camp, ranked.full)
  for student in camp.students() {
    expect dependence.of(found, student) == model.dependence(ranked, scaled, tried, student)
  }
}

test "the review matches a plain model" (camp: Drawn) { expect_model(camp) }

test "the review matches the model on a thousand camps with many ties" {
  set_time_limit(120s)
  var rng = random.new(1)
  for _ in 0..1000 { expect_model(drawn.crowded(edit rng)) }
}

test "the review matches the model on a thousand camps of any shape" {
  set_time_limit(120s)
  var rng = random.new(2)
  for _ in 0..1000 { expect_model(drawn.any_shape(edit rng)) }
}

// Averages totals out of 10, and counts an absence as a zero if it's told to.
type AveragingPython { scores_absences: Bool }

AveragingPython is Older {
  fn totals(self, _papers: [List<sheet.Mark>]) -> List<Total> { [] }

  fn standings(self, tests: [List<Total?>], student_count: Size) -> List<Standing?> {
    List.filled_by(student_count, student => {
      sat = tests.filter_map(totals => totals[student])
      if sat.is_empty() { return none }
      count = if @scores_absences { tests.size } else { sat.size }
      Standing { place: 1, basis_points: 1000 * sat.sum() / count }
    })
  }
}

test "an absence that Python scores as a zero stops the program" {
  sim.allow_panics(1)
  camp = camp_of(["a 8 6 1", "b 4 - 2"])
  expect tasks.isolated(() => with Older = AveragingPython { scores_absences: false } {
    of(camp, 1)
  }) succeeds

  expect tasks.isolated(() => with Older = AveragingPython { scores_absences: true } {
    of(camp, 1)
  }) fails tasks.StopReport { .. }
}
