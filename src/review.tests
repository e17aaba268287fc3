// Compares the whole review, from the sheet's text on, with a plain model of the published rules.
import random
import ./drawn { Drawn }
import ./model
import ./sheet

fn expect_model(camp: Drawn) {
  found = of(older.total_papers(sheet.parse(camp.sheet())), camp.seats)
  ranked = model.selections(:by_ranks, camp)
  scaled = model.selections(:by_scaling, camp)
  expect found.full.by_ranks == ranked.full and found.full.by_scaling == scaled.full
  expect found.without.map(rerun => rerun.by_ranks) == ranked.without
  expect found.without.map(rerun => rerun.by_scaling) == scaled.without
  for student in camp.students() {
    expect found.dependence(student) == model.dependence(ranked, scaled, student)
  }
}

test "the review matches a plain model" (camp: Drawn) { expect_model(camp) }

test "the review matches the model on a thousand camps with many ties" {
  set_time_limit(120s)
  var rng = random.new(1)
  for _ in 0..1000 { expect_model(drawn.crowded(edit rng)) }
}

test "the review matches the model on a thousand camps of any shape" {
  set_time_limit(120s)
  var rng = random.new(2)
  for _ in 0..1000 { expect_model(drawn.any_shape(edit rng)) }
}
