// Compares the whole review, from the sheet's text on, with a plain model of the published rules.
// The model calls none of the program's code.
import random
import ./sheet

// With so few marks, ties are common. Test t has t + 1 problems, and all the marks are on the
// first.
type Small = Int where 0 <= it <= 3
type Row = [Small?; 3]
type Rows = List<Row> where 1 <= it.size <= 9
type Seats = Int where 1 <= it <= 5
type Formula = by_ranks | by_scaling

// A student's criteria, in order. Equal fractions this small divide to the same float, and unequal
// ones don't.
type Keys = (F64, F64, F64)

fn sheet_text(rows: [Row]) -> Text {
  var text = "student,A:1,B:1,B:2,C:1,C:2,C:3\n"
  for student, row in reverse rows {
    text.add("s{student}")
    for test, total in row {
      text.add(total.map(mark => ",{mark}{",0".repeat(test)}") else ",excused".repeat(test + 1))
    }

    text.add("\n")
  }

  text
}

fn keys_by_ranks(rows: [Row], tests: [Int], own: Row) -> Keys? {
  var earned = 0.0, available = 0.0, best = 0.0, marks = 0, problems = 0
  for test in tests {
    total = own[test] else continue
    falling = rows.filter_map(row => row[test]).sorted().reversed()
    first = falling.find(total) else panic("the student sat it")
    last = falling.find_last_where(other => other == total) else panic("the student sat it")
    field = F64(falling.size)
    points = field - F64(first + 1 + last + 1) / 2.0 + 0.5
    earned += points
    available += field
    best = max(best, points / field)
    marks += total
    problems += test + 1
  }

  if problems == 0 { none } else { (earned / available, best, F64(marks) / F64(problems)) }
}

// It counts in sixths, since every top score divides 6.
fn keys_by_scaling(rows: [Row], tests: [Int], own: Row) -> Keys? {
  var sixths = 0, sat = 0
  for test in tests {
    total = own[test] else continue
    top = rows.filter_map(row => row[test]).max() else panic("the student sat it")
    if top > 0 { sixths += 6 * total / top }
    sat += 1
  }

  if sat == 0 { none } else { (F64(sixths) / F64(sat), 0.0, 0.0) }
}

fn model(formula: Formula, rows: [Row], tests: [Int], seats: Seats) -> Selection {
  keys = rows.map(own => match formula {
    :by_ranks => keys_by_ranks(rows, tests, own)
    :by_scaling => keys_by_scaling(rows, tests, own)
  })

  falling = keys.filter_map(key => key).sorted().reversed()
  var expected = Selection { places: [], verdicts: [] }
  for own in keys {
    expected.places.push(own.map(key => 1 + (falling.find(key) else panic("it's listed"))))
    expected.verdicts.push(match own {
      none => :unranked
      some(_) if falling.size <= seats => :selected
      some(key) if key > falling[seats] => :selected
      some(key) if key == falling[seats - 1] => :unresolved
      some(_) => :out
    })
  }

  expected
}

fn seat(selection: Selection, student: Int) -> Str {
  match selection.verdicts[student] {
    :selected => "yes"
    :unresolved => "maybe"
    :out | :unranked => "no"
  }
}

fn expect_model(rows: [Row], seats: Seats) {
  found = of(older.total_papers(sheet.parse(sheet_text(rows))), seats)
  ranked = model(:by_ranks, rows, [0, 1, 2], seats)
  scaled = model(:by_scaling, rows, [0, 1, 2], seats)
  expect found.full.by_ranks == ranked and found.full.by_scaling == scaled

  var dependences = List.filled_by(rows.size, student => Dependence {
    on_formula: seat(ranked, student) != seat(scaled, student),
    tests_by_ranks: [],
    tests_by_scaling: [],
  })

  for test, others in [[1, 2], [0, 2], [0, 1]] {
    reranked = model(:by_ranks, rows, others, seats)
    rescaled = model(:by_scaling, rows, others, seats)
    expect found.without[test].by_ranks == reranked and found.without[test].by_scaling == rescaled
    for student, edit own in dependences {
      if seat(reranked, student) != seat(ranked, student) { own.tests_by_ranks.push(test) }
      if seat(rescaled, student) != seat(scaled, student) { own.tests_by_scaling.push(test) }
    }
  }

  for student, own in dependences { expect found.dependence(student) == own }
}

test "the review matches a plain model" (rows: Rows, seats: Seats) { expect_model(rows, seats) }

test "the review matches the model on a thousand evenly drawn camps" {
  set_time_limit(120s)
  var rng = random.new(1)
  for _ in 0..1000 {
    rows: List<Row> = List.filled_by(1 + rng.below(9), _ => {
      [Small.of(rng.below(5)), Small.of(rng.below(5)), Small.of(rng.below(5))]
    })

    expect_model(rows, 1 + rng.below(5))
  }
}
