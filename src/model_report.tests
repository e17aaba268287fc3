// The report that the model expects. Like the model, it calls none of the program's code. Cells are
// separated by " | ", since the example's report shows how the columns are lined up.
import ./drawn { Drawn, student_name, test_name }
import ./model { Remark, Selections, Share }
import ./selection { Selection }
import ./team { Verdict }

// Puts a printed report in the same form, and leaves out the underlines and the closing rules.
pub fn lines_of(report: Str) -> List<Text> {
  report.cut_text("\nRules\n").0
    .lines()
    .filter(line => not line.is_empty() and not line.starts_with("---"))
    .map(
      line => row(
        line.split_text("  ").filter(cell => not cell.is_blank()).map(cell => copy cell.trim())
      )
    )
}

fn row(cells: [Text]) -> Text { cells.join(" | ") }

table word(verdict: Verdict) -> Str {
  :selected   => "selected"
  :unresolved => "unresolved"
  :out        => "out"
  :unranked   => "no score"
}

fn place(selection: Selection, student: Int) -> Text {
  if selection.places[student] is some(number) { "{number}" } else { "-" }
}

fn percent(share: Share) -> Text {
  ((10_000.0 * share.part / share.whole).round() / 100.0).to_fixed(2)
}

fn test_names(tests: [Size]) -> Text {
  if tests.is_empty() { "-" } else { tests.map(test => test_name(test)).join(", ") }
}

fn names(selection: Selection, verdict: Verdict) -> Text {
  students = model.best_first(selection).filter(student => selection.verdicts[student] == verdict)
  if students.is_empty() { "nobody" } else { students.map(own => student_name(own)).join(", ") }
}

// Numbers them down the standings, except that a tie shares the number at which it begins.
// Those who will take the `spare` places aren't counted for anyone below them.
fn reserves(ranked: Selection, spare: Int, count: Int) -> List<Text> {
  left = model.best_first(ranked).filter(own => ranked.verdicts[own] is :unresolved | :out)
  if left.is_empty() { return ["Reserves: nobody"] }

  var lines = List<Text>()
  for level in left.chunks_by(own => place(ranked, own)) {
    number = if lines.is_empty() { 1 } else { lines.size - spare + 1 }
    if number > count { break }
    ending = if level.size == 1 { "" } else { " (tied, for the coaches to decide)" }
    for own in level { lines.push("Reserve {number}: {student_name(own)}{ending}") }
  }

  lines
}

fn team(camp: Drawn, ranked: Selection, reserve_count: Int?) -> List<Text> {
  var lines: List<Text> = [
    "Team of {camp.seats} by tied ranks",
    "Selected: {names(ranked, :selected)}",
  ]
  spare = camp.seats - ranked.verdicts.count(own => own == :selected)
  places = if spare == 1 { "1 place" } else { "{spare} places" }
  if ranked.verdicts.has(:unresolved) {
    lines.push("UNRESOLVED, for the coaches to decide: {places} among {names(ranked, :unresolved)}")
  }

  if ranked.verdicts.count(own => own != :unranked) < camp.seats {
    lines.push("Unfilled: {places}, since too few students have a score")
  }

  if reserve_count is some(count) { lines += reserves(ranked, spare, count) }
  if ranked.verdicts.has(:unranked) {
    lines.push("Excused from every test, for the coaches to consider: {names(ranked, :unranked)}")
  }

  lines
}

fn level_tests(camp: Drawn) -> List<Text> {
  camp.tests().filter(test => Set.of(model.field(camp, test)).size == 1).map(test => {
    "For the coaches to consider: {test_name(test)} separates nobody, so all who sat it earn 50% on it"
  })
}

const worse_seats: [(Str, Str)] = [("no", "maybe"), ("no", "yes"), ("maybe", "yes")]

fn warnings(camp: Drawn, ranked: Selection) -> List<Text> {
  if camp.tops is none { return [] }

  var lines = List<Text>()
  for (student, test) in model.absences(camp, ranked) {
    at_full = model.after_entering(camp, test, student, model.full_marks(camp, test))
    at_zero = model.after_entering(camp, test, student, 0)
    who = "For the coaches to consider: {student_name(student)}"
    if worse_seats.has((model.seat(at_full, student), model.seat(ranked, student))) {
      lines.push("{who} does better excused from {test_name(test)} than with full marks")
    }

    if worse_seats.has((model.seat(ranked, student), model.seat(at_zero, student))) {
      lines.push("{who} does worse excused from {test_name(test)} than with a zero")
    }
  }

  lines
}

fn dependences(camp: Drawn, ranked: Selections, scaled: Selections, tried: [Remark]) -> List<Text> {
  has_column = camp.remark_limit() is not none
  var lines: List<Text> = [
    "What each place depends on",
    "A test is named if leaving it out changes the student's team place.",
    "Student | Team | Secure | Formula | Tests, by tied ranks | Tests, by scaling"
      + if has_column { " | Re-mark" } else { "" },
  ]

  selections =
    [ranked.full, scaled.full] + ranked.without + scaled.without + tried.map(own => own.after)
  for student in model.best_first(ranked.full) {
    if selections.all(own => model.seat(own, student) == "no") { continue }
    dependence = model.dependence(ranked, scaled, tried, student)
    cells: List<Text> = [
      student_name(student),
      word(ranked.full.verdicts[student]),
      if selections.all(own => model.seat(own, student) == "yes") { "yes" } else { "no" },
      if dependence.on_formula { "matters" } else { "-" },
      test_names(dependence.tests_by_ranks),
      test_names(dependence.tests_by_scaling),
    ]

    fewest = dependence.remark.map(marks => "{marks}") else "-"
    lines.push(row(if has_column { cells + [fewest] } else { cells }))
  }

  lines
}

fn moved(before: Selection, after: Selection) -> List<Int> {
  model.best_first(before).filter(own => model.seat(before, own) != model.seat(after, own))
}

fn formula_changes(ranked: Selection, scaled: Selection) -> List<Text> {
  rows = moved(ranked, scaled).map(student => {
    cells =
      [ranked, scaled].map(own => "{word(own.verdicts[student])} (place {place(own, student)})")
    "{student_name(student)} | {row(cells)}"
  })

  title = "Places that depend on the formula"
  if rows.is_empty() {
    return [title, "None. Both formulas make the same selection."]
  }

  [title, "Student | By tied ranks | By scaling"] + rows
}

fn changes(made: Selections, test: Int) -> Text {
  repeat = made.without[test]
  cells = moved(made.full, repeat).map(own => "{student_name(own)} ({word(repeat.verdicts[own])})")
  if cells.is_empty() { "no change" } else { cells.join(", ") }
}

fn left_out(camp: Drawn, ranked: Selections, scaled: Selections) -> List<Text> {
  var lines: List<Text> = [
    "With each test left out",
    "Left out | Formula | Changes from that formula's selection",
  ]

  for test in camp.tests() {
    lines.push("{test_name(test)} | tied ranks | {changes(ranked, test)}")
    lines.push("{test_name(test)} | scaling | {changes(scaled, test)}")
  }

  lines
}

const criteria: [Str] = ["score", "tiebreak 1, best test", "tiebreak 2, mark per problem"]

fn closest(camp: Drawn, ranked: Selection, count: Int) -> List<Text> {
  var lines: List<Text> = ["Closest decisions by tied ranks"]
  if ranked.verdicts.has(:unresolved) {
    lines.push("Still tied after both tiebreaks: {names(ranked, :unresolved)}")
  }

  decisions = model.decisions(camp, ranked)
  if decisions.is_empty() { return lines + ["No student was chosen over another."] }
  lines.push("Ahead | Behind | Gap % | Decided by | Reversed without")
  for own in decisions.first_items(count) {
    // No gap in a camp this small is below 0.01%.
    lines.push(row([
      student_name(own.ahead),
      student_name(own.behind),
      percent(own.gap),
      criteria[own.tiebreak],
      test_names(own.reversed_without),
    ]))
  }

  closeness = decisions.map(own => (own.gap.value(), own.tiebreak))
  if closeness.size > count and closeness[count] == closeness[count - 1] {
    more = closeness[count..].count(own => own == closeness[count])
    noun = if more == 1 { "decision" } else { "decisions" }
    lines.push(
      "Not listed: {more} more {noun} just as close as the last. --closest {count + more} lists them."
    )
  }

  lines
}

fn papers_to_remark(camp: Drawn, ranked: Selection, tried: [Remark]) -> List<Text> {
  if camp.remark_limit() is none { return [] }

  var rows = List<Text>()
  for own in tried {
    smaller = tried.filter(other => {
      other.student == own.student
        and other.test == own.test
        and (0 < other.marks < own.marks or own.marks < other.marks < 0)
    })

    students = moved(ranked, own.after)
    known = smaller.flat_map(other => moved(ranked, other.after))
    if students.all(student => known.has(student)) { continue }
    rows.push(row([
      student_name(own.student),
      test_name(own.test),
      "{own.total}",
      if own.marks < 0 { "-{-own.marks}" } else { "+{own.marks}" },
      students.map(who => "{student_name(who)} ({word(own.after.verdicts[who])})").join(", "),
    ]))
  }

  if rows.is_empty() { return ["Papers to re-mark", "None."] }
  ["Papers to re-mark", "Student | Test | Total | Re-mark | Changes to the team"] + rows
}

fn missed_papers(camp: Drawn, ranked: Selection) -> List<Text> {
  if camp.tops is none { return [] }

  var rows = List<Text>()
  for (student, test) in model.absences(camp, ranked) {
    totals = List.filled_by(model.full_marks(camp, test) + 1, total => total)
    tried = totals.map(total => model.after_entering(camp, test, student, total))
    if tried.all(own => model.seat(own, student) == model.seat(ranked, student)) { continue }

    // A higher total never harms its writer, so each verdict has at most one range.
    ranges = [Verdict.out, :unresolved, :selected].filter_map(verdict => {
      low = try tried.find_where(own => own.verdicts[student] == verdict)
      high = try tried.find_last_where(own => own.verdicts[student] == verdict)
      if low == high { "{low} {word(verdict)}" } else { "{low}-{high} {word(verdict)}" }
    })

    now = "{word(ranked.verdicts[student])}"
    rows.push(row([student_name(student), test_name(test), now, ranges.join(", ")]))
  }

  if rows.is_empty() { return ["Missed papers", "None."] }
  ["Missed papers", "Student | Test | Team | Had they sat it"] + rows
}

fn paper(camp: Drawn, test: Int, student: Int) -> Text {
  total = model.total(camp, test, student) else return "excused"
  "{total} ({model.rank(model.field(camp, test), total)})"
}

// Shows each student's papers on the tests in `shown`.
fn standings(
  formula: model.Formula,
  camp: Drawn,
  selection: Selection,
  shown: [Int],
) -> List<Text> {
  records = model.records(formula, camp, camp.tests())
  header = row(["Place", "Student"] + shown.map(test => test_name(test)) + ["Score %", "Team"])
  [header] + model.best_first(selection).map(student => {
    papers = shown.map(test => paper(camp, test, student))
    score = records[student].map(own => percent(own.score)) else "-"
    verdict = "{word(selection.verdicts[student])}"
    row([place(selection, student), student_name(student)] + papers + [score, verdict])
  })
}

pub fn expected(camp: Drawn, decision_count: Int, reserve_count: Int?) -> List<Text> {
  ranked = model.selections(:by_ranks, camp)
  scaled = model.selections(:by_scaling, camp)
  remarks = model.remarks(camp, ranked.full)
  team(camp, ranked.full, reserve_count)
    + level_tests(camp)
    + warnings(camp, ranked.full)
    + dependences(camp, ranked, scaled, remarks)
    + formula_changes(ranked.full, scaled.full)
    + left_out(camp, ranked, scaled)
    + closest(camp, ranked.full, decision_count)
    + papers_to_remark(camp, ranked.full, remarks)
    + missed_papers(camp, ranked.full)
    + ["Standings by tied ranks", "Each test shows the total, and the rank in brackets."]
    + standings(:by_ranks, camp, ranked.full, camp.tests())
    + ["Older standings, by scaling"]
    + standings(:by_scaling, camp, scaled.full, [])
}
