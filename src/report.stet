// Writes the report that the coaches read.
import unicode { Align }
import ./camp { Camp, Test }
import ./closest { Decision }
import ./comparison { Comparison }
import ./dependence
import ./fraction { Fraction }
import ./missed
import ./ranks
import ./remark
import ./reserves
import ./review { Review }
import ./selection { Selection }
import ./team { TeamSize, Verdict }

const rules = """
    Each test ranks the students who sat it by their totals. Tied students share
    the average of their ranks. Rank r among n students earns n - r + 0.5 points
    out of n. A score is the points earned, as a share of the points available.
    Absences: an excused test adds to neither, so the student keeps the score
    that their other tests give them. A student who sat no test has no score.
    Tiebreaks: first the best share on one test, then the average mark per problem
    sat. If a tie for the last place survives both, the coaches decide.
    The older formula, scaling, divides each total by that test's top score, and
    averages over the tests that the student sat. It has no tiebreaks.
    Scores are compared exactly, and are only rounded for printing.

    """

fn section(title: Str, body: Str) -> Text { "{title}\n{"-".repeat(title.size)}\n{body}" }

fn or_dash(value: Int?) -> Text { value.map(number => "{number}") else "-" }

// Uses semicolons if a name has a comma of its own, as "Li, Wei" does.
fn list_names(names: [Text]) -> Text {
  if names.is_empty() { return "nobody" }
  names.join(if names.any(name => name.has(',')) { "; " } else { ", " })
}

fn paper_cell(test: Test, student: Size) -> Text {
  total = test.totals[student] else return "excused"
  doubled = ranks.doubled_rank(test, total)
  "{total} ({doubled / 2}{if doubled % 2 == 1 { ".5" } else { "" }})"
}

fn standings(camp: Camp, full: Comparison) -> Text {
  Selection { places, verdicts } = full.by_ranks
  tests = camp.tests.map(test => test.name)
  var rows: List<List<Text>> = [["Place", "Student"] + tests + ["Score %", "Team"]]
  for student in team.in_order(places) {
    papers = camp.tests.map(test => paper_cell(test, student))
    score = full.merits[student].map(merit => merit.score.percent()) else "-"
    verdict = "{verdicts[student].label}"
    rows.push([or_dash(places[student]), camp.students[student]] + papers + [score, verdict])
  }

  alignments: List<Align> = [:right, :left] + List.filled(tests.size, Align.left) + [:right]
  "Each test shows the total, and the rank in brackets.\n{unicode.format_table(rows, alignments)}"
}

fn names_with(verdict: Verdict, camp: Camp, selection: Selection) -> List<Text> {
  selection.students_who_are(verdict).map(student => camp.students[student])
}

fn team_lines(camp: Camp, selection: Selection, size: TeamSize) -> Text {
  selected = names_with(:selected, camp, selection)
  tied = names_with(:unresolved, camp, selection)

  var lines = "Selected: {list_names(selected)}\n"
  open = (size - selected.size).with_noun("place", "places")
  if not tied.is_empty() {
    lines.add("UNRESOLVED, for the coaches to decide: {open} among {list_names(tied)}\n")
  } else if selected.size < size {
    lines.add("Unfilled: {open}, since too few students have a score\n")
  }

  lines
}

fn reserve_lines(camp: Camp, selection: Selection, size: TeamSize, count: reserves.Count?) -> Text {
  wanted = count else return ""
  called = reserves.of(selection, size, wanted)
  if called.is_empty() { return "Reserves: nobody\n" }

  var lines = ""
  for reserve in called {
    note = if reserve.is_tied { " (tied, for the coaches to decide)" } else { "" }
    lines.add("Reserve {reserve.number}: {camp.students[reserve.student]}{note}\n")
  }

  lines
}

fn unranked_line(camp: Camp, selection: Selection) -> Text {
  unranked = names_with(:unranked, camp, selection)
  if unranked.is_empty() { return "" }
  "Excused from every test, for the coaches to consider: {list_names(unranked)}\n"
}

fn test_warnings(camp: Camp) -> Text {
  var lines = ""
  for test in camp.tests {
    if not ranks.separates_nobody(test) { continue }
    lines.add("For the coaches to consider: {test.name} separates nobody, ")
    lines.add("so all who sat it earn 50% on it\n")
  }

  lines
}

fn absence_warnings(camp: Camp, findings: Review) -> Text {
  papers = findings.missed else return ""
  var lines = ""
  for paper in papers {
    start = "For the coaches to consider: {camp.students[paper.student]} does"
    test = camp.tests[paper.test].name
    if paper.is_better_than_full_marks(findings.full.by_ranks) {
      lines.add("{start} better excused from {test} than with full marks\n")
    }

    if paper.is_worse_than_zero(findings.full.by_ranks) {
      lines.add("{start} worse excused from {test} than with a zero\n")
    }
  }

  lines
}

fn team_title(size: TeamSize) -> Text { "Team of {size} by tied ranks" }

fn team_section(
  camp: Camp,
  size: TeamSize,
  findings: Review,
  reserve_count: reserves.Count?,
) -> Text {
  now = findings.full.by_ranks
  body = team_lines(camp, now, size)
    + reserve_lines(camp, now, size, reserve_count)
    + unranked_line(camp, now)
    + test_warnings(camp)
    + absence_warnings(camp, findings)
  section(team_title(size), body)
}

fn outcome(selection: Selection, student: Size) -> Text {
  "{selection.verdicts[student].label} (place {or_dash(selection.places[student])})"
}

fn formula_changes(camp: Camp, full: Comparison) -> Text {
  students = full.by_ranks.movers(full.by_scaling)
  if students.is_empty() { return "None. Both formulas make the same selection.\n" }

  var rows: List<List<Text>> = [["Student", "By tied ranks", "By scaling"]]
  for student in students {
    name = camp.students[student]
    rows.push([name, outcome(full.by_ranks, student), outcome(full.by_scaling, student)])
  }

  unicode.format_table(rows, [])
}

fn older_standings(camp: Camp, full: Comparison) -> Text {
  Selection { places, verdicts } = full.by_scaling
  var rows: List<List<Text>> = [["Place", "Student", "Score %", "Team"]]
  for student in team.in_order(places) {
    share =
      full.scaled[student].map(own => Fraction { numerator: own.basis_points, denominator: 10_000 })
    score = share.map(known => known.percent()) else "-"
    rows.push([or_dash(places[student]), camp.students[student], score, verdicts[student].label])
  }

  unicode.format_table(rows, [:right, :left, :right])
}

fn changes(camp: Camp, before: Selection, after: Selection) -> Text {
  students = before.movers(after)
  if students.is_empty() { return "no change" }
  list_names(students.map(student => "{camp.students[student]} ({after.verdicts[student].label})"))
}

fn left_out(camp: Camp, findings: Review) -> Text {
  var rows: List<List<Text>> = [["Left out", "Formula", "Changes from that formula's selection"]]
  for test, rerun in findings.without {
    name = camp.tests[test].name
    rows.push([name, "tied ranks", changes(camp, findings.full.by_ranks, rerun.by_ranks)])
    rows.push([name, "scaling", changes(camp, findings.full.by_scaling, rerun.by_scaling)])
  }

  unicode.format_table(rows, [])
}

fn list_tests(camp: Camp, tests: [Size]) -> Text {
  if tests.is_empty() { "-" } else { list_names(tests.map(test => camp.tests[test].name)) }
}

// Lists everyone who has a place, or a tie for one, in any of the selections.
fn dependences(camp: Camp, findings: Review) -> Text {
  var rows: List<List<Text>> = [
    [
      "Student",
      "Team",
      "Secure",
      "Formula",
      "Tests, by tied ranks",
      "Tests, by scaling",
      "Re-mark",
    ],
  ]

  for student in team.in_order(findings.full.by_ranks.places) {
    if not dependence.is_contender(findings, student) { continue }
    depends = dependence.of(findings, student)
    rows.push([
      camp.students[student],
      findings.full.by_ranks.verdicts[student].label,
      if dependence.is_secure(findings, student) { "yes" } else { "no" },
      if depends.on_formula { "matters" } else { "-" },
      list_tests(camp, depends.tests_by_ranks),
      list_tests(camp, depends.tests_by_scaling),
      or_dash(depends.remark),
    ])
  }

  // The last column is only shown with --remark.
  if findings.remarks is none {
    for edit row in rows { _ = row.pop() }
  }

  "A test is named if leaving it out changes the student's team place.\n"
    + unicode.format_table(rows, [])
}

// A real gap never prints as zero, which would look like a tie.
fn gap_cell(gap: Fraction) -> Text {
  percent = gap.percent()
  if gap.numerator > 0 and percent == "0.00" { "<0.01" } else { percent }
}

// Only their order separates decisions that are just as close, so a cut among them is pointed out.
fn not_listed(decisions: [Decision], count: Int) -> Text {
  if decisions.size <= count { return "" }
  last = decisions[count - 1]
  more = decisions[count..].count(decision => not last.is_closer_than(decision))
  if more == 0 { return "" }
  left = more.with_noun("more decision", "more decisions")
  "Not listed: {left} just as close as the last. --closest {count + more} lists them.\n"
}

fn closest_decisions(camp: Camp, findings: Review, count: Int) -> Text {
  proved require team.is_ordered_cut(findings.full.by_ranks.places, findings.full.by_ranks.verdicts)

  var lines = ""
  tied = names_with(:unresolved, camp, findings.full.by_ranks)
  if not tied.is_empty() {
    lines.add("Still tied after both tiebreaks: {list_names(tied)}\n")
  }

  decisions = closest.decisions(findings.full)
  if decisions.is_empty() { return lines + "No student was chosen over another.\n" }

  var rows: List<List<Text>> = [["Ahead", "Behind", "Gap %", "Decided by", "Reversed without"]]
  for decision in decisions.first_items(count) {
    var reversing = List<Size>()
    for test, rerun in findings.without {
      if decision.is_reversed_in(rerun) { reversing.push(test) }
    }

    rows.push([
      camp.students[decision.ahead],
      camp.students[decision.behind],
      gap_cell(decision.gap),
      decision.decided_by.label,
      list_tests(camp, reversing),
    ])
  }

  lines + unicode.format_table(rows, [:left, :left, :right]) + not_listed(decisions, count)
}

fn papers_to_remark(camp: Camp, now: Selection, remarks: [remark.Change]) -> Text {
  if remarks.is_empty() { return "None.\n" }

  var rows: List<List<Text>> = [["Student", "Test", "Total", "Re-mark", "Changes to the team"]]
  for change in remarks {
    rows.push([
      camp.students[change.paper.student],
      camp.tests[change.paper.test].name,
      "{change.paper.total}",
      "{if change.marks > 0 { "+" } else { "" }}{change.marks}",
      changes(camp, now, change.after),
    ])
  }

  unicode.format_table(rows, [])
}

// Takes a verdict for each total from zero up, and writes "0-8 out, 9 unresolved, 10-21 selected".
fn ranges(verdicts: [Verdict]) -> Text {
  var parts = List<Text>(), first = 0
  for run in verdicts.chunks_by(verdict => verdict) {
    totals = if run.size == 1 { "{first}" } else { "{first}-{first + run.size - 1}" }
    parts.push("{totals} {run[0].label}")
    first += run.size
  }

  parts.join(", ")
}

fn missed_papers(camp: Camp, now: Selection, papers: [missed.Paper]) -> Text {
  if papers.is_empty() { return "None.\n" }

  var rows: List<List<Text>> = [["Student", "Test", "Team", "Had they sat it"]]
  for paper in papers {
    rows.push([
      camp.students[paper.student],
      camp.tests[paper.test].name,
      now.verdicts[paper.student].label,
      ranges(paper.verdicts),
    ])
  }

  unicode.format_table(rows, [])
}

// Returns the sections that follow the team's.
fn supporting_sections(camp: Camp, findings: Review, decision_count: Int) -> List<Text> {
  proved require team.is_ordered_cut(findings.full.by_ranks.places, findings.full.by_ranks.verdicts)

  full = findings.full
  var sections: List<Text> = [
    section("What each place depends on", dependences(camp, findings)),
    section("Places that depend on the formula", formula_changes(camp, full)),
    section("With each test left out", left_out(camp, findings)),
    section("Closest decisions by tied ranks", closest_decisions(camp, findings, decision_count)),
  ]

  if findings.remarks is some(remarks) {
    sections.push(section("Papers to re-mark", papers_to_remark(camp, full.by_ranks, remarks)))
  }

  if findings.missed is some(papers) {
    sections.push(section("Missed papers", missed_papers(camp, full.by_ranks, papers)))
  }

  sections + [
    section("Standings by tied ranks", standings(camp, full)),
    section("Older standings, by scaling", older_standings(camp, full)),
    section("Rules", rules),
  ]
}

pub fn write(
  camp: Camp,
  size: TeamSize,
  findings: Review,
  decision_count: Int,
  reserve_count: reserves.Count? = none,
) -> Text {
  proved require review.is_review_of(findings, camp, size)

  team_section(camp, size, findings, reserve_count)
    + "\n"
    + supporting_sections(camp, findings, decision_count).join("\n")
}

// The report with --reserves is the report without it, with the reserves' lines put in after those
// about the team's places.
pub proof fn reserves_change_nothing_else(
  camp: Camp,
  size: TeamSize,
  findings: Review,
  decision_count: Int,
  count: reserves.Count,
) {
  require review.is_review_of(findings, camp, size)
  claim if write(camp, size, findings, decision_count) returns plain
      and write(camp, size, findings, decision_count, count) returns whole
      and reserve_lines(camp, findings.full.by_ranks, size, count) returns added
      and team_title(size) returns title
      and team_lines(camp, findings.full.by_ranks, size) returns places
      and section(title, places) returns start {
    whole.bytes == plain.bytes[..start.size] + added.bytes + plain.bytes[start.size..]
  }
}
