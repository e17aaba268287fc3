// Writes the report that the coaches read.
import unicode { Align }
import ./camp { Camp, Test }
import ./ranks
import ./team { TeamSize, Verdict }

const rules = """
    Each test ranks the students who sat it by their totals. Tied students share
    the average of their ranks. Rank r among n students earns n - r + 0.5 points
    out of n. A score is the points earned, as a share of the points available.
    Absences: an excused test adds to neither, so the student keeps the score
    that their other tests give them. A student who sat no test has no score.
    Tiebreaks: first the best share on one test, then the average mark per problem
    sat. If a tie for the last place survives both, the coaches decide.
    Scores are compared exactly, and are only rounded for printing.

    """

fn section(title: Str, body: Str) -> Text { "{title}\n{"-".repeat(title.size)}\n{body}" }

fn or_dash(place: Int?) -> Text { place.map(number => "{number}") else "-" }

// Uses semicolons if a name has a comma of its own, as "Li, Wei" does.
fn list_names(names: [Text]) -> Text {
  if names.is_empty() { return "nobody" }
  names.join(if names.any(name => name.has(',')) { "; " } else { ", " })
}

fn paper_cell(test: Test, student: Size) -> Text {
  total = test.totals[student] else return "excused"
  doubled = ranks.doubled_rank(test, total)
  "{total} ({doubled / 2}{if doubled % 2 == 1 { ".5" } else { "" }})"
}

fn standings(camp: Camp, merits: [ranks.Merit?], places: [Int?], verdicts: [Verdict]) -> Text {
  tests = camp.tests.map(test => test.name)
  var rows: List<List<Text>> = [["Place", "Student"] + tests + ["Score %", "Team"]]
  for student in team.in_order(places) {
    papers = camp.tests.map(test => paper_cell(test, student))
    score = merits[student].map(merit => merit.score.percent()) else "-"
    verdict = "{verdicts[student].label}"
    rows.push([or_dash(places[student]), camp.students[student]] + papers + [score, verdict])
  }

  alignments: List<Align> = [:right, :left] + List.filled(tests.size, Align.left) + [:right]
  "Each test shows the total, and the rank in brackets.\n{unicode.format_table(rows, alignments)}"
}

fn team_lines(camp: Camp, places: [Int?], verdicts: [Verdict], size: TeamSize) -> Text {
  var names = List.filled(Verdict.all.size, List<Text>())
  for student in team.in_order(places) {
    names[Int(verdicts[student])].push(camp.students[student])
  }

  selected = names[Int(Verdict.selected)]
  tied = names[Int(Verdict.unresolved)]
  unranked = names[Int(Verdict.unranked)]

  var lines = "Selected: {list_names(selected)}\n"
  open = (size - selected.size).with_noun("place", "places")
  if not tied.is_empty() {
    lines.add("UNRESOLVED, for the coaches to decide: {open} among {list_names(tied)}\n")
  } else if selected.size < size {
    lines.add("Unfilled: {open}, since too few students have a score\n")
  }

  if not unranked.is_empty() {
    lines.add("Excused from every test, for the coaches to consider: {list_names(unranked)}\n")
  }

  lines
}

pub fn write(camp: Camp, size: TeamSize) -> Text {
  merits = ranks.merits(camp)
  places = ranks.places(merits)
  verdicts = team.select(places, size)
  [
    section("Team of {size} by tied ranks", team_lines(camp, places, verdicts, size)),
    section("Standings by tied ranks", standings(camp, merits, places, verdicts)),
    section("Rules", rules),
  ].join("\n")
}
