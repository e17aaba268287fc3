import ./drawn
import ./helpers { camp_of, reviewed }
import ./model_report

// Returns the lines of the section whose title begins with `title`.
fn section_of(
  title: Str,
  rows: [Str],
  size: TeamSize,
  reserve_count: reserves.Count? = none,
) -> List<Text> {
  camp = camp_of(rows)
  whole = write(camp, size, review.of(camp, size), 2, reserve_count)
  found = whole.split_text("\n\n").first_where(part => part.starts_with(title))
    else panic("the report has that section")
  found.lines()[2..].map(line => copy line)
}

test "the standings show totals, ranks and scores" {
  expect section_of("Standings", ["Al 5 3", "Bo 9 -", "Cy 5 2", "Di - -"], 2)[1..] == [
    "Place  Student  T1       T2       Score %  Team",
    "    1  Bo       9 (1)    excused    83.33  selected",
    "    2  Al       5 (2.5)  3 (1)      50.00  selected",
    "    3  Cy       5 (2.5)  2 (2)      30.00  out",
    "    -  Di       excused  excused        -  no score",
  ]
}

test "a tie for the last place goes to the coaches" {
  expect section_of("Team", ["Al 5", "Bo 9", "Cy 5", "Di 1"], 2)
    == ["Selected: Bo", "UNRESOLVED, for the coaches to decide: 1 place among Al, Cy"]
  expect section_of("Team", ["Al 5", "Li,Wei 5", "Zo 5"], 2) == [
    "Selected: nobody",
    "UNRESOLVED, for the coaches to decide: 2 places among Al; Li,Wei; Zo",
    "For the coaches to consider: T1 separates nobody, so all who sat it earn 50% on it",
  ]
}

test "spare places and students with no score are pointed out" {
  expect section_of("Team", ["Al -", "Bo 0"], 3) == [
    "Selected: Bo",
    "Unfilled: 2 places, since too few students have a score",
    "Excused from every test, for the coaches to consider: Al",
    "For the coaches to consider: T1 separates nobody, so all who sat it earn 50% on it",
  ]
}

test "the reserves are the next in the standings, and have a score" {
  rows: [Str] = ["Al 1", "Bo -", "Cy 9", "Di 5"]
  excused = "Excused from every test, for the coaches to consider: Bo"
  expect section_of("Team", rows, 1, 1) == ["Selected: Cy", "Reserve 1: Di", excused]
  expect section_of("Team", rows, 1, 3)
    == ["Selected: Cy", "Reserve 1: Di", "Reserve 2: Al", excused]
  expect section_of("Team", rows, 3, 1) == ["Selected: Cy, Di, Al", "Reserves: nobody", excused]
}

test "tied reserves share a number, and a tie isn't cut short" {
  rows: [Str] = ["Al 9", "Bo 7", "Cy 5", "Di 5", "Ed 1"]
  through_tie: List<Text> = [
    "Selected: Al",
    "Reserve 1: Bo",
    "Reserve 2: Cy (tied, for the coaches to decide)",
    "Reserve 2: Di (tied, for the coaches to decide)",
  ]
  expect section_of("Team", rows, 1, 1) == through_tie[..2]
  expect section_of("Team", rows, 1, each(2, 3)) == through_tie
  expect section_of("Team", rows, 1, 4) == through_tie + ["Reserve 4: Ed"]
}

test "a name doesn't order reserves who tie with different marks" {
  expect section_of("Team", ["Al 9 9", "Bo 4 1", "Cy 1 4"], 1, 1)[1..] == [
    "Reserve 1: Bo (tied, for the coaches to decide)",
    "Reserve 1: Cy (tied, for the coaches to decide)",
  ]
}

test "the reserves don't settle a tie for the last place, or pass over those who are in it" {
  rows: [Str] = ["Al 5", "Bo 9", "Cy 5", "Di 1"]
  through_tie: List<Text> = [
    "Selected: Bo",
    "UNRESOLVED, for the coaches to decide: 1 place among Al, Cy",
    "Reserve 1: Al (tied, for the coaches to decide)",
    "Reserve 1: Cy (tied, for the coaches to decide)",
  ]
  expect section_of("Team", rows, 2, 1) == through_tie
  expect section_of("Team", rows, 2, each(2, 3)) == through_tie + ["Reserve 2: Di"]
}

// Al's one runaway result counts for much more when it's scaled than when it's ranked.
const runaway: [Str] = ["Al 20 8 8", "Bo 2 10 10", "Cy 1 9 9", "Di - - -"]

test "places that depend on the formula are listed" {
  expect section_of("Places that depend on the formula", runaway, 1) == [
    "Student  By tied ranks       By scaling",
    "Bo       selected (place 1)  out (place 2)",
    "Al       out (place 2)       selected (place 1)",
  ]
  expect section_of("Places that depend on the formula", runaway, 2)
    == ["None. Both formulas make the same selection."]
}

test "the older standings leave a tie unresolved too" {
  expect section_of("Older", ["Al 4 2", "Bo 2 4", "Cy 1 -", "Di - -"], 1) == [
    "Place  Student  Score %  Team",
    "    1  Al         75.00  unresolved",
    "    1  Bo         75.00  unresolved",
    "    3  Cy         25.00  out",
    "    -  Di             -  no score",
  ]
}

test "both selections are repeated with each test left out" {
  expect section_of("With each test", runaway, 2) == [
    "Left out  Formula     Changes from that formula's selection",
    "T1        tied ranks  Al (out), Cy (selected)",
    "T1        scaling     Al (out), Cy (selected)",
    "T2        tied ranks  no change",
    "T2        scaling     no change",
    "T3        tied ranks  no change",
    "T3        scaling     no change",
  ]
}

test "a place is secure only if nothing changes it" {
  expect section_of("What each place", runaway, 2)[1..] == [
    "Student  Team      Secure  Formula  Tests, by tied ranks  Tests, by scaling",
    "Bo       selected  yes     -        -                     -",
    "Al       selected  no      -        T1                    T1",
    "Cy       out       no      -        T1                    T1",
  ]
}

test "a place that rests on a student's only paper depends on that test" {
  expect section_of("With each test", ["Al 9 -", "Bo 5 5", "Cy 1 -"], 1)[1]
    == "T1        tied ranks  Al (no score), Bo (selected)"
  expect section_of("What each place", ["Al 9", "Bo 5"], 1)[2..]
    == ["Al       selected  no      -        T1                    T1"]
}

test "the closest decisions are listed, up to the number that was asked for" {
  expect section_of("Closest", ["Al 30 0", "Bo 29 28", "Cy 0 29", "Di 0 0"], 1) == [
    "Ahead  Behind  Gap %  Decided by  Reversed without",
    "Bo     Al       6.25  score       T2",
    "Bo     Cy       6.25  score       T1",
  ]
  expect section_of("Closest", ["Al 30 0", "Bo 0 29"], 1)[1]
    == "Al     Bo       0.00  tiebreak 2, mark per problem  T1"
  expect section_of("Closest", ["Al 5", "Bo 5"], 1)
    == ["Still tied after both tiebreaks: Al, Bo", "No student was chosen over another."]
}

// Bo and Cy stay tied after both tiebreaks, and each beat Al on a different test.
const mirrored: [Str] = ["Al 3 3", "Bo 4 1", "Cy 1 4", "Di 2 2"]

test "a close decision is listed against each of the students who tie" {
  expect section_of("Closest", mirrored, 2)[1..4] == [
    "Ahead  Behind  Gap %  Decided by  Reversed without",
    "Al     Bo      12.50  score       T2",
    "Al     Cy      12.50  score       T1",
  ]
}

test "the report says so if it leaves out decisions that are just as close" {
  expect section_of("Closest", mirrored, 2).last()
    == "Not listed: 2 more decisions just as close as the last. --closest 4 lists them."
}

test "a lead that rests on a student's only paper is reversed without that test" {
  expect section_of("Closest", ["Al 9 -", "Bo 5 5", "Cy 1 -"], 1)[1..]
    == ["Al     Bo      33.33  score       T1", "Al     Cy      66.67  score       -"]
}

test "a tiny gap doesn't look like a tie" {
  expect gap_cell(Fraction { numerator: 1, denominator: 30_000 }) == "<0.01"
}

test ranges {
  [:out] => "0 out"
  [:out, :out, :unresolved, :selected, :selected] => "0-1 out, 2 unresolved, 3-4 selected"
}

// Returns the reports, so that a test can see which kinds of line it has met.
fn expect_model(camps: [drawn.Drawn]) -> List<Text> {
  var reports = List<Text>()
  for at, own in camps {
    count = 1 + at % 9
    (camp, findings) = reviewed(own)
    reserve_count = reserves.Count.of(at % 7)
    printed = write(camp, own.seats, findings, count, reserve_count)
    expect model_report.lines_of(printed) == model_report.expected(own, count, reserve_count)

    // The reserves' own lines are all that the option changes, down to the spacing.
    expect printed.lines().filter(line => not line.starts_with("Reserve"))
      == write(camp, own.seats, findings, count).lines()
    reports.push(printed)
  }

  reports
}

test "every line of the report matches the model on two thousand camps" {
  set_time_limit(120s)
  reports = expect_model(drawn.camps(2000))

  // The camps have to reach the rarer lines too.
  for words in [
    "UNRESOLVED",
    "Selected: nobody",
    "Unfilled",
    "Excused from",
    "matters",
    "tiebreak 1",
    "tiebreak 2",
    "Not listed",
    "Reserves: nobody",
    "Reserve 6",
    "(tied, ",
    "separates nobody",
    "on it\nFor the coaches",
  ] {
    expect reports.count(printed => printed.contains(words)) >= 10
  }
}

test "every line of the report matches the model on a thousand camps with top marks" {
  set_time_limit(120s)
  reports = expect_model(drawn.camps_with_tops(1000))
  for words in [
    "Had they sat it",
    "None.\n\nStandings",
    " unresolved, ",
    "does better",
    "does worse",
    "on it\nFor the coaches to consider: s",
    "Changes to the team",
    "None.\n\nMissed papers",
    " -4 ",
    " +4 ",
  ] {
    expect reports.count(printed => printed.contains(words)) >= 10
  }
}
