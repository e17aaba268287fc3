import ./helpers { camp_of }

// Returns the lines of the section whose title begins with `title`.
fn section_of(title: Str, rows: [Str], size: TeamSize) -> List<Text> {
  whole = write(camp_of(rows), size)
  found = whole.split_text("\n\n").first_where(part => part.starts_with(title))
    else panic("the report has that section")
  found.lines()[2..].map(line => copy line)
}

test "the standings show totals, ranks and scores" {
  expect section_of("Standings", ["Al 5 3", "Bo 9 -", "Cy 5 2", "Di - -"], 2)[1..] == [
    "Place  Student  T1       T2       Score %  Team",
    "    1  Bo       9 (1)    excused    83.33  selected",
    "    2  Al       5 (2.5)  3 (1)      50.00  selected",
    "    3  Cy       5 (2.5)  2 (2)      30.00  out",
    "    -  Di       excused  excused        -  no score",
  ]
}

test "a tie for the last place goes to the coaches" {
  expect section_of("Team", ["Al 5", "Bo 9", "Cy 5", "Di 1"], 2)
    == ["Selected: Bo", "UNRESOLVED, for the coaches to decide: 1 place among Al, Cy"]
  expect section_of("Team", ["Al 5", "Li,Wei 5", "Zo 5"], 2)
    == ["Selected: nobody", "UNRESOLVED, for the coaches to decide: 2 places among Al; Li,Wei; Zo"]
}

test "spare places and students with no score are pointed out" {
  expect section_of("Team", ["Al -", "Bo 0"], 3) == [
    "Selected: Bo",
    "Unfilled: 2 places, since too few students have a score",
    "Excused from every test, for the coaches to consider: Al",
  ]
}
