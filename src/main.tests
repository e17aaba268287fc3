// These tests run the real main, and the real Python module, on a simulated machine.
import server/scenarios { CommandResult, run_command, write_file }
import ./drawn { Drawn }
import ./model_report

const example_sheet: [u8] = embed "../examples/camp.csv"
const example_report: [u8] = embed "../examples/report.txt"
const golden = embed "golden/"

fn with_tool(scene: fn()) { scenarios.run(main, autostart: false, scene) }

fn golden_file(name: Str) -> Text {
  (_, contents) = golden.first_where(file => file.0 == name) else panic("it's in golden/")
  contents.utf8_lossy()
}

// Expects a sheet to give the report golden/NAME.txt.
fn expect_report(input: Str, options: Str, name: Str) {
  with_tool(() => {
    write_file("camp.csv", input)
    expect run_command("camp.csv {options}") == CommandResult { stdout: golden_file("{name}.txt") }
  })
}

// Expects the sheet golden/NAME.csv to give the report beside it.
fn expect_golden(name: Str, options: Str) {
  expect_report(golden_file("{name}.csv"), options, name)
}

// The team and its report

test "a team is chosen from the sheet" with scenarios {
  with_tool(() => {
    run = run_command("- --team 1", input: "student,A:1,A:2\nAna,7,2\nBo,excused,\nCy,4,4\n")
    expect run.exit_code == 0 and run.stdout.contains("Selected: Ana\n")
    expect run.stdout.contains("Ana      9 (1)") and run.stdout.contains("Bo       excused")
  })
}

test "the example gives its whole report, in either order of rows" with scenarios {
  lines = example_sheet.utf8_lossy().lines().map(line => copy line)
  rows = each(copy lines[1..], lines[1..].reversed())
  with_tool(() => {
    expect run_command("- --team 4", input: "{lines[0]}\n{rows.join("\n")}")
      == CommandResult { stdout: example_report.utf8_lossy() }
  })
}

test "the team has six places unless --team says otherwise" with scenarios {
  input = "student,A:1\na,7\nb,6\nc,5\nd,4\ne,3\nf,2\ng,1\n"
  with_tool(() => {
    expect run_command("-", input: input).stdout.contains("Selected: a, b, c, d, e, f\n")
  })
}

test "a spreadsheet's export is read from standard input, with the default options" with scenarios {
  input = "\u{feff}Student,Day 1:1,Day 2:1,day 1:2\r\n\"Li, Wei\", 7 ,3,7\r\nAn,7,7,2\r\n,,,\r\n"
    + "Bo,,5,Excused\r\nCy,7,1,1\r\nDi,2,6,2\r\nEd,3,2,0\r\nFa,1,4,0\r\nGu,0,0,0\r\n"
  with_tool(() => {
    expect run_command("-", input: input) == CommandResult { stdout: golden_file("exported.txt") }
  })
}

test "the mark per problem can decide the last place" with scenarios {
  expect_golden("second_tiebreak", "--team 1")
}

test "--closest says how many decisions it leaves out that are just as close" with scenarios {
  expect_golden("closest_cut_short", "--team 2 --closest 1")
}

test "a camp in which nobody has a score still gets a report" with scenarios {
  expect_golden("nobody_has_a_score", "--team 1 --remark 1 --reserves 1")
}

test "the largest marks and options are accepted" with scenarios {
  most = Int.max_value()
  input = "student,A:1,A:2\nAna,4294967295,4294967295\nBo,4294967295,4294967294\n"
  with_tool(() => {
    expect run_command("- --team {most}", input: input).stdout.contains("Selected: Ana, Bo\n")
    expect run_command("- --team 1 --closest {most}", input: input).stdout
      .contains("Selected: Ana\n")
  })
}

test "the command prints the model's report" (
  camp: Drawn,
  count: drawn.Seats,
  reserve_count: drawn.Seats?,
) with scenarios {
  with_tool(() => {
    option = camp.remark_limit().map(limit => " --remark {limit}") else ""
    reserves = reserve_count.map(wanted => " --reserves {wanted}") else ""
    run = run_command(
      "- --team {camp.seats} --closest {count}{option}{reserves}",
      input: camp.sheet(),
    )
    expect run.exit_code == 0 and run.stderr == ""
    expect model_report.lines_of(run.stdout) == model_report.expected(camp, count, reserve_count)
  })
}

// Warnings

test "the coaches are warned of an absence that beats full marks" with scenarios {
  expect_golden("better_excused", "--team 1")
}

test "the coaches are warned of an absence that costs more than a zero" with scenarios {
  expect_golden("worse_excused", "--team 5")
}

test "the coaches are warned of a make-up test that one student sat alone" with scenarios {
  expect_golden("makeup", "--team 1")
}

test "a test with equal totals gets a warning, unless nobody sat it" with scenarios {
  expect_golden("separates_nobody", "--team 1 --reserves 1")
}

// Re-marks and missed papers

test "the example shows the papers that its last place hangs on" with scenarios {
  input = example_sheet.utf8_lossy().replace("\nAmara,", "\nout of{",7".repeat(12)}\nAmara,")
  expect_report(input, "--team 4 --remark 2", "camp")
}

test "one student's paper can swap two others" with scenarios {
  expect_golden("swaps_two_others", "--team 2 --remark 3")
}

test "a larger re-mark can undo a smaller one, and cost another student their place"
    with scenarios {
  expect_golden("larger_undoes_smaller", "--team 2 --remark 3")
}

test "a re-mark can settle a tie, and a missed paper can give a first score" with scenarios {
  expect_golden("unresolved", "--team 2 --remark 1")
}

test "the largest --remark stops at zero and at full marks" with scenarios {
  input = "student,A:1\nout of,100\nAl,100\nBo,0\n"
  with_tool(() => {
    run = run_command("- --team 1 --remark {Int.max_value()}", input: input)
    expect run.stdout.contains("Al       A     100    -100     Al (unresolved), Bo (unresolved)\n")
    expect run == run_command("- --team 1 --remark 100", input: input)
  })
}

// Reserves

test "the example's reserves follow its team" with scenarios {
  team = "Selected: Amara, Bilal, Chen, Farah\n"
  stdout = example_report.utf8_lossy().replace(team, "{team}Reserve 1: Emil\nReserve 2: Dalia\n")
  with_tool(() => {
    write_file("camp.csv", example_sheet)
    expect run_command("camp.csv --team 4 --reserves 2") == CommandResult { stdout }
  })
}

test "a tiebreak orders the reserves" with scenarios {
  expect_golden("reserves_by_tiebreak", "--team 1 --reserves 3")
}

test "if too few students are left, those with a score are the reserves" with scenarios {
  expect_golden("too_few_reserves", "--team 2 --reserves {each(5, Int.max_value())}")
}

test "there are no reserves if everyone with a score is selected" with scenarios {
  (name, options) = each(
    ("unfilled_no_reserves", "--team 3 --reserves 2"),
    ("all_selected", "--team 2 --reserves 1"),
  )
  expect_golden(name, options)
}

test "the reserves come before the warnings, and a change among them isn't a move" with scenarios {
  input = golden_file("better_excused.csv")
  expect_report(input, "--team 1 --remark 1 --reserves 2", "reserves_and_remarks")
}

test "the places that an unresolved tie will fill don't use up the reserves" with scenarios {
  (name, options) = each(
    ("reserves_below_tie", "--team 3 --reserves 3"),
    ("tied_reserves_below_tie", "--team 2 --reserves 2"),
  )
  expect_golden(name, options)
}

// Names

test "a student can't take two places by two kinds of apostrophe" with scenarios {
  with_tool(() => {
    expect run_command("- --team 2", input: "student,A:1\nO'Neil,7\nO’Neil,7\nBo,3\n")
      == CommandResult { exit_code: 1, stderr: "standings: line 3: O’Neil already has a row\n" }
  })
}

test "an apostrophe doesn't split a test in two, and names print as typed" with scenarios {
  expect_golden("apostrophes", "--team 2")
}

// Sheets that are refused

test "a bad sheet exits with 1, and prints no report" with scenarios {
  with_tool(() => {
    expect run_command("-", input: "student,A:1\nAna,1\nAna,2\n")
      == CommandResult { exit_code: 1, stderr: "standings: line 3: Ana already has a row\n" }

    write_file("latin1.csv", concat(["student,A:1\nZo", [0xeb], ",1\n"]))
    expect run_command("latin1.csv")
      == CommandResult { exit_code: 1, stderr: "standings: the sheet isn't UTF-8 text\n" }
  })
}

test "a sheet with semicolons or tabs is refused for its first heading" with scenarios {
  input = "student;A:1\nAn;7\nBo;3\n".replace(";", each(";", "\t"))
  stderr = "standings: line 1: the first column has to be headed \"student\"\n"
  with_tool(() => {
    expect run_command("- --team 1", input: input) == CommandResult { exit_code: 1, stderr }
  })
}

test "a paper that's both excused and marked exits with 1" with scenarios {
  input = "student,A:1,A:2\nAn,7,0\nBo,excused,0\n"
  stderr = "standings: line 3: Bo is excused from A, but its other cells aren't blank\n"
  with_tool(() => {
    expect run_command("- --team 1", input: input) == CommandResult { exit_code: 1, stderr }
  })
}

test "a mark above its top exits with 1" with scenarios {
  input = "student,T1:1,T1:2\nAl,7,7\nBo,77,0\nCy,3,0\nout of,7,7\n"
  stderr = "standings: line 3: Bo has 77 for T1:1, which is out of 7\n"
  with_tool(() => {
    expect run_command("- --team 1", input: input) == CommandResult { exit_code: 1, stderr }
  })
}

test "a blank is reported before an earlier mark that's above its top" with scenarios {
  input = "student,A:1,A:2\nout of,7,7\nAn,8,0\nBo,3,\n"
  stderr = "standings: line 4: Bo has a blank for A:2, "
    + "not a whole number from 0 to 4294967295 or \"excused\"\n"
  with_tool(() => {
    expect run_command("- --team 1", input: input) == CommandResult { exit_code: 1, stderr }
  })
}

test "a row of averages exits with 1, and can't change the team" with scenarios {
  students = "student,A:1,B:1,C:1\nAn,6,7,4\nBo,7,0,7\nCy,5,6,3\n"
  stderr = "standings: line 5: \"Average\" looks like a summary. "
    + "Delete the row, or give a student's fuller name\n"
  with_tool(() => {
    expect run_command("- --team 1", input: students).stdout.contains("Selected: An\n")
    expect run_command("- --team 1", input: "{students}Average,6,4,5\n")
      == CommandResult { exit_code: 1, stderr }
  })
}

test "a column of totals exits with 1, and can't make a place secure" with scenarios {
  input = "student,A:1,A:Total,B:1,B:Total\nout of,7,7,7,7\nAn,5,5,2,2\nBo,4,4,1,1\n"
  stderr = "standings: line 1: the heading \"A:Total\" looks like a summary. Delete the column\n"
  with_tool(() => {
    expect run_command("- --team 1 --remark 2", input: input)
      == CommandResult { exit_code: 1, stderr }
  })
}

// Command lines that are refused

test "a bad command line or a missing file exits with 2" with scenarios {
  with_tool(() => {
    stderr = "standings: \"missing.csv\": no such file or folder\n"
    expect run_command("missing.csv") == CommandResult { exit_code: 2, stderr }
    expect run_command("").exit_code == 2
    expect run_command("- --team 0", input: "student,A:1\nAna,1\n").exit_code == 2
  })
}

test "--remark needs top marks, and a limit of at least 1" with scenarios {
  stderr = "standings: --remark needs the top marks, in a row named \"out of\"\n"
  with_tool(() => {
    expect run_command("- --team 1 --remark 2", input: "student,T1:1\nAl,7\nBo,3\n")
      == CommandResult { exit_code: 2, stderr }
    expect run_command("- --remark 0", input: "student,A:1\nout of,7\nAl,7\n").exit_code == 2
  })
}

test "--reserves has to be a whole number of at least 1" with scenarios {
  input = "student,T1:1\nAl,7\nBo,3\n"
  with_tool(() => {
    for count in ["0", "-1", "1.5", "two", ""] {
      run = run_command("- --team 1 --reserves {count}", input: input)
      expect run.exit_code == 2 and run.stdout == ""
    }

    expect run_command("- --team 1 --reserves 0", input: input).stderr.contains("at least 1")
  })
}
