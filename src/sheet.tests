import random
import tasks

fn refusal(text: Str) -> Text {
  _ = parse(text) catch e { return "{e.line}: {e.message}" }
  "accepted"
}

fn paper(cells: Str) -> Paper { parse("student,A:1,A:2\nAna,{cells}\n").tests[0].papers[0] }

test "columns are grouped by test, and students are sorted by name" {
  expect parse("Student,Day 1:a,B:1,day 1:b\nzoe,1,2,3\nAl,4,excused,6\n") == Sheet {
    students: ["Al", "zoe"],
    tests: [
      Test { name: "Day 1", problem_count: 2, papers: [:marked([4, 6]), :marked([1, 3])] },
      Test { name: "B", problem_count: 1, papers: [:excused, :marked([2])] },
    ],
  }
}

test "a spreadsheet's export is accepted" {
  exported = parse("\u{feff}student,A:1\r\n\"Li, Wei\", 7 \r\n,\r\n\r\n")
  expect exported.students == ["Li, Wei"] and exported.tests[0].papers == [:marked([7])]
}

test "an absence is written in any of the test's cells" {
  expect paper(each("excused,", ",Excused", "EXCUSED,excused")) == :excused
  expect paper("0,0") == :marked([0, 0])
}

test "a blank or mistyped cell is neither a mark nor an absence" {
  bad = each("", " ", "-", "-1", "+1", "3.5", "1e2", "7 7", "O", "absent", "excuse", "4294967296")
  expect paper(each("{bad},7", "7,{bad}", "{bad},{bad}", "{bad},")) fails Invalid { line: 2, .. }
}

test "a paper can't be both marked and excused" {
  expect refusal("student,A:1,A:2\nAna,excused,{each("0", "7", "?")}")
    == "2: Ana is excused from A, but its other cells aren't blank"
}

test "a bad header is refused" {
  expect refusal("") == "1: the sheet is empty"
  expect refusal("Ana,7") == `1: the first column has to be headed "student"`
  expect refusal("student\nAna") == "1: there are no columns of marks"
  expect refusal("student,A:1,a: 1") == "1: there are two columns for a: 1"
  expect refusal("student,A:1") == "1: no students follow the header"

  heading = each("Total", "A:", ":1", "")
  expect refusal("student,{heading}")
    == "1: the heading \"{heading}\" isn't of the form TEST:PROBLEM"
}

test "a bad row is refused, with its line" {
  expect refusal("student,A:1\n\nAna,")
    == `3: Ana has a blank for A:1, not a whole number from 0 to 4294967295 or "excused"`
  expect refusal("student,A:1\nAna") == "2: the header has 2 cells, but this row has 1"
  expect refusal("student,A:1\nAna,1,2") == "2: the header has 2 cells, but this row has 3"
  expect refusal("student,A:1\nAna,1\n ana,2") == "3: ana already has a row"
  expect refusal("student,A:1\n\"Ana,1") == "2: a quote isn't closed"
  expect refusal("student,A:1\n{each("", "A\u{1b}[2J")},1")
    == "2: the student's name is blank or has a control character"
}

test "the top marks aren't a student, and add up to each test's full marks" {
  var lines: List<Text> = ["student,A:1,B:1,A:2", "Bo,3,excused,0", "Al,0,1,100"]
  plain = parse(lines.join("\n"))
  expect plain.full_marks is none

  lines.insert(each(1..=3), "{each("out of", " Out  OF", "out\u{a0}of\u{200b}")},3,1,100")
  expect parse(lines.join("\n")) == Sheet { ..plain, full_marks: [103, 1] }
}

test "a name that only looks like the top marks' is a student's" {
  name = each("outof", "out of 7", "out-of")
  expect parse("student,A:1\n{name},7").students == [name]
}

test "a top mark is a whole number from 1 to 100" {
  bad = each("0", "101", "-1", "+7", "3.5", "excused", "4294967297")
  expect refusal("student,A:1,A:2\nAna,0,0\nout of,7,{bad}")
    == "3: the top marks have \"{bad}\" for A:2, not a whole number from 1 to 100"
}

test "a bad row of top marks is refused, with its line" {
  expect refusal("student,A:1\nout of,\nAna,0")
    == "2: the top marks have a blank for A:1, not a whole number from 1 to 100"
  expect refusal("student,A:1\nout of\nAna,0") == "2: the header has 2 cells, but this row has 1"
  expect refusal("student,A:1\nout of,7,7\nAna,0")
    == "2: the header has 2 cells, but this row has 3"
  expect refusal("student,A:1\nout of,7\nAna,0\nOut Of,7") == `4: there's already an "out of" row`
  expect refusal("student,A:1\nout of,7") == "1: no students follow the header"
}

test "the first mark above its top is refused, even if the total is within full marks" {
  expect refusal("student,A:1,B:1,A:2\nout of,7,9,3\n\nZo,0,9,4\nAl,8,0,0")
    == "4: Zo has 4 for A:2, which is out of 3"
  expect refusal("student,A:1,B:1\nAl,7,7\nBo,excused,8\nout of,7,7")
    == "3: Bo has 8 for B:1, which is out of 7"
}

test "case and surrounding spaces are ignored beyond ASCII too" {
  expect refusal("student,A:1\nÉlodie,1\nélodie,2") == "3: élodie already has a row"
  expect refusal("student,Été:É,été:é") == "1: there are two columns for été:é"
  expect parse("student,Été:1,été\u{a0}:2\n\u{a0}Al\u{a0},7\u{a0},\u{a0}3") == Sheet {
    students: ["Al"],
    tests: [Test { name: "Été", problem_count: 2, papers: [:marked([7, 3])] }],
  }
}

test "a letter that has an apostrophe in it matches any other apostrophe" {
  name = each("'n", "\u{2bc}n")
  expect refusal("student,A:1\n\u{149},1\n{name},2") == "3: {name} already has a row"
}

test "a heading with a no-break space doesn't split its test in two" {
  expect parse("student,Day 1:1,Day\u{a0}1:2\nAna,7,3").tests
    == [Test { name: "Day 1", problem_count: 2, papers: [:marked([7, 3])] }]
}

test "an invisible character doesn't give a student a second row, or a blank a name" {
  expect refusal("student,A:1\nAna,7\nAna\u{200b},7") == "3: Ana\u{200b} already has a row"
  expect refusal("student,A:1\n\u{200b},7")
    == "2: the student's name is blank or has a control character"
}

const spaces: [Str] = [" ", "  ", "\u{a0}", "\u{2009}", "\u{202f}", "\u{3000}", " \u{200b} "]

const apostrophes: [Str] = ["'", "\u{2019}", "\u{2018}", "\u{2bc}"]

const invisible: [Str] = [
  "\u{ad}",
  "\u{34f}",
  "\u{200b}",
  "\u{200c}",
  "\u{200d}",
  "\u{2060}",
  "\u{3164}",
  "\u{fe0f}",
  "\u{feff}",
]

// Writes a name as it might be typed or pasted another time. A reader would see the same name.
fn retyped(name: Str, edit rng: random.Rng) -> Text {
  var text = ""
  for c in unicode.nfd(" {name} ").chars {
    if rng.below(4) == 0 { text.add(invisible[rng.below(invisible.size)]) }
    if c == ' ' {
      text.add(spaces[rng.below(spaces.size)])
    } else if c == '\'' {
      text.add(apostrophes[rng.below(apostrophes.size)])
    } else {
      text.push_char(if rng.below(2) == 0 { c } else { unicode.upper_char(c) })
    }
  }

  text
}

// These all read differently, though some only just.
const names: [Str] = [
  "Li Wei", "LiWei", "Li-Wei", "Zoë", "Zoe", "Day 1 1", "Day 11", "李 伟", "O'Neil", "ONeil",
  "O Neil", "O`Neil", "'t Hart's",
]

test "two names are the same exactly when they read the same" (seed: u32) {
  var rng = random.new(seed)
  for first in names {
    for second in names {
      a = retyped(first, edit rng)
      b = retyped(second, edit rng)
      is_same = first == second
      expect refusal("student,A:1\n{a},1\n{b},2").ends_with("already has a row") == is_same
      expect refusal("student,A:{a},A:{b}\nAl,1,2").contains("two columns") == is_same
      expect parse("student,{a}:1,{b}:2\nAl,1,2").tests.size == if is_same { 1 } else { 2 }
    }
  }
}

test "how names are typed doesn't change the students' order" (seed: u32) {
  var rng = random.new(seed)
  var plain = "student,A:1", again = "student,A:1"
  for mark, name in names {
    plain.add("\n{name},{mark}")
    again.add("\n{retyped(name, edit rng)},{mark}")
  }

  expect parse(again).tests == parse(plain).tests
}

test "a name that reads as a blank is refused" (seed: u32) {
  var rng = random.new(seed)
  blank = retyped("", edit rng)
  expect refusal("student,A:1\n{blank},1").contains("name is blank")
  expect refusal("student,{each("{blank}:1", "A:{blank}")}\nAl,1").contains("TEST:PROBLEM")
}

const summaries: [Str] = ["total", "sum", "average", "mean", "median", "maximum"]

// These only come close to a summary word, or have one as a part.
const not_summaries: [Str] = ["Max", "Sum Wai", "Totals", "Subtotal", "Me an", "Mean 1", "Médian"]

// A spreadsheet's formulas leave all of these in a row.
const summary_cells: [Str] = [",6,4", ",5.5,4.33", ",99,99", ",#DIV/0!,excused", ",,", ",6", ""]

test "a row is refused as a summary exactly when its whole name is a summary word" (seed: u32) {
  var rng = random.new(seed)
  for word in summaries + not_summaries {
    name = retyped(word, edit rng)
    var lines: List<Text> = ["student,A:1,B:1", "An,6,7", "out of,7,7", "Bo,7,0"]
    at = 1 + rng.below(lines.size)
    if summaries.has(word) {
      lines.insert(at, name + summary_cells[rng.below(summary_cells.size)])
      expect refusal(lines.join("\n"))
        .starts_with("{at + 1}: \"{unicode.trim(name)}\" looks like a summary. Delete the row")
    } else {
      lines.insert(at, "{name},6,4")
      expect parse(lines.join("\n")).students.has(unicode.trim(name))
    }
  }
}

test "a column is refused as a summary exactly when its whole test or problem is a summary word" (
  seed: u32,
) {
  var rng = random.new(seed)
  for word in summaries + not_summaries {
    name = retyped(word, edit rng)
    for heading in ["{name}:1", "A:{name}", "A:1:{name}", "{name}:{name}"] {
      var headings: List<Text> = ["A:1", "B:1"]
      headings.insert(rng.below(3), heading)
      blank_lines = rng.below(3)
      expect refusal("{"\n".repeat(blank_lines)}student,{headings.join(",")}\nAn,1,2,3")
        == if summaries.has(word) {
          "{blank_lines + 1}: the heading \"{unicode.trim(heading)}\" looks like a summary. "
            + "Delete the column"
        } else {
          "accepted"
        }
    }
  }
}

test "a damaged sheet is read or refused, without a panic" (position: u8, new_byte: u8?) {
  tops = each("", "out of,7,7,3\n")
  var input = copy "student,A:1,A:2,B:1\n\"Li, Wei\",7,0,3\n{tops}Bo,excused,,1\n".bytes
  index = Int(position) % input.size
  if new_byte is some(byte) { input[index] = byte } else { input.truncate(index) }
  _ = tasks.isolated(limits: tasks.Limits { cpu: :total(1s) }, () => refusal(input.utf8_lossy()))
}
