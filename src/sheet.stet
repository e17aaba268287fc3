// Reads the coaches' mark sheet, a CSV file with a row for each student and a column for each
// problem:
//
//     student,Algebra:1,Algebra:2,Geometry:1,Geometry:2
//     out of,7,7,7,7
//     Ana,7,3,excused,
//
// The row of top marks is optional.
import csv
import unicode
import ./camp { Total }
import ./naming { is_name, is_summary, name_key }

pub type Mark = u32
type Top = Mark where 1 <= it <= 100
pub type Paper = marked(List<Mark>) | excused

// `papers` is in the same order as the sheet's students.
pub data Test { name: Text, problem_count: Int, papers: List<Paper> } where problem_count > 0

// The students are in order of name, so that nothing depends on the order of the rows.
// `full_marks` has an item for each test, if the sheet gives top marks.
pub data Sheet { students: List<Text>, tests: List<Test>, full_marks: List<Total>? = none }

pub data Invalid { line: Int, message: Text }

// One row of the file, with its cells trimmed, and the number that a refusal gives for it.
data Line { number: Int, cells: List<Text> }

// The positions of one test's columns.
data Columns { name: Text, positions: List<Size> }

// `headings` has every cell of the first row, including "student".
data Header { headings: List<Text>, tests: List<Columns> }

data Row { line: Int, student: Text, papers: List<Paper> }

fn Line.invalid(self, take message: Text) -> Invalid { Invalid { line: @number, message } }

spec fn has_no_summary(headings: [Text]) -> Bool {
  every position in 1..headings.size {
    (test, problem) = headings[position].cut_last(':')
    not is_summary(unicode.trim(test)) and not is_summary(unicode.trim(problem else ""))
  }
}

fn read_header(line: Line) -> Header {
  claim if succeeds {
    result.headings == line.cells and has_no_summary(result.headings)
  }

  headings = line.cells
  if name_key(headings[0]) != "student" {
    fail line.invalid("the first column has to be headed \"student\"")
  }

  var tests = Map<Text, Columns>(), problems = Set<(Text, Text)>()
  for position in 1..headings.size {
    heading = headings[position]
    (before, after) = heading.cut_last(':')
    test = unicode.trim(before)
    problem = unicode.trim(after else "")
    if not is_name(test) or not is_name(problem) {
      fail line.invalid("the heading \"{heading}\" isn't of the form TEST:PROBLEM")
    }

    if is_summary(test) or is_summary(problem) {
      fail line.invalid("the heading \"{heading}\" looks like a summary. Delete the column")
    }

    key = name_key(test)
    if not problems.add((key, name_key(problem))) {
      fail line.invalid("there are two columns for {heading}")
    }

    tests.get_or_insert(key, Columns { name: test, positions: [] }).positions.push(position)
  }

  if tests.is_empty() { fail line.invalid("there are no columns of marks") }

  Header { headings, tests: tests.values() }
}

fn says_excused(cell: Str) -> Bool { cell.equals_no_case_ascii("excused") }

fn read_mark(cell: Str) -> Mark? { Mark.of(try cell.parse_digits(10)) }

fn read_top(cell: Str) -> Top? { Top.of(try read_mark(cell)) }

fn quoted(cell: Str) -> Text {
  if cell.is_empty() { "a blank" } else { "\"{cell}\"" }
}

spec fn is_excuse(cell: [u8]) -> Bool { cell.equals_no_case_ascii("excused") }

// An absence needs the word in one of the test's cells, and nothing else in the others. A mark
// needs a cell that has only its digits.
spec fn is_written(paper: Paper, cells: [Text], positions: [Size]) -> Bool {
  (every at in positions { at < cells.size }) and match paper {
    :excused => (any at in positions { is_excuse(cells[at]) })
      and every at in positions { is_excuse(cells[at]) or cells[at].size == 0 }
    :marked(marks) => marks.size == positions.size and every problem, at in positions {
      cells[at].parse_digits(10) is some(number) and number == marks[problem]
    }
  }
}

spec fn is_row_of(row: Row, cells: [Text], tests: [Columns]) -> Bool {
  cells.get(0) == row.student
    and row.papers.size == tests.size
    and every at, test in tests { is_written(row.papers[at], cells, test.positions) }
}

fn read_paper(line: Line, header: Header, test: Columns) -> Paper {
  claim if succeeds { is_written(result, line.cells, test.positions) }

  cells = line.cells
  if test.positions.any(at => says_excused(cells[at])) {
    if test.positions.all(at => says_excused(cells[at]) or cells[at].is_empty()) { return :excused }

    fail line.invalid("{cells[0]} is excused from {test.name}, but its other cells aren't blank")
  }

  :marked(test.positions.map(at => {
    read_mark(cells[at]) else {
      found = "{quoted(cells[at])} for {header.headings[at]}"
      expected = "a whole number from 0 to {Mark.max_value()} or \"excused\""
      fail line.invalid("{cells[0]} has {found}, not {expected}")
    }
  }))
}

fn check_width(line: Line, header: Header) {
  width = header.headings.size
  if line.cells.size != width {
    fail line.invalid("the header has {width} cells, but this row has {line.cells.size}")
  }
}

fn read_row(line: Line, header: Header) -> Row {
  claim if succeeds {
    is_row_of(result, line.cells, header.tests) and not is_summary(result.student)
  }

  student = line.cells[0]

  // This comes first, or the coach would be asked to mend a summary's decimals and blanks.
  if is_summary(student) {
    advice = "Delete the row, or give a student's fuller name"
    fail line.invalid("\"{student}\" looks like a summary. {advice}")
  }

  check_width(line, header)
  if not is_name(student) {
    fail line.invalid("the student's name is blank or has a control character")
  }

  papers = header.tests.map(test => read_paper(line, header, test))
  Row { line: line.number, student, papers }
}

// Returns each test's top marks, in the order of its problems.
fn read_tops(line: Line, header: Header) -> List<List<Top>> {
  claim if succeeds {
    result.size == header.tests.size and every at, test in header.tests {
      result[at].size == test.positions.size and every problem, position in test.positions {
        line.cells.get(position) is some(cell)
          and cell.parse_digits(10) is some(number)
          and number == result[at][problem]
      }
    }
  }

  check_width(line, header)
  header.tests.map(test => test.positions.map(at => {
    read_top(line.cells[at]) else {
      found = "{quoted(line.cells[at])} for {header.headings[at]}"
      fail line.invalid("the top marks have {found}, not a whole number from 1 to 100")
    }
  }))
}

fn full_marks_of(tops: [List<Top>]) -> List<Total> { tops.map(test => test.sum(top => Int(top))) }

spec fn is_within_tops(row: Row, tops: [List<Top>]) -> Bool {
  every test, paper in row.papers {
    if paper is :marked(marks) {
      every problem, mark in marks {
        tops.get(test) is some(own) and own.get(problem) is some(top) and mark <= top
      }
    }
  }
}

fn check_marks(row: Row, header: Header, tops: [List<Top>]) {
  claim succeeds == is_within_tops(row, tops)

  for test, paper in row.papers {
    :marked(marks) = paper else continue
    for problem, mark in marks {
      top = tops[test][problem]
      if mark > top {
        heading = header.headings[header.tests[test].positions[problem]]
        message = "{row.student} has {mark} for {heading}, which is out of {top}"
        fail Invalid { line: row.line, message }
      }
    }
  }
}

// Skips the rows of empty cells that spreadsheets write.
fn next_line(edit reader: csv.Reader) -> Line? {
  loop {
    has_row = reader.next() catch e { fail Invalid { line: e.line, message: "{e.kind.message()}" } }
    if not has_row { return none }
    cells: List<Text> = reader.row.map(cell => copy unicode.trim(cell))
    if cells.any(cell => not cell.is_empty()) { return Line { number: reader.line, cells } }
  }
}

// The student at this position has the row's name, and the row's paper on each test.
spec fn holds_row(marks: Sheet, student: Int, row: Row) -> Bool {
  marks.students.get(student) == row.student and every at, test in marks.tests {
    test.papers.get(student) is some(paper) and row.papers.get(at) == paper
  }
}

spec fn has_tests(marks: Sheet, header: Header) -> Bool {
  marks.tests.size == header.tests.size and every at, test in marks.tests {
    test.name == header.tests[at].name
      and test.problem_count == header.tests[at].positions.size
      and test.papers.size == marks.students.size
  }
}

// Sorts the students by name, and gathers their papers by test.
fn arrange(take rows: List<Row>, header: Header, take full_marks: List<Total>?) -> Sheet {
  claim has_tests(result, header) and result.students.size == old rows.size
  claim result.full_marks == old full_marks
  claim every student in 0..result.students.size {
    any row in old rows { holds_row(result, student, row) }
  }

  claim every row in old rows {
    any student in 0..result.students.size { holds_row(result, student, row) }
  }

  rows.sort_by(row => name_key(row.student))

  var tests = List<Test>()
  for at, test in header.tests {
    papers = rows.map(row => row.papers[at])
    tests.push(Test { name: test.name, problem_count: test.positions.size, papers })
  }

  marks = Sheet { students: rows.map(row => row.student), tests, full_marks }
  prove every student, row in rows { holds_row(marks, student, row) }
  marks
}

pub fn parse(text: Str) -> Sheet {
  // Each student's papers were read from one row, which has their name.
  claim if succeeds {
    every student in 0..result.students.size {
      any read_row(_, _) returned row { holds_row(result, student, row) }
    }
  }

  // No row that was read is lost.
  claim if succeeds {
    every read_row(_, _) returned row {
      any student in 0..result.students.size { holds_row(result, student, row) }
    }
  }

  claim if succeeds { read_row never failed }

  // A summary is never scored, as marks or as a student.
  claim before read_row(_, used) { has_no_summary(used.headings) }
  claim if succeeds {
    every name in result.students { not is_summary(name) }
  }

  // There are full marks exactly if top marks were read. They're the sums of those, and no mark is
  // above its top.
  claim if succeeds { (result.full_marks is none) == read_tops never called }
  claim if succeeds {
    every read_tops(_, _) returned tops {
      result.full_marks is some(full)
        and full.size == tops.size
        and (every test, own in tops { full[test] == own.sum(top => Int(top)) })
        and every read_row(_, _) returned row { is_within_tops(row, tops) }
    }
  }

  var reader = csv.reader(text, ',')
  first = next_line(edit reader) else fail Invalid { line: 1, message: "the sheet is empty" }
  header = read_header(first)

  var rows = List<Row>(), names = Set<Text>()
  var tops: List<List<Top>>? = none
  while next_line(edit reader) is some(line) {
    invariant every kept in rows {
      any read_row(_, _) returned row { row == kept }
    }

    invariant every read_row(_, _) returned row { rows.has(row) }
    invariant (tops is none) == read_tops never called
    invariant every read_tops(_, _) returned given { tops == given }

    if name_key(line.cells[0]) == name_key("out of") {
      if tops is not none { fail line.invalid("there's already an \"out of\" row") }
      tops = read_tops(line, header)
      continue
    }

    row = read_row(line, header)
    if not names.add(name_key(row.student)) { fail line.invalid("{row.student} already has a row") }

    rows.push(row)
  }

  if rows.is_empty() { fail first.invalid("no students follow the header") }

  // The top marks may come last, so no mark can be checked until now.
  if tops is some(given) {
    for row in rows { check_marks(row, header, given) }
  }

  arrange(rows, header, tops.map(given => full_marks_of(given)))
}
