// Reads the coaches' mark sheet, a CSV file with a row for each student and a column for each
// problem:
//
//     student,Algebra:1,Algebra:2,Geometry:1,Geometry:2
//     Ana,7,3,excused,
import csv
import unicode

pub type Mark = u32
pub type Paper = marked(List<Mark>) | excused

// `papers` is in the same order as the sheet's students.
pub data Test { name: Text, problem_count: Int, papers: List<Paper> } where problem_count > 0

// The students are in order of name, so that nothing depends on the order of the rows.
pub data Sheet { students: List<Text>, tests: List<Test> }

pub data Invalid { line: Int, message: Text }

// The positions of one test's columns.
data Columns { test: Text, positions: List<Size> }
data Row { student: Text, papers: List<Paper> }

fn is_name(name: Str) -> Bool {
  not name.is_empty() and not name.chars.any(c => c.is_unsafe_to_print())
}

fn read_header(cells: [Text], line: Int) -> List<Columns> {
  if unicode.name_key(cells[0]) != "student" {
    fail Invalid { line, message: "the first column has to be headed \"student\"" }
  }

  var tests = Map<Text, Columns>(), problems = Set<(Text, Text)>()
  for position in 1..cells.size {
    heading = cells[position]
    (before, after) = heading.cut_last(':')
    test = unicode.trim(before)
    problem = unicode.trim(after else "")
    if not is_name(test) or not is_name(problem) {
      fail Invalid { line, message: "the heading \"{heading}\" isn't of the form TEST:PROBLEM" }
    }

    key = unicode.name_key(test)
    if not problems.add((key, unicode.name_key(problem))) {
      fail Invalid { line, message: "there are two columns for {heading}" }
    }

    tests.get_or_insert(key, Columns { test, positions: [] }).positions.push(position)
  }

  if tests.is_empty() {
    fail Invalid { line, message: "there are no columns of marks" }
  }

  tests.values()
}

fn says_excused(cell: Str) -> Bool { cell.equals_no_case_ascii("excused") }

fn read_mark(cell: Str) -> Mark? { Mark.of(try cell.parse_digits(10)) }

fn read_paper(cells: [Text], columns: Columns, header: [Text], line: Int) -> Paper {
  if columns.positions.any(at => says_excused(cells[at])) {
    if columns.positions.all(at => says_excused(cells[at]) or cells[at].is_empty()) {
      return :excused
    }

    message = "{cells[0]} is excused from {columns.test}, but its other cells aren't blank"
    fail Invalid { line, message }
  }

  :marked(columns.positions.map(at => {
    read_mark(cells[at]) else {
      found = if cells[at].is_empty() { "a blank" } else { "\"{cells[at]}\"" }
      expected = "a whole number from 0 to {Mark.max_value()} or \"excused\""
      fail Invalid { line, message: "{cells[0]} has {found} for {header[at]}, not {expected}" }
    }
  }))
}

fn read_row(cells: [Text], tests: [Columns], header: [Text], line: Int) -> Row {
  if cells.size != header.size {
    message = "the header has {header.size} cells, but this row has {cells.size}"
    fail Invalid { line, message }
  }

  if not is_name(cells[0]) {
    fail Invalid { line, message: "the student's name is blank or has a control character" }
  }

  Row { student: cells[0], papers: tests.map(test => read_paper(cells, test, header, line)) }
}

// Returns the next row's cells, trimmed. It skips the rows of empty cells that spreadsheets write.
fn next_cells(edit reader: csv.Reader) -> List<Text>? {
  loop {
    has_row = reader.next() catch e { fail Invalid { line: e.line, message: "{e.kind.message()}" } }
    if not has_row { return none }
    cells: List<Text> = reader.row.map(cell => copy unicode.trim(cell))
    if cells.any(cell => not cell.is_empty()) { return cells }
  }
}

pub fn parse(text: Str) -> Sheet {
  var reader = csv.reader(text, ',')
  header = next_cells(edit reader) else fail Invalid { line: 1, message: "the sheet is empty" }
  header_line = reader.line
  columns = read_header(header, header_line)

  var rows = List<Row>(), names = Set<Text>()
  while next_cells(edit reader) is some(cells) {
    row = read_row(cells, columns, header, reader.line)
    if not names.add(unicode.name_key(row.student)) {
      fail Invalid { line: reader.line, message: "{row.student} already has a row" }
    }

    rows.push(row)
  }

  if rows.is_empty() {
    fail Invalid { line: header_line, message: "no students follow the header" }
  }

  rows.sort_by(row => unicode.name_key(row.student))

  var tests = List<Test>()
  for at, test in columns {
    papers = rows.map(row => row.papers[at])
    tests.push(Test { name: test.test, problem_count: test.positions.size, papers })
  }

  Sheet { students: rows.map(row => row.student), tests }
}
