// Reads a student's row, which has a paper or an absence for each test.
part of sheet

data Row { line: Int, student: Text, papers: List<Paper> }

spec fn is_excuse(cell: [u8]) -> Bool { cell.equals_no_case_ascii("excused") }

// An absence needs the word in one of the test's cells, and nothing else in the others. A mark
// needs a cell that has only its digits.
spec fn is_written(paper: Paper, cells: [Text], positions: [Size]) -> Bool {
  (every at in positions { at < cells.size }) and match paper {
    :excused => (any at in positions { is_excuse(cells[at]) })
      and every at in positions { is_excuse(cells[at]) or cells[at].size == 0 }
    :marked(marks) => marks.size == positions.size and every problem, at in positions {
      cells[at].parse_digits(10) is some(number) and number == marks[problem]
    }
  }
}

spec fn is_row_of(row: Row, cells: [Text], tests: [Columns]) -> Bool {
  cells.get(0) == row.student
    and row.papers.size == tests.size
    and every at, test in tests { is_written(row.papers[at], cells, test.positions) }
}

fn says_excused(cell: Str) -> Bool { cell.equals_no_case_ascii("excused") }

fn read_paper(line: Line, header: Header, test: Columns) -> Paper {
  claim if succeeds { is_written(result, line.cells, test.positions) }

  cells = line.cells
  if test.positions.any(at => says_excused(cells[at])) {
    if test.positions.all(at => says_excused(cells[at]) or cells[at].is_empty()) { return :excused }

    fail line.invalid("{cells[0]} is excused from {test.name}, but its other cells aren't blank")
  }

  :marked(test.positions.map(at => {
    read_mark(cells[at]) else {
      found = "{quoted(cells[at])} for {header.headings[at]}"
      expected = "a whole number from 0 to {Mark.max_value()} or \"excused\""
      fail line.invalid("{cells[0]} has {found}, not {expected}")
    }
  }))
}

fn read_row(line: Line, header: Header) -> Row {
  claim if succeeds {
    is_row_of(result, line.cells, header.tests) and not is_summary(result.student)
  }

  student = line.cells[0]

  // This comes first, or the coach would be asked to mend a summary's decimals and blanks.
  if is_summary(student) {
    advice = "Delete the row, or give a student's fuller name"
    fail line.invalid("\"{student}\" looks like a summary. {advice}")
  }

  check_width(line, header)
  if not is_name(student) {
    fail line.invalid("the student's name is blank or has a control character")
  }

  papers = header.tests.map(test => read_paper(line, header, test))
  Row { line: line.number, student, papers }
}
