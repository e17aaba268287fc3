// Reads the row named "out of", and checks the students' marks against it.
part of sheet

type Top = Mark where 1 <= it <= 100

fn read_top(cell: Str) -> Top? { Top.of(try read_mark(cell)) }

// Returns each test's top marks, in the order of its problems.
fn read_tops(line: Line, header: Header) -> List<List<Top>> {
  claim if succeeds {
    result.size == header.tests.size and every at, test in header.tests {
      result[at].size == test.positions.size and every problem, position in test.positions {
        line.cells.get(position) is some(cell)
          and cell.parse_digits(10) is some(number)
          and number == result[at][problem]
      }
    }
  }

  check_width(line, header)
  header.tests.map(test => test.positions.map(at => {
    read_top(line.cells[at]) else {
      found = "{quoted(line.cells[at])} for {header.headings[at]}"
      fail line.invalid("the top marks have {found}, not a whole number from 1 to 100")
    }
  }))
}

fn full_marks_of(tops: [List<Top>]) -> List<Total> { tops.map(test => test.sum(top => Int(top))) }

spec fn is_within_tops(row: Row, tops: [List<Top>]) -> Bool {
  every test, paper in row.papers {
    if paper is :marked(marks) {
      every problem, mark in marks {
        tops.get(test) is some(own) and own.get(problem) is some(top) and mark <= top
      }
    }
  }
}

fn check_marks(row: Row, header: Header, tops: [List<Top>]) {
  claim succeeds == is_within_tops(row, tops)

  for test, paper in row.papers {
    :marked(marks) = paper else continue
    for problem, mark in marks {
      top = tops[test][problem]
      if mark > top {
        heading = header.headings[header.tests[test].positions[problem]]
        message = "{row.student} has {mark} for {heading}, which is out of {top}"
        fail Invalid { line: row.line, message }
      }
    }
  }
}
