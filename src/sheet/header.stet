// Reads the headings, and groups the columns into tests.
part of sheet

// The positions of one test's columns.
data Columns { name: Text, positions: List<Size> }

// `headings` has every cell of the first row, including "student".
data Header { headings: List<Text>, tests: List<Columns> }

spec fn has_no_summary(headings: [Text]) -> Bool {
  every position in 1..headings.size {
    (test, problem) = headings[position].cut_last(':')
    not is_summary(unicode.trim(test)) and not is_summary(unicode.trim(problem else ""))
  }
}

fn read_header(line: Line) -> Header {
  claim if succeeds {
    result.headings == line.cells and has_no_summary(result.headings)
  }

  headings = line.cells
  if name_key(headings[0]) != "student" {
    fail line.invalid("the first column has to be headed \"student\"")
  }

  var tests = Map<Text, Columns>(), problems = Set<(Text, Text)>()
  for position in 1..headings.size {
    heading = headings[position]
    (before, after) = heading.cut_last(':')
    test = unicode.trim(before)
    problem = unicode.trim(after else "")
    if not is_name(test) or not is_name(problem) {
      fail line.invalid("the heading \"{heading}\" isn't of the form TEST:PROBLEM")
    }

    if is_summary(test) or is_summary(problem) {
      fail line.invalid("the heading \"{heading}\" looks like a summary. Delete the column")
    }

    key = name_key(test)
    if not problems.add((key, name_key(problem))) {
      fail line.invalid("there are two columns for {heading}")
    }

    tests.get_or_insert(key, Columns { name: test, positions: [] }).positions.push(position)
  }

  if tests.is_empty() { fail line.invalid("there are no columns of marks") }

  Header { headings, tests: tests.values() }
}

fn check_width(line: Line, header: Header) {
  width = header.headings.size
  if line.cells.size != width {
    fail line.invalid("the header has {width} cells, but this row has {line.cells.size}")
  }
}
