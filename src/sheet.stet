// Reads the coaches' mark sheet, a CSV file with a row for each student and a column for each
// problem:
//
//     student,Algebra:1,Algebra:2,Geometry:1,Geometry:2
//     out of,7,7,7,7
//     Ana,7,3,excused,
//
// The row of top marks is optional.
part sheet/lines, sheet/header, sheet/papers, sheet/tops

import csv
import unicode
import ./camp { Total }
import ./naming { is_name, is_summary, name_key }

pub type Mark = u32
pub type Paper = marked(List<Mark>) | excused

// `papers` is in the same order as the sheet's students.
pub data Test { name: Text, problem_count: Int, papers: List<Paper> } where problem_count > 0

// The students are in order of name, so that nothing depends on the order of the rows.
// `full_marks` has an item for each test, if the sheet gives top marks.
pub data Sheet { students: List<Text>, tests: List<Test>, full_marks: List<Total>? = none }

pub data Invalid { line: Int, message: Text }

// The student at this position has the row's name, and the row's paper on each test.
spec fn holds_row(marks: Sheet, student: Int, row: Row) -> Bool {
  marks.students.get(student) == row.student and every at, test in marks.tests {
    test.papers.get(student) is some(paper) and row.papers.get(at) == paper
  }
}

spec fn has_tests(marks: Sheet, header: Header) -> Bool {
  marks.tests.size == header.tests.size and every at, test in marks.tests {
    test.name == header.tests[at].name
      and test.problem_count == header.tests[at].positions.size
      and test.papers.size == marks.students.size
  }
}

// Sorts the students by name, and gathers their papers by test.
fn arrange(take rows: List<Row>, header: Header, take full_marks: List<Total>?) -> Sheet {
  claim has_tests(result, header) and result.students.size == old rows.size
  claim result.full_marks == old full_marks
  claim every student in 0..result.students.size {
    any row in old rows { holds_row(result, student, row) }
  }

  claim every row in old rows {
    any student in 0..result.students.size { holds_row(result, student, row) }
  }

  rows.sort_by(row => name_key(row.student))

  var tests = List<Test>()
  for at, test in header.tests {
    papers = rows.map(row => row.papers[at])
    tests.push(Test { name: test.name, problem_count: test.positions.size, papers })
  }

  marks = Sheet { students: rows.map(row => row.student), tests, full_marks }
  prove every student, row in rows { holds_row(marks, student, row) }
  marks
}

pub fn parse(text: Str) -> Sheet {
  // Each student's papers were read from one row, which has their name.
  claim if succeeds {
    every student in 0..result.students.size {
      any read_row(_, _) returned row { holds_row(result, student, row) }
    }
  }

  // No row that was read is lost.
  claim if succeeds {
    every read_row(_, _) returned row {
      any student in 0..result.students.size { holds_row(result, student, row) }
    }
  }

  claim if succeeds { read_row never failed }

  // A summary is never scored, as marks or as a student.
  claim before read_row(_, used) { has_no_summary(used.headings) }
  claim if succeeds {
    every name in result.students { not is_summary(name) }
  }

  // There are full marks exactly if top marks were read. They're the sums of those, and no mark is
  // above its top.
  claim if succeeds { (result.full_marks is none) == read_tops never called }
  claim if succeeds {
    every read_tops(_, _) returned tops {
      result.full_marks is some(full)
        and full.size == tops.size
        and (every test, own in tops { full[test] == own.sum(top => Int(top)) })
        and every read_row(_, _) returned row { is_within_tops(row, tops) }
    }
  }

  var reader = csv.reader(text, ',')
  first = next_line(edit reader) else fail Invalid { line: 1, message: "the sheet is empty" }
  header = read_header(first)

  var rows = List<Row>(), names = Set<Text>()
  var tops: List<List<Top>>? = none
  while next_line(edit reader) is some(line) {
    invariant every kept in rows {
      any read_row(_, _) returned row { row == kept }
    }

    invariant every read_row(_, _) returned row { rows.has(row) }
    invariant (tops is none) == read_tops never called
    invariant every read_tops(_, _) returned given { tops == given }

    if name_key(line.cells[0]) == name_key("out of") {
      if tops is not none { fail line.invalid("there's already an \"out of\" row") }
      tops = read_tops(line, header)
      continue
    }

    row = read_row(line, header)
    if not names.add(name_key(row.student)) { fail line.invalid("{row.student} already has a row") }

    rows.push(row)
  }

  if rows.is_empty() { fail first.invalid("no students follow the header") }

  // The top marks may come last, so no mark can be checked until now.
  if tops is some(given) {
    for row in rows { check_marks(row, header, given) }
  }

  arrange(rows, header, tops.map(given => full_marks_of(given)))
}
