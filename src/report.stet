// Writes the report that the coaches read.
import unicode
import ./camp { Camp }

pub fn write(camp: Camp) -> Text {
  var rows: List<List<Text>> = [["Student"] + camp.tests.map(test => test.name)]
  for student, name in camp.students {
    rows.push([name] + camp.tests.map(test => test.totals[student].map(n => "{n}") else "excused"))
  }

  unicode.format_table(rows, [])
}
