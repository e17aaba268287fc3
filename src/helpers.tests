import ./camp { Camp, Test, Total }

// Makes a camp from rows such as "Ana 7 - 3", which have a total for each of the tests T1, T2 and
// so on. A dash is an excused absence.
pub fn camp_of(rows: [Str]) -> Camp {
  cells = rows.map(row => row.words().list())
  tests = List.filled_by(cells[0].size - 1, at => {
    totals: List<Total?> = cells.map(row => Total.of(try row[at + 1].to_int()))
    Test { name: "T{at + 1}", problem_count: 1, totals }
  })

  Camp { students: cells.map(row => copy row[0]), tests }
}
