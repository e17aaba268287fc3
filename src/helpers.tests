import ./camp { Camp, Test, Total }
import ./drawn { Drawn }
import ./older
import ./review { Review }
import ./sheet

// Makes a camp from rows such as "Ana 7 - 3", which have a total for each of the tests T1, T2 and
// so on. A dash is an excused absence.
pub fn camp_of(rows: [Str]) -> Camp {
  cells = rows.map(row => row.words().list())
  tests = List.filled_by(cells[0].size - 1, at => {
    totals: List<Total?> = cells.map(row => Total.of(try row[at + 1].to_int()))
    Test { name: "T{at + 1}", problem_count: 1, totals }
  })

  Camp { students: cells.map(row => copy row[0]), tests }
}

// Takes a drawn camp from its sheet's text to its review, by the same steps as main.
pub fn reviewed(own: Drawn) -> (Camp, Review) {
  marks = sheet.parse(own.sheet())
  camp = older.total_papers(marks)
  findings = review.of(camp, own.seats, review.trials_for(marks.full_marks, own.remark_limit()))
  (camp, findings)
}
