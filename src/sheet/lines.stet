// Splits the file into rows of cells, and reads a cell as a number.
part of sheet

// One row of the file, with its cells trimmed, and the number that a refusal gives for it.
data Line { number: Int, cells: List<Text> }

fn Line.invalid(self, take message: Text) -> Invalid { Invalid { line: @number, message } }

// Skips the rows of empty cells that spreadsheets write.
fn next_line(edit reader: csv.Reader) -> Line? {
  loop {
    has_row = reader.next() catch e { fail Invalid { line: e.line, message: "{e.kind.message()}" } }
    if not has_row { return none }
    cells: List<Text> = reader.row.map(cell => copy unicode.trim(cell))
    if cells.any(cell => not cell.is_empty()) { return Line { number: reader.line, cells } }
  }
}

fn read_mark(cell: Str) -> Mark? { Mark.of(try cell.parse_digits(10)) }

fn quoted(cell: Str) -> Text {
  if cell.is_empty() { "a blank" } else { "\"{cell}\"" }
}
