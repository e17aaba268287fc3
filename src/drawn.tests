// Small camps of any shape, for comparing the program with the model in model.tests.
import random

// With so few marks, ties are common.
pub type Small = Int where 0 <= it <= 3
pub type Seats = Int where 1 <= it <= 5
type ProblemCount = Int where 1 <= it <= 3
type ProblemCounts = List<ProblemCount> where 1 <= it.size <= 5

// A row has room for the largest camp. A smaller camp uses its first papers, and their first marks.
pub type Paper = [Small; 3]
pub type Row = [Paper?; 5]
type Rows = List<Row> where 1 <= it.size <= 9

// Each problem is out of `least_top`, or its highest mark if that's more. The row of top marks
// comes after `rows_above` students, or last. Only such a sheet may be run with --remark.
pub data Tops { least_top: Top, rows_above: Small, remark_limit: Limit? }
type Limit = Int where 1 <= it <= 10
type Top = Int where 1 <= it <= 3

// An interleaved sheet has every test's first problem, then every second one, and so on.
pub data Drawn {
  problem_counts: ProblemCounts,
  rows: Rows,
  seats: Seats,
  is_interleaved: Bool,
  tops: Tops? = none,
}

pub fn student_name(student: Int) -> Text { "s{student}" }

pub fn test_name(test: Int) -> Text { "T{test}" }

pub fn Drawn.tests(self) -> List<Int> { List.filled_by(@problem_counts.size, test => test) }

pub fn Drawn.students(self) -> List<Int> { List.filled_by(@rows.size, student => student) }

pub fn Drawn.remark_limit(self) -> Int? { try (try @tops).remark_limit }

pub fn Drawn.top(self, test: Int, problem: Int) -> Int {
  tops = @tops else panic("the camp has top marks")
  var top: Int = tops.least_top
  for row in @rows {
    if row[test] is some(marks) { top = max(top, marks[problem]) }
  }

  top
}

// The rows are written last to first, and an absence is written in each of the ways that it may be.
pub fn Drawn.sheet(self) -> Text {
  var columns = List<(Int, Int)>()
  for test, count in @problem_counts {
    for problem in 0..count { columns.push((test, problem)) }
  }

  if @is_interleaved { columns.sort_by(column => column.1) }

  var text = "student"
  for (test, problem) in columns { text.add(",{test_name(test)}:{problem + 1}") }
  for student, row in reverse @rows {
    text.add("\n{student_name(student)}")
    for (test, problem) in columns {
      is_written = student % 2 == 0 or problem == student % @problem_counts[test]
      absence = if is_written { ",excused" } else { "," }
      text.add(row[test].map(marks => ",{marks[problem]}") else absence)
    }
  }

  tops = @tops else return text
  var lines: List<Text> = text.lines().map(line => copy line)
  cells = columns.map(((test, problem)) => "{@top(test, problem)}")
  lines.insert(min(1 + tops.rows_above, lines.size), "out of,{cells.join(",")}")
  lines.join("\n")
}

fn draw_paper(edit rng: random.Rng, top_mark: Small) -> Paper? {
  if rng.below(5) == 0 { return none }
  var marks: Paper = [0; 3]
  for edit mark in marks { mark = rng.below(top_mark + 1) }
  marks
}

// Generated values lean toward tiny camps, so this draws the sizes evenly. Some students copy an
// earlier row, since a long one would seldom be repeated by chance.
pub fn any_shape(edit rng: random.Rng) -> Drawn {
  top_mark = 1 + rng.below(3)
  var rows = List<Row>()
  for student in 0..1 + rng.below(9) {
    var row: Row = [none; 5]
    for edit paper in row { paper = draw_paper(edit rng, top_mark) }
    if student > 0 and rng.below(6) == 0 { row = rows[rng.below(student)] }
    rows.push(row)
  }

  problem_counts: List<ProblemCount> = List.filled_by(1 + rng.below(5), _ => 1 + rng.below(3))
  Drawn { problem_counts, rows, seats: 1 + rng.below(5), is_interleaved: rng.below(2) == 0 }
}

// Draws three tests with totals of at most 3, so that the tiebreaks are often needed.
pub fn crowded(edit rng: random.Rng) -> Drawn {
  rows: List<Row> = List.filled_by(1 + rng.below(9), _ => {
    var row: Row = [none; 5]
    for test in 0..3 {
      if Small.of(rng.below(5)) is some(mark) { row[test] = [mark, 0, 0] }
    }

    row
  })

  Drawn { problem_counts: [1, 2, 3], rows, seats: 1 + rng.below(5), is_interleaved: false }
}

// Draws the same camps on every run, half of each kind.
pub fn camps(count: Size) -> List<Drawn> {
  var rng = random.new(3)
  List.filled_by(count, at => if at % 2 == 0 { crowded(edit rng) } else { any_shape(edit rng) })
}

// In half of these, all who sat the first test tie on it. That's when an absence is likeliest to
// beat full marks, or to cost more than a zero.
pub fn camps_with_tops(count: Size) -> List<Drawn> {
  var rng = random.new(4), found = camps(count)
  for edit camp in found {
    remark_limit = Limit.of(rng.below(7))
    camp.tops = Tops { least_top: 1 + rng.below(3), rows_above: rng.below(4), remark_limit }
    if rng.below(2) == 0 { continue }
    mark: Small = if rng.below(2) == 0 { 0 } else { 3 }
    for student in 0..camp.rows.size {
      if camp.rows[student][0] is not none { camp.rows[student][0] = [mark; 3] }
    }
  }

  found
}
