import cli
import io
import system
import ./older
import ./report
import ./review
import ./sheet
import ./team { TeamSize }

// Ranks an olympiad camp's students from a CSV sheet of problem marks. The header is like
// student,TST1:1,TST1:2,TST2:1 and each cell is a whole number or the word excused.
data Options {
  sheet: cli.FileOrDash,
  team: TeamSize = 6,  // how many students to select
  closest: Count = 5,  // how many of the closest decisions to list
}

type Count = Int where it >= 1

Options is cli.Cli { sheet as "SHEET" }

fn report_error(exit_code: u8, message: Str) -> u8 {
  io.report(exit_code, "standings: {system.unquoted_line(message)}")
}

fn read_input(file: cli.FileOrDash) -> List<u8> { io.reader_or_stdin(file.path()).read_all() }

fn main() -> u8 {
  // The report is about the sheet that was read, and the team size that was asked for.
  claim before report.write(camp, size, findings, _) {
    review.is_review_of(findings, camp, size)
      and (any sheet.parse(_) returned marks { older.is_totaled(marks, camp) })
      and any cli.read<Options>(_, _, _, _, _) returned options { options.team == size }
  }

  // An exit code of 0 means that just that report was printed, and all of it.
  claim if result == 0 {
    every report.write(_, _, _, _) returned output { io.printed() == output.bytes }
  }

  options = cli.read<Options>("standings") catch e { return cli.report(e) }
  input = read_input(options.sheet) catch e { return report_error(2, "{e}") }
  text = input.utf8() else return report_error(1, "the sheet isn't UTF-8 text")
  marks = sheet.parse(text) catch e { return report_error(1, "line {e.line}: {e.message}") }

  camp = older.total_papers(marks)
  output = report.write(camp, options.team, review.of(camp, options.team), options.closest)
  io.with_stdout(add => add(output)) catch e {
    return report_error(3, "the report is incomplete: {e}")
  }

  0
}
