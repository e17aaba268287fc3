import cli
import io
import system
import ./older
import ./remark
import ./report
import ./reserves
import ./review
import ./sheet
import ./team { TeamSize }

// Ranks an olympiad camp's students from a CSV sheet of problem marks. The header is like
// student,TST1:1,TST1:2,TST2:1 and each cell is a whole number or the word excused. A mistyped
// heading makes an extra test. A row named "out of" may give each problem's top mark.
// Delete any row or column named total, sum, average, mean, median or maximum. A summary under any
// other name is read as a student or as marks. Leave out a test that isn't marked yet, or that one
// student sat alone. Curly and straight apostrophes match, but other spellings, such as ONeil for
// O'Neil, are different names.
data Options {
  sheet: cli.FileOrDash,
  team: TeamSize = 6,         // how many students to select
  closest: Count = 5,         // how many of the closest decisions to list
  remark: remark.Limit?,      // list the re-marks of up to N marks that would change the team
  reserves: reserves.Count?,  // name N reserves, any who tie with them, and any unresolved tie
}

type Count = Int where it >= 1

Options is cli.Cli { sheet as "SHEET" }

fn report_error(exit_code: u8, message: Str) -> u8 {
  io.report(exit_code, "standings: {system.unquoted_line(message)}")
}

fn read_input(file: cli.FileOrDash) -> List<u8> { io.reader_or_stdin(file.path()).read_all() }

fn main() -> u8 {
  // The report is about the sheet that was read, with its top marks, and the options that were
  // given. Its findings come from `review.of`, which checks Python's answers against each other.
  claim before report.write(camp, size, findings, count, reserve_count) {
    any review.of(reviewed, _, trials) returned made {
      reviewed == camp
        and made == findings
        and review.is_review_of(findings, camp, size)
        and review.has_tried(findings, camp, size, trials)
        and (any sheet.parse(_) returned marks {
          older.is_totaled(marks, camp) and trials?.full_marks == marks.full_marks
        })
        and any cli.read<Options>(_, _, _, _, _) returned options {
          options.team == size
            and options.closest == count
            and options.reserves == reserve_count
            and options.remark == trials?.remark_limit
        }
    }
  }

  claim before sheet.parse(text) {
    any read_input(_) returned input { text.bytes == input }
  }

  // An exit code of 0 means that just that report was printed, and all of it.
  claim if result == 0 {
    every report.write(_, _, _, _, _) returned output { io.printed() == output.bytes }
  }

  // Only the command line's own answer, to --help, exits with 0 and no report.
  claim if result == 0 { report.write returned _ or cli.report called }

  options = cli.read<Options>("standings") catch e { return cli.report(e) }
  input = read_input(options.sheet) catch e { return report_error(2, "{e}") }
  text = input.utf8() else return report_error(1, "the sheet isn't UTF-8 text")
  marks = sheet.parse(text) catch e { return report_error(1, "line {e.line}: {e.message}") }

  if options.remark is not none and marks.full_marks is none {
    return report_error(2, "--remark needs the top marks, in a row named \"out of\"")
  }

  camp = older.total_papers(marks)
  findings = review.of(camp, options.team, review.trials_for(marks.full_marks, options.remark))
  output = report.write(camp, options.team, findings, options.closest, options.reserves)
  io.with_stdout(add => add(output)) catch e {
    return report_error(3, "the report is incomplete: {e}")
  }

  0
}
