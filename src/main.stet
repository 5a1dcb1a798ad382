// The command: it reads a puzzle file, audits the puzzle and prints the report.
import cli
import io
import system
import ./audit
import ./counting
import ./formula
import ./puzzle
import ./puzzle_file
import ./report

type SetSize = Int where it >= 1

// Counts the locations that remain when solvers skip stages of a geocache puzzle.
data Options {
  file: cli.FileOrDash,  // the puzzle, or - for standard input
  skip: SetSize = 3,     // try every set of up to N stages
  exact: Bool,           // count past the ceiling, which is 100,000 unless the limit needs more
  plan: Bool,            // list the searches that each shortcut takes
  brief: Bool,           // leave out the sets that contain a smaller one that isn't a shortcut
}

Options is cli.Cli {
  file as "FILE", skip as "--skip N", exact as "--exact", plan as "--plan", brief as "--brief"
}

fn complain(exit_code: u8, message: Str) -> u8 {
  io.report(exit_code, "skipcheck: {system.unquoted_line(message)}")
}

fn check(text: Str, options: Options) -> Text {
  min_ceiling = if options.exact { counting.no_ceiling } else { counting.usual_ceiling }
  accepted = puzzle.accept(puzzle_file.read(text))
  audited = if options.brief {
    audit.brief(accepted, options.skip, min_ceiling)
  } else {
    audit.full(accepted, options.skip, min_ceiling)
  }

  report.write(accepted, audited, options.plan)
}

fn main() -> u8 {
  options = cli.read<Options>("skipcheck") catch e { return cli.report(e) }
  input = io.reader_or_stdin(options.file.path()).read_all() catch e { return complain(2, "{e}") }
  text = input.utf8() else return complain(2, "the puzzle isn't UTF-8 text")

  output = check(text, options) catch e {
    return match e {
      puzzle_file.Mistake(mistake) => complain(2, "{mistake}")
      puzzle.Rejection(rejection) => complain(1, "the puzzle is rejected: {rejection}")
      puzzle.TrueOverflow(overflow) =>
        complain(2, "with the true answers, {overflow.formula} overflows 64 bits")
      formula.Overflow(_) => complain(2, "a formula overflows 64 bits, so narrow the ranges")
    }
  }

  io.write_stdout(output) catch e { return complain(3, "the report is incomplete: {e}") }

  0
}
