// kites ROUTINE
//
// Rehearses a kite team's routine, and prints its crossings, close calls and a way to unwind.
import cli
import io
import system
import ./rehearsal
import ./report
import ./routine { Mistake }
import ./unwinding

// Rehearses a kite team's routine, and says whether the lines end up clear.
data Options { routine: cli.File }

Options is cli.Cli { routine as "ROUTINE" }

type Failure = bad_routine(Mistake) | cannot_start(Text) | output_lost(Text)

fn run(options: Options) {
  text = io.read_text(options.routine.path()) catch e { fail Failure.cannot_start("{e}") }
  plan = routine.read(text) catch e { fail Failure.bad_routine(e) }
  flown = rehearsal.rehearse(plan) catch e { fail Failure.bad_routine(e) }
  unwound = unwinding.unwind(plan, flown)
  io.with_stdout(add => add(report.write(plan, flown, unwound))) catch e {
    fail Failure.output_lost("the report is incomplete: {e}")
  }
}

fn report_error(exit_code: u8, message: Str) -> u8 {
  io.report(exit_code, "kites: {system.unquoted_line(message)}")
}

fn main() -> u8 {
  options = cli.read<Options>("kites") catch e { return cli.report(e) }
  run(options) catch failure {
    return match failure {
      :bad_routine(Mistake { line_number: some(number), message }) =>
        report_error(1, "line {number}: {message}")
      :bad_routine(mistake) => report_error(1, mistake.message)
      :cannot_start(message) => report_error(2, message)
      :output_lost(message) => report_error(3, message)
    }
  }

  0
}
