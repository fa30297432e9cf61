// kites ROUTINE PICTURE
//
// Rehearses a kite team's routine, and prints its crossings, close calls and a way to unwind. Saves
// the flight as an animated SVG.
import cli
import io
import system
import ./picture
import ./report
import ./routine { Mistake }
import ./run_through
import ./unwinding

// Rehearses a kite team's routine, and says whether the lines end up clear.
data Options {
  routine: cli.File,  // the pilots and their figures
  picture: cli.File,  // where to save the animated SVG
}

Options is cli.Cli { routine as "ROUTINE", picture as "PICTURE" }

type Failure = bad_routine(Mistake) | cannot_start(Text) | output_lost(Text)

// A routine that's refused changes no file.
claim before io.save_or_print(_, _) { routine.read returned _ and run_through.rehearse returned _ }
claim never uses files except [files.read, io.save_or_print]

// No file is replaced without a look at what it is.
claim before io.save_or_print(out, _) { out is some(path) and last may_replace(path) returned true }

fn run(options: Options) {
  text = io.read_text(options.routine.path()) catch e { fail Failure.cannot_start("{e}") }
  is_same = io.is_same_file(options.routine.path(), options.picture.path()) catch e {
    fail Failure.output_lost("{e}")
  }

  if is_same {
    fail Failure.cannot_start("the picture would overwrite the routine")
  }

  plan = routine.read(text) catch e { fail Failure.bad_routine(e) }
  flown = run_through.rehearse(plan) catch e { fail Failure.bad_routine(e) }
  unwound = unwinding.unwind(plan, flown)
  svg = picture.draw(plan, flown, unwound)
  is_spare = may_replace(options.picture.path()) catch e { fail Failure.cannot_start("{e}") }
  if not is_spare {
    name = options.picture.text()
    fail Failure.cannot_start("\"{name}\" is not a picture, so it's left as it is")
  }

  io.save_or_print(options.picture.path(), add => add(svg)) catch e {
    fail Failure.output_lost("{e}")
  }

  io.with_stdout(add => add(report.write(plan, flown, unwound))) catch e {
    fail Failure.output_lost("the report is incomplete: {e}")
  }
}

// Says whether saving there would lose nothing but an old picture.
fn may_replace(path: Path) -> Bool {
  found = io.stat(path) else return true
  if found.kind != :file or found.size == 0 or is_stream(path) { return true }

  // A save follows links, so the name that counts is the one at their end.
  io.real_path(path).ends_with(".svg") or io.open(path).read_exact(0, 4) == "<svg".bytes
}

// The shell may have sent one of these to a file, but saving adds to that and doesn't replace it.
fn is_stream(path: Path) -> Bool {
  name = path.display()
  if name.strip_prefix("/dev/fd/") is some(number) { return number.to_u64() is not none }
  name == "/dev/stdout" or name == "/dev/stderr"
}

fn report_error(exit_code: u8, message: Str) -> u8 {
  io.report(exit_code, "kites: {system.unquoted_line(message)}")
}

fn main() -> u8 {
  options = cli.read<Options>("kites") catch e { return cli.report(e) }
  run(options) catch failure {
    return match failure {
      :bad_routine(Mistake { line_number: some(number), message }) =>
        report_error(1, "line {number}: {message}")
      :bad_routine(mistake) => report_error(1, mistake.message)
      :cannot_start(message) => report_error(2, message)
      :output_lost(message) => report_error(3, message)
    }
  }

  0
}
