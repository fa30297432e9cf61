// Shorthands for tests that start from a routine's text.
import ./rehearsal { Rehearsal }
import ./report
import ./routine { Routine }
import ./run_through { rehearse }
import ./unwinding { Unwinding }

pub fn rehearsed(text: Str) -> Rehearsal { rehearse(routine.read(text)) }

// All that the report and the picture are made from.
pub data Run { plan: Routine, flown: Rehearsal, unwound: Unwinding }

pub fn Run.new(text: Str) -> Run {
  plan = routine.read(text)
  flown = rehearse(plan)
  Run { plan, flown, unwound: unwinding.unwind(plan, flown) }
}

pub fn Run.printed(self) -> Text { report.write(@plan, @flown, @unwound) }

// Cuts out of a report the lines that it says to add to the routine. It's empty if there are none.
pub fn suggested_lines(printed: Str) -> Text {
  rest = printed.cut_text("add these lines at the end, and land after them:\n").1 else return ""
  rest.cut_text("\n\n").0
}
