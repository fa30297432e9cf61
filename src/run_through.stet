// Rehearses a whole routine, from the launch to its last line.
import ./rehearsal { Rehearsal, written_lines }
import ./routine { Routine }
import ./unwinding

pub fn rehearse(routine: Routine) -> Rehearsal {
  require routine.pilots.map(pilot => pilot.launches).is_sorted()
  claim if succeeds {
    result.pilots == routine.pilots
      and result.lookout.distance == routine.distance
      and written_lines(result.figures) == routine.figures.map(figure => figure.lines)
      and result.covers_its_figures()
  }

  var flown = Rehearsal.new(routine)
  for figure in routine.figures {
    match figure.action {
      :unwind(request) => unwinding.fly_unwind(edit flown, routine, figure.lines, request)
      :wait(_) | :fly(_, _) => flown.fly(figure, :written)
    }
  }

  flown
}
