// A plain model of `unwind`, which does as a team leader would without it: cuts the routine there,
// pastes the suggested moves, and works out the way back.
import ./rehearsal { rehearse }
import ./report
import ./routine
import ./sky { meters }
import ./unwinding

// Returns the lines that stand for an `unwind` after `before`. The first sets their speed, and the
// last sets it back. There are none if nothing is twisted.
pub fn unwind_by_hand(before: Str) -> List<Text> {
  plan = routine.read(before)
  cut = rehearse(plan)
  printed = report.write(plan, cut, unwinding.unwind(plan, cut))
  suggestion = printed.cut_text("land after them:\n").1 else return []
  var lines: List<Text> = suggestion.cut_text("\n\n").0
    .lines()
    .filter(line => not line.contains("#"))
    .map(line => "{line.trim()}")

  row = rehearse(routine.read(before + lines.join("\n"))).now.points
  places = cut.order.map(kite => cut.now.points[kite])
  heights = List.filled_by(row.size, kite => sky.Point { x: row[kite].x, y: places[kite].y })
  for (from, to) in [(row, heights), (heights, places)] {
    targets = to.map(point => "{meters(point.x)},{meters(point.y)}")
    if from != to { lines.push("all: line to {targets.join(" ")}") }
  }

  lines + ["speed {meters(plan.speed)}"]
}
