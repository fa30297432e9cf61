// A plain model of `unwind`, which does as a team leader would without it: cuts the routine there,
// pastes the suggested moves, and works out the way back.
import ./helpers { Run, rehearsed, suggested_lines }
import ./routine
import ./sky { meters }

// Returns the lines that stand for an `unwind` after `before`. The first sets their speed, and the
// last sets it back. There are none if nothing is twisted.
pub fn unwind_by_hand(before: Str) -> List<Text> {
  run = Run(before)
  Run { plan, flown: cut, .. } = run
  var lines: List<Text> = suggested_lines(run.printed())
    .lines()
    .filter(line => not line.contains("#"))
    .map(line => "{line.trim()}")
  if lines.is_empty() { return [] }

  row = rehearsed(before + lines.join("\n")).now.points
  places = cut.order.map(kite => cut.now.points[kite])
  heights = List.filled_by(row.size, kite => sky.Point { x: row[kite].x, y: places[kite].y })
  for (from, to) in [(row, heights), (heights, places)] {
    targets = to.map(point => "{meters(point.x)},{meters(point.y)}")
    if from != to { lines.push("all: line to {targets.join(" ")}") }
  }

  lines + ["speed {meters(plan.speed)}"]
}

// The same for `unwind here`: takes a plain `unwind`'s wheels and passes, and shifts them to the
// kites' own row. Returns none if the lines are clear, or the usual row has to be used.
pub fn unwind_here_by_hand(before: Str) -> List<Text>? {
  Run { plan, flown: cut, unwound } = Run(before)
  own = cut.now.points.sorted_by(point => point.x)
  gaps = List.filled_by(own.size - 1, at => own[at + 1].x - own[at].x)
  gap = gaps[0]
  is_row = gaps.all(other => other == gap) and own.all(point => point.y == own[0].y)
  if cut.is_clear() or not is_row or gap < 1000 { return none }

  usual = unwound.rehearsal.now.points
  var lines: List<Text> = ["speed {meters(min(gap, plan.speed))}"]
  for line in unwind_by_hand(before) {
    if line.cut_text(" around ") is (start, some(rest)) {
      center = rest.cut(',').0.to_float() else panic("a point begins with a number")
      place = (center * 1000 - F64(usual[0].x)) / F64(usual[1].x - usual[0].x)
      x = (F64(own[0].x) + place * F64(gap)) / 1000
      turns = rest.cut(' ').1 else panic("a move's loop gives its turns")
      lines.push("{start} around {x},{meters(own[0].y)} {turns}")
    } else if line.contains(": line left ") or line.contains(": line right ") {
      lines.push("{line.cut_last(' ').0} {meters(gap)}")
    }
  }

  // A routine is refused for the ground, the edge of the sky or a fourth decimal.
  pasted = rehearsed(before + lines.join("\n")) catch routine.Mistake(_) { return none }

  if gap >= plan.distance and pasted.lookout.calls != cut.lookout.calls { return none }
  lines + ["speed {meters(plan.speed)}"]
}
