import ./braid { Way }
import ./braid_model { windings }
import ./helpers { Run, rehearsed }
import ./rehearsal { Rehearsal }
import ./turns { Picks, merge_wheels, picked_turns }

const six: List<Text> = ["A", "B", "C", "D", "E", "F"]

fn six_pilots() -> Text {
  List.filled_by(6, kite => "pilot {six[kite]} at {kite * 4}\n").join("")
}

fn Move.fliers(self) -> List<Text> {
  names = @lines.flat_map(line => line.cut(':').0.words().map(word => "{word}"))
  six.filter(name => names.has(name) or names.has("all"))
}

fn Move.wheel_way(self) -> Way? {
  if not @summary.starts_with("Wheel") { return none }
  if @summary.contains("anticlockwise") { Way.anticlockwise } else { Way.clockwise }
}

fn write_in_turn(turns: [Turn], row: Row) -> List<Move> {
  var moves = List<Move>(), names = copy six
  for turn in turns {
    moves.push(write_turn(turn, row, names))
    for swap in turn.swaps() { names.swap(swap.place, swap.place + 1) }
  }

  moves
}

// Flies the turns in the row that six kites would form to keep this distance.
pub fn fly_turns(turns: [Turn], distance: Int, together: Bool = false) -> Rehearsal {
  var text = six_pilots() + "distance {distance}\nwait 1\n"
  launched = rehearsed(text)
  row = rows.usual_row(routine.read(text), launched.now.points)
  moves = if together {
    write_together(turns, row, six).flat_map(group => group)
  } else {
    write_in_turn(turns, row)
  }

  forming = form_row(row, launched.now.points, launched.order)
  for move in forming + moves { text.add(move.lines.join("\n") + "\n") }
  rehearsed(text)
}

test "joining wheels leaves the same tangle and no more close calls, even in a squeezed row" (
  picks: Picks,
) {
  set_time_limit(120s)
  turns = picked_turns(picks)

  // Six kites are at most 180 m apart in their row.
  distance = each(2, 180, 200)
  apart = fly_turns(turns, distance)
  joined = fly_turns(merge_wheels(turns), distance)
  expect windings(6, joined.tangle.swaps) == windings(6, apart.tangle.swaps)
  expect joined.lookout.calls.size <= apart.lookout.calls.size
}

test "each move goes into the figure just after the last that flies any of its kites" (
  picks: Picks,
) {
  row = Row { left: 0, spacing: 3000, height: 20_000 }
  var figures = List<Group>()
  for move in write_in_turn(picked_turns(picks), row) {
    last = figures.find_last_where(
      figure => figure.any(other => other.fliers().any(name => move.fliers().has(name)))
    )
    next = if last is some(at) { at + 1 } else { 0 }
    if next == figures.size {
      figures.push([move])
    } else {
      figures[next].push(Move { ..move, lines: ["and {move.lines[0]}"] + move.lines[1..] })
    }
  }

  expect write_together(picked_turns(picks), row, six) == figures
}

test "flying moves together leaves the same tangle and places, with no close call" (picks: Picks) {
  apart = fly_turns(picked_turns(picks), 2)
  at_once = fly_turns(merge_wheels(picked_turns(picks)), 2, together: true)
  expect windings(6, at_once.tangle.swaps) == windings(6, apart.tangle.swaps)
  expect at_once.now.points == apart.now.points and at_once.lookout.calls.is_empty()
}

// Six kites in a row 30 m up. In each figure, those left and right of a split wheel at once.
type Split = Int where 2 <= it <= 4
type Spin = (Way, HalfTurns)
type HalfTurns = Int where 1 <= it <= 4
type Wheelings = List<(Split, Spin, Spin)> where it.size <= 3

fn wheeling_routine(wheelings: Wheelings) -> Text {
  var text = six_pilots() + "all: line up 30\n", names = copy six
  for (split, left, right) in wheelings {
    for (first, end, (way, half_turns)) in [(0, Int(split), left), (Int(split), 6, right)] {
      if first > 0 { text.add("and ") }
      text.add("{names[first..end].join(" ")}: loop {way.name} ")
      text.add("around {(first + end - 1) * 2},30 turns {meters(half_turns * 500)}\n")
      if half_turns % 2 == 1 { names[first..end].reverse() }
    }
  }

  text
}

test "no kites are told to wheel the same way twice running" (wheelings: Wheelings) {
  moves = Run(wheeling_routine(wheelings)).unwound.moves
  for at, move in moves {
    way = move.wheel_way() else continue
    kites = move.fliers()
    next = moves[at + 1..].first_where(later => later.fliers().any(name => kites.has(name)))
      else continue
    expect next.fliers() != kites or next.wheel_way() != way
  }
}
