// Writes the moves of an unwinding, in words and as lines of a routine.
import ./routine { Kite }
import ./rows { Row }
import ./sky { Point, meters }
import ./turns { Pass, Turn, Wheel, group_numbers }
import ./wording { listed }

// A move in words, and as lines of a routine. Those begin with `and` if it's flown along with the
// move before it.
pub data Move { summary: Text, lines: List<Text> }

// Moves that are flown together, as one figure.
pub type Group = List<Move>

pub fn one_by_one(moves: [Move]) -> List<Group> { moves.map(move => [move]) }

// The kites keep their order, so no lines cross. They spread out before they level, since cutting
// that corner could bring two of them too close.
pub fn form_row(row: Row, points: [Point], order: [Kite]) -> List<Move> {
  var columns = List.filled(points.size, 0), moves = List<Move>()
  for slot, kite in order { columns[kite] = row.x(slot) }
  if columns != points.map(point => Int(point.x)) {
    targets = List.filled_by(points.size, kite => point_text(columns[kite], points[kite].y))
    moves.push(all_line_to("Move sideways to {meters(row.spacing)} m apart", targets))
  }

  if points.any(point => point.y != row.height) {
    targets = columns.map(x => point_text(x, row.height))
    moves.push(all_line_to("Form a row {meters(row.height)} m up", targets))
  }

  moves
}

// Takes the kites, in their pilots' order, to points that run from left to right. This is forming
// the row backward, so it crosses no lines and cuts no corner either.
pub fn leave_row(row: Row, points: [Point]) -> List<Move> {
  columns = List.filled_by(points.size, kite => row.x(kite))
  var moves = List<Move>()
  if points.any(point => point.y != row.height) {
    targets = List.filled_by(points.size, kite => point_text(columns[kite], points[kite].y))
    moves.push(all_line_to("Return to the heights", targets))
  }

  if columns != points.map(point => Int(point.x)) {
    targets = points.map(point => point_text(point.x, point.y))
    moves.push(all_line_to("Return to the places", targets))
  }

  moves
}

fn all_line_to(summary: Str, targets: [Text]) -> Move {
  Move { summary, lines: ["all: line to {targets.join(" ")}"] }
}

pub fn write_together(turns: [Turn], row: Row, take names: List<Text>) -> List<Group> {
  var groups = List<Group>()
  for index, at in group_numbers(turns, names.size) {
    turn = turns[index]
    var move = write_turn(turn, row, names)
    if at == groups.size { groups.push([]) } else { move.lines[0].insert(0, "and ") }
    groups[at].push(move)
    for swap in turn.swaps() { names.swap(swap.place, swap.place + 1) }
  }

  groups
}

// `names` has the pilot of the kite in each slot of the row.
fn write_turn(turn: Turn, row: Row, names: [Text]) -> Move {
  match turn {
    :wheel(Wheel { first, last, way, half_turns }) => {
      group = names[first..last + 1]
      is_everyone = group.size == names.size and group.size > 2
      turns = if half_turns % 2 == 0 { "{half_turns / 2}" } else { "{half_turns / 2}.5" }
      amount = match half_turns {
        1 => "half a turn"
        2 => "one turn"
        else => "{turns} turns"
      }

      who = if is_everyone { "all" } else { group.join(" ") }
      Move {
        summary: "Wheel {amount} {way.name}: {if is_everyone { "everyone" } else { listed(group) }}",
        lines: ["{who}: loop {way.name} around {middle_text(row, first, last)} turns {turns}"],
      }
    }
    :pass(Pass { from, to, way }) => {
      is_rightward = from < to
      others = if is_rightward { names[from + 1..to + 1] } else { names[to..from] }
      level = if is_rightward == (way == :clockwise) { "over" } else { "under" }
      make_room = if is_rightward { "left" } else { "right" }
      Move {
        summary: "{names[from]} passes {level} {listed(others)}",
        lines: [
          "{names[from]}: loop {way.name} around {middle_text(row, from, to)} turns 0.5",
          "and {others.join(" ")}: line {make_room} {meters(row.spacing)}",
        ],
      }
    }
  }
}

fn middle_text(row: Row, a: Size, b: Size) -> Text {
  point_text((row.x(a) + row.x(b)) / 2, row.height)
}

fn point_text(x: Int, y: Int) -> Text { "{meters(x)},{meters(y)}" }
