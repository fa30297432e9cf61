import ./drawn_routines { Scenes, scene_text }
import ./flight_model { Model }
import ./helpers { Run, rehearsed, suggested_lines }
import ./routine as routines
import ./sky { meters, seconds }
import ./unwind_model { unwind_by_hand, unwind_here_by_hand }

const team = "pilot Ann at -6\npilot Bo at -2\npilot Cy at 2\npilot Di at 6\nall: line up 20\n"

fn unwound(text: Str) -> Unwinding { Run(text).unwound }

fn summaries(figures: Str) -> List<Text> { unwound(team + figures).moves.map(move => move.summary) }

test "clear lines need no moves" { expect summaries("all: loop clockwise up 3").is_empty() }

test "a follow-the-leader loop is undone by one wheel of the team" {
  expect summaries("follow Di Cy Bo Ann: loop clockwise down 5 then line right 14")
    == ["Move sideways to 3 m apart", "Wheel one turn anticlockwise: everyone"]
}

test "a kite that went over the team comes back over it" {
  moves = unwound(team + "Ann: line up 4 then line right 16").moves
  expect moves.map(move => move.summary)
    == ["Move sideways to 3 m apart", "Form a row 21 m up", "Ann passes over Bo, Cy and Di"]
  expect moves[2].lines
    == ["Ann: loop anticlockwise around 0,21 turns 0.5", "and Bo Cy Di: line right 3"]
}

test "more wraps than one loop can hold take two moves" {
  wraps = "Bo Cy: loop clockwise around 0,20 turns 60.5\n"
  expect summaries(wraps + wraps)[1..]
    == ["Wheel 100 turns anticlockwise: Bo and Cy", "Wheel 21 turns anticlockwise: Bo and Cy"]
}

test "a joined wheel has at most 100 turns, and the rest goes into another" {
  wraps = """
    Ann Bo: loop clockwise around -4,20 turns 50.5
    and Cy Di: loop anticlockwise around 4,20 turns 50.5

    """
  expect summaries(wraps + wraps)[1..] == [
    "Wheel 100 turns clockwise: Cy and Di",
    "Wheel 100 turns anticlockwise: Ann and Bo",
    "Wheel one turn clockwise: Cy and Di",
    "Wheel one turn anticlockwise: Ann and Bo",
  ]
}

test "a grid that has wheeled is told to wheel back, and then to turn its columns" {
  var text = List.filled_by(36, kite => "pilot P{kite} at {2 * kite - 35}\n").join("")
  places = List.filled_by(36, kite => "{kite / 6 * 4 - 10},{30 + kite % 6 * 4}")
  text.add("all: line to {places.join(" ")}\nall: loop clockwise around 0,40")
  moves = unwound(text).moves
  expect moves.size == 9 and moves[2].summary == "Wheel one turn anticlockwise: everyone"
  expect moves[8].summary == "Wheel half a turn clockwise: P35, P34, P33, P32, P31 and P30"
}

test "the row fits in the sky, wherever the team is and however far apart it has to be" {
  setting = each("distance 0.001", "distance 1000")
  (x, y) = each((-1000, 0), (990, 999))
  pilots = "pilot A at {x}\npilot B at {x + 5}\npilot C at {x + 10}\n{setting}\n"
  plait = "all: line to {x + 10},{y + 1} {x + 5},{y} {x},{y + 1}\nA: line to {x + 1},{y}"
  expect not unwound(pilots + plait).moves.is_empty()
}

fn routine_of(scenes: Scenes) -> Text {
  team + scenes.map(scene => scene_text(scene, left: -6, gap: 2)).join("")
}

test "the moves, added to the routine, clear the lines with no new close call" (scenes: Scenes) {
  var text = routine_of(scenes)
  before = rehearsed(text)
  for move in unwound(text).moves { text.add(move.lines.join("\n") + "\n") }
  after = rehearsed(text)
  expect after.is_clear() and after.order == [0, 1, 2, 3]
  expect after.lookout.calls.size == before.lookout.calls.size
}

test "the report says where its moves go, and whether they start from the ground" (scenes: Scenes) {
  text = routine_of(scenes)
  run = Run(text)
  printed = run.printed()
  expect rehearsed(text + suggested_lines(printed)).is_clear()

  has_landed = scenes.last() is some(scene) and scene.any(((_, y)) => y == 0)
  expect printed.contains("put `unwind` before the landing")
    == (has_landed and not run.flown.is_clear())
}

// In quarters of a meter a second, so it may be between two tenths, and under the suggested speed.
type Quarters = Int where 2 <= it <= 40

fn aloft(scenes: Scenes, speed: Quarters) -> Text {
  routine_of(scenes) + "all: line up 0.001\nspeed {meters(speed * 250)}\n"
}

test "an `unwind` flies what a team leader would write by hand" (scenes: Scenes, speed: Quarters) {
  before = aloft(scenes, speed)
  after = "\nAnn: line up 3 then line right 5\nspeed 50"
  by_hand = rehearsed(before + unwind_by_hand(before).join("\n") + after)
  flown = rehearsed(before + "unwind" + after)
  expect flown.figures.map(figure => figure.lines).filter(lines => lines != ["unwind"])
    == by_hand.figures.map(figure => figure.lines)
  expect flown.now == by_hand.now and flown.entries == by_hand.entries
  expect flown.lookout.calls == by_hand.lookout.calls
}

type Meters = Int where 1 <= it <= 4

test "an `unwind` clears the lines, refills the places, and is only too close where they are" (
  scenes: Scenes,
  distance: Meters,
) {
  text = "distance {distance}\n" + aloft(scenes, 32)
  before = rehearsed(text)
  after = rehearsed(text + "unwind")
  expect after.is_clear() and after.twisted_landings() == before.twisted_landings()
  points = after.now.points
  expect points.map(point => point.x).is_sorted()
  expect points.sorted_by(point => (point.x, point.y))
    == before.now.points.sorted_by(point => (point.x, point.y))
  for call in after.lookout.calls[before.lookout.calls.size..] {
    gap = points[call.first].place().distance_to(points[call.second].place())
    expect gap < F64(distance * 1000) and F64(call.nearest) == gap.floor()
  }
}

test "an `unwind` is refused just when the lines are twisted and a kite is down" (scenes: Scenes) {
  text = routine_of(scenes)
  is_down = scenes.last() is some(scene) and scene.any(((_, y)) => y == 0)
  line = each("unwind", "unwind in 3600", "unwind here", "unwind here in 3600")
  if is_down and not rehearsed(text).is_clear() {
    expect rehearsed(text + line) fails Mistake { line_number, message }
      and line_number == 6 + scenes.size
      and message.contains("ground")
  } else {
    expect rehearsed(text + line).is_clear()
  }
}

test "stacked places are handed out in the order that their lines had" {
  // Ann flies over Bo, and comes back to just above or below him, so her line is still right of
  // his.
  height = each(15, 25)
  figures = "Ann: line up 5 then line to 0,25 then line to -2,{height}\nunwind"
  expect rehearsed(team + figures).now.points[..2]
    == [Point { x: -2000, y: 20_000 }, Point { x: -2000, y: height * 1000 }]
}

type Milliseconds = Int where 1 <= it <= 200_000

test "`unwind in` is on time at the lowest speed that the model fits in, or gives the least time" (
  scenes: Scenes,
  speed: Quarters,
  allowed: Milliseconds,
) {
  set_time_limit(120s)
  before = aloft(scenes, speed)
  start = rehearsed(before).now.time
  text = before + "unwind in {meters(allowed)}\nspeed 100"
  by_hand = unwind_by_hand(before)
  if by_hand.is_empty() {
    expect rehearsed(text).now.time == start + allowed * 1000
    return
  }

  var needed = 0
  for tenths in 100..=speed * 250 by 100 {
    pasted = before + "speed {meters(tenths)}\n" + by_hand[1..].join("\n")
    needed = sky.whole(Model.new(routines.read(pasted)).end) - start
    if needed > allowed * 1000 { continue }

    flown = rehearsed(text)
    expect flown.now.time == start + allowed * 1000 and flown.entries == rehearsed(pasted).entries
    expect flown.figures.any(figure => figure.role == :unwind(:as_asked(tenths)))
    return
  }

  least = needed.round_up(10_000)
  expect rehearsed(text) fails Mistake { message, .. }
    and message.contains(" {seconds(least)} seconds")
  expect rehearsed(before + "unwind in {seconds(least)}").now.time == start + least
  expect rehearsed(before + "unwind in {seconds(least - 10_000)}") fails Mistake { .. }
}

test "moves may fill an `unwind in` exactly, or leave a microsecond, or most of an hour" {
  (milliseconds, speed, hovers): (Int, Speed, Int) =
    each((204, 46_200, 0), (616, 15_300, 1), (3_600_000, 100, 3_505_752_220))
  text =
    "pilot A at -1.5\npilot B at 1.5\nspeed 100\nall: line up 16\nall: loop clockwise around 0,16\n"
  flown = rehearsed(text + "unwind in {meters(milliseconds)}")
  expect flown.now.time == rehearsed(text).now.time + milliseconds * 1000
  expect flown.figures[2].role == :unwind(:as_asked(speed))
  expect flown.now.time - flown.figures[3].flight.end == hovers
}

// The scenes twist the lines, and the kites then form a row without changing sides.
fn in_row(scenes: Scenes, gap: Int, height: Int) -> Text {
  text = routine_of(scenes)
  var targets: List<Text> = List.filled(4, "")
  for place, kite in rehearsed(text).order {
    targets[kite] = "{meters(place * gap - 2001)},{meters(height)}"
  }

  text + "all: line to {targets.join(" ")}\n"
}

// Returns what became of the routine's last `unwind`.
fn outcome_of(text: Str) -> rehearsal.Outcome {
  for _, figure in reverse rehearsed(text).figures {
    if figure.role is :unwind(outcome) { return outcome }
  }

  panic("the routine has an `unwind`")
}

type Slack = Int where 0 <= it <= 500

test "`unwind here` adds no close call to a row that isn't too close" (
  scenes: Scenes,
  slack: Slack,
) {
  set_time_limit(120s)
  text = in_row(scenes, 2000 + slack, 20_000)
  line = each("unwind here", "unwind here in 200")
  expect rehearsed(text + line).lookout.calls == rehearsed(text).lookout.calls
}

// A has gone over B and C, and has to pass back over them.
fn passed_over(gap: Int, height: Int = 16_000) -> Text {
  (x, y) = (meters(gap), meters(height))
  """
    pilot A at -5
    pilot B at 0
    pilot C at 5
    all: line up 16
    A: loop clockwise around 0,16 turns 0.5
    and B C: line left 5
    all: line to {x},{y} -{x},{y} 0,{y}

    """
}

// A and B have wheeled once, and have to wheel back.
fn wheeled(gap: Int, height: Int = 16_000) -> Text {
  """
    pilot A at -2
    pilot B at 2
    all: line up 16
    all: loop clockwise around 0,16
    all: line to 0,{meters(height)} {meters(gap)},{meters(height)}

    """
}

test "a pass that would come too close is flown in the usual row, but a wheel needs less room" {
  expect outcome_of(passed_over(2370) + "unwind here") == :not_here(3000)
  expect outcome_of(passed_over(2380) + "unwind here") == :as_asked(2380)
  expect outcome_of(wheeled(2002) + "unwind here") == :as_asked(2002)

  // Rounding would get this one flagged.
  expect outcome_of(wheeled(2000) + "unwind here") == :not_here(3000)
}

test "kites stay in a row that's too close already" {
  text = passed_over(1999) + "unwind here"
  expect outcome_of(text) == :as_asked(1999)
  expect rehearsed(text).lookout.calls.any(call => call.nearest < 1700)
}

test "the least time is the usual row's if the kites' own would bring them too close" {
  text = passed_over(2200)
  expect rehearsed(text + "unwind here in {each("0.1", "1.37")}") fails Mistake { message, .. }
    and message == "at speed 8, unwinding needs at least 1.38 seconds"
  expect outcome_of(text + "unwind here in 1.38") == :not_here(8000)
}

// These are on both sides of the least gap and of the chosen distance, and some are odd.
const gaps = [998, 1000, 1501, 2000, 2200, 2400, 4000, 5001, 12_000]

// The lowest and the highest leave room for only some moves.
const heights = [20_000, 1000, 4000, 998_000]

type GapChoice = Int where 0 <= it <= 8
type HeightChoice = Int where 0 <= it <= 3

fn lines_but_unwinds(flown: Rehearsal) -> List<List<Text>> {
  flown.figures.filter(figure => figure.role is not :unwind(_)).map(figure => figure.lines)
}

test "`unwind here` flies what a team leader would write by hand, and ends where `unwind` does" (
  scenes: Scenes,
  gap: GapChoice,
  height: HeightChoice,
  speed: Quarters,
) {
  set_time_limit(120s)
  before = in_row(scenes, gaps[gap], heights[height]) + "speed {meters(speed * 250)}\n"
  in_place = unwind_here_by_hand(before)
  is_usual = in_place is none and not rehearsed(before).is_clear()
  expect (outcome_of(before + "unwind here") is :not_here(_)) == is_usual

  by_hand = rehearsed(before + (in_place else unwind_by_hand(before)).join("\n"))
  flown = rehearsed(before + "unwind here\nspeed 50")
  expect lines_but_unwinds(flown) == lines_but_unwinds(by_hand)
  expect flown.now == by_hand.now and flown.entries == by_hand.entries
  expect flown.lookout.calls == by_hand.lookout.calls
  expect flown.is_clear() and flown.now.points == rehearsed(before + "unwind").now.points
}

test "`unwind here in` needs just the time that the model's moves take, and takes what it's given" (
  scenes: Scenes,
  gap: GapChoice,
  height: HeightChoice,
) {
  set_time_limit(120s)
  before = in_row(scenes, gaps[gap], heights[height])
  start = rehearsed(before).now.time
  expect rehearsed(before + "unwind here in 3600").now.time == start + 3_600_000_000

  by_hand = unwind_here_by_hand(before) else unwind_by_hand(before)
  if by_hand.is_empty() { return }

  // Without their first line, the moves are flown at the routine's speed.
  least = (rehearsed(before + by_hand[1..].join("\n")).now.time - start).round_up(10_000)
  expect rehearsed(before + "unwind here in {seconds(least)}").now.time == start + least
  too_brief = "unwind here in {seconds(least - 10_000)}"
  expect rehearsed(before + too_brief) fails Mistake { message, .. }
    and message.contains(" {seconds(least)} seconds")
}

test "a row is exact to the millimeter, and its gaps are at least 1 m" {
  expect outcome_of(wheeled(1000) + "unwind here") == :as_asked(1000)
  expect outcome_of(wheeled(998) + "unwind here") == :not_here(3000)
  expect outcome_of(passed_over(999) + "unwind here") == :not_here(3000)

  nudge = "{each("A", "B", "C")}: line {each("left", "right", "up", "down")} 0.001\n"
  expect outcome_of(passed_over(5000) + nudge + "unwind here") == :not_here(3000)
}

test "only the moves that are flown have to fit the sky, and have whole centers" {
  expect outcome_of(passed_over(5000, height: 1) + "unwind here") == :as_asked(5000)
  expect outcome_of(passed_over(5000, height: 995_000) + "unwind here") == :as_asked(5000)
  expect outcome_of(passed_over(5000, height: 995_001) + "unwind here") == :not_here(3000)
  expect outcome_of(passed_over(5001) + "unwind here") == :as_asked(5001)
  expect outcome_of(wheeled(1_000_000, height: 500_000) + "unwind here") == :as_asked(8000)
  expect outcome_of(passed_over(1_000_000) + "unwind here") == :not_here(3000)
}
