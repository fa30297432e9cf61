// Whole routines, from their text to the picture.
import math { pi }
import tasks
import ./braid { Way }
import ./braid_model { windings }
import ./drawn_routines { Reach, Shift, Sketches, routine_text }
import ./flight_model { Model }
import ./helpers { Run, rehearsed }
import ./picture
import ./report
import ./routine as routines { Mistake }
import ./sky { meters }

// Adds up how far the direction from one kite to another turns clockwise, in half turns.
fn half_turns(flown: Rehearsal, a: Kite, b: Kite) -> F64 {
  var total = 0.0, angle = 0.0
  for figure in flown.figures {
    for frame in figure.flight.frames() {
      (from, to) = (frame.points[a], frame.points[b])
      next = F64(from.y - to.y).atan2(F64(to.x - from.x))
      total += (next - angle + pi).floor_mod(2 * pi) - pi
      angle = next
    }
  }

  total / pi
}

test "a pair's crossings add up to how far its kites turned about each other" (sketches: Sketches) {
  set_time_limit(120s)
  Run { flown, unwound, .. } = Run("distance 0.05\n" + routine_text(sketches))
  for a in 0..4 {
    for b in a + 1..4 {
      // Kites that all but hit have no clear direction from one another.
      if flown.lookout.calls.any(call => call.first == a and call.second == b) { continue }
      net = flown.entries
        .map(entry => entry.crossing)
        .filter(
          crossing => min(crossing.left, crossing.right) == a
            and max(crossing.left, crossing.right) == b
        )
        .sum(crossing => if crossing.swap.way == :clockwise { 1 } else { -1 })
      expect (half_turns(flown, a, b) - F64(net)).abs() <= 0.5 + 1e-9
    }
  }

  expect flown.is_clear()
    == (windings(4, flown.entries.map(entry => entry.crossing.swap)) == windings(4, []))
  expect unwound.rehearsal.order == [0, 1, 2, 3]
}

test "a plait is twisted, though every kite is home and no pair is wrapped" {
  var text = "pilot A at -4\npilot B at 0\npilot C at 4\nall: line up 10\n"
  for (left, right) in [("A B", "A C"), ("B C", "B A"), ("C A", "C B")] {
    text.add("{left}: loop clockwise around -2,10 turns 0.5\n")
    text.add("{right}: loop anticlockwise around 2,10 turns 0.5\n")
  }

  flown = rehearsed(text)
  expect flown.order == [0, 1, 2] and flown.lookout.calls.is_empty()
  expect report.verdict(flown) == "The lines are twisted: 6 crossings, 6 uncanceled."
}

// A hovers 30 m above B, and C is far to their right.
const stack = "pilot A at -3\npilot B at 3\npilot C at 200\nall: line to 3,80 3,50 200,50\n"

test "a kite that flies along directly above another doesn't cross it" {
  figure = """
    speed 4
    A: line right 9
    and B: line right 8 then line right 1
    and C: loop clockwise up 7
    """
  expect report.verdict(rehearsed(stack + figure)) == "The lines are clear: they never cross."
}

type Millimeters = Int where 0 <= it <= 999
type Hundredths = Int where 1 <= it <= 75

test "kites that stay in one column never cross, however their flights are cut into legs" (
  speed: Reach,
  first: (Reach, Millimeters),
  second: Reach,
  more_turns: Hundredths,
) {
  (a, b) = (first.0 * 1000 + first.1, second * 1000)
  (radius, turns) = (meters(a), meters(more_turns * 10))
  (above, below) = each(
    ("line right {meters(a + b)}", "line right {meters(a)} then line right {meters(b)}"),
    ("line left {meters(a)} then line left {meters(b)}", "line left {meters(a + b)}"),
    ("loop clockwise up {radius}", "loop anticlockwise down {radius}"),
    (
      "loop clockwise down {radius} turns {meters(250 + more_turns * 10)}",
      "loop clockwise down {radius} turns 0.25 then loop clockwise left {radius} turns {turns}",
    ),
  )
  figure = "speed {speed}\nA: {above}\nand B: {below}\nand C: loop clockwise up {second}"
  expect rehearsed(stack + figure).entries.is_empty()
}

// A circles 0,30 at a radius of 20 m, while B hovers at the given place.
fn loop_past(place: Str) -> Rehearsal {
  figures = "all: line up 1\nall: line to 0,50 {place}\nA: loop clockwise down 20"
  rehearsed("pilot A at 0\npilot B at 30\n" + figures)
}

test "a close call is judged on the circle, wherever it falls between two waypoints" {
  for tenths in 0..=50 {
    angle = (F64(tenths) / 10).to_radians()
    for (radius, calls) in [(21_998.0, 1), (22_002.0, 0)] {
      (x, y) = (sky.whole(radius * angle.cos()), sky.whole(30_000 + radius * angle.sin()))
      expect loop_past("{meters(x)},{meters(y)}").lookout.calls.size == calls
    }
  }
}

test "a kite just inside a circle is wrapped, one just outside isn't, and one on it is hit" {
  // These are all further out than a straight line between the two nearest waypoints.
  expect report.verdict(loop_past("0.872,49.971")).starts_with("The lines are twisted")
  expect report.verdict(loop_past("0.872,49.994")) == "The lines are clear: all 2 crossings cancel."
  expect loop_past("0.872,49.981").has_hit()

  // This is 10.01 mm outside, so rounding decides whether it's a hit, but not which line is on top.
  expect loop_past("0.872,49.991").entries.map(entry => entry.crossing.over()) == [1, 1]
}

const trio = "pilot A at -3\npilot B at 3\npilot C at 900\nall: line up 100\n"

fn is_guess(flown: Rehearsal) -> Bool {
  report.verdict(flown).ends_with("That's a guess, since kites hit each other.")
}

fn point_text(x: Int, y: Int) -> Text { "{meters(x)},{meters(100_000 + y)}" }

type Clearance = Int where -20 <= it <= 20

test "kites that change sides under 1 cm apart have the left pilot's line on top, at any angle" (
  run: Reach,
  rise: Shift,
  drift: (Shift, Shift),
  clearance: Clearance,
) {
  set_time_limit(120s)

  // Seen from B, A flies along (x, y), and is `clearance` above B after 3 of its 7 strides.
  (x, y) = (run * each(1, 17, 211), rise * 301)
  (right, up) = (drift.0 * 113, drift.1 * 113)
  there = "{point_text(right + 4 * x, up + clearance + 4 * y)} {point_text(right, up)}"
  back = "{point_text(-3 * x, clearance - 3 * y)} {point_text(0, 0)}"
  meanwhile = each("", "\nand C: line up 2 then line down 1", "\nand C: loop clockwise up 9")
  figures = [back, there + meanwhile, back + meanwhile].map(to => "A B: line to {to}\n")
  flown = rehearsed("distance {each("0.001", "2")}\n" + trio + figures.join(""))
  on_top = flown.entries.map(entry => entry.crossing.over())

  // Rounding may change the least distance by 2 mm.
  nearest = F64(clearance.abs() * x) / F64(x).hypot(F64(y))
  if clearance.abs() < 10 {
    expect on_top == [0, 0] and is_guess(flown)
  } else if nearest > 2 {
    expect on_top == if clearance > 0 { [0, 0] } else { [1, 1] }
  }

  if (nearest - 10).abs() > 2 { expect is_guess(flown) == (nearest < 10) }
}

type Side = Int where 1 <= it <= 60

test "a loop through a hovering kite has the left pilot's line on top, wherever they meet" (
  short: Side,
  extra: Reach,
  way: Way,
  is_high: Bool,
  is_right: Bool,
) {
  // These are the sides of a right triangle, so the hovering kite is exactly on the circle.
  long = short + extra
  radius = 7 * (long * long + short * short)
  (x, y) = (14 * long * short, 7 * (long * long - short * short))
  hovering = point_text(if is_right { x } else { -x }, if is_high { y } else { -y })
  (flier, places) =
    each(("A", "{point_text(-radius, 0)} {hovering}"), ("B", "{hovering} {point_text(radius, 0)}"))
  figures = "A B: line to {places}\n{flier}: loop {way.name} around 0,100"
  flown = rehearsed(trio + figures)
  climbs_first = (flier == "A") == (way == :clockwise)
  hit = flown.entries[if climbs_first == is_high { 0 } else { 1 }]
  expect flown.entries.size == 2 and hit.crossing.over() == 0 and is_guess(flown)
}

test "kites under 1 cm apart have hit, whether or not they cross or are flagged" {
  (gap, distance) = (each(9, 10), each(5, 10, 2000))
  figure = each(
    "A: line to 2.9,100 then line right {meters(100 - gap)}",
    "A: line down {meters(gap)} then line right 12",
  )
  flown = rehearsed("distance {meters(distance)}\n" + trio + figure)
  expect is_guess(flown) == (gap < 10)
  expect flown.lookout.calls.map(call => call.is_hit())
    == if gap < distance { [gap < 10] } else { [] }
  expect flown.entries.all(entry => entry.crossing.over() == if gap < 10 { 0 } else { 1 })
}

test "kites that hit, and only change sides later, have the higher one's line on top" {
  figures = "A: line to 3,105 then line down 10{each(" then", "\nA:")} line right 5"
  flown = rehearsed(trio + figures)
  expect flown.entries.map(entry => entry.crossing.over()) == [1] and is_guess(flown)
}

test "a pair that wheels at exactly the chosen distance gets one close call at most" {
  text = "pilot A at -1\npilot B at 1\nall: line up 10\nall: loop clockwise around 0,10"
  expect rehearsed(text).lookout.calls.size <= 1
}

// Three kites in a row at 40 m, with just the chosen distance between them.
fn tight_row(gap: Reach, speed: Reach) -> Text {
  pilots = "pilot A at -{gap}\npilot B at 0\npilot C at {gap}\n"
  pilots + "distance {gap}\nspeed {speed}\nall: line up 40\n"
}

test "a pair's close calls aren't split while it wheels at a steady distance" (
  gap: Reach,
  speed: Reach,
  way: Way,
  center: (Shift, Shift),
  turns: Hundredths,
) {
  wheel = "all: loop {way.name} around {center.0},{40 + center.1} turns {meters(turns * 30)}"
  calls = rehearsed(tight_row(gap, speed) + wheel).lookout.calls
  for kite in 0..2 { expect calls.count(call => call.first == kite) <= 1 }
}

test "close calls stay apart when the pair holds exactly the chosen distance between them" (
  gap: Reach,
  speed: Reach,
) {
  wheel = "A B: loop clockwise around 0,40"
  figures = each(
    "A: line right 0.5 then line left 0.5\nwait 1\nA: line right 0.5",
    "follow B A: line up 20 then line left 20",
    "{wheel}\nall: loop clockwise up 3\n{wheel}",
  )
  expect rehearsed(tight_row(gap, speed) + figures).lookout.calls
      .count(call => call.first == 0 and call.second == 1)
    == 2
}

test "a moment of a routine is in a close call just when the model's kites are too close" (
  sketches: Sketches,
) {
  text = routine_text(sketches)
  model = Model.new(routines.read(text))
  flown = rehearsed(text)
  for time in flown.figures[0].flight.end..flown.now.time by 20_011 {
    for second in 0..4 {
      for first in 0..second {
        apart = model.spot(first, time).distance_to(model.spot(second, time))
        calls = flown.lookout.calls.filter(
          call => call.first == first and call.second == second and call.start <= time <= call.end
        )
        if apart < 1998 { expect calls is [call] and F64(call.nearest) < apart + 2 }
        if apart > 2002 { expect calls.is_empty() }
      }
    }
  }
}

const pair = "pilot A at -2.5\npilot B at 2.5\nall: line up 40\n"

// An `unwind` may give a kite the other's place, so this leaves out whose they are.
fn points_after(figures: Str) -> List<Point> {
  rehearsed(pair + figures).now.points.sorted_by(point => (point.x, point.y))
}

fn arc_around(way: Way, x: Int, y: Int, thousandths: Int) -> Text {
  "loop {way.name} around {meters(x)},{meters(y)} turns {meters(thousandths)}"
}

type Share = Int where 1 <= it <= 999
type Shares = List<Share> where 2 <= it.size <= 5

test "a circle flown in parts ends where one loop would, whatever comes between the parts" (
  way: Way,
  center: (Shift, Shift),
  shares: Shares,
) {
  set_time_limit(120s)

  // Some of these shift the circle, center and all.
  (between, shift) = each(
    (" then ", 0),
    ("\nwait 1\nall: ", 0),
    ("\nunwind\nall: ", 0),
    (" then line right 3 then ", 3000),
    ("\nall: line left 0.001\nall: ", -1),
  )
  (x, y) = (center.0 * 713, 40_000 + center.1 * 317)
  parts = List.filled_by(shares.size, at => arc_around(way, x + at * shift, y, shares[at]))
  in_one = points_after("all: " + arc_around(way, x, y, shares.sum(share => Int(share))))
  expect points_after("all: " + parts.join(between))
    == in_one.map(point => Point { x: point.x + (shares.size - 1) * shift, y: point.y })
}

test "parts of a circle add up, even if each is far shorter than a millimeter" {
  radius = each(1, 30, 100, 2000)
  parts = List.filled(500, arc_around(:clockwise, radius - 2500, 40_000, 1))
  expect points_after("A: " + parts.join(each(" then ", "\nA: ")))[0]
    == Point { x: 2 * radius - 2500, y: 40_000 }
}

test "a wheel that's broken off for any kind of `unwind` still ends where it began" {
  wheel = "all: loop clockwise around 0,40 turns"
  figures = "{wheel} 0.4\n{each("unwind here", "unwind in 9", "unwind here in 9")}\n{wheel} 0.6"
  expect points_after(figures) == points_after("")
}

fn run_whole(text: Str) -> Size {
  run = Run(text)
  run.printed().size + picture.draw(run.plan, run.flown, run.unwound).size
}

test "a routine in which nothing moves can be drawn" {
  expect run_whole("pilot A at 0\npilot B at 1\nA: line to 0,0") > 0
}

const sample = """
  title T
  pilot A at -3 kite -4.5
  pilot B at 3
  distance 2
  speed 9
  all: line to -3,12 3,12
  follow B A: line right 2 then loop clockwise down 3 turns 0.5
  A: loop anticlockwise around 0,12 turns 0.25 # c
  and B: line left 1 up 2
  wait 1
  B: line up 9 then line left 12
  unwind in 9
  """

test "a damaged routine is flown or refused, without a panic or a hang" (
  position: u16,
  new_byte: u8?,
) {
  set_time_limit(120s)
  var input = copy sample.bytes
  index = Int(position) % input.size
  if new_byte is some(byte) { input[index] = byte } else { _ = input.remove(index) }
  _ = tasks.isolated(limits: tasks.Limits { cpu: :total(10s), memory: 1 << 28 }, () => {
    run_whole(input.utf8_lossy()) catch Mistake(_) { 0 }
  })
}
