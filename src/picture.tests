// These tests play the finished SVG, and compare it with the model of the flight and with the
// report.
import ./drawn_routines { Hops, Sketches, hop_text, hopping_team, routine_text }
import ./flight_model { Model, Spot }
import ./helpers { Run, suggested_lines }
import ./player { Player, Shape, numbers_in }
import ./routine { Kite }
import ./sky { Micros }
import ./style { kite_color }
import ./unwind_model { unwind_by_hand }

const team = "pilot Ann at -3\npilot Bo at 3\npilot Cy at 30\nspeed 10\nall: line up 10\n"

// `plan` is the routine with the report's suggested moves pasted at its end.
data Showing { plan: Routine, printed: Text, player: Player, routine_end: Micros, end: Micros }

fn show(text: Str) -> Showing {
  run = Run(text)
  printed = run.printed()
  Showing {
    plan: routine.read("{text}\n{suggested_lines(printed)}"),
    printed,
    player: Player.new(draw(run.plan, run.flown, run.unwound)),
    routine_end: run.flown.now.time,
    end: run.unwound.rehearsal.now.time,
  }
}

// The team flies low, to be drawn large, so a few of these routines would hit the ground.
fn show_sketches(sketches: Sketches) -> Showing {
  show(routine_text(sketches, height: 40)) catch _ { show(routine_text(sketches)) }
}

// Reads the picture's own rulers, to find the pixel for a place in the sky.
fn pixel_for(view: [Shape], spot: Spot) -> Spot {
  zero = view.first_where(shape => shape.text == "0") else panic("the ground has a ruler")
  mark = view.last_where(shape => shape.get("x") == "8" and shape.get("fill") == "#fff")
    else panic("so does the sky")
  ground = zero.y + zero.number("y") - 17
  scale = (ground - (mark.y + mark.number("y") + 5)) / (numbers_in(mark.text)[0] * 1000)
  Spot { x: zero.x + zero.number("x") + spot.x * scale, y: ground - spot.y * scale }
}

fn kite_pixel(view: [Shape], name: Str) -> Spot {
  label = view.first_where(shape => shape.text == name and shape.get("paint-order") == "stroke")
    else panic("a kite carries its pilot's name")
  Spot { x: label.x, y: label.y }
}

// Of a kite's trail and its line, which have the same color, only the line moves.
fn line_end(view: [Shape], kite: Kite) -> Spot {
  line = view.first_where(
    shape => shape.get("stroke") == kite_color(kite) and shape.animated.size == 4
  ) else panic("a kite has a line")
  Spot { x: line.x + line.animated[0], y: line.y + line.animated[1] }
}

test "a kite is drawn on its circle in a loop, and on the leader's route in a follow" {
  showing = show("""
    pilot A at -4
    pilot B at 0
    speed 10
    all: line up 20
    follow B A: line up 3 then line right 7
    B: loop clockwise down 5
    """)
  (time, name, x, y) = each(
    (2_200_000, "A", -2.0, 20.0),
    (2_600_000, "A", 0.0, 22.0),
    (2_600_000, "B", 3.0, 23.0),
    (3_392_699, "B", 10.536, 21.536),  // an eighth of a turn
    (5_356_194, "B", 2.0, 18.0),       // three quarters
  )
  view = showing.player.view(time)
  expect kite_pixel(view, name).distance_to(pixel_for(view, Spot { x: x * 1000, y: y * 1000 })) < 1
}

test "kites and their lines are drawn where the model has them, through the report's moves too" (
  sketches: Sketches,
) {
  set_time_limit(120s)
  showing = show_sketches(sketches)
  model = Model.new(showing.plan)
  for percent in 0..=101 {
    time = min(showing.end * percent / 100, showing.end + 1_000_000)
    view = showing.player.view(time)
    for kite, pilot in showing.plan.pilots {
      wanted = pixel_for(view, model.spot(kite, time))
      expect kite_pixel(view, pilot.name).distance_to(wanted) < 1
      expect line_end(view, kite).distance_to(wanted) < 1
    }
  }
}

test "a viewer that can't animate has the kites where the routine ends" {
  view = show(team + "Ann: line up 4 then line right 9").player.view(none)
  expect kite_pixel(view, "Ann").distance_to(pixel_for(view, Spot { x: 6000, y: 14_000 })) < 1
  expect kite_pixel(view, "Bo").distance_to(pixel_for(view, Spot { x: 3000, y: 10_000 })) < 1
}

test "a viewer that can't animate has no trail of a move that's yet to be flown" {
  view = show(team + "Ann: line up 4 then line right 9").player.view(none)
  trails = view.filter(shape => shape.get("stroke-dasharray") == "100 200")

  // The routine's last figure is drawn in full, and the first move is all still hidden.
  expect trails.map(trail => trail.tag.get("stroke-dashoffset") else "0") == ["0", "100"]
}

test "the still picture is the movie at the routine's end" (sketches: Sketches) {
  showing = show_sketches(sketches)
  still = showing.player.view(none)

  // The picture's times are rounded to a ten-millionth of its length, so look just after the end.
  playing = showing.player.view(showing.routine_end + showing.end / 10_000_000 + 1)
  expect still.size == playing.size
  for at, shape in still {
    expect shape.text == playing[at].text and shape.animated.size == playing[at].animated.size
    for index, number in shape.animated { expect number.is_near(playing[at].animated[index], 0.5) }
  }
}

fn has_ring(view: [Shape], name: Str) -> Bool {
  kite = kite_pixel(view, name)
  view.any(shape => shape.get("r") == "23" and shape.x == kite.x and shape.y == kite.y)
}

fn ringed(showing: Showing, time: Micros?) -> List<Text> {
  view = showing.player.view(time)
  showing.plan.pilots.map(pilot => pilot.name).filter(name => has_ring(view, name))
}

fn is_cursor_on_red(view: [Shape]) -> Bool {
  cursor = view.first_where(shape => shape.get("d") == "M0-6V20") else panic("the timeline has one")
  view.any(
    mark => mark.tag.name == "rect"
      and mark.get("fill") == danger
      and -0.2 <= cursor.x - mark.x - mark.number("x") <= mark.number("width") + 0.2
  )
}

test "a close call is shown on its two kites and the timeline for just as long as it lasts" {
  // Ann is within 2 m of Bo from 1.4 s to 3.6 s.
  showing = show(team + "Ann: line right 5\nwait 2\nAnn: line left 5")
  (time, is_close) =
    each((1_395_000, false), (1_400_010, true), (3_599_990, true), (3_605_000, false))
  expect ringed(showing, time) == if is_close { ["Ann", "Bo"] } else { [] }
  expect is_cursor_on_red(showing.player.view(time)) == is_close
  expect ringed(showing, none).is_empty()
}

test "a brief close call is shown for 0.4 s" {
  showing = show(team + "Ann: line right 4.001 then line left 4.001")
  expect ringed(showing, each(1_400_010, 1_799_990)) == ["Ann", "Bo"]
  expect ringed(showing, each(1_399_990, 1_800_010)).is_empty()
}

test "kites that end too close keep their rings, in the last pause and in a still picture" {
  time: Micros? = each(none, some(4_500_000))
  expect ringed(show(team + "Ann: line right 5\nwait 1"), time) == ["Ann", "Bo"]
  expect ringed(show(team + "Ann: line right 5\nwait 1\nAnn: line left 1"), time).is_empty()
}

fn micros(seconds_text: Str) -> Micros { sky.whole(numbers_in(seconds_text)[0] * 1e6) }

// Says whether one of the report's close calls has these two kites at this time.
fn is_reported(printed: Str, first: Str, second: Str, time: Micros) -> Bool {
  printed.lines().any(
    line => line.words().list()[..] is [start, "s", a, "and", b, "until", end, ..]
      and a == first
      and b == second
      and micros(start) <= time <= micros(end)
  )
}

test "whenever the model's kites are too close, the report and the picture say so" (
  sketches: Sketches,
) {
  showing = show_sketches(sketches)
  model = Model.new(showing.plan)
  names = showing.plan.pilots.map(pilot => pilot.name)
  for percent in 0..100 {
    time = showing.end * percent / 100
    for second in 0..names.size {
      for first in 0..second {
        if model.spot(first, time).distance_to(model.spot(second, time)) >= 1998 { continue }
        view = showing.player.view(time)
        expect is_reported(showing.printed, names[first], names[second], time)
        expect has_ring(view, names[first])
          and has_ring(view, names[second])
          and is_cursor_on_red(view)
      }
    }
  }
}

test "the picture marks and counts just the report's twisted landings" (hops: Hops) {
  showing = show(hopping_team + hops.map(hop => hop_text(hop)).join(""))
  rows = (showing.printed.cut_text("Landed with the lines twisted:\n").1 else "").cut_text("\n\n").0
  times = rows.lines().map(row => micros(row))
  view = showing.player.view(each(none, some(0), some(showing.end)))
  marks = view
    .filter(shape => shape.tag.name == "path" and shape.get("fill") == twisted)
    .map(shape => numbers_in(shape.get("d"))[0])
  expect marks.size == times.size
  scale = sky_view.width / F64(showing.end)
  for at, time in times {
    // The report rounds a time down to a hundredth of a second.
    expect F64(time) * scale - 0.1 <= marks[at] <= F64(time + 10_000) * scale + 0.1
  }

  counts = view.map(shape => shape.text).filter(text => text.contains("twisted landing"))
  wanted = times.size.with_noun("twisted landing", "twisted landings")
  expect counts == if times.is_empty() { [] } else { [wanted] }
}

// A row of the braid "As flown": the strokes from its blank rectangle on, which share its origin.
fn flown_rows(view: [Shape], kites: Size) -> List<List<Shape>> {
  end = view.find_where(shape => shape.text == "After canceling") else panic("there are two braids")
  var rows = List<List<Shape>>()
  for at in 0..end {
    if view[at].get("width") == "100%" { rows.push(view[at + 1..at + kites + 3]) }
  }

  rows
}

// Follows the lines up from the pilots' hands to their names, and words each crossing as the report
// does.
fn read_braid(view: [Shape], names: [Text]) -> List<Text> {
  var lanes = List<F64>(), crossings = List<Text>()
  braid = braids_of(view)[0]
  for kite in 0..names.size {
    strand = braid.first_where(shape => shape.get("stroke") == kite_color(kite))
      else panic("each pilot has a line")
    lanes.push(strand.number("d"))
  }

  for row in flown_rows(view, names.size) {
    var movers = List<(Text, Bool)>()
    for stroke in row {
      path = numbers_in(stroke.get("d"))
      for kite, name in names {
        if stroke.get("stroke") != kite_color(kite) { continue }
        expect path[0] == lanes[kite]
        if stroke.get("d").contains("C") {
          movers.push((name, path[7] > path[0]))
          lanes[kite] = path[7]
        }
      }
    }

    [(under, _), (over, is_rightward)] = movers[..] else panic("two lines cross in a row")
    crossings.push(
      "{over} over {under}, {if is_rightward { "left to right" } else { "right to left" }}"
    )
  }

  for kite, name in names {
    label = braid.first_where(shape => shape.text == name and shape.get("fill") == kite_color(kite))
    expect label?.x == braid[0].x + lanes[kite]
  }

  crossings
}

test "the braid as it's painted has the report's crossings, each once" (sketches: Sketches) {
  showing = show_sketches(sketches)
  view = showing.player.view(none)
  before_landings = showing.printed.cut_text("Landed with").0
  listed = before_landings.lines().filter(line => line.ends_with(" uncanceled)"))
  painted = read_braid(view, showing.plan.pilots.map(pilot => pilot.name))
  expect painted.size == listed.size
  for at, words in painted { expect listed[at].contains(" {at + 1}. {words} (") }

  left = (listed.last()?.cut('(').1 else "0 uncanceled)").trim_suffix(")")
  expect view.any(shape => shape.text == painted.size.with_noun("crossing", "crossings"))
  expect view.any(shape => shape.text == if left == "0 uncanceled" { "lines clear" } else { left })
}

test "a crossing is painted, and a move is named, as it's flown" {
  // Ann passes over Bo at 2 s, and the routine ends at 2.3 s.
  showing = show(team + "Ann: line up 4 then line right 9")
  names = showing.plan.pilots.map(pilot => pilot.name)
  (time, crossings, caption) = each(
    (1_999_990, 0, "Ann: line up 4 then line right 9"),
    (2_000_010, 1, "Ann: line up 4 then line right 9"),
    (2_300_010, 1, "Unwinding, move 1: Move sideways to 3 m apart"),
    (showing.end - 10, 2, "Unwinding, move 3: Wheel half a turn anticlockwise: Bo and Ann"),
  )
  view = showing.player.view(time)
  expect read_braid(view, names).size == crossings
  expect view.filter(shape => shape.get("y") == "-16").map(shape => shape.text) == [caption]
}

test "the picture lists and flies the joined wheels" {
  showing = wheeling_pairs(2)
  listed = showing.player.view(none).filter(shape => shape.get("font-size") == "13")
  expect listed.map(shape => shape.text) == [
    "1. Move sideways to 3 m apart",
    "2. Wheel 2 turns clockwise: C and D",
    "3. Wheel 2 turns anticlockwise: A and B",
  ]

  // Three quarters of a turn into the wheels, C is at the bottom of one and A at the top of the
  // other.
  view = showing.player.view(showing.routine_end + 500_000 + 2_356_194)
  expect kite_pixel(view, "C").distance_to(pixel_for(view, Spot { x: 3000, y: 14_500 })) < 1
  expect kite_pixel(view, "A").distance_to(pixel_for(view, Spot { x: -3000, y: 17_500 })) < 1
}

// Returns the lines between the sky and the timeline, which mustn't overlap those or one another.
fn captions_in(view: [Shape]) -> List<Text> {
  lines = view.filter(
    shape => shape.x == border
      and shape.get("y").starts_with("-")
      and shape.tag.name == "text"
      and shape.y > panels_top + sky_view.height
  )
  var free = panels_top + sky_view.height
  for line in lines {
    baseline = line.y + line.number("y")
    expect baseline - line.number("font-size") >= free and line.number("y") <= -16
    free = baseline + 3
  }

  lines.map(line => line.text)
}

test "suggested moves that are flown together are all named and lit" {
  showing = wheeling_pairs(2)
  view = showing.player.view(each(showing.routine_end + 500_010, showing.end - 10))
  expect captions_in(view) == [
    "Unwinding, move 2: Wheel 2 turns clockwise: C and D",
    "Unwinding, move 3: Wheel 2 turns anticlockwise: A and B",
  ]

  lights = view.filter(shape => shape.get("rx") == "4")
  listed = view.filter(shape => shape.get("font-size") == "13")
  expect listed.map(move => lights.any(light => light.x == move.x and light.y == move.y))
    == [false, true, true]
}

// The two braids of a view, each from its title up to what's drawn after it.
fn braids_of(view: [Shape]) -> List<List<Shape>> {
  first = view.find_where(shape => shape.text == "As flown") else panic("there are two braids")
  second =
    view.find_where(shape => shape.text == "After canceling") else panic("there are two braids")
  length = view[second..].find_where(shape => shape.x == border) else panic("the timeline is next")
  [copy view[first..second], copy view[second..second + length]]
}

// Says whether a strand is at this pixel. One that crosses counts as being in the nearer lane.
fn is_strand_at(strand: Shape, x: F64, y: F64) -> Bool {
  path = numbers_in(strand.get("d"))
  has_crossed = strand.get("d").contains("C") and y - strand.y < path[4]
  path[path.size - 1] <= y - strand.y <= path[1]
    and (strand.x + path[if has_crossed { 7 } else { 0 }]).is_near(x, 0.5)
}

// Returns the color that's painted last where a name meets the braid, at whichever end that is.
fn color_at_name(braid: [Shape], name: Str) -> Text? {
  labels = braid.filter(shape => shape.text == name)
  [label] = labels[..] else panic("a braid names each pilot once")
  clip = braid.find_where(shape => shape.get("clip-path") != "") else panic("a braid is clipped")
  top = braid[clip].y
  bottom = top + numbers_in(braid[clip + 1].get("d"))[1]
  x = label.x + (numbers_in(label.get("x")).first() else 0)
  y = (label.y + label.number("y")).clamp(top + 1, bottom - 1)
  expect y.is_near(label.y + label.number("y"), 20)
  braid.last_where(shape => shape.tag.name == "path" and is_strand_at(shape, x, y))?.get("stroke")
}

fn expect_names_on_own_strands(showing: Showing, time: Micros?) {
  for braid in braids_of(showing.player.view(time)) {
    for kite, pilot in showing.plan.pilots {
      expect color_at_name(braid, pilot.name) == kite_color(kite)
    }
  }
}

test "the names are on their own strands after the braids have scrolled" {
  showing = show(routine_text([], height: 16) + "all: loop clockwise around 0,16 turns 5.5")
  expect_names_on_own_strands(showing, each(some(0), some(5_000_000), some(27_000_000), none))
}

type QuarterTurns = Int where 1 <= it <= 12

fn is_scrolling(showing: Showing, time: Micros) -> Bool {
  places = [time, time + 1].map(
    moment => braids_of(showing.player.view(moment)).map(braid => braid[braid.size - 1].y)
  )
  places[0] != places[1]
}

test "whenever the braids are at rest, each name is at an end of its own strand" (
  sketches: Sketches,
  quarters: QuarterTurns,
) {
  set_time_limit(120s)
  showing =
    show(routine_text(sketches) + "all: loop clockwise around 0,400 turns {meters(quarters * 250)}")
  expect_names_on_own_strands(showing, none)
  for twelfths in 0..=12 {
    time = showing.end * twelfths / 12
    if not is_scrolling(showing, time) { expect_names_on_own_strands(showing, time) }
  }
}

fn wheeling_pairs(turns: Int) -> Showing {
  show(
    routine_text([], height: 16) + """
      A B: loop clockwise around -4,16 turns {turns}
      and C D: loop anticlockwise around 4,16 turns {turns}
      """
  )
}

test "no row is missing from view while a joined wheel cancels deep in the braid" {
  showing = wheeling_pairs(12)
  for step in 0..=300 {
    braid = braids_of(showing.player.view(showing.end * step / 300))[1]
    count = braid.first_where(shape => shape.text.ends_with(" uncanceled")) else continue
    rows = braid.filter(shape => shape.get("width") == "100%").map(shape => shape.y)

    // The rows go down from the top one without a gap, to the last or to the panel's edge.
    past_edge = rows.find_last_where(y => y >= panels_top + sky_view.height - 10)
    if past_edge is none { expect F64(rows.size) == numbers_in(count.text)[0] }
    for at in (past_edge else 0) + 1..rows.size {
      expect (rows[at - 1] - rows[at]).is_near(26, 0.01)
    }
  }
}

// Three pairs wheel, and unwind from 3.57 s. They're done at 13.18 s, and hover until 13.57 s. The
// routine ends with two of the lines twisted again.
const three_pairs = """
  pilot Annabel at -10
  pilot Bartholomew at -6
  pilot Cyprian at -2
  pilot Dionysia at 2
  pilot Evangeline at 6
  pilot Ferdinand at 10
  all: line up 16
  Annabel Bartholomew: loop clockwise around -8,16
  and Cyprian Dionysia: loop clockwise around 0,16
  and Evangeline Ferdinand: loop clockwise around 8,16
  unwind in 10
  Cyprian Dionysia: loop anticlockwise around 0,16
  """

test "each move of an `unwind` is named while it's flown, and only suggested ones are numbered" {
  showing = show(three_pairs)
  wheels: List<Text> = [
    "Unwinding: Wheel one turn anticlockwise: Evangeline and Ferdinand",
    "Unwinding: Wheel one turn anticlockwise: Cyprian and Dionysia",
    "Unwinding: Wheel one turn anticlockwise: Annabel and Bartholomew",
  ]
  expect captions_in(showing.player.view(3_580_000)) == ["Unwinding: Move sideways to 3 m apart"]
  expect captions_in(showing.player.view(5_240_000)) == wheels
  expect captions_in(showing.player.view(11_510_000)) == wheels
  expect captions_in(showing.player.view(11_530_000)) == ["Unwinding: Return to the places"]
  expect captions_in(showing.player.view(13_500_000)) == ["Hovering, with the lines clear"]
  expect captions_in(showing.player.view(showing.end - 10))
    == ["Unwinding, move 2: Wheel one turn clockwise: Cyprian and Dionysia"]
  expect showing.player.view(none)
      .filter(shape => shape.get("font-size") == "13")
      .map(shape => shape.text)
    == ["1. Move sideways to 3 m apart", "2. Wheel one turn clockwise: Cyprian and Dionysia"]
}

fn timeline_colors(showing: Showing) -> List<Text> {
  showing.player.view(none)
    .filter(shape => shape.get("height") == "14" and shape.number("width") > 0)
    .map(shape => shape.get("fill"))
}

test "the timeline gives an `unwind`'s moves the color of the suggested ones" {
  colors = timeline_colors(show(three_pairs))
  (plain, green) = ("#41598a", "#2f7d5b")
  expect colors == [plain, plain, green, green, green, plain, plain, green, green]
}

test "the words of an `unwind`'s move aren't cut, however long the names are" {
  (a, b) = ("a".repeat(90), "b".repeat(90))
  figures = "all: line up 16\nall: loop clockwise around 0,16\nunwind"
  view = show("pilot {a} at -2\npilot {b} at 2\n" + figures).player.view(5_000_000)
  expect captions_in(view) == ["Unwinding: Wheel one turn anticlockwise: {a} and {b}"]
  expect view.any(shape => shape.text.ends_with(b) and shape.number("font-size") < 10)
}

test "the picture flies an `unwind` as the model flies it written out" (sketches: Sketches) {
  set_time_limit(120s)
  before = routine_text(sketches)
  after = "\nA: line up 9 then line right 9"
  showing = show(before + "unwind" + after)
  model = Model.new(routine.read(before + unwind_by_hand(before).join("\n") + after))
  for step in 0..=40 {
    time = showing.routine_end * step / 40
    view = showing.player.view(time)
    for kite, pilot in showing.plan.pilots {
      expect kite_pixel(view, pilot.name).distance_to(pixel_for(view, model.spot(kite, time))) < 1
    }
  }
}

test "`unwind here` is named and colored like an `unwind`, and kites in no move hover" {
  pilots = "pilot A at -4\npilot B at 0\npilot C at 4\n"
  before = pilots + "all: line up 16\nA B: loop clockwise around -2,16\n"
  showing = show(before + "unwind here")
  model = Model.new(routine.read(before + "speed 4\nA B: loop anticlockwise around -2,16"))
  for time in 3_580_000..showing.routine_end by 200_000 {
    view = showing.player.view(time)
    expect captions_in(view) == ["Unwinding: Wheel one turn anticlockwise: A and B"]
    for kite, pilot in showing.plan.pilots {
      expect kite_pixel(view, pilot.name).distance_to(pixel_for(view, model.spot(kite, time))) < 1
    }
  }

  expect timeline_colors(showing) == ["#41598a", "#41598a", "#2f7d5b"]
}
