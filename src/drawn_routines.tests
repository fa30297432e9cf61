// The kinds of routine that tests draw as their inputs, and the text of each.
import ./braid { Way }
import ./sky { meters }

// Routines to try, in which four kites fly every kind of figure near one another.
pub type Reach = Int where 1 <= it <= 9
pub type Shift = Int where -9 <= it <= 9
type Shape = line(Shift, Shift) | circle(Way, Reach, Sweep) | wheel(Way, Shift, Sweep)

// Quarters and eighths of a turn often leave kites exactly level or stacked.
table Fraction | thousandths: Int {
  quarter      | 250
  eighth       | 125
  uneven       | 170
}

data Sweep { count: Reach, fraction: Fraction }

fn Sweep.turns(self) -> Text { meters(@count * @fraction.thousandths) }

table Group | names: Str       | others: Str {
  first     | "A"              | "follow D B"
  middle    | "B C"            | "A"
  everyone  | "all"            | ""
  snake     | "follow D C B A" | ""
  jumbled   | "follow B D A"   | "C"
}

pub data Sketch { group: Group, first: Shape, second: Shape?, alongside: Shape? }
pub type Sketches = List<Sketch> where it.size <= 4

pub fn routine_text(sketches: Sketches, height: Int = 400) -> Text {
  var text = "pilot A at -6\npilot B at -2\npilot C at 2\npilot D at 6\nall: line up {height}\n"
  for sketch in sketches {
    text.add("{sketch.group.names}: {leg_text(sketch.first, height)}")
    if sketch.second is some(shape) { text.add(" then {leg_text(shape, height)}") }
    if sketch.alongside is some(shape) and sketch.group.others != "" {
      text.add("\nand {sketch.group.others}: {leg_text(shape, height)}")
    }

    text.add("\n")
  }

  text
}

fn leg_text(shape: Shape, height: Int) -> Text {
  match shape {
    :line(right, up) => "line {shift_text(right, "left", "right")} {shift_text(up, "down", "up")}"
    :circle(way, radius, sweep) => "loop {way.name} down {radius} turns {sweep.turns()}"
    :wheel(way, x, sweep) => "loop {way.name} around {x},{height + 3} turns {sweep.turns()}"
  }
}

fn shift_text(shift: Shift, back: Str, forward: Str) -> Text {
  if shift < 0 { "{back} {-shift}" } else { "{forward} {shift + 1}" }
}

// Routines to try, in which three kites keep launching, touching the ground and landing.
table Flier | who: Str {
  left      | "A"
  middle    | "B"
  right     | "C"
}

type Column = Int where 0 <= it <= 4

pub type Hop =
  | scatter([(Column, Bool); 3])
  | land(Flier, Column)
  | touch(Flier, Column)
  | arch(Flier, Way, Reach)
  | skim(Flier)
  | chase(Reach)
  | rest

pub type Hops = List<Hop> where it.size <= 8

pub const hopping_team = "pilot A at 0\npilot B at 5\npilot C at 10\nwait 1\n"

pub fn hop_text(hop: Hop) -> Text {
  match hop {
    :scatter(places) => {
      points = places.map(((column, is_up)) => "{column * 3},{if is_up { 6 } else { 0 }}")
      "C A B: line to {points.join(" ")}\n"
    }
    :land(flier, column) => "{flier.who}: line to {column * 3},0\n"
    :touch(flier, column) => "{flier.who}: line to {column * 3},0 then line up 4\n"
    :arch(flier, :clockwise, radius) => "{flier.who}: loop clockwise right {radius} turns 0.5\n"
    :arch(flier, :anticlockwise, radius) =>
      "{flier.who}: loop anticlockwise left {radius} turns 0.5\n"

    // This rises 16 mm and comes down again, all between two waypoints.
    :skim(flier) => "{flier.who}: loop clockwise right 1 down 31.821 turns 0.01\n"
    :chase(height) => "follow B A: line up {height} then line down {height}\n"
    :rest => "wait 1\n"
  }
}

// Routines to try, in which four kites fly straight from one scene to the next. A scene is on a
// small grid, so it often has kites that are stacked, in one place or on the ground.
type Near = Int where 0 <= it <= 6
pub type Scene = [(Near, Near); 4]
pub type Scenes = List<Scene> where it.size <= 8

// The grid begins at `left`, and its lines are `gap` apart. Both are in meters.
pub fn scene_text(scene: Scene, left: Int, gap: Int) -> Text {
  "all: line to {scene.map(((x, y)) => "{left + x * gap},{y * gap}").join(" ")}\n"
}
