// A plain model of a flight, written from README.md, with true circles, no steps and no rounding of
// places. It shares nothing with flight.stet. Its lengths are millimeters, and its times are
// microseconds.
import math { tau }
import ./braid { Way }
import ./routine { Kite, Leg, Routine }
import ./sky { Micros, Point, meters }

pub data Spot { x: F64, y: F64 }

pub fn spot_of(point: Point) -> Spot { Spot { x: F64(point.x), y: F64(point.y) } }

pub fn Spot.distance_to(self, other: Spot) -> F64 { (@x - other.x).hypot(@y - other.y) }

type Stroke = straight(from: Spot, to: Spot) | curved(from: Spot, center: Spot, sweep: F64)

fn Stroke.length(self) -> F64 {
  match self {
    :straight(from, to) => from.distance_to(to)
    :curved(from, center, sweep) => from.distance_to(center) * sweep.abs()
  }
}

fn Stroke.spot(self, share: F64) -> Spot {
  match self {
    :straight(from, to) => Spot {
      x: from.x + (to.x - from.x) * share,
      y: from.y + (to.y - from.y) * share,
    }
    :curved(from, center, sweep) => {
      angle = (from.y - center.y).atan2(from.x - center.x) + sweep * share
      radius = from.distance_to(center)
      Spot { x: center.x + radius * angle.cos(), y: center.y + radius * angle.sin() }
    }
  }
}

fn Stroke.until(self, share: F64) -> Stroke {
  match self {
    :straight(from, _) => :straight(from, @spot(share))
    :curved(from, center, sweep) => :curved(from, center, sweep * share)
  }
}

fn stroke_of(leg: Leg, from: Spot, index: Size) -> Stroke {
  match leg {
    :line_to(points) => :straight(from, spot_of(points[index]))
    :line_by(offset) => :straight(from, from.moved(offset))
    :circle(way, center, turns) => {
      middle = match center {
        :fixed(point) => spot_of(point)
        :beside(offset) => from.moved(offset)
      }

      :curved(from, middle, F64(turns) / 1000 * if way == :clockwise { -tau } else { tau })
    }
  }
}

fn Spot.moved(self, offset: routine.Offset) -> Spot {
  Spot { x: @x + F64(offset.right), y: @y + F64(offset.up) }
}

// A kite flies the first `length` of the strokes.
data Route { start: Spot, strokes: List<Stroke> = [], length: F64 = 0 }

fn Route.spot(self, share: F64) -> Spot {
  var begun = 0.0, spot = @start
  for stroke in @strokes {
    length = min(stroke.length(), @length - begun)
    if length <= 0 { continue }

    flown = stroke.until(length / stroke.length())
    if @length * share < begun + length { return flown.spot((@length * share - begun) / length) }
    begun += length
    spot = flown.spot(1)
    if begun > @length - 1e-6 { break }
  }

  spot
}

fn route_of(legs: [Leg], start: Spot, index: Size) -> Route {
  var route = Route { start }
  for leg in legs {
    stroke = stroke_of(leg, route.spot(1), index)
    route.strokes.push(stroke)
    route.length += stroke.length()
  }

  route
}

fn route_behind(ahead: Route, start: Spot) -> Route {
  joining: List<Stroke> = [:straight(start, ahead.start)]
  Route { start, strokes: joining + ahead.strokes, length: ahead.length }
}

data Act { start: F64, duration: F64, routes: List<Route> }

pub type Model { acts: List<Act>, last: List<Spot>, pub readonly end: F64 }

pub fn Model.new(plan: Routine) -> Model {
  var spots = plan.pilots.map(pilot => Spot { x: F64(pilot.launches), y: 0 })
  var acts = List<Act>(), time = 0.0
  for figure in plan.figures {
    var routes = spots.map(start => Route { start }), duration = 0.0
    match figure.action {
      :wait(pause) => duration = F64(pause)
      :unwind(_) => panic("the model needs an `unwind` written out as figures")
      :fly(speed, parts) => for part in parts {
        for index, kite in part.kites {
          routes[kite] = if part.follows and index > 0 {
            route_behind(routes[part.kites[index - 1]], spots[kite])
          } else {
            route_of(part.legs, spots[kite], index)
          }

          duration = max(duration, (routes[kite].length / F64(speed) * 1e6).round())
        }
      }
    }

    spots = routes.map(route => route.spot(1))
    acts.push(Act { start: time, duration, routes })
    time += duration
  }

  Model { acts, last: spots, end: time }
}

pub fn Model.spot(self, kite: Kite, time: Micros) -> Spot {
  act = @acts.first_where(act => F64(time) < act.start + act.duration) else return @last[kite]
  act.routes[kite].spot((F64(time) - act.start) / act.duration)
}

// Routines to try, in which four kites fly every kind of figure near one another.
type Reach = Int where 1 <= it <= 9
type Shift = Int where -9 <= it <= 9
type Shape = line(Shift, Shift) | circle(Way, Reach, Reach) | wheel(Way, Shift, Reach)

table Group | names: Str       | others: Str {
  first     | "A"              | "follow D B"
  middle    | "B C"            | "A"
  everyone  | "all"            | ""
  snake     | "follow D C B A" | ""
  jumbled   | "follow B D A"   | "C"
}

pub data Sketch { group: Group, first: Shape, second: Shape?, alongside: Shape? }
pub type Sketches = List<Sketch> where it.size <= 3

pub fn routine_text(sketches: Sketches, height: Int = 400) -> Text {
  var text = "pilot A at -6\npilot B at -2\npilot C at 2\npilot D at 6\nall: line up {height}\n"
  for sketch in sketches {
    text.add("{sketch.group.names}: {leg_text(sketch.first, height)}")
    if sketch.second is some(shape) { text.add(" then {leg_text(shape, height)}") }
    if sketch.alongside is some(shape) and sketch.group.others != "" {
      text.add("\nand {sketch.group.others}: {leg_text(shape, height)}")
    }

    text.add("\n")
  }

  text
}

fn leg_text(shape: Shape, height: Int) -> Text {
  match shape {
    :line(right, up) => "line {shift_text(right, "left", "right")} {shift_text(up, "down", "up")}"
    :circle(way, radius, turns) => "loop {way.name} down {radius} turns {meters(turns * 170)}"
    :wheel(way, x, turns) => "loop {way.name} around {x},{height + 3} turns {meters(turns * 125)}"
  }
}

fn shift_text(shift: Shift, back: Str, forward: Str) -> Text {
  if shift < 0 { "{back} {-shift}" } else { "{forward} {shift + 1}" }
}

// Routines to try, in which three kites keep launching, touching the ground and landing.
table Flier | who: Str {
  left      | "A"
  middle    | "B"
  right     | "C"
}

type Column = Int where 0 <= it <= 4

pub type Hop =
  | scatter([(Column, Bool); 3])
  | land(Flier, Column)
  | touch(Flier, Column)
  | arch(Flier, Way, Reach)
  | skim(Flier)
  | chase(Reach)
  | rest

pub type Hops = List<Hop> where it.size <= 8

pub const hopping_team = "pilot A at 0\npilot B at 5\npilot C at 10\nwait 1\n"

pub fn hop_text(hop: Hop) -> Text {
  match hop {
    :scatter(places) => {
      points = places.map(((column, is_up)) => "{column * 3},{if is_up { 6 } else { 0 }}")
      "C A B: line to {points.join(" ")}\n"
    }
    :land(flier, column) => "{flier.who}: line to {column * 3},0\n"
    :touch(flier, column) => "{flier.who}: line to {column * 3},0 then line up 4\n"
    :arch(flier, :clockwise, radius) => "{flier.who}: loop clockwise right {radius} turns 0.5\n"
    :arch(flier, :anticlockwise, radius) =>
      "{flier.who}: loop anticlockwise left {radius} turns 0.5\n"

    // This rises 16 mm and comes down again, all between two waypoints.
    :skim(flier) => "{flier.who}: loop clockwise right 1 down 31.821 turns 0.01\n"
    :chase(height) => "follow B A: line up {height} then line down {height}\n"
    :rest => "wait 1\n"
  }
}
