// A plain model of a flight, written from README.md, with true circles, no steps and no rounding of
// places. It shares nothing with flight.stet. Its lengths are millimeters, and its times are
// microseconds.
import math { tau }
import ./routine { Kite, Leg, Routine }
import ./sky { Micros, Point }

pub data Spot { x: F64, y: F64 }

pub fn spot_of(point: Point) -> Spot { Spot { x: F64(point.x), y: F64(point.y) } }

pub fn Spot.distance_to(self, other: Spot) -> F64 { (@x - other.x).hypot(@y - other.y) }

type Stroke = straight(from: Spot, to: Spot) | curved(from: Spot, center: Spot, sweep: F64)

fn Stroke.length(self) -> F64 {
  match self {
    :straight(from, to) => from.distance_to(to)
    :curved(from, center, sweep) => from.distance_to(center) * sweep.abs()
  }
}

fn Stroke.spot(self, share: F64) -> Spot {
  match self {
    :straight(from, to) => Spot {
      x: from.x + (to.x - from.x) * share,
      y: from.y + (to.y - from.y) * share,
    }
    :curved(from, center, sweep) => {
      angle = (from.y - center.y).atan2(from.x - center.x) + sweep * share
      radius = from.distance_to(center)
      Spot { x: center.x + radius * angle.cos(), y: center.y + radius * angle.sin() }
    }
  }
}

fn Stroke.until(self, share: F64) -> Stroke {
  match self {
    :straight(from, _) => :straight(from, @spot(share))
    :curved(from, center, sweep) => :curved(from, center, sweep * share)
  }
}

fn stroke_of(leg: Leg, from: Spot, index: Size) -> Stroke {
  match leg {
    :line_to(points) => :straight(from, spot_of(points[index]))
    :line_by(offset) => :straight(from, from.moved(offset))
    :circle(way, center, turns) => {
      middle = match center {
        :fixed(point) => spot_of(point)
        :beside(offset) => from.moved(offset)
      }

      :curved(from, middle, F64(turns) / 1000 * if way == :clockwise { -tau } else { tau })
    }
  }
}

fn Spot.moved(self, offset: routine.Offset) -> Spot {
  Spot { x: @x + F64(offset.right), y: @y + F64(offset.up) }
}

// A kite flies the first `length` of the strokes.
data Route { start: Spot, strokes: List<Stroke> = [], length: F64 = 0 }

fn Route.spot(self, share: F64) -> Spot {
  var begun = 0.0, spot = @start
  for stroke in @strokes {
    length = min(stroke.length(), @length - begun)
    if length <= 0 { continue }

    stretch = stroke.until(length / stroke.length())
    if @length * share < begun + length { return stretch.spot((@length * share - begun) / length) }
    begun += length
    spot = stretch.spot(1)
    if begun > @length - 1e-6 { break }
  }

  spot
}

fn route_of(legs: [Leg], start: Spot, index: Size) -> Route {
  var route = Route { start }
  for leg in legs {
    stroke = stroke_of(leg, route.spot(1), index)
    route.strokes.push(stroke)
    route.length += stroke.length()
  }

  route
}

fn route_behind(ahead: Route, start: Spot) -> Route {
  joining: List<Stroke> = [:straight(start, ahead.start)]
  Route { start, strokes: joining + ahead.strokes, length: ahead.length }
}

data Act { start: F64, duration: F64, routes: List<Route> }

pub type Model { acts: List<Act>, last: List<Spot>, pub readonly end: F64 }

pub fn Model.new(plan: Routine) -> Model {
  var spots = plan.pilots.map(pilot => Spot { x: F64(pilot.launches), y: 0 })
  var acts = List<Act>(), time = 0.0
  for figure in plan.figures {
    var routes = spots.map(start => Route { start }), duration = 0.0
    match figure.action {
      :wait(pause) => duration = F64(pause)
      :unwind(_) => panic("the model needs an `unwind` written out as figures")
      :fly(speed, parts) => for part in parts {
        for index, kite in part.kites {
          routes[kite] = if part.follows and index > 0 {
            route_behind(routes[part.kites[index - 1]], spots[kite])
          } else {
            route_of(part.legs, spots[kite], index)
          }

          duration = max(duration, (routes[kite].length / F64(speed) * 1e6).round())
        }
      }
    }

    spots = routes.map(route => route.spot(1))
    acts.push(Act { start: time, duration, routes })
    time += duration
  }

  Model { acts, last: spots, end: time }
}

pub fn Model.spot(self, kite: Kite, time: Micros) -> Spot {
  act = @acts.first_where(act => F64(time) < act.start + act.duration) else return @last[kite]
  act.routes[kite].spot((F64(time) - act.start) / act.duration)
}
