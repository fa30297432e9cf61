// Works out where each kite is at each moment of a figure.
import math { tau }
import ./braid { Way }
import ./routine { Center, Figure, Kite, Leg, Mistake, Part, Pilot, Speed, Turns }
import ./sky { Across, Height, Micros, Point }

pub data Waypoint { time: Micros, point: Point }

// A kite flies straight and steadily from each waypoint to the next. Their times strictly rise.
pub type Track = List<Waypoint>

// Where every kite is at one moment.
pub data Frame { time: Micros, points: List<Point> }

// One figure, with a track for each kite that runs from `start` to `end`.
pub data Flight { start: Micros, end: Micros, tracks: List<Track> }

// A loop is flown as straight pieces, which stay within 0.1% of its radius from the true circle.
const pieces_per_turn = 72

type OutOfSky = below_ground | too_far

pub fn launch(pilots: [Pilot]) -> Frame {
  Frame { time: 0, points: pilots.map(pilot => Point { x: pilot.launches, y: 0 }) }
}

// The kites of a figure start and finish together. The one with the longest way to go flies at the
// figure's speed, and the others are slower.
pub fn fly(figure: Figure, from: Frame, pilots: [Pilot]) -> Flight {
  var paths: List<List<Point>> = from.points.map(point => [point])
  duration = match figure.action {
    :wait(pause) => pause * 1000
    :fly(speed, parts) => {
      for part in parts { trace_part(edit paths, part, pilots) }
      longest = paths.map(path => length_of(path)).max() else panic("a team has kites")
      time_to_fly(longest, speed)
    }
  }

  Flight {
    start: from.time,
    end: from.time + duration,
    tracks: paths.map(path => timed(path, from.time, duration)),
  }
}

fn time_to_fly(length: F64, speed: Speed) -> Micros { whole(length * 1e6 / F64(speed)) }

// Extends the paths of the part's kites, each of which holds just its starting point so far.
fn trace_part(edit paths: List<List<Point>>, part: Part, pilots: [Pilot]) {
  fliers = if part.follows { part.kites[..1] } else { part.kites[..] }
  for index, kite in fliers {
    for leg in part.legs {
      trace_leg(edit paths[kite], leg, index) catch e {
        where_to = match e {
          :below_ground => "hit the ground"
          :too_far => "fly more than 1000 meters up or to the side"
        }

        message = "{pilots[kite].name}'s kite would {where_to}"
        fail Mistake { line_number: part.line_number, message }
      }
    }
  }

  if part.follows { trace_followers(edit paths, part.kites) }
}

// Each follower flies to where the kite ahead of it began, and then along that kite's route, until
// it has gone as far as the leader. So the gaps along the route never change.
fn trace_followers(edit paths: List<List<Point>>, kites: [Kite]) {
  var route = copy paths[kites[0]]
  length = length_of(route)
  for kite in kites[1..] {
    route.insert(0, paths[kite][0])
    paths[kite] = first_stretch(route, length)
  }
}

fn first_stretch(route: [Point], length: F64) -> List<Point> {
  var path: List<Point> = [route[0]], remaining = length
  for at in 1..route.size {
    from = route[at - 1]
    to = route[at]
    piece = distance(from, to)
    if piece > remaining {
      share = remaining / piece
      x = from.x + whole(F64(to.x - from.x) * share)
      y = from.y + whole(F64(to.y - from.y) * share)
      extend(edit path, Point { x, y })
      break
    }

    extend(edit path, to)
    remaining -= piece
  }

  path
}

// `index` is the kite's position among those that fly the leg.
fn trace_leg(edit path: List<Point>, leg: Leg, index: Size) {
  from = path[path.size - 1]
  match leg {
    :line_to(points) => extend(edit path, points[index])
    :line_by(offset) => extend(edit path, in_sky(from.x + offset.right, from.y + offset.up))
    :circle(way, center, turns) => trace_loop(edit path, way, center, turns)
  }
}

fn trace_loop(edit path: List<Point>, way: Way, center: Center, turns: Turns) {
  from = path[path.size - 1]
  (center_x, center_y): (Int, Int) = match center {
    :fixed(point) => (point.x, point.y)
    :beside(offset) => (from.x + offset.right, from.y + offset.up)
  }

  arm_x = F64(from.x - center_x)
  arm_y = F64(from.y - center_y)
  sweep = tau * F64(if way == :clockwise { -turns } else { turns }) / 1000
  pieces = (turns * pieces_per_turn).ceil_div(1000)
  for piece in 1..=pieces {
    angle = sweep * F64(piece) / F64(pieces)
    x = center_x + whole(arm_x * angle.cos() - arm_y * angle.sin())
    y = center_y + whole(arm_x * angle.sin() + arm_y * angle.cos())
    extend(edit path, in_sky(x, y))
  }
}

fn in_sky(x: Int, y: Int) -> Point {
  if y < 0 { fail OutOfSky.below_ground }
  Point { x: Across.of(x) else fail OutOfSky.too_far, y: Height.of(y) else fail OutOfSky.too_far }
}

// Leaves out a repeated point. Each piece is then at least a millimeter long, which takes 10
// microseconds at the highest speed, so no two waypoints get the same time.
fn extend(edit path: List<Point>, point: Point) {
  if path.last() != point { path.push(point) }
}

fn timed(path: [Point], start: Micros, duration: Micros) -> Track {
  var track: Track = [Waypoint { time: start, point: path[0] }], flown = 0.0
  length = length_of(path)
  for at in 1..path.size - 1 {
    flown += distance(path[at - 1], path[at])
    track.push(Waypoint { time: start + whole(F64(duration) * flown / length), point: path[at] })
  }

  if duration > 0 {
    track.push(Waypoint { time: start + duration, point: path[path.size - 1] })
  }

  track
}

// Returns a frame for each moment after the start at which any kite passes a waypoint. So every
// kite flies straight and steadily from one frame to the next, and nothing happens unseen between.
pub fn Flight.frames(self) -> List<Frame> {
  var times = @tracks.flat_map(track => track[1..].map(waypoint => waypoint.time))
  times.sort()
  times.dedup()
  times.map(time => Frame { time, points: @tracks.map(track => position(track, time)) })
}

// Always rounds down, so that rounding can't put two kites in the wrong order.
pub fn position(track: Track, time: Micros) -> Point {
  next = track.partition_point(waypoint => waypoint.time <= time)
  from = track[next - 1]
  if from.time == time { return from.point }

  to = track[next]
  gone = time - from.time
  span = to.time - from.time
  Point {
    x: from.point.x + share_of(to.point.x - from.point.x, gone, span),
    y: from.point.y + share_of(to.point.y - from.point.y, gone, span),
  }
}

fn share_of(amount: Int, gone: Micros, span: Micros) -> Int {
  amount.mul_div(gone, span, :floor) else panic("a share is no more than the whole")
}

pub fn distance(a: Point, b: Point) -> F64 { F64(a.x - b.x).hypot(F64(a.y - b.y)) }

fn length_of(path: [Point]) -> F64 {
  var length = 0.0
  for at in 1..path.size { length += distance(path[at - 1], path[at]) }
  length
}

fn whole(number: F64) -> Int {
  number.round().to_int() else panic("lengths and times fit an Int")
}
