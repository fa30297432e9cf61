// Works out where each kite is at each moment of a figure.
import math { tau }
import ./arcs { Arc }
import ./braid { Way }
import ./routine { Center, Figure, Kite, Leg, Mistake, Offset, Part, Pilot, Speed, Turns }
import ./sky { Micros, Place, Point, in_sky, whole }

// The kite gets here along `arc`, or in a straight line if there is none. It really does so at
// `time + remainder`, which is within half a microsecond of `time`.
pub data Waypoint { time: Micros, remainder: F64 = 0, place: Place, arc: Arc? = none }

pub fn Waypoint.point(self) -> Point { @place.nearest_point() }

fn Waypoint.time_since(self, now: Micros) -> F64 { F64(now - @time) - @remainder }

// A kite flies steadily from each waypoint to the next. Their times strictly rise.
pub type Track = List<Waypoint>

// Where every kite is at one moment.
pub data Frame { time: Micros, points: List<Point> }

// Returns places that are exactly on the frame's points.
pub fn Frame.places(self) -> List<Place> { @points.map(point => point.place()) }

// One figure, with a track for each kite that runs from `start` to `end`. The next figure
// begins from `last_places`.
pub data Flight { start: Micros, end: Micros, tracks: List<Track>, last_places: List<Place> }

// A track before it's timed.
data Course { start: Place, end: Place, pieces: List<Piece> = [] }
data Piece { end: Place, length: F64, arc: Arc? = none }

fn Course.new(start: Place) -> Course { Course { start, end: start } }
fn Course.length(self) -> F64 { @pieces.sum(piece => piece.length) }

// In millimeters. This takes 2 microseconds at the highest speed, so no two waypoints get one time.
// No course has a shorter piece. Such a piece still moves the kite, though, and a course's last
// waypoint has to be on the same Point as its end. `add` and `finish` both see to that.
const shortest_piece = 0.2

fn Piece.is_too_short(self) -> Bool { @length < shortest_piece }

fn Course.push(edit self, piece: Piece) {
  @pieces.push(piece)
  @end = piece.end
}

// Adds a piece of a leg. If it's too short, it's left out, or is lengthened if it leads to another
// Point.
fn Course.add(edit self, piece: Piece) {
  point = in_sky(piece.end)
  if piece.is_too_short() and point == @end.nearest_point() {
    @end = piece.end
  } else {
    @push(Piece { ..piece, length: max(piece.length, shortest_piece) })
  }
}

// Adds a follower's last piece. If that's too short it can't be lengthened, since the follower
// would then fly further than its leader, and slow the figure. So the piece before it goes on to
// the end, in no more time.
fn Course.finish(edit self, piece: Piece) {
  if piece.is_too_short() {
    if edit @pieces.last() is some(previous) { previous.end = piece.end }
    @end = piece.end
  } else {
    @push(piece)
  }
}

// The picture joins a loop's waypoints by straight lines, within 0.1% of its radius from the
// circle.
const pieces_per_turn = 72

pub fn launch(pilots: [Pilot]) -> Frame {
  Frame { time: 0, points: pilots.map(pilot => Point { x: pilot.launches, y: 0 }) }
}

// The kites of a figure start and finish together. The one with the longest way to go flies at the
// figure's speed, and the others are slower.
pub fn fly(figure: Figure, start: Micros, from: [Place], pilots: [Pilot]) -> Flight {
  claim if succeeds { result.last_places.size == from.size }
  claim if succeeds and figure.action is :wait(pause) {
    result.tracks.size == from.size
      and every track in result.tracks { track.size == 2 and track[1].time == start + pause }
  }

  var courses = from.map(place => Course.new(place))
  duration: Micros = match figure.action {
    :wait(pause) => pause
    :unwind(_) => 0  // Its moves and its hovering follow, as figures of their own.
    :fly(speed, parts) => time_to_fly(trace_parts(edit courses, parts, pilots), speed)
  }

  Flight {
    start,
    end: start + duration,
    tracks: courses.map(course => timed(course, start, duration)),
    last_places: courses.map(course => course.end),
  }
}

// Returns the longest way that a kite flies in each figure that flies any, taking them in turn.
pub fn longest_ways(figures: [Figure], from: Frame, pilots: [Pilot]) -> List<F64> {
  var courses = from.points.map(point => Course.new(point.place())), ways = List<F64>()
  for figure in figures {
    if figure.action is :fly(_, parts) { ways.push(trace_parts(edit courses, parts, pilots)) }
    courses = courses.map(course => Course.new(course.end))
  }

  ways
}

pub fn time_to_fly(length: F64, speed: Speed) -> Micros { whole(length * 1e6 / F64(speed)) }

// Returns the length of the longest course.
fn trace_parts(edit courses: List<Course>, parts: [Part], pilots: [Pilot]) -> F64 {
  for part in parts { trace_part(edit courses, part, pilots) }
  courses.map(course => course.length()).max() else panic("a team has kites")
}

// Extends the courses of the part's kites, each of which holds just its starting point so far.
fn trace_part(edit courses: List<Course>, part: Part, pilots: [Pilot]) {
  fliers = if part.follows { part.kites[..1] } else { part.kites[..] }
  for index, kite in fliers {
    for leg in part.legs {
      trace_leg(edit courses[kite], leg, index) catch e {
        where_to = match e {
          :below_ground => "hit the ground"
          :too_far => "fly more than 1000 meters up or to the side"
        }

        message = "{pilots[kite].name}'s kite would {where_to}"
        fail Mistake { line_number: part.line_number, message }
      }
    }
  }

  if part.follows { trace_followers(edit courses, part.kites) }
}

// Each follower flies to where the kite ahead of it began, and then along that kite's route, until
// it has gone as far as the leader. So the gaps along the route never change.
fn trace_followers(edit courses: List<Course>, kites: [Kite]) {
  length = courses[kites[0]].length()
  var route = copy courses[kites[0]]
  for kite in kites[1..] {
    var joining = Course.new(courses[kite].start)
    trace_line(edit joining, route.start) catch _ { panic("every kite starts in the sky") }
    route = Course { ..route, start: joining.start, pieces: joining.pieces + route.pieces }
    courses[kite] = first_stretch(route, length)
  }
}

fn first_stretch(route: Course, length: F64) -> Course {
  var course = Course.new(route.start), remaining = length
  for piece in route.pieces {
    if piece.length > remaining {
      course.finish(cut(piece, course.end, remaining))
      break
    }

    course.push(piece)
    remaining -= piece.length
  }

  course
}

// Returns the first `length` of a piece that begins at `from`.
fn cut(piece: Piece, from: Place, length: F64) -> Piece {
  share = length / piece.length
  if piece.arc is some(arc) {
    return Piece { end: arc.place(share), length, arc: arc.between(0, share) }
  }

  Piece { end: place_between(from, piece.end, share), length }
}

// `index` is the kite's position among those that fly the leg.
fn trace_leg(edit course: Course, leg: Leg, index: Size) {
  match leg {
    :line_to(points) => trace_line(edit course, points[index].place())
    :line_by(offset) => trace_line(edit course, beside(course.end, offset))
    :circle(way, center, turns) => trace_loop(edit course, way, center, turns)
  }
}

fn trace_line(edit course: Course, end: Place) {
  course.add(Piece { end, length: course.end.distance_to(end) })
}

fn trace_loop(edit course: Course, way: Way, center: Center, turns: Turns) {
  from = course.end
  middle = match center {
    :fixed(point) => point.place()
    :beside(offset) => beside(from, offset)
  }

  circle = Arc {
    center: middle,
    arm: (from.x - middle.x, from.y - middle.y),
    from: 0,
    to: tau * F64(if way == :clockwise { -turns } else { turns }) / 1000,
  }

  most_pieces = max(whole((circle.length() / shortest_piece).floor()), 1)
  pieces = min((turns * pieces_per_turn).ceil_div(1000), most_pieces)
  for piece in 0..pieces {
    arc = circle.between(F64(piece) / F64(pieces), F64(piece + 1) / F64(pieces))
    course.add(Piece { end: arc.place(1), length: arc.length(), arc })
  }

  // A circle can also leave the sky between two waypoints.
  for place in circle.extremes() { _ = in_sky(place) }
}

fn beside(from: Place, offset: Offset) -> Place { from.moved(F64(offset.right), F64(offset.up)) }

fn place_between(from: Place, to: Place, share: F64) -> Place {
  from.moved((to.x - from.x) * share, (to.y - from.y) * share)
}

fn timed(course: Course, start: Micros, duration: Micros) -> Track {
  claim if course.pieces.is_empty() and duration > 0 {
    result.size == 2 and result[1].time == start + duration
  }

  var track: Track = [Waypoint { time: start, place: course.start }], covered = 0.0
  length = course.length()
  for piece in course.pieces {
    covered += piece.length
    gone = F64(duration) * (covered / length)
    track.push(Waypoint {
      time: start + whole(gone),
      remainder: gone - gone.round(),
      place: piece.end,
      arc: piece.arc,
    })
  }

  if course.pieces.is_empty() and duration > 0 {
    track.push(Waypoint { time: start + duration, place: course.start })
  }

  track
}

// Returns the kites that end the figure on the ground after being above it, in the pilots' order.
pub fn Flight.landing_kites(self) -> List<Kite> {
  var kites = List<Kite>()
  for kite, track in @tracks {
    if track[track.size - 1].point().y == 0 and track.any(waypoint => waypoint.is_airborne()) {
      kites.push(kite)
    }
  }

  kites
}

// Says whether the kite is above the ground here, or at the top of the arc that leads here.
fn Waypoint.is_airborne(self) -> Bool {
  @point().y > 0 or (@arc is some(arc) and arc.extremes().any(place => place.nearest_point().y > 0))
}

// Returns a frame for each moment after the start at which any kite passes a waypoint, and enough
// more between those that every kite can be taken to fly straight from one frame to the next.
pub fn Flight.frames(self) -> List<Frame> {
  // No corner is cut.
  claim every track in @tracks {
    every at in 1..track.size {
      any frame in result { frame.time == track[at].time }
    }
  }

  claim if result.last() is some(last) {
    any track in @tracks {
      any at in 1..track.size { track[at].time == last.time }
    }
  }

  var times = @tracks.flat_map(track => track[1..].map(waypoint => waypoint.time))
  times.sort()
  times.dedup()
  prove every track in @tracks {
    every at in 1..track.size { times.has(track[at].time) }
  }

  var frames = List<Frame>(), from = @start
  for done, to in times {
    invariant every at in 0..done {
      any frame in frames { frame.time == times[at] }
    }

    steps = @steps_needed(from, to)
    for step in 1..steps { frames.push(@frame_at(from + (to - from) * step / steps)) }
    frames.push(@frame_at(to))
    from = to
  }

  frames
}

fn Flight.frame_at(self, time: Micros) -> Frame {
  Frame { time, points: @tracks.map(track => position(track, time).nearest_point()) }
}

pub fn Flight.place(self, kite: Kite, time: Micros) -> Place { position(@tracks[kite], time) }

// No kite passes a waypoint between the two times.
fn Flight.steps_needed(self, from: Micros, to: Micros) -> Int {
  var steps = 1
  for track in @tracks {
    next = track.partition_point(waypoint => waypoint.time <= from)
    if track[next].arc is some(arc) {
      share = F64(to - from) / F64(track[next].time - track[next - 1].time)
      steps = max(steps, arc.between(0, share).chords_needed())
    }
  }

  steps
}

// Returns where the kite is. This goes by the waypoints' true times, so that the answer doesn't
// depend on how the kite's way was cut into pieces.
fn position(track: Track, time: Micros) -> Place {
  next = track.partition_point(waypoint => waypoint.time_since(time) >= 0)
  from = track[next - 1]
  gone = from.time_since(time)
  if gone == 0 { return from.place }

  to = track[next]
  share = gone / (gone - to.time_since(time))
  if to.arc is some(arc) { arc.place(share) } else { place_between(from.place, to.place, share) }
}
