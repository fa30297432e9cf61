// Draws the sky as the pilots see it, with the kites, their lines and their trails.
import markup
import ./animation { Key, Movie, numbers_text, px }
import ./flight { Track, Waypoint }
import ./rehearsal { FlownFigure, Rehearsal }
import ./routine { Kite }
import ./sky { Micros, Point, meters }
import ./spacing { CloseCall }
import ./style { kite_color, shortened }

pub const width = 840.0
pub const height = 520.0
const horizon = 440.0
const hands = 484.0  // The pilots stand in the foreground.
const margin = 44.0

// A brief close call is shown for this long, so that it can be seen.
const shortest_warning = 400_000
const trail_lingers = 600_000

// Maps the sky to the panel. `scale` is in pixels per millimeter.
data Camera { center: F64, scale: F64 }

fn Camera.x(self, across: Int) -> F64 { width / 2 + (F64(across) - @center) * @scale }
fn Camera.y(self, up: Int) -> F64 { horizon - F64(up) * @scale }
fn Camera.place(self, point: Point) -> List<F64> { [@x(point.x), @y(point.y)] }

// Takes in every pilot and the whole flight, and at least 10 meters each way.
fn camera_for(flown: Rehearsal, tracks: [Track]) -> Camera {
  var left: Int = flown.pilots[0].stands, right: Int = flown.pilots[flown.pilots.size - 1].stands
  var top = 10_000
  for track in tracks {
    for waypoint in track {
      left = min(left, waypoint.point().x)
      right = max(right, waypoint.point().x)
      top = max(top, waypoint.point().y)
    }
  }

  across = (width - 2 * margin) / F64(max(right - left, 10_000))
  Camera { center: F64(left + right) / 2, scale: min(across, (horizon - margin) / F64(top)) }
}

pub fn draw(movie: Movie, flown: Rehearsal) -> Html {
  tracks = List.filled_by(flown.pilots.size, kite => whole_track(flown, kite))
  camera = camera_for(flown, tracks)
  trails = flown.figures.map(figure => draw_trails(movie, camera, figure))
  var pilots = List<Html>(), kites = List<Html>()
  for kite, track in tracks {
    pilots.push(draw_pilot(movie, camera, flown, kite, track))
    kites.push(draw_kite(movie, camera, flown, kite, track))
  }

  "{draw_scenery(camera)}{trails}{pilots}{kites}"
}

fn whole_track(flown: Rehearsal, kite: Kite) -> Track {
  var track: Track = [flown.figures[0].flight.tracks[kite][0]]
  for figure in flown.figures { track.extend(figure.flight.tracks[kite][1..]) }
  track
}

fn draw_scenery(camera: Camera) -> Html {
  // Distances are marked at a round step, at least 60 pixels apart.
  step = [2000, 5000, 10_000, 20_000, 50_000, 100_000, 200_000].first_where(
    step => F64(step) * camera.scale >= 60
  ) else 500_000
  var marks = List<Html>(), up = step
  while camera.y(up) > 20 {
    y = camera.y(up)
    marks.push("""
      <path d='M0 {px(y)}H{width}' stroke='#fff' stroke-opacity='.22' stroke-dasharray='2 6'/>
      <text x='8' y='{px(y - 5)}' font-size='11' fill='#fff' opacity='.8'>{meters(up)} m</text>
      """)
    up += step
  }

  middle = camera.center.to_int() else panic("the camera looks at the sky")
  for count in -7..=8 {
    across = (middle.floor_div(step) + count) * step
    x = camera.x(across)
    if x < 20 or x > width - 20 { continue }
    marks.push("""
      <path d='M{px(x)} {horizon}v5' stroke='#fff' opacity='.6'/>
      <text x='{px(x)}' y='{horizon + 17}' text-anchor='middle' font-size='11' fill='#fff' opacity='.7'>{meters(across)}</text>
      """)
  }

  """
    <linearGradient id='air' x2='0' y2='1'>
      <stop stop-color='#17498f'/><stop offset='.6' stop-color='#4f93d2'/>
      <stop offset='1' stop-color='#c4e1f2'/>
    </linearGradient>
    <rect width='{width}' height='{horizon}' fill='url(#air)'/>
    <g fill='#fff' opacity='.16'>
      <path d='M70 170a26 26 0 0 1 36-28a38 38 0 0 1 72-4a28 28 0 0 1 42 32z'/>
      <path d='M610 96a22 22 0 0 1 30-24a32 32 0 0 1 62-2a24 24 0 0 1 36 26z'/>
      <path d='M660 320a16 16 0 0 1 22-18a26 26 0 0 1 48-2a18 18 0 0 1 28 20z'/>
    </g>
    <path d='M0 {horizon}v-16q110-30 230-6t250-4t360-8v34z' fill='#8fb8b0'/>
    <rect y='{horizon}' width='{width}' height='{height - horizon}' fill='#4d8a4f'/>
    <path d='M0 {height}v-42q220-22 430-8t410-8v58z' fill='#3f7844'/>
    {marks}
    """
}

// Each kite writes the figure on the sky as it flies it.
fn draw_trails(movie: Movie, camera: Camera, figure: FlownFigure) -> Html {
  flight = figure.flight
  keys = [
    Key { time: 0, numbers: [100] },
    Key { time: flight.start, numbers: [100] },
    Key { time: flight.end, numbers: [0] },
  ]

  var trails = List<Html>()
  for kite, track in flight.tracks {
    if track.all(waypoint => waypoint.point() == track[0].point()) { continue }
    points = numbers_text(track.flat_map(waypoint => camera.place(waypoint.point())))
    trails.push("<polyline points='{points}' pathLength='100' stroke='{kite_color(kite)}'/>")
  }

  movie.during(flight.start, flight.end + trail_lingers, """
    <g fill='none' stroke-width='2.5' stroke-linejoin='round' stroke-dasharray='100 200' opacity='.6'
      stroke-dashoffset='{movie.at_still(keys)}'>
    {movie.animate(:dash_offset, keys)}{trails}</g>
    """)
}

fn draw_pilot(movie: Movie, camera: Camera, flown: Rehearsal, kite: Kite, track: Track) -> Html {
  x = camera.x(flown.pilots[kite].stands)
  color = kite_color(kite)
  keys = track.map(at => Key { time: at.time, numbers: camera.place(at.point()) + [x, hands] })
  """
    <polyline points='{movie.at_still(keys)}' stroke='{color}' stroke-width='1.2'>
    {movie.animate(:points, keys)}</polyline>
    <g transform='translate({px(x)} {hands})' stroke-linecap='round' fill='none'>
      <path d='M-3 28l1-11M3 28l-1-11' stroke='#1c2a3a' stroke-width='3.5'/>
      <path d='M0 8v8' stroke='{color}' stroke-width='9'/>
      <path d='M-4 7l-4 2l4-8M4 7l4 2l-4-8' stroke='{color}' stroke-width='2.2'/>
      <circle r='4.2' fill='#3a2a22'/>
    </g>
    """
}

fn draw_kite(movie: Movie, camera: Camera, flown: Rehearsal, kite: Kite, track: Track) -> Html {
  // A kite is drawn about as wide as the chosen distance, so that kites seem to touch when flagged.
  size = (F64(flown.lookout.distance) * camera.scale / 32).clamp(0.6, 1.2)
  sail: Html = """
    <g transform='scale({px(size)})'>
    <path d='M0-12L16 9L5 5L0 10L-5 5L-16 9z' fill='{kite_color(kite)}' stroke='#10203a' stroke-linejoin='round'/>
    <path d='M0-12L5 5L0 10L-5 5z' fill='#fff' opacity='.75'/></g>
    """
  ring: Html = "<circle r='23' fill='#ff2d2d' fill-opacity='.3' stroke='#ff2d2d' stroke-width='3'/>"
  warnings = flown.lookout.calls
    .filter(call => call.first == kite or call.second == kite)
    .map(call => movie.during(call.start, warning_end(call, flown), ring))
  keys = track.map(at => Key { time: at.time, numbers: camera.place(at.point()) })
  movie.moved(keys, """
    {warnings}{movie.turned(headings(track), sail)}
    <text y='-19' text-anchor='middle' font-size='12' font-weight='bold' fill='#fff' stroke='#10203a'
      stroke-opacity='.55' stroke-width='2.5' paint-order='stroke'>{shortened(flown.pilots[kite].name, 7)}</text>
    """)
}

// Kites that end the flight too close keep their warning while the movie pauses there.
fn warning_end(call: CloseCall, flown: Rehearsal) -> Micros? {
  (first, second) = (flown.now.points[call.first], flown.now.points[call.second])
  final_gap = first.place().distance_to(second.place())
  if call.end == flown.now.time and final_gap < F64(flown.lookout.distance) { return none }
  max(call.end, call.start + shortest_warning)
}

// A kite points the way that it flies, and upward while it hovers.
fn headings(track: Track) -> List<Key> {
  var keys: List<Key> = [Key { time: 0, numbers: [0] }]
  for at in 1..track.size {
    from = track[at - 1]
    to = track[at].point()
    angle = F64(to.x - from.point().x).atan2(F64(to.y - from.point().y)).to_degrees()
    keys.push(Key { time: from.time, numbers: [angle.round()] })
  }

  keys.push(Key { time: track[track.size - 1].time, numbers: [0] })
  keys
}
