// Draws a braid that grows upward from the pilots' hands, as if we looked down on the lines.
import markup
import ./animation { Key, Movie, px }
import ./braid { Swap }
import ./crossings { Crossing }
import ./rehearsal { Entry }
import ./routine { Kite, Pilot }
import ./sky { Micros }
import ./sky_view { height }
import ./style { faint, good, ink, kite_color, panel, shortened, twisted }

const heading = 70.0
const footing = 10.0
const window = height - heading - footing
const row_height = 26.0
const rows_in_view = 15
const scroll_time = 250_000

// From `time` on, the braid is its first `kept` swaps and then those that were `added`.
data Change { time: Micros, kept: Size, added: List<Swap> }

fn Change.size(self) -> Size { @kept + @added.size }

// How many rows have scrolled away, to keep the top of the braid in view.
fn Change.scrolled(self) -> Size { max(@size() - rows_in_view, 0) }

// One swap, for as long as it's in the braid. `order` has the kites just above it, and `is_seen` is
// false if it's below the panel all that time.
data Row {
  level: Size,
  swap: Swap,
  order: List<Kite>,
  from: Micros,
  until: Micros? = none,
  is_seen: Bool = false,
}

pub fn width(kites: Size) -> F64 { max(F64(kites) * 24 + 24, 184) }

// A picture needs this once, however many braids it has.
pub fn clip_path(kites: Size) -> Html {
  "<clipPath id='braid'><rect width='{width(kites)}' height='{window}'/></clipPath>"
}

// Every crossing, in the order flown.
pub fn draw_flown(movie: Movie, pilots: [Pilot], entries: [Entry]) -> Html {
  draw(
    movie,
    pilots,
    entries,
    "As flown",
    flown_changes(entries),
    count => "<tspan fill='{faint}'>{count.with_noun("crossing", "crossings")}</tspan>",
  )
}

// What's in the lines at each moment.
pub fn draw_uncanceled(movie: Movie, pilots: [Pilot], entries: [Entry]) -> Html {
  draw(movie, pilots, entries, "After canceling", uncanceled_changes(entries), count => {
    if count == 0 {
      "<tspan fill='{good}'>lines clear</tspan>"
    } else {
      "<tspan fill='{twisted}'>{count} uncanceled</tspan>"
    }
  })
}

fn flown_changes(entries: [Entry]) -> List<Change> {
  List.filled_by(entries.size, at => Change {
    time: entries[at].crossing.time,
    kept: at,
    added: [entries[at].crossing.swap],
  })
}

fn uncanceled_changes(entries: [Entry]) -> List<Change> {
  entries.map(entry => Change { time: entry.crossing.time, kept: entry.kept, added: entry.added })
}

fn draw(
  movie: Movie,
  pilots: [Pilot],
  entries: [Entry],
  title: Str,
  changes: [Change],
  label: fn(Size) -> Html,
) -> Html {
  across = width(pilots.size)
  lane = (across - 24) / F64(pilots.size)
  letters = (lane / 7).to_int_clamped(2, 12)
  var names = List<Html>(), strands = List<Html>()
  for kite, pilot in pilots {
    x = px(lane_x(lane, kite))
    name = shortened(pilot.name, letters)
    text: Html = "<text y='{heading - 7}' fill='{kite_color(kite)}'>{name}</text>"
    names.push(movie.moved(strand_top(entries, kite, lane), text))
    strands.push("<path d='M{x} {window}V0' stroke='{kite_color(kite)}'/>")
  }

  // Canceling deep in the braid replaces every row above, and most of those are never in view.
  rows = rows_of(changes, pilots.size)
    .filter(row => row.is_seen)
    .map(row => movie.during(row.from, row.until, draw_row(row, lane)))
  """
    <rect width='{across}' height='{height}' fill='{panel}'/>
    <g text-anchor='middle' font-size='12'>
    <text x='{across / 2}' y='22' font-size='14' font-weight='bold' fill='{ink}'>{title}</text>
    <g transform='translate({across / 2} 40)'>{draw_counts(movie, changes, label)}</g>{names}</g>
    <g transform='translate(0 {heading})' clip-path='url(#braid)' fill='none' stroke-width='4'>
    {strands}{movie.moved(scrolling(changes), "{rows}")}</g>
    """
}

fn lane_x(lane: F64, place: Size) -> F64 { 12 + lane * (F64(place) + 0.5) }

// Follows the top end of a kite's strand from lane to lane. The name goes there, since neither
// scrolling nor canceling changes which strand is at that end.
fn strand_top(entries: [Entry], kite: Kite, lane: F64) -> List<Key> {
  var keys: List<Key> = [Key { time: 0, numbers: [lane_x(lane, kite), 0] }]
  for entry in entries {
    Crossing { time, left, right, swap, .. } = entry.crossing
    if kite != left and kite != right { continue }

    // Two keys at one time make the name jump, just as the strand does.
    places = if kite == left { [swap.place, swap.place + 1] } else { [swap.place + 1, swap.place] }
    for place in places { keys.push(Key { time, numbers: [lane_x(lane, place), 0] }) }
  }

  keys
}

fn draw_counts(movie: Movie, changes: [Change], label: fn(Size) -> Html) -> List<Html> {
  var counts = List<Html>(), since = 0, count: Size = 0
  for change in changes {
    counts.push(movie.during(since, change.time, "<text>{label(count)}</text>"))
    since = change.time
    count = change.size()
  }

  counts + [movie.during(since, none, "<text>{label(count)}</text>")]
}

// Returns every row that's ever in the braid. Of those that are there together, lower ones are
// first.
fn rows_of(changes: [Change], kites: Size) -> List<Row> {
  var rows = List<Row>()
  var stack = List<Size>()
  var order: List<Kite> = List.filled_by(kites, kite => kite)
  for change in changes {
    // The tip of the last row to scroll away still shows, and the scroll comes before the change.
    lowest = max(change.scrolled() - 1, 0)
    for level in lowest..stack.size { rows[stack[level]].is_seen = true }
    for at in stack.split_off(change.kept).reversed() {
      rows[at].until = change.time
      order.swap(rows[at].swap.place, rows[at].swap.place + 1)
    }

    for swap in change.added {
      order.swap(swap.place, swap.place + 1)
      rows.push(Row {
        level: stack.size,
        swap,
        order,
        from: change.time,
        is_seen: stack.size >= lowest,
      })

      stack.push(rows.size - 1)
    }
  }

  rows
}

// A row paints over all that's above it, and runs its lines straight on to the top of the panel.
fn draw_row(row: Row, lane: F64) -> Html {
  place = row.swap.place
  var straight = List<Html>()
  for at, kite in row.order {
    if at == place or at == place + 1 { continue }
    straight.push("<path d='M{px(lane_x(lane, at))} 1V-{window}' stroke='{kite_color(kite)}'/>")
  }

  // The places in which the two lines end up.
  (over, under) = if row.swap.way == :clockwise { (place + 1, place) } else { (place, place + 1) }
  over_path = crossing_path(lane_x(lane, under), lane_x(lane, over))
  under_path = crossing_path(lane_x(lane, over), lane_x(lane, under))
  """
    <g transform='translate(0 {window - 8 - F64(row.level) * row_height})'>
    <rect y='-{window}' width='100%' height='{window}' fill='{panel}'/>{straight}
    <path d='{under_path}' stroke='{kite_color(row.order[under])}'/>
    <path d='{over_path}' stroke='{panel}' stroke-width='11'/>
    <path d='M{px(lane_x(lane, under))} 2V0' stroke='{kite_color(row.order[over])}'/>
    <path d='{over_path}' stroke='{kite_color(row.order[over])}'/></g>
    """
}

fn crossing_path(from: F64, to: F64) -> Text {
  bend = row_height / 2
  "M{px(from)} 1V0C{px(from)} -{bend} {px(to)} -{bend} {px(to)} -{row_height}V-{window}"
}

// Keeps the top of the braid in view.
fn scrolling(changes: [Change]) -> List<Key> {
  var keys: List<Key> = [Key { time: 0, numbers: [0, 0] }], offset = 0.0
  for at, change in changes {
    wanted = F64(change.scrolled()) * row_height
    if wanted == offset { continue }

    // The scroll ends as the change comes, so a row is never shown out of view.
    previous = if at == 0 { 0 } else { changes[at - 1].time }
    keys.push(Key { time: max(change.time - scroll_time, previous), numbers: [0, offset] })
    keys.push(Key { time: change.time, numbers: [0, wanted] })
    offset = wanted
  }

  keys
}
