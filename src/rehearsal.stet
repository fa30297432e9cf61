// Flies one figure at a time, and keeps the record of what happened.
import ./big_teams { is_big_team }
import ./braid { Swap, Tangle }
import ./braid_laws { same_tangle }
import ./crossings { Crossing, rearranges, records_step }
import ./flight { Flight, Frame }
import ./hits { hits_in_passing }
import ./moves { Move }
import ./routine { Figure, Kite, Pilot, Routine, Speed }
import ./sky { Micros, Place, Point }
import ./spacing { Lookout, flags_step }

// A crossing, and what it did to the tangle: the first `kept` swaps stayed, and `added` replaced
// the rest.
pub data Entry { crossing: Crossing, kept: Size, added: List<Swap> }

pub fn Entry.uncanceled(self) -> Int { @kept + @added.size }

// Why a figure is flown.
pub type Role =
  | written            // It's a figure or a wait of the routine.
  | unwind(Outcome)    // It's an `unwind` line.
  | moves(List<Move>)  // It unwinds the lines by these moves, all at once.
  | hover              // It fills the rest of an `unwind in`.

// What became of an `unwind` line.
pub type Outcome =
  | already_clear
  | as_asked(Speed)
  | not_here(Speed)  // It says `here`, but has to use the usual row.

// A figure as it was flown. Its crossings are the entries from `first_entry` up to `end_entry`.
pub type FlownFigure {
  pub readonly lines: List<Text>,
  pub readonly role: Role,
  pub readonly flight: Flight,
  pub readonly first_entry: Size,
  pub readonly end_entry: Size,
  frames: ProofOnly<List<Frame>>,
}
  claim @frames == @flight.frames()

pub fn FlownFigure.moves(self) -> List<Move> {
  if @role is :moves(moves) { moves } else { [] }
}

// For claims: one step of the flight, the kites' order at its start and end, and its crossings.
pub spec data Step {
  from: Frame,
  to: Frame,
  start: List<Kite>,
  end: List<Kite>,
  found: List<Crossing>,
}

pub type Rehearsal {
  pub readonly pilots: List<Pilot>,
  pub readonly now: Frame,
  pub readonly places: List<Place>,  // where the next figure begins
  pub readonly order: List<Kite>,    // from left to right
  pub readonly figures: List<FlownFigure> = [],
  pub readonly entries: List<Entry> = [],
  pub readonly tangle: Tangle,
  pub readonly lookout: Lookout,
  pub readonly steps: ProofOnly<List<Step>>,
}
  // The steps lead from the launch to now, with none left out.
  claim is_unbroken(@steps) and is_launch(@steps[0], @pilots)
  claim @steps.last() is some(last) and last.to == @now and last.end == @order

  // Between figures, the kites' points are their exact places, rounded.
  claim @places.size == @now.points.size
  claim every pub method {
    if succeeds { rounds_to(@places, @now.points) }
  }

  // The record has each step's crossings, and no others. Each swaps its own kites' lines.
  claim crossings_of(@entries) == @steps.flat_map(step => step.found)
  claim every step in @steps {
    records_step(step.found, step.from, step.to, step.start, step.end)
  }
  claim rearranges(crossings_of(@entries), @steps[0].start, @order)

  // Every moment at which two kites were too close is flagged.
  claim every step in @steps {
    flags_step(@lookout.calls, step.from, step.to, @lookout.distance)
  }

  // What's left is always the same tangle as all the recorded crossings together.
  claim same_tangle(swaps_of(@entries), @tangle.swaps)
  claim counts_clear_truly(@entries)
  claim crossings.has_no_repeats(@order) and crossings.is_left_to_right(@order, @now.points)

fn rounds_to(places: [Place], points: [Point]) -> Bool {
  places.map(place => place.nearest_point()) == points
}

pub spec fn swaps_of(entries: [Entry]) -> [Swap] { entries.map(entry => entry.crossing.swap) }

pub spec fn crossings_of(entries: [Entry]) -> [Crossing] { entries.map(entry => entry.crossing) }

// The report and the picture also say after each crossing how many are uncanceled. If that's none,
// the crossings up to there cancel completely.
spec fn counts_clear_truly(entries: [Entry]) -> Bool {
  every at in 0..entries.size {
    if entries[at].uncanceled() == 0 { same_tangle(swaps_of(entries[..at + 1]), []) }
  }
}

spec fn is_unbroken(steps: [Step]) -> Bool {
  steps.size > 0 and every at in 1..steps.size {
    steps[at].from == steps[at - 1].to and steps[at].start == steps[at - 1].end
  }
}

// The first step takes no time, and has the kites on the ground, in their pilots' order.
spec fn is_launch(step: Step, pilots: [Pilot]) -> Bool {
  step.from == step.to
    and step.to.time == 0
    and step.start.size == pilots.size
    and step.to.points.size == pilots.size
    and every kite, pilot in pilots {
      step.start[kite] == kite and step.to.points[kite] == Point { x: pilot.launches, y: 0 }
    }
}

// The steps after the launch go through just the frames of the figures, in order.
pub spec fn Rehearsal.covers_its_figures(self) -> Bool {
  frames_reached(@steps[1..]) == @figures.flat_map(figure => figure.frames)
}

spec fn frames_reached(steps: [Step]) -> [Frame] { steps.map(step => step.to) }

// The lines of the figures, apart from those that an unwinding adds.
pub spec fn written_lines(figures: [FlownFigure]) -> [List<Text>] {
  figures.flat_map(figure => if figure.role is :written | :unwind(_) { [figure.lines] } else { [] })
}

// The kites are on the ground, ready to launch.
pub fn Rehearsal.new(routine: Routine) -> Rehearsal {
  require routine.pilots.map(pilot => pilot.launches).is_sorted()
  claim result.pilots == routine.pilots and result.lookout.distance == routine.distance
  claim result.figures.is_empty() and result.covers_its_figures()

  start = flight.launch(routine.pilots)
  order: List<Kite> = List.filled_by(routine.pilots.size, kite => kite)
  Rehearsal {
    pilots: routine.pilots,
    now: start,
    places: start.places(),
    order,
    tangle: Tangle.new(if is_big_team(order.size) { :sparing } else { :thorough }),
    lookout: Lookout.new(routine.distance, start),
    steps: proof_only([Step { from: start, to: start, start: order, end: order, found: [] }]),
  }
}

pub fn Rehearsal.fly(edit self, figure: Figure, role: Role) {
  claim @pilots == old @pilots and @lookout.distance == old @lookout.distance
  claim if (old self).covers_its_figures() { @covers_its_figures() }
  claim if succeeds {
    @figures.last() is some(added)
      and identical(@figures, old @figures + [added])
      and added.lines == figure.lines
      and added.role == role
      and identical(added.flight, flight.fly(figure, (old @now).time, old @places, @pilots))
  }

  claim if succeeds and figure.action is :wait(pause) and not @now.points.is_empty() {
    @now.time == (old @now).time + pause
  }

  new_flight = flight.fly(figure, @now.time, @places, @pilots)
  first_entry = @entries.size
  frames = new_flight.frames()
  for at, frame in frames {
    invariant frames_reached(@steps[1..]) == frames_reached((old @steps)[1..]) + frames[..at]

    @step_to(frame, (left, right) => hits_in_passing(new_flight, left, right, frames[..at + 1]))
  }

  @set_exact_places(new_flight.last_places)
  @figures.push(FlownFigure {
    lines: figure.lines,
    role,
    flight: new_flight,
    first_entry,
    end_entry: @entries.size,
    frames: proof_only(frames),
  })
}

// Has the next figure begin from whole millimeters.
pub fn Rehearsal.round_places(edit self) { @set_exact_places(@now.places()) }

// Has the next figure begin from these places. No kite gets another Point, so this isn't a step.
pub fn Rehearsal.set_exact_places(edit self, places: [Place]) {
  require rounds_to(places, @now.points)

  @places = places
}

fn Rehearsal.step_to(edit self, frame: Frame, hits: fn(Kite, Kite) -> Bool) {
  claim frames_reached(@steps[1..]) == frames_reached((old @steps)[1..]) + [frame]
  claim @pilots == old @pilots and @lookout.distance == old @lookout.distance
  claim identical(@figures, old @figures) and @now == frame

  spec start = @order
  spec recorded = crossings_of(@entries)
  found = crossings.cross(edit @order, @now, frame, hits)
  record(edit @entries, edit @tangle, found)
  @lookout.watch(@now, frame)

  proof crossings.rearranges_in_turn(recorded, found, @steps[0].start, start, @order)

  @steps = proof_only(@steps + [Step { from: @now, to: frame, start, end: @order, found }])
  @now = frame
}

fn record(edit entries: List<Entry>, edit tangle: Tangle, found: [Crossing]) {
  proved require same_tangle(swaps_of(entries), tangle.swaps) and counts_clear_truly(entries)
  claim same_tangle(swaps_of(entries), tangle.swaps) and counts_clear_truly(entries)
  claim crossings_of(entries) == crossings_of(old entries) + found

  for crossing in found {
    spec recorded = swaps_of(entries)
    before = copy tangle.swaps
    tangle.add([crossing.swap])
    kept = common_start(before, tangle.swaps)
    entries.push(Entry { crossing, kept, added: tangle.swaps[kept..] })
    prove swaps_of(entries) == recorded + [crossing.swap]
  }
}

fn common_start(a: [Swap], b: [Swap]) -> Size {
  var length: Size = 0
  while length < min(a.size, b.size) and a[length] == b[length] { length += 1 }
  length
}

pub fn Rehearsal.is_clear(self) -> Bool {
  claim if result { same_tangle(swaps_of(@entries), []) }

  @tangle.is_clear()
}

// The end of a figure at which `kites` land, with the running count of uncanceled crossings.
pub data Landing { time: Micros, kites: List<Kite>, uncanceled: Int }

pub fn Rehearsal.twisted_landings(self) -> List<Landing> {
  // No kite lands unremarked, unless the crossings up to then cancel completely.
  claim every figure in @figures {
    figure.flight.landing_kites().is_empty()
      or same_tangle(swaps_of(@entries[..figure.end_entry]), [])
      or any landing in result {
        landing.time == figure.flight.end and landing.kites == figure.flight.landing_kites()
      }
  }

  @figures
    .map(figure => Landing {
      time: figure.flight.end,
      kites: figure.flight.landing_kites(),
      uncanceled: @entries[..figure.end_entry].last()?.uncanceled() else 0,
    })
    .filter(landing => not landing.kites.is_empty() and landing.uncanceled > 0)
}

// After a hit, nobody can say which line went over. hits.stet says why this has two tests.
pub fn Rehearsal.has_hit(self) -> Bool {
  @lookout.has_seen_hit or @entries.any(entry => entry.crossing.is_hit)
}
