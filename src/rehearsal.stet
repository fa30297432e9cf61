// Flies a routine figure by figure, and keeps the record of what happened.
import ./braid { Swap, Tangle }
import ./braid_laws as laws { same_tangle }
import ./crossings { Crossing }
import ./flight { Flight, Frame }
import ./routine { Figure, Kite, Pilot, Routine }
import ./spacing { Lookout }

// A crossing, and what it did to the tangle: the first `kept` swaps stayed, and `added` replaced
// the rest.
pub data Entry { crossing: Crossing, kept: Size, added: List<Swap> }

pub fn Entry.uncanceled(self) -> Int { @kept + @added.size }

// A figure as it was flown. Its crossings are the entries from `first_entry` up to `end_entry`.
pub data Flown { lines: List<Text>, flight: Flight, first_entry: Size, end_entry: Size }

pub type Rehearsal {
  pub readonly pilots: List<Pilot>,
  pub readonly now: Frame,
  pub readonly order: List<Kite>,  // from left to right
  pub readonly figures: List<Flown> = [],
  pub readonly entries: List<Entry> = [],
  pub readonly tangle: Tangle = Tangle.new(),
  pub readonly lookout: Lookout,
}
  // What's left is always the same tangle as all the recorded crossings together.
  claim same_tangle(swaps_of(@entries), @tangle.swaps)
  claim crossings.has_no_repeats(@order) and crossings.is_left_to_right(@order, @now.points)

pub spec fn swaps_of(entries: [Entry]) -> [Swap] { entries.map(entry => entry.crossing.swap) }

pub fn rehearse(routine: Routine) -> Rehearsal {
  require routine.pilots.map(pilot => pilot.launches).is_sorted()

  start = flight.launch(routine.pilots)
  var rehearsal = Rehearsal {
    pilots: routine.pilots,
    now: start,
    order: List.filled_by(routine.pilots.size, kite => kite),
    lookout: Lookout.new(routine.distance, start),
  }

  for figure in routine.figures { rehearsal.fly(figure) }
  rehearsal
}

pub fn Rehearsal.fly(edit self, figure: Figure) {
  flown = flight.fly(figure, @now, @pilots)
  first_entry = @entries.size
  for frame in take flown.frames() {
    found = crossings.cross(edit @order, @now, frame)
    @lookout.watch(@now, frame)
    @now = frame
    for crossing in found { @record(crossing) }
  }

  @figures.push(Flown { lines: figure.lines, flight: flown, first_entry, end_entry: @entries.size })
}

fn Rehearsal.record(edit self, crossing: Crossing) {
  spec recorded = swaps_of(@entries)
  before = copy @tangle.swaps
  @tangle.add([crossing.swap])
  kept = common_start(before, @tangle.swaps)
  @entries.push(Entry { crossing, kept, added: @tangle.swaps[kept..] })
  prove swaps_of(@entries) == recorded + [crossing.swap]
}

fn common_start(a: [Swap], b: [Swap]) -> Size {
  var length: Size = 0
  while length < min(a.size, b.size) and a[length] == b[length] { length += 1 }
  length
}

pub fn Rehearsal.is_clear(self) -> Bool {
  claim if result { same_tangle(swaps_of(@entries), []) }

  @tangle.is_clear()
}

// After a hit, nobody can say which line went over.
pub fn Rehearsal.has_hit(self) -> Bool { @lookout.calls.any(call => call.is_hit()) }
