// Unwinds the lines, after a routine or at an `unwind` line. The kites form a row (rows.stet), and
// then turn about one another (turn_search.stet). Each move is written as lines of a routine
// (moves.stet), and it's those lines that are flown, at a speed from pacing.stet.
import ./flight
import ./moves { Group, Move, form_row, leave_row, one_by_one, write_together }
import ./pacing { gentle_speed, least_time, speed_to_fit }
import ./rehearsal { Rehearsal, written_lines }
import ./routine { Figure, Mistake, Pilot, Routine, Speed, Unwind }
import ./rows { row_of, usual_row }
import ./sky { Point }
import ./spacing { Lookout }
import ./turn_search { turns_to_clear }

// `rehearsal` has the whole routine, and then the figures that fly the moves.
pub data Unwinding { speed: Speed, moves: List<Move>, rehearsal: Rehearsal }

// There are no moves if the lines are clear already.
pub fn unwind(plan: Routine, flown: Rehearsal) -> Unwinding {
  claim result.rehearsal.is_clear()
  claim result.rehearsal.figures.size >= flown.figures.size
    and identical(result.rehearsal.figures[..flown.figures.size], flown.figures[..])
  claim if flown.covers_its_figures() { result.rehearsal.covers_its_figures() }

  groups = if flown.is_clear() { List<Group>() } else { propose(plan, flown) }
  speed = gentle_speed(plan, plan.speed)
  var rehearsal = copy flown
  fly_clear(edit rehearsal, groups, speed)
  Unwinding { speed, moves: groups.flat_map(group => group), rehearsal }
}

// All that an `unwind` flies.
data Maneuver { groups: List<Group>, speed: Speed }

// Flies an `unwind` line, which clears the lines and ends in the same places.
pub fn fly_unwind(edit flown: Rehearsal, plan: Routine, lines: List<Text>, request: Unwind) {
  claim continues(old flown, flown)
  claim if succeeds {
    written_lines(flown.figures) == written_lines((old flown).figures) + [lines]
  }

  // The lines are clear, and the pilots' kites have the same points, from left to right.
  claim if succeeds {
    flown.is_clear()
      and flown.now.points == (old flown).order.map(kite => (old flown).now.points[kite])
  }

  // What follows `unwind in` starts exactly that much later.
  claim if succeeds and request.takes is some(time) and not flown.now.points.is_empty() {
    flown.now.time == (old flown).now.time + time
  }

  heading = Figure { lines, action: :unwind(request) }
  start = flown.now.time
  points = flown.order.map(kite => flown.now.points[kite])
  exact_places = flown.order.map(kite => flown.places[kite])
  if flown.is_clear() {
    flown.fly(heading, :unwind(:already_clear))
  } else {
    if flown.now.points.find_where(point => point.y == 0) is some(kite) {
      message = "can't unwind while {plan.pilots[kite].name}'s kite is on the ground"
      fail Mistake { line_number: request.line_number, message }
    }

    here = if request.says_here { in_own_row(flown, points, request) } else { none }
    is_as_asked = here is not none or not request.says_here
    Maneuver { groups, speed } = (here else in_usual_row(plan, flown, points, request))
    flown.fly(heading, :unwind(if is_as_asked { :as_asked(speed) } else { :not_here(speed) }))
    fly_clear(edit flown, groups, speed)
  }

  if request.takes is some(time) and flown.now.time != start + time {
    flown.fly(Figure { lines: [], action: :wait(start + time - flown.now.time) }, :hover)
  }

  if not flown.is_clear() or flown.now.points != points {
    panic("an `unwind` leaves the lines twisted, or the kites out of their places")
  }

  // The moves are written in whole millimeters, and that rounding mustn't stay with the kites.
  flown.set_exact_places(exact_places)
}

// The moves that would be suggested if the routine ended now, and then the return.
fn in_usual_row(plan: Routine, flown: Rehearsal, points: [Point], request: Unwind) -> Maneuver {
  groups = propose(plan, flown) + one_by_one(leave_row(usual_row(plan, flown.now.points), points))
  speed = match request.takes {
    some(time) => {
      ways = ways_of(groups, flown, request.speed) else panic("the usual row has room for any move")
      speed_to_fit(ways, time, request)
    }
    none => gentle_speed(plan, request.speed)
  }

  Maneuver { groups, speed }
}

// Just the wheels and passes. Returns none unless the points are a row with room to fly them.
fn in_own_row(flown: Rehearsal, points: [Point], request: Unwind) -> Maneuver? {
  // However wide the row is, nobody has to fly faster than the routine allows.
  claim if succeeds and result is some(maneuver) { maneuver.speed <= request.speed }

  row = try row_of(points)
  turns = turns_to_clear(flown.tangle.swaps, flown.order.size)
  if not turns.all(turn => row.has_whole_center(turn)) { return none }

  groups = write_together(turns, row, names_in_order(flown))
  ways = try ways_of(groups, flown, request.speed)
  speed = match request.takes {
    some(time) => speed_to_fit(ways, time, request) catch too_brief {
      // These moves only set the least time if they'd be flown in it.
      quickest = speed_to_fit(ways, least_time(ways, request.speed), request)
      if adds_close_call(flown, groups, quickest) { return none }
      fail too_brief
    }
    none => min(request.speed, row.spacing)
  }

  if adds_close_call(flown, groups, speed) { return none }
  Maneuver { groups, speed }
}

// Returns the moves that form the usual row, and clear the lines there.
fn propose(plan: Routine, flown: Rehearsal) -> List<Group> {
  row = usual_row(plan, flown.now.points)
  turns = turns_to_clear(flown.tangle.swaps, flown.order.size)
  forming = form_row(row, flown.now.points, flown.order)
  one_by_one(forming) + write_together(turns, row, names_in_order(flown))
}

fn names_in_order(flown: Rehearsal) -> List<Text> {
  flown.order.map(kite => flown.pilots[kite].name)
}

// Says whether moves would be flagged, though no kites are too close now. They're tried at their
// own speed, so that each place is rounded as it would be in the rehearsal.
fn adds_close_call(flown: Rehearsal, groups: [Group], speed: Speed) -> Bool {
  var lookout = Lookout.new(flown.lookout.distance, flown.now), now = copy flown.now
  if not lookout.calls.is_empty() { return false }

  var places = now.places()
  fly_each(groups, flown.pilots, speed, (_, figure) => {
    if not lookout.calls.is_empty() { return }

    trial = flight.fly(figure, now.time, places, flown.pilots)
    places = trial.last_places
    for frame in trial.frames() {
      lookout.watch(now, frame)
      if not lookout.calls.is_empty() { return }
      now = frame
    }
  })

  not lookout.calls.is_empty()
}

// The team and its distance stay, and no step goes unchecked.
spec fn continues(before: Rehearsal, after: Rehearsal) -> Bool {
  after.pilots == before.pilots
    and after.lookout.distance == before.lookout.distance
    and (after.covers_its_figures() or not before.covers_its_figures())
}

// Flies moves that have to leave the lines clear, from the whole millimeters they were planned for.
fn fly_clear(edit flown: Rehearsal, groups: [Group], speed: Speed) {
  claim flown.is_clear() and continues(old flown, flown)
  claim written_lines(flown.figures) == written_lines((old flown).figures)
  claim flown.figures.size >= (old flown).figures.size
    and identical(flown.figures[..(old flown).figures.size], (old flown).figures[..])

  flown.round_places()
  pilots = copy flown.pilots
  fly_each(groups, pilots, speed, (group, figure) => flown.fly(figure, :moves(group)))
  if not flown.is_clear() { panic("the suggested moves leave the lines twisted") }
}

// Passes `fly` each group in turn, with its figure. The moves have to be known to fit the sky.
inline fn fly_each(
  groups: [Group],
  pilots: [Pilot],
  speed: Speed,
  fly: fn(Group, Figure) fails Mistake,
) {
  for at, figure in read_moves(groups, pilots, speed) {
    fly(groups[at], figure) catch mistake {
      panic("a suggested move can't be flown: {mistake.message}")
    }
  }
}

// Returns the longest way in each group, or none if a move would go below the ground or leave the
// sky.
fn ways_of(groups: [Group], flown: Rehearsal, speed: Speed) -> List<F64>? {
  figures = read_moves(groups, flown.pilots, speed)
  flight.longest_ways(figures, flown.now, flown.pilots) catch Mistake(_) { return none }
}

// Returns a figure for each group.
fn read_moves(groups: [Group], pilots: [Pilot], speed: Speed) -> List<Figure> {
  lines = groups.flat_map(group => group.flat_map(move => move.lines))
  routine.read_figures(lines, pilots, speed) catch mistake {
    panic("a suggested move can't be read: {mistake.message}")
  }
}
