// Flags the moments at which two kites are closer than the chosen distance.
import ./flight { Frame }
import ./hits { hit_distance }
import ./routine { Kite }
import ./sky { Instant, Length, Micros, Point, place_at, reach, time_gone, time_to_go }

part proofs/spacing

// One unbroken spell. `nearest` is in millimeters, rounded down.
pub data CloseCall { first: Kite, second: Kite, start: Micros, end: Micros, nearest: Int }

// This only words the call in the report. See hits.stet.
pub fn CloseCall.is_hit(self) -> Bool { @nearest < hit_distance }

// Where one kite is, seen from another.
type Span = Int where -2 * reach <= it <= 2 * reach
data Gap { x: Span, y: Span }

pub type Lookout {
  pub readonly distance: Length,
  pub readonly calls: List<CloseCall> = [],
  pub readonly has_seen_hit: Bool = false,   // This is for the verdict. See hits.stet.
  ongoing: Map<(Kite, Kite), Size> = Map(),  // The entries of `calls` that may yet go on.
}
  claim every pair, at in @ongoing {
    at < @calls.size and @calls[at].first == pair.0 and @calls[at].second == pair.1
  }

// Every moment of the step at which two kites are too close is within the times of one of their
// calls.
pub spec fn flags_step(calls: [CloseCall], from: Frame, to: Frame, distance: Length) -> Bool {
  opaque
  every second in 0..from.points.size {
    every first in 0..second { flags_pair(calls, from, to, first, second, distance) }
  }
}

spec fn flags_pair(
  calls: [CloseCall],
  from: Frame,
  to: Frame,
  first: Kite,
  second: Kite,
  distance: Length,
) -> Bool {
  opaque
  every moment: Instant {
    if is_too_close(from, to, first, second, distance, moment) {
      any call in calls {
        call.first == first and call.second == second and spans(call, from, to, moment)
      }
    }
  }
}

// The call begins no later than the moment, and ends no earlier.
spec fn spans(call: CloseCall, from: Frame, to: Frame, moment: Instant) -> Bool {
  call.start <= from.time + time_gone(to.time - from.time, moment)
    and call.end >= to.time - time_to_go(to.time - from.time, moment)
}

spec fn is_too_close(
  from: Frame,
  to: Frame,
  first: Kite,
  second: Kite,
  distance: Length,
  moment: Instant,
) -> Bool {
  opaque
  if max(first, second) >= min(from.points.size, to.points.size) { return false }
  a = place_at(from.points[first], to.points[first], moment)
  b = place_at(from.points[second], to.points[second], moment)
  square(b.x - a.x, b.y - a.y) < square(distance * (moment.gone + moment.to_go), 0)
}

spec fn square(x: Int, y: Int) -> Int {
  claim result >= 0

  x * x + y * y
}

pub fn Lookout.new(distance: Length, start: Frame) -> Lookout {
  claim result.distance == distance and flags_step(result.calls, start, start, distance)

  var lookout = Lookout { distance }
  lookout.watch(start, start)
  lookout
}

// Watches every pair through the step from one frame to the next.
pub fn Lookout.watch(edit self, from: Frame, to: Frame) {
  require from.time <= to.time, from.points.size == to.points.size
  claim flags_step(@calls, from, to, @distance) and keeps_flags(old @calls, @calls)
  claim @distance == old @distance

  for second in 0..from.points.size {
    invariant every b in 0..second {
      every a in 0..b { flags_pair(@calls, from, to, a, b, @distance) }
    }

    spec so_far = @calls
    for first in 0..second {
      invariant keeps_flags(so_far, @calls)

      @watch_pair(from, to, first, second)
    }
  }
}

// No call is dropped or shortened.
pub spec fn keeps_flags(before: [CloseCall], after: [CloseCall]) -> Bool {
  opaque
  before.size <= after.size and every at in 0..before.size {
    after[at].first == before[at].first
      and after[at].second == before[at].second
      and after[at].start <= before[at].start
      and after[at].end >= before[at].end
  }
}

fn Lookout.watch_pair(edit self, from: Frame, to: Frame, first: Kite, second: Kite) {
  require from.time <= to.time
  claim flags_pair(@calls, from, to, first, second, @distance) and keeps_flags(old @calls, @calls)

  if close_call(from, to, first, second, @distance) is some(call) { @flag(call) }

  before = gap_between(from.points[first], from.points[second])
  after = gap_between(to.points[first], to.points[second])
  if comes_within(before, after, hit_distance) { @has_seen_hit = true }
  if has_parted(before, after, @distance, to.time - from.time) {
    _ = @ongoing.swap_remove((first, second))
  }
}

// In millimeters, the most that rounding two places changes the distance between them.
const rounding_error = 2

// In a briefer step than this, even a gap that's turning may not change by a millimeter.
const shortest_hold: Micros = 1000

// Says whether a step ends the pair's close call. Rounding takes kites that turn about each other
// at just the chosen distance in and out of it many times, which isn't parting.
fn has_parted(before: Gap, after: Gap, distance: Length, duration: Micros) -> Bool {
  is_holding = after == before and duration >= shortest_hold
  length_of(after) >= F64(if is_holding { distance } else { distance + rounding_error })
}

// Returns the part of the step in which the two kites are too close, if there is one.
fn close_call(from: Frame, to: Frame, first: Kite, second: Kite, distance: Length) -> CloseCall? {
  require from.time <= to.time
  claim if result is some(call) { call.first == first and call.second == second }
  claim every moment: Instant {
    if is_too_close(from, to, first, second, distance, moment) {
      result is some(call) and spans(call, from, to, moment)
    }
  } by {
    gap_is_short(from, to, first, second, distance, moment)
  }

  before = gap_between(from.points[first], from.points[second])
  after = gap_between(to.points[first], to.points[second])
  if not comes_within(before, after, distance) { return none }

  duration = to.time - from.time
  CloseCall {
    first,
    second,
    start: from.time + time_apart(before, after, distance, duration),
    end: to.time - time_apart(after, before, distance, duration),
    nearest: min(least_length(before, after), distance - 1),  // The exact test has the last word.
  }
}

fn Lookout.flag(edit self, call: CloseCall) {
  claim keeps_flags(old @calls, @calls)
  claim any kept in @calls {
    kept.first == call.first
      and kept.second == call.second
      and kept.start <= call.start
      and kept.end >= call.end
  }

  if @ongoing.get((call.first, call.second)) is some(at) {
    edit earlier = @calls[at]
    earlier.start = min(earlier.start, call.start)
    earlier.end = max(earlier.end, call.end)
    earlier.nearest = min(earlier.nearest, call.nearest)
  } else {
    @ongoing[(call.first, call.second)] = @calls.size
    @calls.push(call)
  }
}

fn gap_between(a: Point, b: Point) -> Gap { Gap { x: b.x - a.x, y: b.y - a.y } }

fn is_within(gap: Gap, distance: Length) -> Bool {
  gap.x * gap.x + gap.y * gap.y < distance * distance
}

// Says exactly whether a gap that changes steadily is ever shorter than `distance`.
fn comes_within(before: Gap, after: Gap, distance: Length) -> Bool {
  claim every moment: Instant { result or is_apart(before, after, distance, moment) } by {
    apart_at(before, after, distance, moment)
  }

  if is_within(before, distance) or is_within(after, distance) { return true }

  // Otherwise the kites have to be closing at first and parting at last, and pass near enough.
  dx = after.x - before.x
  dy = after.y - before.y
  if before.x * dx + before.y * dy >= 0 or after.x * dx + after.y * dy <= 0 { return false }
  area = i128(before.x * dy - before.y * dx)
  area * area < i128(distance * distance) * i128(dx * dx + dy * dy)
}

// Returns for how many microseconds of a step a gap that gets too short is still long enough.
fn time_apart(before: Gap, after: Gap, distance: Length, duration: Micros) -> Micros {
  require duration >= 0
  claim every moment: Instant {
    is_apart(before, after, distance, moment) or result <= time_gone(duration, moment)
  }

  var low = 0, high = if is_within(before, distance) { 0 } else { duration }
  while high - low > 1 {
    invariant 0 <= low <= high <= duration

    // A gap that's long enough at `low`, and still shrinking, was long enough before it.
    invariant low == 0 or is_approaching(before, after, distance, low, duration)

    middle = low + (high - low) / 2
    if is_yet_to_come(before, after, distance, middle, duration) {
      low = middle
    } else {
      high = middle
    }
  }

  prove every moment: Instant {
    is_apart(before, after, distance, moment) or low <= time_gone(duration, moment)
  } by {
    apart_until(before, after, distance, low, duration, moment)
  }

  low
}

// After `time` of the step, the gap is still long enough and hasn't begun to grow.
fn is_yet_to_come(
  before: Gap,
  after: Gap,
  distance: Length,
  time: Micros,
  duration: Micros,
) -> Bool {
  claim result == is_approaching(before, after, distance, time, duration)

  // The longest step, across the sky at the lowest speed, is under 2^35 microseconds, so these fit.
  dx = i128(after.x - before.x)
  dy = i128(after.y - before.y)
  x = i128(before.x) * i128(duration) + dx * i128(time)
  y = i128(before.y) * i128(duration) + dy * i128(time)
  least = i128(distance) * i128(duration)
  x * x + y * y >= least * least and x * dx + y * dy <= 0
}

// Returns the shortest that the gap gets, rounded down.
fn least_length(before: Gap, after: Gap) -> Int {
  dx = after.x - before.x
  dy = after.y - before.y
  is_least_between = before.x * dx + before.y * dy < 0 < after.x * dx + after.y * dy
  least = if is_least_between {
    F64(before.x * dy - before.y * dx).abs() / F64(dx * dx + dy * dy).sqrt()
  } else {
    min(length_of(before), length_of(after))
  }

  sky.whole(least.floor())
}

fn length_of(gap: Gap) -> F64 { F64(gap.x * gap.x + gap.y * gap.y).sqrt() }
