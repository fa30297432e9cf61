// Flags the moments at which two kites are closer than the chosen distance.
import ./flight { Frame }
import ./routine { Kite }
import ./sky { Instant, Length, Micros, Point, place_at, reach }

part proofs/spacing

// One unbroken spell. `nearest` is in millimeters, rounded down, so it's 0 if the kites hit.
pub data CloseCall { first: Kite, second: Kite, start: Micros, end: Micros, nearest: Int }

pub fn CloseCall.is_hit(self) -> Bool { @nearest == 0 }

// Where one kite is, seen from another.
type Span = Int where -2 * reach <= it <= 2 * reach
data Gap { x: Span, y: Span }

pub type Lookout {
  pub readonly distance: Length,
  pub readonly calls: List<CloseCall> = [],
  latest: Map<(Kite, Kite), Size> = Map(),  // Each pair's last entry in `calls`.
}
  claim every pair, at in @latest {
    at < @calls.size and @calls[at].first == pair.0 and @calls[at].second == pair.1
  }

pub spec fn is_flagged(calls: [CloseCall], first: Kite, second: Kite) -> Bool {
  any call in calls { call.first == first and call.second == second }
}

// The two kites are closer than `distance` at some moment of the step.
pub spec fn get_too_close(
  from: Frame,
  to: Frame,
  first: Kite,
  second: Kite,
  distance: Length,
) -> Bool {
  opaque
  any moment: Instant { is_too_close(from, to, first, second, distance, moment) }
}

spec fn is_too_close(
  from: Frame,
  to: Frame,
  first: Kite,
  second: Kite,
  distance: Length,
  moment: Instant,
) -> Bool {
  opaque
  if max(first, second) >= min(from.points.size, to.points.size) { return false }
  a = place_at(from.points[first], to.points[first], moment)
  b = place_at(from.points[second], to.points[second], moment)
  square(b.x - a.x, b.y - a.y) < square(distance * (moment.gone + moment.to_go), 0)
}

spec fn square(x: Int, y: Int) -> Int {
  claim result >= 0

  x * x + y * y
}

pub fn Lookout.new(distance: Length, start: Frame) -> Lookout {
  var lookout = Lookout { distance }
  lookout.watch(start, start)
  lookout
}

// Watches every pair through the step from one frame to the next.
pub fn Lookout.watch(edit self, from: Frame, to: Frame) {
  // No pair that gets too close is missed, however briefly it does, and no flag is ever dropped.
  claim every second in 0..from.points.size {
    every first in 0..second {
      if get_too_close(from, to, first, second, @distance) { is_flagged(@calls, first, second) }
    }
  }

  claim keeps_flags(old @calls, @calls)

  for second in 0..from.points.size {
    spec so_far = @calls
    for first in 0..second {
      invariant keeps_flags(so_far, @calls)

      if close_call(from, to, first, second, @distance) is some(call) {
        gap = gap_between(from.points[first], from.points[second])
        @flag(call, goes_on: is_within(gap, @distance))
      }
    }
  }
}

pub spec fn keeps_flags(before: [CloseCall], after: [CloseCall]) -> Bool {
  before.size <= after.size and every at in 0..before.size {
    after[at].first == before[at].first and after[at].second == before[at].second
  }
}

// Returns the part of the step in which the two kites are too close, if there is one.
fn close_call(from: Frame, to: Frame, first: Kite, second: Kite, distance: Length) -> CloseCall? {
  claim if get_too_close(from, to, first, second, distance) { result is not none }
  claim if result is some(call) { call.first == first and call.second == second }

  before = gap_between(from.points[first], from.points[second])
  after = gap_between(to.points[first], to.points[second])
  if not comes_within(before, after, distance) {
    proof stay_apart(from, to, first, second, distance, before, after)
    return none
  }

  spell = measure(before, after, distance)
  duration = F64(to.time - from.time)
  CloseCall {
    first,
    second,
    start: from.time + whole_part(spell.enters * duration),
    end: to.time - whole_part((1 - spell.leaves) * duration),
    nearest: min(whole_part(spell.nearest), distance - 1),  // The exact test has the last word.
  }
}

fn Lookout.flag(edit self, call: CloseCall, goes_on: Bool) {
  claim is_flagged(@calls, call.first, call.second) and keeps_flags(old @calls, @calls)

  if goes_on and @latest.get((call.first, call.second)) is some(at) {
    edit earlier = @calls[at]
    earlier.end = call.end
    earlier.nearest = min(earlier.nearest, call.nearest)
  } else {
    @latest[(call.first, call.second)] = @calls.size
    @calls.push(call)
  }
}

fn gap_between(a: Point, b: Point) -> Gap { Gap { x: b.x - a.x, y: b.y - a.y } }

fn is_within(gap: Gap, distance: Length) -> Bool {
  gap.x * gap.x + gap.y * gap.y < distance * distance
}

// Says exactly whether a gap that changes steadily is ever shorter than `distance`.
fn comes_within(before: Gap, after: Gap, distance: Length) -> Bool {
  claim every moment: Instant { result or is_apart(before, after, distance, moment) } by {
    apart_at(before, after, distance, moment)
  }

  if is_within(before, distance) or is_within(after, distance) { return true }

  // Otherwise the kites have to be closing at first and parting at last, and pass near enough.
  dx = after.x - before.x
  dy = after.y - before.y
  if before.x * dx + before.y * dy >= 0 or after.x * dx + after.y * dy <= 0 { return false }
  area = i128(before.x * dy - before.y * dx)
  area * area < i128(distance * distance) * i128(dx * dx + dy * dy)
}

// The shares of a step after which a close call begins and ends, and the least distance in it.
data Spell { enters: F64, leaves: F64, nearest: F64 }

fn measure(before: Gap, after: Gap, distance: Length) -> Spell {
  dx = after.x - before.x
  dy = after.y - before.y
  if dx == 0 and dy == 0 {
    return Spell { enters: 0, leaves: 1, nearest: length_of(before) }
  }

  // The gap moves along a line, which misses zero by `miss` after the share `closest` of the step.
  travel = F64(dx * dx + dy * dy).sqrt()
  miss = F64(before.x * dy - before.y * dx).abs() / travel
  closest = -F64(before.x * dx + before.y * dy) / (travel * travel)
  half = max(F64(distance * distance) - miss * miss, 0).sqrt() / travel
  Spell {
    enters: (closest - half).clamp(0, 1),
    leaves: (closest + half).clamp(0, 1),
    nearest: if 0 < closest < 1 { miss } else { min(length_of(before), length_of(after)) },
  }
}

fn length_of(gap: Gap) -> F64 { F64(gap.x * gap.x + gap.y * gap.y).sqrt() }

fn whole_part(number: F64) -> Int {
  number.floor().to_int() else panic("it's a length or a time")
}
