// Flags the moments at which two kites are closer than the chosen distance.
import ./flight { Frame }
import ./routine { Kite }
import ./sky { Length, Micros, Point, reach }

// One unbroken spell. `nearest` is in millimeters, rounded down, so it's 0 if the kites hit.
pub data CloseCall { first: Kite, second: Kite, start: Micros, end: Micros, nearest: Int }

pub fn CloseCall.is_hit(self) -> Bool { @nearest == 0 }

// Where one kite is, seen from another.
type Span = Int where -2 * reach <= it <= 2 * reach
data Gap { x: Span, y: Span }

pub type Lookout {
  distance: Length,
  pub readonly calls: List<CloseCall> = [],
  latest: Map<(Kite, Kite), Size> = Map(),  // Each pair's last entry in `calls`.
}

pub fn Lookout.new(distance: Length, start: Frame) -> Lookout {
  var lookout = Lookout { distance }
  lookout.watch(start, start)
  lookout
}

// Watches every pair through the step from one frame to the next.
pub fn Lookout.watch(edit self, from: Frame, to: Frame) {
  for second in 0..from.points.size {
    for first in 0..second {
      before = gap_between(from.points[first], from.points[second])
      after = gap_between(to.points[first], to.points[second])
      if not comes_within(before, after, @distance) { continue }

      spell = measure(before, after, @distance)
      duration = F64(to.time - from.time)
      call = CloseCall {
        first,
        second,
        start: from.time + whole_part(spell.enters * duration),
        end: to.time - whole_part((1 - spell.leaves) * duration),
        // The exact test has the last word.
        nearest: min(whole_part(spell.nearest), @distance - 1),
      }

      @flag(call, goes_on: is_within(before, @distance))
    }
  }
}

fn Lookout.flag(edit self, call: CloseCall, goes_on: Bool) {
  if goes_on and @latest.get((call.first, call.second)) is some(at) {
    edit earlier = @calls[at]
    earlier.end = call.end
    earlier.nearest = min(earlier.nearest, call.nearest)
  } else {
    @latest[(call.first, call.second)] = @calls.size
    @calls.push(call)
  }
}

fn gap_between(a: Point, b: Point) -> Gap { Gap { x: b.x - a.x, y: b.y - a.y } }

fn is_within(gap: Gap, distance: Length) -> Bool {
  gap.x * gap.x + gap.y * gap.y < distance * distance
}

// Says exactly whether a gap that changes steadily is ever shorter than `distance`.
fn comes_within(before: Gap, after: Gap, distance: Length) -> Bool {
  if is_within(before, distance) or is_within(after, distance) { return true }

  // Otherwise the kites have to be closing at first and parting at last, and pass near enough.
  dx = after.x - before.x
  dy = after.y - before.y
  if before.x * dx + before.y * dy >= 0 or after.x * dx + after.y * dy <= 0 { return false }
  area = i128(before.x * dy - before.y * dx)
  area * area < i128(distance * distance) * i128(dx * dx + dy * dy)
}

// The shares of a step after which a close call begins and ends, and the least distance in it.
data Spell { enters: F64, leaves: F64, nearest: F64 }

fn measure(before: Gap, after: Gap, distance: Length) -> Spell {
  dx = after.x - before.x
  dy = after.y - before.y
  if dx == 0 and dy == 0 {
    return Spell { enters: 0, leaves: 1, nearest: length_of(before) }
  }

  // The gap moves along a line, which misses zero by `miss` after the share `closest` of the step.
  travel = F64(dx * dx + dy * dy).sqrt()
  miss = F64(before.x * dy - before.y * dx).abs() / travel
  closest = -F64(before.x * dx + before.y * dy) / (travel * travel)
  half = max(F64(distance * distance) - miss * miss, 0).sqrt() / travel
  Spell {
    enters: (closest - half).clamp(0, 1),
    leaves: (closest + half).clamp(0, 1),
    nearest: if 0 < closest < 1 { miss } else { min(length_of(before), length_of(after)) },
  }
}

fn length_of(gap: Gap) -> F64 { F64(gap.x * gap.x + gap.y * gap.y).sqrt() }

fn whole_part(number: F64) -> Int {
  number.floor().to_int() else panic("it's a length or a time")
}
