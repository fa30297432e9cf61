// The row that kites unwind in, which is the usual one or, for `unwind here`, their own.
import ./routine { Routine }
import ./sky { Point, reach }
import ./turns { Turn }

// Evenly spaced slots at one height, in millimeters.
pub data Row { left: Int, spacing: Int, height: Int }

const least_spacing = 3000
const least_own_spacing = 1000
const ground_clearance = 4000
const widest_row = 900_000  // The whole team can still wheel inside the sky.

pub fn Row.x(self, slot: Size) -> Int { @left + slot * @spacing }

// Says whether the turn's center is a whole millimeter, as a routine's points have to be.
pub fn Row.has_whole_center(self, turn: Turn) -> Bool {
  (left, right) = turn.stretch()
  (@x(left) + @x(right)) % 2 == 0
}

// Returns the row that points make, from left to right, if it's one that `unwind here` may use.
pub fn row_of(points: [Point]) -> Row? {
  claim if result is some(found) { is_filled(found, points) and found.spacing >= 1000 }
  claim every other: Row {
    if is_filled(other, points) and other.spacing >= 1000 { result == other }
  }

  row = Row { left: points[0].x, spacing: points[1].x - points[0].x, height: points[0].y }
  if row.spacing < least_own_spacing { return none }
  for slot, point in points {
    if point.x != row.x(slot) or point.y != row.height { return none }
  }

  row
}

spec fn is_filled(row: Row, points: [Point]) -> Bool {
  every slot, point in points {
    point.x == row.left + slot * row.spacing and point.y == row.height
  }
}

// The usual row is in front of the pilots, and as near the kites' present height as leaves room to
// wheel. Its spacing is even, so that every turn has a whole center.
pub fn usual_row(plan: Routine, points: [Point]) -> Row {
  kites = plan.pilots.size
  spacing = min(wanted_spacing(plan), widest_row / (kites - 1) / 2 * 2)
  radius = spacing * (kites - 1) / 2
  center = (plan.pilots[0].stands + plan.pilots[kites - 1].stands) / 2 / 1000 * 1000
  height = points.sum(point => Int(point.y)) / kites / 1000 * 1000
  Row {
    left: center.clamp(radius - reach, reach - radius) - radius,
    spacing,
    height: height.clamp(radius + ground_clearance, reach - radius),
  }
}

// In a pass, two kites come within about 0.85 of the spacing.
pub fn wanted_spacing(plan: Routine) -> Int {
  max((plan.distance * 3 / 2).round_up(1000), least_spacing)
}
