// Why the test in `comes_within` misses no moment of a step.
part of spacing

spec fn is_apart(before: Gap, after: Gap, distance: Length, moment: Instant) -> Bool {
  opaque
  x = before.x * moment.to_go + after.x * moment.gone
  y = before.y * moment.to_go + after.y * moment.gone
  square(x, y) >= square(distance * (moment.gone + moment.to_go), 0)
}

proof fn apart_at(before: Gap, after: Gap, distance: Length, moment: Instant) {
  spec dx = after.x - before.x
  spec dy = after.y - before.y
  spec area = before.x * dy - before.y * dx
  spec limit = distance * distance
  claim if square(before.x, before.y) >= limit
      and square(after.x, after.y) >= limit
      and (before.x * dx + before.y * dy >= 0
        or after.x * dx + after.y * dy <= 0
        or area * area >= limit * square(dx, dy)) {
    is_apart(before, after, distance, moment)
  }

  whole = moment.gone + moment.to_go
  if square(before.x, before.y) >= limit and square(after.x, after.y) >= limit {
    if before.x * dx + before.y * dy >= 0 {
      parting(before.x, before.y, dx, dy, whole, moment.gone, limit)
    } else if after.x * dx + after.y * dy <= 0 {
      parting(after.x, after.y, -dx, -dy, whole, moment.to_go, limit)
    } else if area * area >= limit * square(dx, dy) {
      passing_wide(before.x, before.y, dx, dy, whole, moment.gone, limit)
    }
  }
}

// A gap that isn't shrinking at first never shrinks.
proof fn parting(x: Int, y: Int, dx: Int, dy: Int, whole: Int, gone: Int, limit: Int) {
  require whole > 0, gone >= 0, square(x, y) >= limit, x * dx + y * dy >= 0
  claim square(x * whole + dx * gone, y * whole + dy * gone) >= limit * whole * whole

  prove square(x * whole + dx * gone, y * whole + dy * gone)
    == square(x, y) * (whole * whole)
      + 2 * (x * dx + y * dy) * (whole * gone)
      + square(dx * gone, dy * gone)
}

// No point of a line is nearer than the line itself, by Lagrange's identity.
proof fn passing_wide(x: Int, y: Int, dx: Int, dy: Int, whole: Int, gone: Int, limit: Int) {
  spec area = x * dy - y * dx
  spec now_x = x * whole + dx * gone
  spec now_y = y * whole + dy * gone

  require dx != 0 or dy != 0, area * area >= limit * square(dx, dy)

  claim square(now_x, now_y) >= limit * whole * whole

  along = now_x * dx + now_y * dy
  prove square(now_x, now_y) * square(dx, dy) == area * area * (whole * whole) + square(along, 0)
  scaled(limit * square(dx, dy), area * area, whole * whole)
}

proof fn scaled(low: Int, high: Int, factor: Int) {
  require low <= high, factor >= 0
  claim low * factor <= high * factor
}

// The same, in terms of the kites and not of the gap between them.
proof fn stay_apart(
  from: Frame,
  to: Frame,
  first: Kite,
  second: Kite,
  distance: Length,
  before: Gap,
  after: Gap,
) {
  require max(first, second) < min(from.points.size, to.points.size)
  require before == gap_between(from.points[first], from.points[second])
  require after == gap_between(to.points[first], to.points[second])
  require every moment: Instant { is_apart(before, after, distance, moment) }
  claim not get_too_close(from, to, first, second, distance)

  prove every moment: Instant { not is_too_close(from, to, first, second, distance, moment) }
}
