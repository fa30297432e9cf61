// Why a close call's times miss no moment of a step.
part of spacing

spec fn is_apart(before: Gap, after: Gap, distance: Length, moment: Instant) -> Bool {
  opaque
  x = before.x * moment.to_go + after.x * moment.gone
  y = before.y * moment.to_go + after.y * moment.gone
  square(x, y) >= square(distance * (moment.gone + moment.to_go), 0)
}

proof fn apart_at(before: Gap, after: Gap, distance: Length, moment: Instant) {
  spec dx = after.x - before.x
  spec dy = after.y - before.y
  spec area = before.x * dy - before.y * dx
  spec limit = distance * distance
  claim if square(before.x, before.y) >= limit
      and square(after.x, after.y) >= limit
      and (before.x * dx + before.y * dy >= 0
        or after.x * dx + after.y * dy <= 0
        or area * area >= limit * square(dx, dy)) {
    is_apart(before, after, distance, moment)
  }

  whole = moment.gone + moment.to_go
  if square(before.x, before.y) >= limit and square(after.x, after.y) >= limit {
    if before.x * dx + before.y * dy >= 0 {
      parting(before.x, before.y, dx, dy, whole, moment.gone, limit)
    } else if after.x * dx + after.y * dy <= 0 {
      parting(after.x, after.y, -dx, -dy, whole, moment.to_go, limit)
    } else if area * area >= limit * square(dx, dy) {
      passing_wide(before.x, before.y, dx, dy, whole, moment.gone, limit)
    }
  }
}

// A gap that isn't shrinking at first never shrinks.
proof fn parting(x: Int, y: Int, dx: Int, dy: Int, whole: Int, gone: Int, limit: Int) {
  require whole > 0, gone >= 0, square(x, y) >= limit, x * dx + y * dy >= 0
  claim square(x * whole + dx * gone, y * whole + dy * gone) >= limit * whole * whole

  prove square(x * whole + dx * gone, y * whole + dy * gone)
    == square(x, y) * (whole * whole)
      + 2 * (x * dx + y * dy) * (whole * gone)
      + square(dx * gone, dy * gone)
}

// No point of a line is nearer than the line itself, by Lagrange's identity.
proof fn passing_wide(x: Int, y: Int, dx: Int, dy: Int, whole: Int, gone: Int, limit: Int) {
  spec area = x * dy - y * dx
  spec now_x = x * whole + dx * gone
  spec now_y = y * whole + dy * gone

  require dx != 0 or dy != 0, area * area >= limit * square(dx, dy)

  claim square(now_x, now_y) >= limit * whole * whole

  along = now_x * dx + now_y * dy
  prove square(now_x, now_y) * square(dx, dy) == area * area * (whole * whole) + square(along, 0)
  scaled(limit * square(dx, dy), area * area, whole * whole)
}

proof fn scaled(low: Int, high: Int, factor: Int) {
  require low <= high, factor >= 0
  claim low * factor <= high * factor
}

spec fn is_approaching(
  before: Gap,
  after: Gap,
  distance: Length,
  time: Int,
  duration: Int,
) -> Bool {
  opaque
  dx = after.x - before.x
  dy = after.y - before.y
  x = before.x * duration + dx * time
  y = before.y * duration + dy * time
  square(x, y) >= square(distance * duration, 0) and x * dx + y * dy <= 0
}

// A gap that's long enough and still shrinking was long enough at every earlier moment.
proof fn apart_until(
  before: Gap,
  after: Gap,
  distance: Length,
  time: Int,
  duration: Int,
  moment: Instant,
) {
  require 0 <= time <= duration,
    time == 0 or is_approaching(before, after, distance, time, duration)
  claim is_apart(before, after, distance, moment) or time <= time_gone(duration, moment)

  whole = moment.gone + moment.to_go
  earlier_by = time * whole - duration * moment.gone
  if time > time_gone(duration, moment) {
    dx = after.x - before.x
    dy = after.y - before.y
    x = before.x * duration + dx * time
    y = before.y * duration + dy * time
    now_x = before.x * moment.to_go + after.x * moment.gone
    now_y = before.y * moment.to_go + after.y * moment.gone
    parting(x, y, -dx, -dy, whole, earlier_by, square(distance * duration, 0))
    unscaled(now_x, now_y, distance, whole, duration)
  }
}

proof fn unscaled(x: Int, y: Int, distance: Int, whole: Int, factor: Int) {
  require factor > 0, square(x * factor, y * factor) >= square(distance * factor, 0) * whole * whole
  claim square(x, y) >= square(distance * whole, 0)
}

// Kites that are too close have a short gap, whether the step is flown forward or backward.
proof fn gap_is_short(
  from: Frame,
  to: Frame,
  first: Kite,
  second: Kite,
  distance: Length,
  moment: Instant,
) {
  require max(first, second) < min(from.points.size, to.points.size)
  require is_too_close(from, to, first, second, distance, moment)

  spec before = gap_between(from.points[first], from.points[second])
  spec after = gap_between(to.points[first], to.points[second])
  claim not is_apart(before, after, distance, moment)
  claim not is_apart(after, before, distance, Instant { gone: moment.to_go, to_go: moment.gone })
}

proof fn pair_stays_flagged(
  before: [CloseCall],
  after: [CloseCall],
  from: Frame,
  to: Frame,
  first: Kite,
  second: Kite,
  distance: Length,
) {
  about keeps_flags(before, after), flags_pair(before, from, to, first, second, distance)
  claim if keeps_flags(before, after) and flags_pair(before, from, to, first, second, distance) {
    flags_pair(after, from, to, first, second, distance)
  }
}
