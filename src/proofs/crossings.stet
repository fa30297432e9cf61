// Why taking the first meeting of neighbors each time gives the crossings in their true order.
part of crossings

spec fn is_left_at(left: Kite, right: Kite, from: [Point], to: [Point], moment: Instant) -> Bool {
  opaque
  max(left, right) < min(from.size, to.size)
    and place_at(from[left], to[left], moment).x <= place_at(from[right], to[right], moment).x
}

spec fn is_in_order_at(order: [Kite], from: [Point], to: [Point], moment: Instant) -> Bool {
  opaque
  moment.to_go > 0 and every place in 0..order.size - 1 {
    is_left_at(order[place], order[place + 1], from, to, moment)
  }
}

// Of the first `count` pairs of neighbors, none passes before the pair at `first` does.
spec fn passes_first(order: [Kite], from: [Point], to: [Point], first: Int, count: Int) -> Bool {
  0 <= first < count < order.size
    and passing(order[first], order[first + 1], from, to) is some(moment)
    and every place in 0..count {
      if passing(order[place], order[place + 1], from, to) is some(other) {
        is_no_later(moment, other)
      }
    }
}

spec fn is_first_meeting(
  meeting: Meeting,
  order: [Kite],
  from: [Point],
  to: [Point],
  count: Int,
) -> Bool {
  passes_first(order, from, to, meeting.place, count)
    and passing(order[meeting.place], order[meeting.place + 1], from, to) is some(moment)
    and meeting.gap == moment.gone
    and meeting.closing == moment.gone + moment.to_go
}

proof fn compare_meetings(a: Instant, b: Instant) {
  claim is_no_later(b, b)
  claim if a.gone * (b.gone + b.to_go) <= b.gone * (a.gone + a.to_go) {
    is_no_later(a, b)
  } else {
    is_no_later(b, a)
  }
}

proof fn no_later_through(a: Instant, b: Instant, c: Instant) {
  about is_no_later(a, b), is_no_later(b, c)
  claim if is_no_later(a, b) and is_no_later(b, c) { is_no_later(a, c) }
}

// A kite that's on the left now, and on the right at the end, has still to pass.
proof fn passes_later(left: Kite, right: Kite, from: [Point], to: [Point], now: Instant) {
  require max(left, right) < min(from.size, to.size)
  require is_left_at(left, right, from, to, now), to[left].x > to[right].x
  claim passing(left, right, from, to) is some(moment)
    and moment.to_go > 0
    and is_no_later(now, moment)
    and place_at(from[left], to[left], moment).x == place_at(from[right], to[right], moment).x
}

proof fn stays_left(
  left: Kite,
  right: Kite,
  from: [Point],
  to: [Point],
  now: Instant,
  next: Instant,
) {
  require is_left_at(left, right, from, to, now), now.to_go > 0, is_no_later(now, next)
  require if passing(left, right, from, to) is some(moment) { is_no_later(next, moment) }
  claim is_left_at(left, right, from, to, next)

  stays_ahead(from[right].x - from[left].x, to[right].x - to[left].x, now, next)
}

proof fn stays_ahead(early: Int, late: Int, now: Instant, next: Instant) {
  require early * now.to_go + late * now.gone >= 0, now.to_go > 0, is_no_later(now, next)
  claim if late >= 0 { early * next.to_go + late * next.gone >= 0 } else { early >= 0 }
}

proof fn first_pass_keeps_order(
  before: [Kite],
  after: [Kite],
  from: [Point],
  to: [Point],
  first: Int,
  now: Instant,
) {
  require is_in_order_at(before, from, to, now),
    passes_first(before, from, to, first, before.size - 1)
  require after
    == before.with_item_at(first, before[first + 1]).with_item_at(first + 1, before[first])
  claim passing(before[first], before[first + 1], from, to) is some(next)
    and is_no_later(now, next)
    and is_in_order_at(after, from, to, next)

  passes_later(before[first], before[first + 1], from, to, now)
  moment = passing(before[first], before[first + 1], from, to) else now
  prove every place in 0..before.size - 1 {
    is_left_at(before[place], before[place + 1], from, to, moment)
  } by {
    stays_left(before[place], before[place + 1], from, to, now, moment)
  }
}

// Neighbors that end the step the other way around began it this way around.
spec fn have_yet_to_pass(order: [Kite], from: [Point], to: [Point]) -> Bool {
  opaque
  every place in 0..order.size - 1 {
    if has_passed(order, to, place) {
      passing(order[place], order[place + 1], from, to) is not none
    }
  }
}

proof fn in_order_have_yet_to_pass(order: [Kite], from: [Point], to: [Point], now: Instant) {
  about is_in_order_at(order, from, to, now)
  claim if is_in_order_at(order, from, to, now) { have_yet_to_pass(order, from, to) }
}

pub proof fn rearranges_in_turn(
  first: [Crossing],
  second: [Crossing],
  start: [Kite],
  middle: [Kite],
  end: [Kite],
) {
  require rearranges(first, start, middle), rearranges(second, middle, end)
  claim rearranges(first + second, start, end)

  if second.last() is some(last) {
    before =
      end.with_item_at(last.swap.place, last.left).with_item_at(last.swap.place + 1, last.right)
    rearranges_in_turn(first, second[..second.size - 1], start, middle, before)
  }
}

proof fn on_time(crossing: Crossing, from: Frame, to: Frame, gap: Int, closing: Int) {
  spec elapsed = crossing.time - from.time

  require crossing.moment(from.points, to.points) is some(moment)
    and moment.gone == gap
    and moment.to_go == closing - gap
  require elapsed * closing <= (to.time - from.time) * gap < (elapsed + 1) * closing

  claim is_on_time(crossing, from, to)
}
