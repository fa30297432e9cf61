// Finds the moments at which one kite's line passes over another's.
import ./braid { Swap, Way }
import ./flight { Frame }
import ./routine { Kite }
import ./sky { Instant, Micros, Point, place_at, time_gone }

part proofs/crossings

// The kite `left` passes to the right of the kite `right`. It's a hit if they're under 1 cm apart
// just then (see hits.stet).
pub data Crossing { time: Micros, left: Kite, right: Kite, swap: Swap, is_hit: Bool = false }

pub fn Crossing.over(self) -> Kite {
  if @swap.way == :clockwise { @left } else { @right }
}

pub fn Crossing.under(self) -> Kite {
  if @swap.way == :clockwise { @right } else { @left }
}

// One kite is directly above the other after `gap / closing` of a step.
data Meeting { place: Size, gap: Int, closing: Int }

// Returns the crossings in the step from one frame to the next, earliest first, and updates
// `order`, which lists the kites from left to right. A kite that's directly above another keeps its
// side until it has really passed, so touching that line and turning back is no crossing.
// `hits` says whether a kite that passes to the right of another hits it in doing so.
pub fn cross(
  edit order: List<Kite>,
  from: Frame,
  to: Frame,
  hits: fn(Kite, Kite) -> Bool,
) -> List<Crossing> {
  require from.points.size == to.points.size, order.all(kite => kite < to.points.size)
  proved require has_no_repeats(order) and is_left_to_right(order, from.points)
  claim has_no_repeats(order) and is_left_to_right(order, to.points)
  claim records_step(result, from, to, old order, order)
  claim rearranges(result, old order, order)

  spec start = order
  spec var now = Instant { gone: 0, to_go: 1 }
  var found = List<Crossing>()
  while next_meeting(order, from.points, to.points) is some(meeting) {
    invariant has_no_repeats(order) and is_permutation(order, start)
    invariant every b in 0..order.size {
      every a in 0..b { is_recorded(found, start, order[a], order[b]) }
    }

    invariant every b in 0..order.size {
      every a in 0..b {
        place_of(start, order[a]) < place_of(start, order[b])
          or (place_of(start, order[a]) > place_of(start, order[b])
            and to.points[order[a]].x < to.points[order[b]].x)
      }
    }

    // The order is true at the moment of the latest crossing, so the next can't be earlier.
    invariant is_in_order_at(order, from.points, to.points, now)
    invariant if found.last() is some(last) { last.moment(from.points, to.points) == now }

    spec before = order
    left = order[meeting.place]
    right = order[meeting.place + 1]
    elapsed = (to.time - from.time).mul_div(meeting.gap, meeting.closing, :floor)
      else panic("they meet during the step")
    is_hit = hits(left, right)
    way = if is_hit {
      way_through(left, right)
    } else {
      way_past(left, right, from.points, to.points)
    }

    swap = Swap { place: meeting.place, way }
    crossing = Crossing { time: from.time + elapsed, left, right, swap, is_hit }
    found.push(crossing)
    order.swap(meeting.place, meeting.place + 1)

    proof first_pass_keeps_order(before, order, from.points, to.points, meeting.place, now)
    proof on_time(crossing, from, to, meeting.gap, meeting.closing)
    spec now = crossing.moment(from.points, to.points) else now
  }

  found
}

// `found` is the true record of a step that takes the order `start` to the order `end`.
pub spec fn records_step(
  found: [Crossing],
  from: Frame,
  to: Frame,
  start: [Kite],
  end: [Kite],
) -> Bool {
  opaque
  is_permutation(end, start)
    and is_left_to_right(end, to.points)
    and is_earliest_first(found, from.points, to.points)
    and found.all(crossing => has_true_top(crossing, from.points, to.points))
    and found.all(crossing => is_on_time(crossing, from, to))
    and every right in 0..end.size {
      every left in 0..right { is_recorded(found, start, end[left], end[right]) }
    }
}

pub spec fn has_no_repeats(order: [Kite]) -> Bool {
  every b in 0..order.size {
    every a in 0..b { order[a] != order[b] }
  }
}

pub spec fn is_left_to_right(order: [Kite], points: [Point]) -> Bool {
  (every kite in order { kite < points.size })
    and every place in 0..order.size - 1 { points[order[place]].x <= points[order[place + 1]].x }
}

// Taken in turn, the crossings' swaps lead from the order `start` to the order `end`, and each is
// at the place where its own two kites then are.
pub spec fn rearranges(found: [Crossing], start: [Kite], end: [Kite]) -> Bool {
  last = found.last() else return start == end
  place = last.swap.place
  if place + 1 >= end.size or end[place] != last.right or end[place + 1] != last.left {
    return false
  }

  before = end.with_item_at(place, last.left).with_item_at(place + 1, last.right)
  rearranges(found[..found.size - 1], start, before)
}

// The moment of the step at which `left` passes to the right of `right`, if it does.
spec fn passing(left: Kite, right: Kite, from: [Point], to: [Point]) -> Instant? {
  opaque
  if max(left, right) >= min(from.size, to.size) { return none }
  if from[left].x > from[right].x or to[left].x <= to[right].x { return none }
  Instant { gone: from[right].x - from[left].x, to_go: to[left].x - to[right].x }
}

spec fn Crossing.moment(self, from: [Point], to: [Point]) -> Instant? {
  passing(@left, @right, from, to)
}

// The two kites really pass, and the crossing has that time, rounded down to a microsecond.
pub spec fn is_on_time(crossing: Crossing, from: Frame, to: Frame) -> Bool {
  opaque
  crossing.moment(from.points, to.points) is some(moment)
    and crossing.time == from.time + time_gone(to.time - from.time, moment)
}

// This goes by the exact moments, since even within a microsecond the order can change the tangle.
pub spec fn is_earliest_first(found: [Crossing], from: [Point], to: [Point]) -> Bool {
  every at in 1..found.size {
    found[at - 1].moment(from, to) is some(earlier)
      and found[at].moment(from, to) is some(later)
      and is_no_later(earlier, later)
  }
}

spec fn is_no_later(a: Instant, b: Instant) -> Bool {
  opaque
  a.gone * b.to_go <= b.gone * a.to_go
}

pub spec fn place_of(order: [Kite], kite: Kite) -> Int { order.find(kite) else order.size }

pub spec fn passes(found: [Crossing], left: Kite, right: Kite) -> Int {
  found.count(crossing => crossing.left == left and crossing.right == right)
}

// Two kites that changed sides are recorded once, the right way around, and others not at all.
// `left` is now to the left of `right`, and `start` is the order that the kites were in.
pub spec fn is_recorded(found: [Crossing], start: [Kite], left: Kite, right: Kite) -> Bool {
  changed_sides = place_of(start, right) < place_of(start, left)
  passes(found, left, right) == 0
    and passes(found, right, left) == if changed_sides { 1 } else { 0 }
}

spec fn has_true_top(crossing: Crossing, from: [Point], to: [Point]) -> Bool {
  opaque
  if crossing.is_hit {
    crossing.over() <= crossing.under()
  } else {
    has_higher_on_top(crossing, from, to)
  }
}

// Whenever in the step one of the two is directly above the other, it's the one that passes over.
pub spec fn has_higher_on_top(crossing: Crossing, from: [Point], to: [Point]) -> Bool {
  opaque
  every moment: Instant {
    if crossing.over() < min(from.size, to.size) and crossing.under() < min(from.size, to.size) {
      over = place_at(from[crossing.over()], to[crossing.over()], moment)
      under = place_at(from[crossing.under()], to[crossing.under()], moment)
      if over.x == under.x { over.y >= under.y }
    }
  }
}

// Returns the first meeting of two neighbors that end the step the other way around. Only neighbors
// can be next, and taking just those keeps the braid whole when three kites meet at once.
fn next_meeting(order: [Kite], from: [Point], to: [Point]) -> Meeting? {
  proved require from.size == to.size and have_yet_to_pass(order, from, to)
  claim match result {
    some(meeting) => meeting.place < order.size - 1 and has_passed(order, to, meeting.place)
    none => every place in 0..order.size - 1 { not has_passed(order, to, place) }
  }

  claim if result is some(meeting) { is_first_meeting(meeting, order, from, to, order.size - 1) }

  var first: Meeting? = none
  for place in 0..order.size - 1 {
    invariant match first {
      some(best) => is_first_meeting(best, order, from, to, place)
      none => every at in 0..place { not has_passed(order, to, at) }
    }

    left = order[place]
    right = order[place + 1]
    overshoot = to[left].x - to[right].x
    if overshoot <= 0 { continue }

    gap = from[right].x - from[left].x
    meeting = Meeting { place, gap, closing: gap + overshoot }
    prove passing(left, right, from, to) is some(moment)
      and moment.gone == gap
      and moment.to_go == overshoot
    proof if first is some(best) {
      compare_meetings(
        Instant { gone: best.gap, to_go: best.closing - best.gap },
        Instant { gone: gap, to_go: overshoot },
      )
    }

    if first is some(earlier) and earlier.gap * meeting.closing <= meeting.gap * earlier.closing {
      continue
    }

    first = meeting
  }

  first
}

spec fn has_passed(order: [Kite], to: [Point], place: Int) -> Bool {
  0 <= place < order.size - 1
    and order[place] < to.size
    and order[place + 1] < to.size
    and to[order[place]].x > to[order[place + 1]].x
}

// The kite whose pilot stands further left passes over.
fn way_through(left: Kite, right: Kite) -> Way {
  if left < right { :clockwise } else { :anticlockwise }
}

// The kite that's higher when they meet passes over.
fn way_past(left: Kite, right: Kite, from: [Point], to: [Point]) -> Way {
  require left < from.size, right < from.size, from.size == to.size, to[left].x > to[right].x
  claim every moment: Instant {
    a = place_at(from[left], to[left], moment)
    b = place_at(from[right], to[right], moment)
    if a.x == b.x {
      if result == :clockwise { a.y >= b.y } else { a.y <= b.y }
    }
  } by {
    lead_has_sign(
      from[right].x - from[left].x,
      to[left].x - to[right].x,
      from[left].y - from[right].y,
      to[left].y - to[right].y,
      moment,
    )
  }

  gap = from[right].x - from[left].x
  overshoot = to[left].x - to[right].x
  lead = (from[left].y - from[right].y) * overshoot + (to[left].y - to[right].y) * gap
  if lead == 0 { way_through(left, right) } else if lead > 0 { :clockwise } else { :anticlockwise }
}

proof fn lead_has_sign(gap: Int, overshoot: Int, early: Int, late: Int, moment: Instant) {
  require overshoot > 0

  spec lead = early * overshoot + late * gap
  spec height = early * moment.to_go + late * moment.gone
  claim if gap * moment.to_go == overshoot * moment.gone {
    (lead >= 0) == (height >= 0) and (lead <= 0) == (height <= 0)
  }
}
