// What it means for two lists of swaps to be the same tangle, and the three ways in which lines can
// slide without changing it. This is only for proofs.
//
// The definition doesn't use any rule for canceling. It follows Dynnikov's coordinates, which
// describe how rubber bands laid between the lines would be wound by the swaps. That they tell any
// two different braids apart is a known theorem (Dehornoy, "Efficient solutions to the braid
// isotopy problem", 2008), which isn't proved here.
import ./braid { Swap, Way }

pub spec data Coil { x: Int, y: Int }

spec fn above(n: Int) -> Int { max(n, 0) }
spec fn below(n: Int) -> Int { min(n, 0) }

// The coordinates at the left of the two places after a swap, given those before it.
spec fn new_left(way: Way, a: Coil, b: Coil) -> Coil {
  opaque
  if way == :clockwise {
    z = a.x - below(a.y) - b.x + above(b.y)
    Coil { x: a.x + above(a.y) + above(above(b.y) - z), y: b.y - above(z) }
  } else {
    z = a.x + below(a.y) - b.x - above(b.y)
    Coil { x: a.x - above(a.y) - above(above(b.y) + z), y: b.y + below(z) }
  }
}

spec fn new_right(way: Way, a: Coil, b: Coil) -> Coil {
  opaque
  if way == :clockwise {
    z = a.x - below(a.y) - b.x + above(b.y)
    Coil { x: b.x + below(b.y) + below(below(a.y) + z), y: a.y + above(z) }
  } else {
    z = a.x + below(a.y) - b.x - above(b.y)
    Coil { x: b.x - below(b.y) - below(below(a.y) - z), y: a.y - below(z) }
  }
}

pub spec fn coil(swaps: [Swap], place: Int) -> Coil {
  last = swaps.last() else return Coil { x: 0, y: 1 }
  earlier = swaps[..swaps.size - 1]
  if place == last.place {
    new_left(last.way, coil(earlier, place), coil(earlier, place + 1))
  } else if place == last.place + 1 {
    new_right(last.way, coil(earlier, place - 1), coil(earlier, place))
  } else {
    coil(earlier, place)
  }
}

spec fn wind_alike(a: [Swap], b: [Swap]) -> Bool {
  opaque
  every place: Int { coil(a, place) == coil(b, place) }
}

// Unlike a list in code, this can be of any length.
pub spec data Past { swaps: List<Swap> }

// Whatever came before them, the two lists wind the lines alike.
pub spec fn same_tangle(a: [Swap], b: [Swap]) -> Bool {
  opaque
  every past: Past { wind_alike(past.swaps + a, past.swaps + b) }
}

proof fn one_more(swaps: [Swap], next: Swap) {
  claim coil(swaps + [next], next.place)
    == new_left(next.way, coil(swaps, next.place), coil(swaps, next.place + 1))
  claim coil(swaps + [next], next.place + 1)
    == new_right(next.way, coil(swaps, next.place), coil(swaps, next.place + 1))
  claim every place: Int {
    if place != next.place and place != next.place + 1 {
      coil(swaps + [next], place) == coil(swaps, place)
    }
  }
}

proof fn alike_after(a: [Swap], b: [Swap], later: [Swap]) {
  require wind_alike(a, b)
  claim wind_alike(a + later, b + later)

  if later.last() is some(last) {
    rest = later[..later.size - 1]
    alike_after(a, b, rest)
  }
}

proof fn alike_from(earlier: [Swap], a: [Swap], b: [Swap]) {
  require same_tangle(a, b)
  claim wind_alike(earlier + a, earlier + b)

  unfold same_tangle(a, b)
  past = Past { swaps: earlier }
  prove wind_alike(past.swaps + a, past.swaps + b)
}

proof fn alike_inside(earlier: [Swap], before: [Swap], a: [Swap], b: [Swap], after: [Swap]) {
  require same_tangle(a, b)
  claim wind_alike(earlier + (before + a + after), earlier + (before + b + after))

  alike_from(earlier + before, a, b)
  alike_after(earlier + before + a, earlier + before + b, after)
}

pub proof fn same_inside(before: [Swap], a: [Swap], b: [Swap], after: [Swap]) {
  require same_tangle(a, b)
  claim same_tangle(before + a + after, before + b + after)

  prove every past: Past {
    wind_alike(past.swaps + (before + a + after), past.swaps + (before + b + after))
  } by {
    alike_inside(past.swaps, before, a, b, after)
  }
}

// Two lists that are the same as a third are the same as each other.
pub proof fn same_through(a: [Swap], b: [Swap], c: [Swap]) {
  require same_tangle(a, b) or same_tangle(b, a), same_tangle(b, c) or same_tangle(c, b)
  claim same_tangle(a, c)
}

// Replaces one stretch by another that's the same tangle.
pub proof fn rewrite(whole: [Swap], before: [Swap], a: [Swap], b: [Swap], after: [Swap]) {
  require same_tangle(whole, before + a + after), same_tangle(a, b)
  claim same_tangle(whole, before + b + after)

  same_inside(before, a, b, after)
}

pub proof fn opposites_cancel(a: Swap, b: Swap) {
  require a.place == b.place, a.way != b.way
  claim same_tangle([a, b], [])

  prove every past: Past { wind_alike(past.swaps + [a, b], past.swaps) } by {
    one_more(past.swaps, a)
    one_more(past.swaps + [a], b)
    prove past.swaps + [a, b] == past.swaps + [a] + [b]
  }
}

pub proof fn distant_swaps_commute(a: Swap, b: Swap) {
  require (a.place - b.place).abs() > 1
  claim same_tangle([a, b], [b, a])
}

proof fn three_coils(first: Way, last: Way, a: Coil, b: Coil, c: Coil) {
  // The swaps are at the left pair, the right pair and the left pair again...
  spec b1 = new_right(first, a, b)
  spec a1 = new_left(first, a, b)
  spec b2 = new_left(first, b1, c)

  // ...or the other way around, in the opposite order.
  spec q1 = new_left(last, b, c)
  spec r1 = new_right(last, b, c)
  spec q2 = new_right(first, a, q1)
  claim new_left(last, a1, b2) == new_left(first, a, q1)
  claim new_right(last, a1, b2) == new_left(first, q2, r1)
  claim new_right(first, b1, c) == new_right(first, q2, r1)
}

proof fn three_coils_mirrored(first: Way, last: Way, a: Coil, b: Coil, c: Coil) {
  spec b1 = new_left(first, b, c)
  spec c1 = new_right(first, b, c)
  spec b2 = new_right(first, a, b1)
  spec p1 = new_left(last, a, b)
  spec q1 = new_right(last, a, b)
  spec q2 = new_left(first, q1, c)
  claim new_left(first, a, b1) == new_left(first, p1, q2)
  claim new_left(last, b2, c1) == new_right(first, p1, q2)
  claim new_right(last, b2, c1) == new_right(first, q1, c)
}

// A line that passes over two others, or under both, can slide past their crossing.
proof fn line_slides(a: Swap, b: Swap, c: Swap, d: Swap) {
  require (a.place - b.place).abs() == 1, c.place == a.place, d.place == b.place
  require a.way == b.way, d.way == c.way
  claim same_tangle([a, b, c], [d, a, b])

  prove every past: Past { wind_alike(past.swaps + [a, b, c], past.swaps + [d, a, b]) } by {
    slides_after(past.swaps, a, b, c, d)
  }
}

proof fn slides_after(earlier: [Swap], a: Swap, b: Swap, c: Swap, d: Swap) {
  require (a.place - b.place).abs() == 1, c.place == a.place, d.place == b.place
  require a.way == b.way, d.way == c.way
  claim wind_alike(earlier + [a, b, c], earlier + [d, a, b])

  one_more(earlier, a)
  one_more(earlier + [a], b)
  one_more(earlier + [a] + [b], c)
  one_more(earlier, d)
  one_more(earlier + [d], a)
  one_more(earlier + [d] + [a], b)
  low = min(a.place, b.place)
  three_coils(a.way, c.way, coil(earlier, low), coil(earlier, low + 1), coil(earlier, low + 2))
  three_coils_mirrored(
    a.way,
    c.way,
    coil(earlier, low),
    coil(earlier, low + 1),
    coil(earlier, low + 2),
  )
  prove every place: Int {
    coil(earlier + [a] + [b] + [c], place) == coil(earlier + [d] + [a] + [b], place)
  }

  prove earlier + [a, b, c] == earlier + [a] + [b] + [c]
}

// Moves `next` ahead of a neighboring swap, which becomes three.
pub proof fn slides_past(inner: Swap, next: Swap, first: Swap, second: Swap, third: Swap) {
  require (inner.place - next.place).abs() == 1
  require first.place == inner.place, first.way == next.way
  require second.place == next.place, second.way == inner.way
  require third.place == inner.place, third.way != next.way
  claim same_tangle([inner, next], [next, first, second, third])

  line_slides(next, first, second, inner)
  same_inside([], [next, first, second], [inner, next, first], [third])
  opposites_cancel(first, third)
  same_inside([inner, next], [first, third], [], [])
  same_through([inner, next], [inner, next, first, third], [next, first, second, third])
}

pub proof fn cancels_across(swaps: [Swap], at: Int, next: Swap) {
  require 0 <= at < swaps.size, swaps[at].place == next.place, swaps[at].way != next.way
  require every i in at + 1..swaps.size { (swaps[i].place - next.place).abs() > 1 }
  claim same_tangle(swaps + [next], swaps[..at] + swaps[at + 1..])

  last = swaps[swaps.size - 1]
  rest = swaps[..swaps.size - 1]
  if at == swaps.size - 1 {
    opposites_cancel(last, next)
    same_inside(rest, [last, next], [], [])
  } else {
    // `last` is of other lines, so `next` slides past it.
    same_inside(rest, [last, next], [next, last], [])
    cancels_across(rest, at, next)
  }
}

// The definition isn't so loose that every braid meets it: a wrap and a plait are both tangles.
pub proof fn tangles_exist() {
  spec right = Swap { place: 0, way: :clockwise }
  spec left = Swap { place: 1, way: :anticlockwise }
  claim not same_tangle([right, right], [])
  claim not same_tangle([right, left, right, left, right, left], [])

  differs([right, right])
  differs([right, left, right, left, right, left])
}

proof fn differs(swaps: [Swap]) {
  require coil(swaps, 0) != coil([], 0)
  claim not same_tangle(swaps, [])

  if same_tangle(swaps, []) { alike_from([], swaps, []) }
}
