// Finds the moments at which one kite's line passes over another's.
import ./braid { Swap, Way }
import ./flight { Frame }
import ./routine { Kite }
import ./sky { Micros, Point }

// The kite `left` passes to the right of the kite `right`.
pub data Crossing { time: Micros, left: Kite, right: Kite, swap: Swap }

pub fn Crossing.over(self) -> Kite {
  if @swap.way == :clockwise { @left } else { @right }
}

pub fn Crossing.under(self) -> Kite {
  if @swap.way == :clockwise { @right } else { @left }
}

// One kite is directly above the other after `gap / closing` of a step.
data Meeting { place: Size, gap: Int, closing: Int }

// Returns the crossings in the step from one frame to the next, earliest first, and updates
// `order`, which lists the kites from left to right. A kite that's directly above another keeps its
// side until it has really passed, so touching that line and turning back is no crossing.
pub fn cross(edit order: List<Kite>, from: Frame, to: Frame) -> List<Crossing> {
  var found = List<Crossing>()
  while next_meeting(order, from.points, to.points) is some(meeting) {
    left = order[meeting.place]
    right = order[meeting.place + 1]
    elapsed = (to.time - from.time).mul_div(meeting.gap, meeting.closing, :floor)
      else panic("they meet during the step")
    swap = Swap { place: meeting.place, way: way_past(left, right, from.points, to.points) }
    found.push(Crossing { time: from.time + elapsed, left, right, swap })
    order.swap(meeting.place, meeting.place + 1)
  }

  found
}

// Returns the first meeting of two neighbors that end the step the other way around. Only neighbors
// can be next, and taking just those keeps the braid whole when three kites meet at once.
fn next_meeting(order: [Kite], from: [Point], to: [Point]) -> Meeting? {
  var first: Meeting? = none
  for place in 0..order.size - 1 {
    left = order[place]
    right = order[place + 1]
    overshoot = to[left].x - to[right].x
    if overshoot <= 0 { continue }

    gap = from[right].x - from[left].x
    meeting = Meeting { place, gap, closing: gap + overshoot }
    if first is some(earlier) and earlier.gap * meeting.closing <= meeting.gap * earlier.closing {
      continue
    }

    first = meeting
  }

  first
}

// The kite that's higher when they meet passes over. If they hit, it's the one whose pilot stands
// further left.
fn way_past(left: Kite, right: Kite, from: [Point], to: [Point]) -> Way {
  gap = from[right].x - from[left].x
  overshoot = to[left].x - to[right].x
  lead = (from[left].y - from[right].y) * overshoot + (to[left].y - to[right].y) * gap
  if lead > 0 or (lead == 0 and left < right) { :clockwise } else { :anticlockwise }
}
