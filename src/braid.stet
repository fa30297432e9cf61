// Braids: the order in which neighboring lines swapped places, and what's left of that once the
// swaps that undo each other are canceled.

// Which way two kites turn about each other, as the pilots see it. In a clockwise swap the left
// kite passes over the right one.
pub type Way = clockwise | anticlockwise

pub fn Way.opposite(self) -> Way {
  match self {
    :clockwise => :anticlockwise
    :anticlockwise => :clockwise
  }
}

// The lines at `place` and `place + 1`, counted from the left, change places.
pub data Swap { place: Size, way: Way }

pub fn Swap.undone(self) -> Swap { Swap { place: @place, way: @way.opposite() } }

// What's left of the swaps that were added, from the pilots' hands outward. It's empty exactly
// when they cancel completely. Otherwise it's short, but not always the shortest, for which no fast
// method is known.
pub type Tangle { pub readonly swaps: List<Swap> = [] }

pub fn Tangle.new() -> Tangle { Tangle {} }

pub fn Tangle.is_clear(self) -> Bool { @swaps.is_empty() }

// Combing a long tangle after every swap is slow, and seldom finds more than combing its end.
const longest_combed_end = 512

pub fn Tangle.add(edit self, more: [Swap]) {
  append_canceling(edit @swaps, more)

  // Short ends come first, since what combing adds to a long one can hide what it saves.
  var length = 4
  while length <= longest_combed_end and length < 2 * @swaps.size {
    shorten_from(edit @swaps, max(@swaps.size - length, 0))
    length *= 2
  }

  // Only as many swaps one way as the other can cancel completely.
  if 2 * @swaps.count(swap => swap.way == :clockwise) == @swaps.size {
    shorten_from(edit @swaps, 0)
  }
}

// Appends each swap, unless it meets its opposite with only swaps of other lines in between.
fn append_canceling(edit swaps: List<Swap>, more: [Swap]) {
  for next in more {
    nearest = swaps.find_last_where(swap => (swap.place - next.place).abs() <= 1)
    if nearest is some(at) and swaps[at] == next.undone() {
      _ = swaps.remove(at)
    } else {
      swaps.push(next)
    }
  }
}

// Combs the swaps from `start` on, and keeps the outcome if it's shorter.
fn shorten_from(edit swaps: List<Swap>, start: Size) {
  // Combing can lengthen a braid, and yet combing that back often ends shorter than it began.
  rightward = comb(swaps[start..], :right)
  leftward = comb(rightward, :left)
  shorter = if rightward.size <= leftward.size { rightward } else { leftward }
  if shorter.size < swaps.size - start {
    swaps.truncate(start)
    append_canceling(edit swaps, shorter)
  }
}

// The side toward which `comb` slides the swaps that are in its way.
table Side | step: Int {
  left     | -1
  right    | 1
}

// Dehornoy's handle reduction. A handle is a swap and its opposite, with nothing between them that
// holds them apart on the far side from `side`. Removing the handles in the order in which they
// close always ends, and it leaves nothing exactly when the braid is no tangle.
fn comb(swaps: [Swap], side: Side) -> List<Swap> {
  var done = List<Swap>(), waiting = swaps.reversed()
  while waiting.pop() is some(next) {
    start = handle_start(done, next, side) else {
      done.push(next)
      continue
    }

    // The swaps inside the handle may close other handles once they've slid, so they wait again.
    opening = next.undone()
    while done.size > start + 1 {
      inner = done.remove(done.size - 1)
      if inner.place == opening.place + side.step {
        waiting.push(Swap { place: inner.place, way: opening.way })
        waiting.push(Swap { place: opening.place, way: inner.way })
        waiting.push(Swap { place: inner.place, way: next.way })
      } else {
        waiting.push(inner)
      }
    }

    done.truncate(start)
  }

  done
}

// Returns where in `done` the handle that `next` closes was opened, if it closes one.
fn handle_start(done: [Swap], next: Swap, side: Side) -> Size? {
  blocker = next.place - side.step
  at = try done.find_last_where(swap => swap.place == next.place or swap.place == blocker)
  if done[at] == next.undone() { at } else { none }
}
