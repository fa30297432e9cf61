// Braids: the order in which neighboring lines swapped places, and what's left of that once the
// swaps that undo each other are canceled.
import ./braid_laws as laws { same_tangle }

// Which way two kites turn about each other, as the pilots see it. In a clockwise swap the left
// kite passes over the right one.
pub type Way = clockwise | anticlockwise

pub fn Way.opposite(self) -> Way {
  match self {
    :clockwise => :anticlockwise
    :anticlockwise => :clockwise
  }
}

// The lines at `place` and `place + 1`, counted from the left, change places.
pub data Swap { place: Size, way: Way }

pub fn Swap.undone(self) -> Swap { Swap { place: @place, way: @way.opposite() } }

// What's left of the swaps that were added, from the pilots' hands outward. It's empty exactly
// when they cancel completely. Otherwise it's short, but not always the shortest, for which no fast
// method is known.
pub type Tangle {
  pub readonly swaps: List<Swap> = [],
  combing: Combing,
  additions: Int = 0,  // how many times `add` has been called
}

// A sparing tangle is combed less often once it's long. That's quicker, but may leave it longer.
pub type Combing = thorough | sparing

pub fn Tangle.new(combing: Combing = :thorough) -> Tangle { Tangle { combing } }

pub fn Tangle.is_clear(self) -> Bool { @swaps.is_empty() }

const longest_short_tangle = 256

// A tangle is combed in two ways. Combing its ends only keeps it short, so skipping that is safe.
// Combing the whole is what makes "clear" exact, since that always empties a tangle that cancels
// completely. It's only skipped when a quick test shows that this one can't.
pub fn Tangle.add(edit self, more: [Swap]) {
  // Canceling never loses a twist, or makes one up.
  claim same_tangle(old @swaps + more, @swaps)

  append_canceling(edit @swaps, more)
  @additions += 1
  if @combing == :sparing and @swaps.size > longest_short_tangle {
    shorten_sparingly(edit @swaps, @additions)
  } else {
    shorten_thoroughly(edit @swaps)
  }
}

// Combing a long tangle after every swap is slow, and seldom finds more than combing its end. Short
// ends come first, since what combing adds to a long one can hide what it saves.
const end_lengths = [4, 8, 16, 32, 64, 128, 256, 512]

fn shorten_thoroughly(edit swaps: List<Swap>) {
  claim same_tangle(old swaps, swaps)

  for length in end_lengths { shorten_end(edit swaps, length) }
  if is_balanced(swaps) { shorten_from(edit swaps, 0) }
}

const combs_per_end = 32

// An end of n swaps is combed at most `combs_per_end` times in n additions.
fn shorten_sparingly(edit swaps: List<Swap>, additions: Int) {
  claim same_tangle(old swaps, swaps)

  for length in end_lengths {
    if additions % length.ceil_div(combs_per_end) == 0 { shorten_end(edit swaps, length) }
  }

  if is_balanced(swaps) and keeps_order(swaps) { shorten_from(edit swaps, 0) }
}

// Combs the last `length` swaps, unless the end of half that length already had them all.
fn shorten_end(edit swaps: List<Swap>, length: Size) {
  claim same_tangle(old swaps, swaps)

  if length < 2 * swaps.size { shorten_from(edit swaps, max(swaps.size - length, 0)) }
}

// Swaps can only cancel completely if as many go one way as the other.
fn is_balanced(swaps: [Swap]) -> Bool {
  2 * swaps.count(swap => swap.way == :clockwise) == swaps.size
}

// Swaps can only cancel completely if they leave every line where it began.
fn keeps_order(swaps: [Swap]) -> Bool {
  var lines = List<Size>()
  for swap in swaps {
    while lines.size < swap.place + 2 { lines.push(lines.size) }
    lines.swap(swap.place, swap.place + 1)
  }

  lines.is_sorted()
}

// Appends each swap, unless it meets its opposite with only swaps of other lines in between.
fn append_canceling(edit swaps: List<Swap>, more: [Swap]) {
  claim same_tangle(old swaps + more, swaps)

  spec start = swaps
  for count, next in more {
    proof laws.same_inside([], start + more[..count], swaps, [next])
    prove same_tangle(start + more[..count + 1], swaps + [next])
    nearest = swaps.find_last_where(swap => (swap.place - next.place).abs() <= 1)
    if nearest is some(at) and swaps[at] == next.undone() {
      spec before = swaps
      _ = swaps.remove(at)
      proof laws.cancels_across(before, at, next)
    } else {
      swaps.push(next)
    }
  }
}

// Combs the swaps from `start` on, and keeps the outcome if it's shorter.
fn shorten_from(edit swaps: List<Swap>, start: Size) {
  require start <= swaps.size
  claim same_tangle(old swaps, swaps)

  spec before = swaps

  // Combing can lengthen a braid, and yet combing that back often ends shorter than it began.
  rightward = comb(swaps[start..], :right)
  leftward = comb(rightward, :left)
  shorter = if rightward.size <= leftward.size { rightward } else { leftward }
  if shorter.size < swaps.size - start {
    swaps.truncate(start)
    append_canceling(edit swaps, shorter)
    proof laws.rewrite(before, before[..start], before[start..], shorter, [])
  }
}

// The side toward which `comb` slides the swaps that are in its way.
table Side | step: Int {
  left     | -1
  right    | 1
}

// Dehornoy's handle reduction. A handle is a swap and its opposite, with nothing between them that
// holds them apart on the far side from `side`. Removing the handles in the order in which they
// close always ends, and it leaves nothing exactly when the braid is no tangle.
fn comb(swaps: [Swap], side: Side) -> List<Swap> {
  claim same_tangle(swaps, result)

  var done = List<Swap>(), waiting = swaps.reversed()
  while not waiting.is_empty() {
    invariant same_tangle(swaps, done + waiting.reversed())

    spec before = done + waiting.reversed()
    next = waiting.remove(waiting.size - 1)
    prove before == done + [next] + waiting.reversed()
    if handle_start(done, next, side) is some(start) {
      remove_handle(edit done, start, next, edit waiting, side)
    } else {
      done.push(next)
    }
  }

  done
}

// The swaps inside the handle may close other handles once they've slid, so they wait again.
fn remove_handle(
  edit done: List<Swap>,
  start: Size,
  closing: Swap,
  edit waiting: List<Swap>,
  side: Side,
) {
  proved require is_handle(done, start, closing, side)
  claim same_tangle(old done + [closing] + (old waiting).reversed(), done + waiting.reversed())

  spec whole = done + [closing] + waiting.reversed()
  while done.size > start + 1 {
    // The closing swap moves down past one swap at a time, until it meets the opening one.
    invariant same_tangle(whole, done + [closing] + waiting.reversed())

    spec rest = waiting.reversed()
    inner = done.remove(done.size - 1)
    if inner.place == closing.place + side.step {
      first = Swap { place: inner.place, way: closing.way }
      second = Swap { place: closing.place, way: inner.way }
      third = first.undone()
      waiting.push(third)
      waiting.push(second)
      waiting.push(first)
      proof {
        laws.slides_past(inner, closing, first, second, third)
        laws.rewrite(whole, done, [inner, closing], [closing, first, second, third], rest)
      }
    } else {
      waiting.push(inner)
      proof {
        laws.distant_swaps_commute(inner, closing)
        laws.rewrite(whole, done, [inner, closing], [closing, inner], rest)
        prove waiting.reversed() == [inner] + rest
      }
    }
  }

  proof {
    laws.opposites_cancel(done[start], closing)
    laws.rewrite(whole, done[..start], [done[start], closing], [], waiting.reversed())
  }

  done.truncate(start)
}

spec fn is_handle(done: [Swap], start: Int, closing: Swap, side: Side) -> Bool {
  0 <= start < done.size and done[start] == closing.undone() and every at in start + 1..done.size {
    done[at].place != closing.place and done[at].place != closing.place - side.step
  }
}

// Returns where in `done` the handle that `next` closes was opened, if it closes one.
fn handle_start(done: [Swap], next: Swap, side: Side) -> Size? {
  claim if result is some(start) { is_handle(done, start, next, side) }

  blocker = next.place - side.step
  at = try done.find_last_where(swap => swap.place == next.place or swap.place == blocker)
  if done[at] == next.undone() { at } else { none }
}
