// The turns that kites in a row can make about one another, and which of them can be joined or
// flown together.
import ./braid { Swap, Way }

// What the kites in a row can do. Its numbers are slots, which are positions in the row, counted
// from the left as a Swap's `place` is.
pub type Turn = wheel(Wheel) | pass(Pass)

// The kites from `first` to `last` circle their middle, which reverses them at each half turn.
pub data Wheel { first: Size, last: Size, way: Way, half_turns: Int = 1 }

// One kite flies half a loop over or under some others, which each move up a slot.
pub data Pass { from: Size, to: Size, way: Way }

pub fn Turn.swaps(self) -> List<Swap> {
  var swaps = List<Swap>()
  match self {
    :wheel(Wheel { first, last, way, half_turns }) => for _ in 0..half_turns {
      for mover in first + 1..=last {
        for slot in reverse first..mover { swaps.push(Swap { place: slot, way }) }
      }
    }
    :pass(Pass { from, to, way }) => {
      for slot in from..to { swaps.push(Swap { place: slot, way }) }
      for slot in reverse to..from { swaps.push(Swap { place: slot, way }) }
    }
  }

  swaps
}

// Returns the leftmost and rightmost slots whose kites fly.
pub fn Turn.stretch(self) -> (Size, Size) {
  match self {
    :wheel(Wheel { first, last, .. }) => (first, last)
    :pass(Pass { from, to, .. }) => (min(from, to), max(from, to))
  }
}

fn Turn.shares_kites(self, wheel: Wheel) -> Bool {
  (left, right) = @stretch()
  left <= wheel.last and wheel.first <= right
}

const most_half_turns = 200  // That's as many as one loop of a routine may have.

// Joins each half turn of a wheel to the last move of any of its kites, if that's the same wheel.
// The moves in between are elsewhere in the row, so going before them changes nothing in the lines.
pub fn merge_wheels(turns: [Turn]) -> List<Turn> {
  var merged = List<Turn>()
  for turn in turns {
    if turn is :wheel(next)
        and merged.find_last_where(other => other.shares_kites(next)) is some(at)
        and merged[at] is :wheel(earlier)
        and Wheel { ..earlier, half_turns: 1 } == next
        and earlier.half_turns < most_half_turns {
      merged[at] = :wheel(Wheel { ..earlier, half_turns: earlier.half_turns + 1 })
    } else {
      merged.push(turn)
    }
  }

  merged
}

// Puts each turn in the group just after the last that flies any of its kites. A turn keeps to its
// own stretch of the row, so those of one group are always a whole space apart.
pub fn group_numbers(turns: [Turn], kites: Size) -> List<Int> {
  var numbers = List<Int>()
  var first_free = List.filled(kites, 0)  // The group that each slot's kite could be in.
  for turn in turns {
    (left, right) = turn.stretch()
    at = first_free[left..right + 1].max() else panic("a turn flies kites")
    for slot in left..=right { first_free[slot] = at + 1 }
    numbers.push(at)
  }

  numbers
}
