// A slow and obvious model of braids, by Artin's method, which shares nothing with `Tangle`.
import ./braid { Swap }

// Writes swaps as numbers: 1 is a clockwise swap of the first two lines, and -1 is its opposite.
pub fn word(numbers: [Int]) -> List<Swap> {
  numbers.map(n => Swap {
    place: n.abs() - 1,
    way: if n > 0 { :clockwise } else { :anticlockwise },
  })
}

// Ties a loop of string around each of the lines, and returns how each loop winds around the lines
// after the swaps. Two braids are the same exactly when these are.
pub fn windings(lines: Size, swaps: [Swap]) -> List<List<Int>> {
  var loops: List<List<Int>> = List.filled_by(lines, line => [line + 1])
  for swap in swaps {
    left = copy loops[swap.place]
    right = copy loops[swap.place + 1]
    is_clockwise = swap.way == :clockwise
    loops[swap.place] = if is_clockwise { taut(left + right + backward(left)) } else { right }
    loops[swap.place + 1] = if is_clockwise { left } else { taut(backward(right) + left + right) }
  }

  loops
}

fn backward(string: [Int]) -> List<Int> { string.reversed().map(turn => -turn) }

fn taut(string: [Int]) -> List<Int> {
  var pulled = List<Int>()
  for turn in string {
    if pulled.last() == -turn { _ = pulled.pop() } else { pulled.push(turn) }
  }

  pulled
}
