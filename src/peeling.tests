import ./braid_model { windings }
import ./moves { fly_turns }
import ./turns { Pick, Picks, half_wheel, passing, picked_turns }

type Letter = Int where -5 <= it <= 5 and it != 0
type Letters = List<Letter> where it.size <= 12

// Drawn swaps seldom make a wide layer, so these have half turns of six kites among them.
fn swaps_of(letters: Letters, wheels_at: [Int]) -> List<Swap> {
  var swaps = List<Swap>()
  for at, swap in braid_model.word(letters.map(letter => Int(letter))) {
    if wheels_at.has(at) { swaps.append(half_wheel(0, 5, swap.way).swaps()) }
    swaps.push(swap)
  }

  swaps
}

test "peeled turns undo any tangle, in either style" (letters: Letters, first: Pick, second: Pick) {
  swaps = swaps_of(letters, [first, second])
  turns = undo_layers(swaps, 6, each(Style.all))
  expect windings(6, swaps + turns.flat_map(turn => turn.swaps())) == windings(6, [])
}

test "peeling undoes a wheel or a pass by one move" {
  (there, back) = each(
    (half_wheel(2, 40), half_wheel(2, 40, :anticlockwise)),
    (passing(2, 40), Turn.pass(Pass { from: 40, to: 2, way: :anticlockwise })),
    (passing(40, 2), Turn.pass(Pass { from: 2, to: 40, way: :anticlockwise })),
  )
  expect peel_turns(there.swaps(), 64) == [back]
}

test "the length of turns is in step with the time that they take to fly" (picks: Picks) {
  turns = merge_wheels(picked_turns(picks))
  takes = fly_turns(turns, 2, together: true).now.time - fly_turns([], 2).now.time

  // Half a turn of two neighbors is 4.712 m, at 8 m/s.
  expect (takes - length_to_fly(turns, 6) * 589_049).abs() <= 30
}
