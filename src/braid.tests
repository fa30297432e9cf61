import random
import ./braid_model { windings, word }

// Adds the swaps one at a time, as a rehearsal does.
fn cancel(swaps: [Swap], combing: Combing = :thorough) -> List<Swap> {
  var tangle = Tangle.new(combing)
  for swap in swaps { tangle.add([swap]) }
  tangle.swaps
}

test "a swap and its opposite cancel, even with distant swaps between them" {
  expect cancel([]).is_empty()
  expect cancel(word([1, -1])).is_empty()
  expect cancel(word([1, 3, -1])) == word([3])
  expect cancel(word([1, 1])) == word([1, 1])
}

test "a swap slides under a line that passes over both of its lines" {
  expect cancel(word([1, 2, 1, -2, -1, -2])).is_empty()
  expect cancel(word([1, 2, 1, -2])).size == 2
}

test "a plait isn't clear, though no two of its lines are wrapped" {
  expect cancel(word([1, -2, 1, -2, 1, -2])).size == 6
}

test "a full twist of the team can be undone after other swaps" {
  twist = word([1, 2, 3, 1, 2, 3, 1, 2, 3, 1, 2, 3])
  untwist = word([-1, -2, -3, -1, -2, -3, -1, -2, -3, -1, -2, -3])
  expect cancel(twist + word([2, 2]) + untwist) == word([2, 2])
}

type Letter = Int where -3 <= it <= 3 and it != 0
type Letters = List<Letter> where it.size <= 14

test "canceling keeps the braid, and leaves nothing exactly when it's no tangle" (
  letters: Letters,
) {
  swaps = word(letters.map(letter => Int(letter)))
  left = cancel(swaps)
  expect left.size <= swaps.size
  expect windings(4, left) == windings(4, swaps)
  expect left.is_empty() == (windings(4, swaps) == windings(4, []))
}

test "every braid of three lines and eight swaps is judged as the model judges it" {
  set_time_limit(120s)
  clear = windings(3, [])
  for code in 0..1 << 16 {
    swaps = word(List.filled_by(8, at => [1, -1, 2, -2][(code >> (2 * at)) & 3]))
    expect cancel(swaps).is_empty() == (windings(3, swaps) == clear)
  }
}

test "a long tangle cancels against another spelling of its opposite" (seed: u8) {
  var rng = random.new(seed)
  var numbers = List<Int>()
  for _ in 0..150 { numbers.push((1 + rng.below(7)) * (2 * rng.below(2) - 1)) }
  swaps = word(numbers)
  opposite = comb(swaps, :left).reversed().map(swap => swap.undone())
  expect cancel(swaps + opposite).is_empty()
}

test "a plait too long to comb by its end still cancels" {
  // Past a half twist of the team, the same plait undoes the first, though no swap meets its
  // opposite.
  plait = List.filled(400, word([1, -2])).flat_map(pair => pair)
  var tangle = Tangle.new()
  tangle.add(plait + word([1, 2, 1]) + plait + word([-1, -2, -1]))
  expect tangle.is_clear()
}

test "a sparing tangle is clear as soon as its swaps cancel, however long it is" {
  plait = List.filled(each(130, 137, 400), word([1, -2])).flat_map(pair => pair)
  swaps = plait + word([1, 2, 1]) + plait + word([-1, -2, -1])
  expect cancel(swaps, combing: :sparing).is_empty()

  // Here nothing is combed until the last swap, which is the first that could clear it.
  var tangle = Tangle { swaps: swaps[..swaps.size - 1], combing: :sparing }
  tangle.add(swaps[swaps.size - 1..])
  expect tangle.is_clear()
}
