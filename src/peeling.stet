// Finds turns that clear a tangle with no search, so it's quick for any team. It peels the tangle
// from its outer end, a layer at a time, and sorts the kites so as to undo each layer.
import ./braid { Swap, Way }
import ./turns { Pass, Turn, Wheel, group_numbers, merge_wheels }

// Wide turns make far fewer moves, but the rest of their figure has to wait for them. So they're
// used unless that takes over a tenth longer.
pub fn peel_turns(tangle: [Swap], kites: Size) -> List<Turn> {
  wide = merge_wheels(undo_layers(tangle, kites, :wide_turns))
  narrow = merge_wheels(undo_layers(tangle, kites, :pairs_only))
  if 10 * length_to_fly(wide, kites) <= 11 * length_to_fly(narrow, kites) { wide } else { narrow }
}

type Style = wide_turns | pairs_only

fn undo_layers(tangle: [Swap], kites: Size, style: Style) -> List<Turn> {
  var remaining = copy tangle, turns = List<Turn>()
  while remaining.last()?.way is some(way) {
    turns.append(sorting_turns(peel_layer(edit remaining, way, kites), way.opposite(), style))
  }

  turns
}

// Removes the swaps that go this way and can slide out to the end, so long as no two lines cross
// twice. Returns the goal of the kite at each slot, which is where it was before them. Any swaps
// the other way that take the kites there undo the layer, if they cross no two lines twice either.
fn peel_layer(edit swaps: List<Swap>, way: Way, kites: Size) -> List<Size> {
  var ends_at: List<Size> = List.filled_by(kites, slot => slot)
  var is_held = List.filled(kites, false), kept = List<Swap>()
  for _, swap in reverse swaps {
    (a, b) = (swap.place, swap.place + 1)
    if swap.way == way and not is_held[a] and not is_held[b] and ends_at[a] < ends_at[b] {
      ends_at.swap(a, b)
    } else {
      is_held[a] = true
      is_held[b] = true
      kept.push(swap)
    }
  }

  swaps = kept.reversed()
  List.filled_by(kites, slot => ends_at.find(slot) else panic("every slot has a line"))
}

// Returns turns that take the kites to their goals, and wind the lines as if each pair that's out
// of order had swapped once, in the given way.
fn sorting_turns(take goals: List<Size>, way: Way, style: Style) -> List<Turn> {
  var turns = List<Turn>()
  while not goals.is_sorted() {
    for (first, last) in jumbled_stretches(goals) {
      if style == :wide_turns and sort_at_once(goals, first, last, way) is some(wide) {
        turns.append(wide)
        goals[first..last + 1].sort()
      } else {
        turns.append(swap_neighbors(edit goals, first, last, way))
      }
    }
  }

  turns
}

// Returns the first and last slot of each least stretch whose kites trade slots among themselves.
fn jumbled_stretches(goals: [Size]) -> List<(Size, Size)> {
  var stretches = List<(Size, Size)>(), first: Size = 0, furthest: Size = 0
  for last, goal in goals {
    furthest = max(furthest, goal)
    if furthest > last { continue }
    if last > first { stretches.push((first, last)) }
    first = last + 1
  }

  stretches
}

// A wheel takes about as long as sorting its stretch by pairs would at worst, so any sorting after
// it is extra time, which grows with how far the kites still have to go. To keep that small beside
// the wheel, no kite may be left over a fifth of the stretch from its goal. The fifth is a trade of
// time against the number of moves, and the lines being cleared doesn't rest on its exact value.
const stretch_per_miss = 5

// Sorts a jumbled stretch by a wheel or a pass, if one will do.
fn sort_at_once(goals: [Size], first: Size, last: Size, way: Way) -> List<Turn>? {
  var wheeled: List<Size> = List.filled_by(goals.size, slot => slot), worst_miss = 0
  for slot in first..=last {
    wheeled[slot] = goals[first + last - slot]
    worst_miss = max(worst_miss, (wheeled[slot] - slot).abs())
  }

  // A wheel may leave kites a little way from their goals, as it does those of a grid's columns.
  // The pairs that shouldn't have crossed then go back.
  if stretch_per_miss * worst_miss <= last - first {
    wheel: List<Turn> = [:wheel(Wheel { first, last, way })]
    return wheel + sorting_turns(wheeled, way.opposite(), :wide_turns)
  }

  if goals[first + 1..last + 1].is_sorted() { return [:pass(Pass { from: first, to: last, way })] }
  if goals[first..last].is_sorted() { return [:pass(Pass { from: last, to: first, way })] }
  none
}

// Swaps the neighbors in a stretch that are out of order, with no kite in two of the swaps.
fn swap_neighbors(edit goals: List<Size>, first: Size, last: Size, way: Way) -> List<Turn> {
  var turns = List<Turn>(), slot = first
  while slot < last {
    if goals[slot] > goals[slot + 1] {
      goals.swap(slot, slot + 1)
      turns.push(:wheel(Wheel { first: slot, last: slot + 1, way }))
      slot += 2
    } else {
      slot += 1
    }
  }

  turns
}

// Adds up the longest way in each group. The unit is half a turn of two neighbors.
fn length_to_fly(turns: [Turn], kites: Size) -> Int {
  var longest = List<Int>()
  for index, group in group_numbers(turns, kites) {
    (left, right) = turns[index].stretch()
    half_turns = if turns[index] is :wheel(wheel) { wheel.half_turns } else { 1 }
    longest.grow_to(group + 1, 0)
    longest[group] = max(longest[group], (right - left) * half_turns)
  }

  longest.sum()
}
