// Searches for a short list of turns that clears a tangle.
import ./big_teams { is_big_team }
import ./braid { Swap, Tangle }
import ./peeling { peel_turns }
import ./turns { Pass, Turn, Wheel, merge_wheels }

pub fn turns_to_clear(tangle: [Swap], kites: Size) -> List<Turn> {
  choose_turns(tangle, kites).map(turns => merge_wheels(turns)) else peel_turns(tangle, kites)
}

// For a big team, the search may try this many swaps in all, which takes up to two seconds or so.
const most_effort = 500_000

// Each time, takes the turn that leaves the least. Undoing just the outermost swap is one of the
// choices, so the tangle always shrinks. Returns none if that's too much work for a big team.
fn choose_turns(tangle: [Swap], kites: Size) -> List<Turn>? {
  var remaining = copy tangle, turns = List<Turn>(), effort = 0
  while remaining.last() is some(outermost) {
    undoing = outermost.undone()

    // Looking as deep as a full twist of the team is enough to tell the turns apart.
    end = remaining.split_off(max(remaining.size - kites * kites, 0))
    choices = turns_with(undoing, kites)
    effort += choices.sum(turn => end.size + turn.swaps().size)
    if is_big_team(kites) and effort > most_effort { return none }

    best = choices.min_by(turn => (after_turn(end, turn).size, turn.swaps().size))
      else panic("two neighbors can always wheel")
    remaining.append(after_turn(end, best))
    turns.push(best)
  }

  turns
}

fn after_turn(swaps: [Swap], turn: Turn) -> List<Swap> {
  var tangle = Tangle.new()
  tangle.add(swaps + turn.swaps())
  tangle.swaps
}

// Returns the turns that include this swap.
fn turns_with(swap: Swap, kites: Size) -> List<Turn> {
  var turns = List<Turn>()
  for first in 0..=swap.place {
    for last in swap.place + 1..kites {
      turns.push(:wheel(Wheel { first, last, way: swap.way }))
      if last - first == 1 { continue }
      turns.push(:pass(Pass { from: first, to: last, way: swap.way }))
      turns.push(:pass(Pass { from: last, to: first, way: swap.way }))
    }
  }

  turns
}
