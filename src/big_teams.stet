// A big team gives up some thoroughness for speed, in two places:
// - Its tangle is combed sparingly (`Tangle.add`), so more crossings may count as uncanceled.
// - The search for its turns has a limit (`choose_turns`), past which the tangle is peeled.
// Neither changes whether the lines are found to be clear, or whether the moves clear them.

const largest_small_team = 8

pub fn is_big_team(kites: Size) -> Bool { kites > largest_small_team }
