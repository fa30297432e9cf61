pub fn half_wheel(first: Size, last: Size, way: Way = :clockwise) -> Turn {
  :wheel(Wheel { first, last, way })
}

pub fn passing(from: Size, to: Size) -> Turn { :pass(Pass { from, to, way: :clockwise }) }

pub type Pick = Int where 0 <= it <= 5
pub type Picks = List<Pick> where it.size <= 7

pub fn picked_turns(picks: Picks) -> List<Turn> {
  choices = [
    half_wheel(0, 1),
    half_wheel(2, 3, :anticlockwise),
    half_wheel(4, 5),
    half_wheel(0, 2),
    passing(5, 3),
    passing(2, 4),
  ]
  picks.map(pick => choices[pick])
}

test "two wheels are joined in the earlier one's place, across a move of other kites" {
  between = each(half_wheel(0, 1), half_wheel(4, 6), passing(4, 6), passing(6, 4))
  joined = Turn.wheel(Wheel { first: 2, last: 3, way: :clockwise, half_turns: 2 })
  expect merge_wheels([half_wheel(2, 3), between, half_wheel(2, 3)]) == [joined, between]
}

test "two wheels aren't joined across a move that flies any of their kites" {
  between = each(
    half_wheel(1, 2),
    half_wheel(3, 4),
    half_wheel(1, 4),
    half_wheel(2, 3, :anticlockwise),
    passing(0, 2),
    passing(2, 0),
    passing(3, 5),
    passing(5, 3),
    passing(5, 0),
  )
  turns: List<Turn> = [half_wheel(2, 3), between, half_wheel(2, 3)]
  expect merge_wheels(turns) == turns
}
