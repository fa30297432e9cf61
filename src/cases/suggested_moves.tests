// The moves that a report suggests when the routine ends twisted.
import server/scenarios
import ../main { expect_report }

test "two pairs that wheel at once are unwound at once, by a move each" with scenarios {
  text = """
    pilot A at -6
    pilot B at -2
    pilot C at 2
    pilot D at 6
    all: line up 16
    A B: loop clockwise around -4,16 turns 2
    and C D: loop anticlockwise around 4,16 turns 2
    """
  expect_report(text, """
    Kite team rehearsal: 4 kites, 5.14 s

       0.00 s  all: line up 16
       2.00 s  A B: loop clockwise around -4,16 turns 2
               and C D: loop anticlockwise around 4,16 turns 2
       2.39 s    1. A over B, left to right (1 uncanceled)
       2.39 s    2. D over C, right to left (2 uncanceled)
       3.17 s    3. B over A, left to right (3 uncanceled)
       3.17 s    4. C over D, right to left (4 uncanceled)
       3.96 s    5. A over B, left to right (5 uncanceled)
       3.96 s    6. D over C, right to left (6 uncanceled)
       4.74 s    7. B over A, left to right (7 uncanceled)
       4.74 s    8. C over D, right to left (8 uncanceled)

    No kites come closer than 2 m.

    The lines are twisted: 8 crossings, 8 uncanceled.

    To unwind in 6.78 s, add these lines at the end, and land after them:
      speed 3
      # 1. Move sideways to 3 m apart
      all: line to -4.5,16 -1.5,16 1.5,16 4.5,16
      # 2. Wheel 2 turns clockwise: C and D
      C D: loop clockwise around 3,16 turns 2
      # 3. Wheel 2 turns anticlockwise: A and B
      and A B: loop anticlockwise around -3,16 turns 2
    """)
}

test "two wheels stay apart if a move between them flies one of their kites" with scenarios {
  text = """
    pilot A at -4
    pilot B at 0
    pilot C at 4
    all: line up 16
    A B: loop clockwise around -2,16
    B C: loop anticlockwise around 2,16
    A B: loop clockwise around -2,16
    """
  expect_report(text, """
    Kite team rehearsal: 3 kites, 6.71 s

       0.00 s  all: line up 16
       2.00 s  A B: loop clockwise around -2,16
       2.39 s    1. A over B, left to right (1 uncanceled)
       3.17 s    2. B over A, left to right (2 uncanceled)
       3.57 s  B C: loop anticlockwise around 2,16
       3.96 s    3. C over B, right to left (3 uncanceled)
       4.74 s    4. B over C, right to left (4 uncanceled)
       5.14 s  A B: loop clockwise around -2,16
       5.53 s    5. A over B, left to right (5 uncanceled)
       6.31 s    6. B over A, left to right (6 uncanceled)

    No kites come closer than 2 m.

    The lines are twisted: 6 crossings, 6 uncanceled.

    To unwind in 9.75 s, add these lines at the end, and land after them:
      speed 3
      # 1. Move sideways to 3 m apart
      all: line to -3,16 0,16 3,16
      # 2. Wheel one turn anticlockwise: A and B
      A B: loop anticlockwise around -1.5,16 turns 1
      # 3. Wheel one turn clockwise: B and C
      B C: loop clockwise around 1.5,16 turns 1
      # 4. Wheel one turn anticlockwise: A and B
      A B: loop anticlockwise around -1.5,16 turns 1
    """)
}

test "a plait is undone by half turns, one after another" with scenarios {
  text = """
    pilot A at -4
    pilot B at 0
    pilot C at 4
    all: line up 16
    A B: loop clockwise around -2,16 turns 0.5
    A C: loop anticlockwise around 2,16 turns 0.5
    B C: loop clockwise around -2,16 turns 0.5
    B A: loop anticlockwise around 2,16 turns 0.5
    C A: loop clockwise around -2,16 turns 0.5
    C B: loop anticlockwise around 2,16 turns 0.5
    """
  expect_report(text, """
    Kite team rehearsal: 3 kites, 6.71 s

       0.00 s  all: line up 16
       2.00 s  A B: loop clockwise around -2,16 turns 0.5
       2.39 s    1. A over B, left to right (1 uncanceled)
       2.78 s  A C: loop anticlockwise around 2,16 turns 0.5
       3.17 s    2. C over A, right to left (2 uncanceled)
       3.57 s  B C: loop clockwise around -2,16 turns 0.5
       3.96 s    3. B over C, left to right (3 uncanceled)
       4.35 s  B A: loop anticlockwise around 2,16 turns 0.5
       4.74 s    4. A over B, right to left (4 uncanceled)
       5.14 s  C A: loop clockwise around -2,16 turns 0.5
       5.53 s    5. C over A, left to right (5 uncanceled)
       5.92 s  C B: loop anticlockwise around 2,16 turns 0.5
       6.31 s    6. B over C, right to left (6 uncanceled)

    No kites come closer than 2 m.

    The lines are twisted: 6 crossings, 6 uncanceled.

    To unwind in 9.75 s, add these lines at the end, and land after them:
      speed 3
      # 1. Move sideways to 3 m apart
      all: line to -3,16 0,16 3,16
      # 2. Wheel half a turn clockwise: B and C
      B C: loop clockwise around 1.5,16 turns 0.5
      # 3. Wheel half a turn anticlockwise: A and C
      A C: loop anticlockwise around -1.5,16 turns 0.5
      # 4. Wheel half a turn clockwise: A and B
      A B: loop clockwise around 1.5,16 turns 0.5
      # 5. Wheel half a turn anticlockwise: C and B
      C B: loop anticlockwise around -1.5,16 turns 0.5
      # 6. Wheel half a turn clockwise: C and A
      C A: loop clockwise around 1.5,16 turns 0.5
      # 7. Wheel half a turn anticlockwise: B and A
      B A: loop anticlockwise around -1.5,16 turns 0.5
    """)
}
