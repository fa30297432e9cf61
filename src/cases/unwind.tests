// Reports on routines with `unwind` or `unwind in`.
import server/scenarios
import ../main { expect_report }

test "an `unwind` clears the lines for a landing, and takes no time if they're clear"
    with scenarios {
  text = """
    pilot A at -2
    pilot B at 2
    all: line up 16
    all: loop clockwise around 0,16
    unwind
    all: line down 8
    speed 2
    all: line down 8
    unwind
    """
  expect_report(text, """
    Kite team rehearsal: 2 kites, 12.04 s

       0.00 s  all: line up 16
       2.00 s  all: loop clockwise around 0,16
       2.39 s    1. A over B, left to right (1 uncanceled)
       3.17 s    2. B over A, left to right (2 uncanceled)
       3.57 s  unwind  # at speed 3
       3.57 s  all: line to -1.5,16 1.5,16  # Move sideways to 3 m apart
       3.73 s  A B: loop anticlockwise around 0,16 turns 1  # Wheel one turn anticlockwise: A and B
       4.52 s    3. B over A, right to left (1 uncanceled)
       6.09 s    4. A over B, right to left (0 uncanceled)
       6.87 s  all: line to -2,16 2,16  # Return to the places
       7.04 s  all: line down 8
       8.04 s  all: line down 8
      12.04 s  unwind  # already clear

    No kites come closer than 2 m.

    The lines are clear: all 4 crossings cancel.
    """)
}

test "after an `unwind`, the kites fill the same places in the pilots' order" with scenarios {
  text = """
    pilot A at -4
    pilot B at 0
    pilot C at 4
    all: line up 16
    A: line up 5 then line right 8
    unwind
    all: line to -4,0 0,0 4,0
    """
  expect_report(text, """
    Kite team rehearsal: 3 kites, 13.20 s

       0.00 s  all: line up 16
       2.00 s  A: line up 5 then line right 8
       3.12 s    1. A over B, left to right (1 uncanceled)
       3.62 s  unwind  # at speed 3
       3.62 s  all: line to 0,21 -3,16 3,16  # Move sideways to 3 m apart
       4.95 s  all: line to 0,17 -3,17 3,17  # Form a row 17 m up
       6.29 s  B A: loop anticlockwise around -1.5,17 turns 0.5  # Wheel half a turn anticlockwise: B and A
       7.07 s    2. A over B, right to left (0 uncanceled)
       7.86 s  all: line to -3,16 0,21 3,16  # Return to the heights
       9.19 s  all: line to 0,16 4,21 4,16  # Return to the places
      10.52 s  all: line to -4,0 0,0 4,0

    No kites come closer than 2 m.

    The lines are clear: all 2 crossings cancel.
    """)
}

test "an `unwind` may be the whole routine, with the kites on the ground" with scenarios {
  expect_report(
    "pilot A at -2\npilot B at 2\n  unwind  # to be sure",
    """
      Kite team rehearsal: 2 kites, 0.00 s

         0.00 s  unwind  # already clear

      No kites come closer than 2 m.

      The lines are clear: they never cross.
      """,
  )
}

test "an `unwind` keeps to the speed at its line, and a later suggestion to the last"
    with scenarios {
  text = """
    pilot A at -8
    pilot B at -4
    pilot C at 0
    pilot D at 4
    pilot E at 8
    all: line up 20
    all: loop clockwise around 0,20 turns 0.5
    speed 2.5
    unwind
    speed 8
    A: loop clockwise around -4,20 turns 0.5
    and B C: line left 4
    and D E: loop anticlockwise around 6,20
    """
  expect_report(text, """
    Kite team rehearsal: 5 kites, 16.35 s

       0.00 s  all: line up 20
       2.50 s  all: loop clockwise around 0,20 turns 0.5
       4.07 s    1. A over B, left to right (1 uncanceled)
       4.07 s    2. A over C, left to right (2 uncanceled)
       4.07 s    3. B over C, left to right (3 uncanceled)
       4.07 s    4. A over D, left to right (4 uncanceled)
       4.07 s    5. B over D, left to right (5 uncanceled)
       4.07 s    6. C over D, left to right (6 uncanceled)
       4.07 s    7. A over E, left to right (7 uncanceled)
       4.07 s    8. B over E, left to right (8 uncanceled)
       4.07 s    9. C over E, left to right (9 uncanceled)
       4.07 s    10. D over E, left to right (10 uncanceled)
       5.64 s  unwind  # at speed 2.5
       5.64 s  all: line to 6,20 3,20 0,20 -3,20 -6,20  # Move sideways to 3 m apart
       6.44 s  all: loop anticlockwise around 0,20 turns 0.5  # Wheel half a turn anticlockwise: everyone
      10.21 s    11. D over E, right to left (9 uncanceled)
      10.21 s    12. C over E, right to left (8 uncanceled)
      10.21 s    13. C over D, right to left (7 uncanceled)
      10.21 s    14. B over E, right to left (6 uncanceled)
      10.21 s    15. B over D, right to left (5 uncanceled)
      10.21 s    16. B over C, right to left (4 uncanceled)
      10.21 s    17. A over E, right to left (3 uncanceled)
      10.21 s    18. A over D, right to left (2 uncanceled)
      10.21 s    19. A over C, right to left (1 uncanceled)
      10.21 s    20. A over B, right to left (0 uncanceled)
      13.98 s  all: line to -8,20 -4,20 0,20 4,20 8,20  # Return to the places
      14.78 s  A: loop clockwise around -4,20 turns 0.5
               and B C: line left 4
               and D E: loop anticlockwise around 6,20
      15.17 s    21. E over D, right to left (1 uncanceled)
      15.37 s    22. A over B, left to right (2 uncanceled)
      15.76 s    23. A over C, left to right (3 uncanceled)
      15.95 s    24. D over E, right to left (4 uncanceled)

    No kites come closer than 2 m.

    The lines are twisted: 24 crossings, 4 uncanceled.

    To unwind in 3.80 s, add these lines at the end, and land after them:
      speed 3
      # 1. Move sideways to 3 m apart
      all: line to 0,20 -6,20 -3,20 3,20 6,20
      # 2. Wheel one turn clockwise: D and E
      D E: loop clockwise around 4.5,20 turns 1
      # 3. A passes over B and C
      and A: loop anticlockwise around -3,20 turns 0.5
      and B C: line right 3
    """)
}

test "`unwind in` takes just that long, whether or not the lines are clear" with scenarios {
  text = """
    pilot A at -8
    pilot B at -4
    pilot C at 0
    pilot D at 4
    pilot E at 8
    all: line up 16
    C D: loop clockwise around 2,16
    and A B: loop clockwise around -6,16
    D E: loop anticlockwise around 6,16
    unwind in 6
    unwind in 1.5
    all: line down 16
    """
  expect_report(text, """
    Kite team rehearsal: 5 kites, 14.64 s

       0.00 s  all: line up 16
       2.00 s  C D: loop clockwise around 2,16
               and A B: loop clockwise around -6,16
       2.39 s    1. A over B, left to right (1 uncanceled)
       2.39 s    2. C over D, left to right (2 uncanceled)
       3.17 s    3. B over A, left to right (3 uncanceled)
       3.17 s    4. D over C, left to right (4 uncanceled)
       3.57 s  D E: loop anticlockwise around 6,16
       3.96 s    5. E over D, right to left (5 uncanceled)
       4.74 s    6. D over E, right to left (6 uncanceled)
       5.14 s  unwind in 6  # at speed 3.9
       5.14 s  all: line to -6,16 -3,16 0,16 3,16 6,16  # Move sideways to 3 m apart
       5.65 s  D E: loop clockwise around 4.5,16 turns 1  # Wheel one turn clockwise: D and E
               and A B: loop anticlockwise around -4.5,16 turns 1  # Wheel one turn anticlockwise: A and B
       6.25 s    7. B over A, right to left (5 uncanceled)
       6.25 s    8. D over E, left to right (4 uncanceled)
       7.46 s    9. A over B, right to left (3 uncanceled)
       7.46 s    10. E over D, left to right (2 uncanceled)
       8.07 s  C D: loop anticlockwise around 1.5,16 turns 1  # Wheel one turn anticlockwise: C and D
       8.67 s    11. D over C, right to left (1 uncanceled)
       9.88 s    12. C over D, right to left (0 uncanceled)
      10.48 s  all: line to -8,16 -4,16 0,16 4,16 8,16  # Return to the places
      11.14 s  unwind in 1.5  # already clear
      12.64 s  all: line down 16

    No kites come closer than 2 m.

    The lines are clear: all 12 crossings cancel.
    """)
}

test "`unwind in` may be slow, and returns to places that are too close" with scenarios {
  text = """
    pilot A at -2
    pilot B at 2
    all: line up 16
    all: loop anticlockwise around 0,16 turns 0.5
    all: line to 0.7,16 -0.7,16
    unwind in 5
    all: line to -2,0 2,0
    """
  expect_report(text, """
    Kite team rehearsal: 2 kites, 9.95 s

       0.00 s  all: line up 16
       2.00 s  all: loop anticlockwise around 0,16 turns 0.5
       2.39 s    1. B over A, right to left (1 uncanceled)
       2.78 s  all: line to 0.7,16 -0.7,16
       2.94 s  unwind in 5  # at speed 1.3
       2.94 s  all: line to 1.5,16 -1.5,16  # Move sideways to 3 m apart
       3.56 s  B A: loop clockwise around 0,16 turns 0.5  # Wheel half a turn clockwise: B and A
       5.37 s    2. B over A, left to right (0 uncanceled)
       7.18 s  all: line to -0.7,16 0.7,16  # Return to the places
       7.94 s  all: line to -2,0 2,0

    Closer than 2 m:
       2.91 s  A and B until 3.18 s, down to 1.4 m
       7.57 s  A and B until 8.42 s, down to 1.4 m

    The lines are clear: all 2 crossings cancel.
    """)
}
