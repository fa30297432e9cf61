// Reports on routines with `unwind here` or `unwind here in`.
import server/scenarios
import ../main { expect_report }

test "`unwind here` flies just the wheel, at one gap a second" with scenarios {
  text = """
    pilot A at -2
    pilot B at 2
    all: line up 16 right 12
    all: loop clockwise around 12,16
    unwind here
    all: line down 16
    unwind here
    """
  expect_report(text, """
    Kite team rehearsal: 2 kites, 9.21 s

       0.00 s  all: line up 16 right 12
       2.50 s  all: loop clockwise around 12,16
       2.89 s    1. A over B, left to right (1 uncanceled)
       3.67 s    2. B over A, left to right (2 uncanceled)
       4.07 s  unwind here  # at speed 4
       4.07 s  A B: loop anticlockwise around 12,16 turns 1  # Wheel one turn anticlockwise: A and B
       4.85 s    3. B over A, right to left (1 uncanceled)
       6.42 s    4. A over B, right to left (0 uncanceled)
       7.21 s  all: line down 16
       9.21 s  unwind here  # already clear

    No kites come closer than 2 m.

    The lines are clear: all 4 crossings cancel.
    """)
}

test "`unwind here` keeps to a slower routine's speed, and `here` may be a pilot" with scenarios {
  text = """
    pilot A at -6
    pilot B at -2
    pilot C at 2
    pilot here at 6
    all: line up 16
    B C: loop anticlockwise around 0,16
    speed 2.5
    unwind here
    all: line down 16
    """
  expect_report(text, """
    Kite team rehearsal: 4 kites, 14.99 s

       0.00 s  all: line up 16
       2.00 s  B C: loop anticlockwise around 0,16
       2.39 s    1. C over B, right to left (1 uncanceled)
       3.17 s    2. B over C, right to left (2 uncanceled)
       3.57 s  unwind here  # at speed 2.5
       3.57 s  B C: loop clockwise around 0,16 turns 1  # Wheel one turn clockwise: B and C
       4.82 s    3. B over C, left to right (1 uncanceled)
       7.34 s    4. C over B, left to right (0 uncanceled)
       8.59 s  all: line down 16

    No kites come closer than 2 m.

    The lines are clear: all 4 crossings cancel.
    """)
}

test "`unwind here in` takes just that long, whether or not the lines are clear" with scenarios {
  text = """
    pilot A at -5
    pilot B at 0
    pilot C at 5
    all: line up 16
    A: loop clockwise around 0,16 turns 0.5
    and B C: line left 5
    unwind here in 3
    unwind here in 1.5
    all: line to -5,0 0,0 5,0
    """
  expect_report(text, """
    Kite team rehearsal: 3 kites, 10.46 s

       0.00 s  all: line up 16
       2.00 s  A: loop clockwise around 0,16 turns 0.5
               and B C: line left 5
       2.74 s    1. A over B, left to right (1 uncanceled)
       3.22 s    2. A over C, left to right (2 uncanceled)
       3.96 s  unwind here in 3  # at speed 5.3
       3.96 s  A: loop anticlockwise around 0,16 turns 0.5  # A passes over B and C
               and B C: line right 5
       5.08 s    3. A over C, right to left (1 uncanceled)
       5.81 s    4. A over B, right to left (0 uncanceled)
       6.96 s  unwind here in 1.5  # already clear
       8.46 s  all: line to -5,0 0,0 5,0

    No kites come closer than 2 m.

    The lines are clear: all 4 crossings cancel.
    """)
}

test "kites that aren't evenly spaced unwind in the usual row" with scenarios {
  text = """
    pilot A at -4
    pilot B at 0
    pilot C at 5
    all: line up 16
    A B: loop clockwise around -2,16
    unwind here
    all: line down 16
    """
  expect_report(text, """
    Kite team rehearsal: 3 kites, 10.04 s

       0.00 s  all: line up 16
       2.00 s  A B: loop clockwise around -2,16
       2.39 s    1. A over B, left to right (1 uncanceled)
       3.17 s    2. B over A, left to right (2 uncanceled)
       3.57 s  unwind here  # at speed 3, in the usual row
       3.57 s  all: line to -3,16 0,16 3,16  # Move sideways to 3 m apart
       4.23 s  A B: loop anticlockwise around -1.5,16 turns 1  # Wheel one turn anticlockwise: A and B
       5.02 s    3. B over A, right to left (1 uncanceled)
       6.59 s    4. A over B, right to left (0 uncanceled)
       7.37 s  all: line to -4,16 0,16 5,16  # Return to the places
       8.04 s  all: line down 16

    No kites come closer than 2 m.

    The lines are clear: all 4 crossings cancel.
    """)
}

test "a wheel in the kites' own row may touch the ground, but not go below it" with scenarios {
  text = """
    pilot A at -2
    pilot B at 2
    all: line up 16
    all: loop clockwise around 0,16
    all: line down 14.5
    unwind here
    all: line up 14.5
    all: loop clockwise around 0,16
    all: line down 14
    unwind here
    all: line down 2
    """
  expect_report(text, """
    Kite team rehearsal: 2 kites, 20.04 s

       0.00 s  all: line up 16
       2.00 s  all: loop clockwise around 0,16
       2.39 s    1. A over B, left to right (1 uncanceled)
       3.17 s    2. B over A, left to right (2 uncanceled)
       3.57 s  all: line down 14.5
       5.38 s  unwind here  # at speed 3, in the usual row
       5.38 s  all: line to -1.5,1.5 1.5,1.5  # Move sideways to 3 m apart
       5.54 s  all: line to -1.5,5.5 1.5,5.5  # Form a row 5.5 m up
       6.88 s  A B: loop anticlockwise around 0,5.5 turns 1  # Wheel one turn anticlockwise: A and B
       7.66 s    3. B over A, right to left (1 uncanceled)
       9.23 s    4. A over B, right to left (0 uncanceled)
      10.02 s  all: line to -1.5,1.5 1.5,1.5  # Return to the heights
      11.35 s  all: line to -2,1.5 2,1.5  # Return to the places
      11.52 s  all: line up 14.5
      13.33 s  all: loop clockwise around 0,16
      13.73 s    5. A over B, left to right (1 uncanceled)
      14.51 s    6. B over A, left to right (2 uncanceled)
      14.90 s  all: line down 14
      16.65 s  unwind here  # at speed 4
      16.65 s  A B: loop anticlockwise around 0,2 turns 1  # Wheel one turn anticlockwise: A and B
      17.44 s    7. B over A, right to left (1 uncanceled)
      19.01 s    8. A over B, right to left (0 uncanceled)
      19.79 s  all: line down 2

    No kites come closer than 2 m.

    The lines are clear: all 8 crossings cancel.
    """)
}

test "a center that needs a fourth decimal sends the kites to the usual row" with scenarios {
  text = """
    pilot A at -2
    pilot B at 2
    all: line up 16
    all: loop clockwise around 0,16
    B: line right 1.001
    unwind here
    all: line down 16
    """
  expect_report(text, """
    Kite team rehearsal: 2 kites, 9.83 s

       0.00 s  all: line up 16
       2.00 s  all: loop clockwise around 0,16
       2.39 s    1. A over B, left to right (1 uncanceled)
       3.17 s    2. B over A, left to right (2 uncanceled)
       3.57 s  B: line right 1.001
       3.69 s  unwind here  # at speed 3, in the usual row
       3.69 s  all: line to -1.5,16 1.5,16  # Move sideways to 3 m apart
       4.19 s  A B: loop anticlockwise around 0,16 turns 1  # Wheel one turn anticlockwise: A and B
       4.98 s    3. B over A, right to left (1 uncanceled)
       6.55 s    4. A over B, right to left (0 uncanceled)
       7.33 s  all: line to -2,16 3.001,16  # Return to the places
       7.83 s  all: line down 16

    No kites come closer than 2 m.

    The lines are clear: all 4 crossings cancel.
    """)
}

test "both kinds of `unwind` work after part of a turn" with scenarios {
  text = """
    pilot A at -2.5
    pilot B at 2.5
    all: line up 20
    all: loop clockwise around 0,20 turns 0.4
    unwind
    all: loop anticlockwise around 0,20 turns 0.4
    unwind here
    all: line down 20
    """
  expect_report(text, """
    Kite team rehearsal: 2 kites, 11.04 s

       0.00 s  all: line up 20
       2.50 s  all: loop clockwise around 0,20 turns 0.4
       2.99 s    1. A over B, left to right (1 uncanceled)
       3.28 s  unwind  # at speed 3
       3.28 s  all: line to 1.5,21.469 -1.5,18.531  # Move sideways to 3 m apart
       3.45 s  all: line to 1.5,20 -1.5,20  # Form a row 20 m up
       3.94 s  B A: loop anticlockwise around 0,20 turns 0.5  # Wheel half a turn anticlockwise: B and A
       4.73 s    2. A over B, right to left (0 uncanceled)
       5.52 s  all: line to -1.5,18.531 1.5,21.469  # Return to the heights
       6.00 s  all: line to -2.023,18.531 2.023,21.469  # Return to the places
       6.18 s  all: loop anticlockwise around 0,20 turns 0.4
       6.47 s    3. B over A, right to left (1 uncanceled)
       6.96 s  unwind here  # at speed 5
       6.96 s  B A: loop clockwise around 0,20 turns 0.5  # Wheel half a turn clockwise: B and A
       7.75 s    4. B over A, left to right (0 uncanceled)
       8.54 s  all: line down 20

    No kites come closer than 2 m.

    The lines are clear: all 4 crossings cancel.
    """)
}
