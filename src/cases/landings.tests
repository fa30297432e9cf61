// The twisted landings in a report.
import server/scenarios { run_command, write_file }
import ../helpers { suggested_lines }
import ../main { expect_report, pair, with_routine }

test "a twisted landing is listed, though the lines are clear in the end" with scenarios {
  text = """
    pilot A at -2
    pilot B at 2
    all: line up 16
    all: loop clockwise around 0,16
    all: line down 16
    wait 1
    all: line up 16
    all: loop anticlockwise around 0,16
    all: line down 16
    """
  expect_report(text, """
    Kite team rehearsal: 2 kites, 12.14 s

       0.00 s  all: line up 16
       2.00 s  all: loop clockwise around 0,16
       2.39 s    1. A over B, left to right (1 uncanceled)
       3.17 s    2. B over A, left to right (2 uncanceled)
       3.57 s  all: line down 16
       5.57 s  wait 1
       6.57 s  all: line up 16
       8.57 s  all: loop anticlockwise around 0,16
       8.96 s    3. B over A, right to left (1 uncanceled)
       9.74 s    4. A over B, right to left (0 uncanceled)
      10.14 s  all: line down 16

    No kites come closer than 2 m.

    Landed with the lines twisted:
       5.57 s  A and B (2 uncanceled)

    The lines are clear: all 4 crossings cancel.
    """)
}

test "a landing is twisted whichever lines are, and sliding or waiting isn't one" with scenarios {
  text = """
    pilot A at -4
    pilot B at 0
    pilot C at 4
    all: line up 16
    A B: loop clockwise around -2,16
    C: line down 16
    C: line right 4
    wait 1
    C: line up 16
    C B A: line down 16
    """
  expect_report(text, """
    Kite team rehearsal: 3 kites, 11.07 s

       0.00 s  all: line up 16
       2.00 s  A B: loop clockwise around -2,16
       2.39 s    1. A over B, left to right (1 uncanceled)
       3.17 s    2. B over A, left to right (2 uncanceled)
       3.57 s  C: line down 16
       5.57 s  C: line right 4
       6.07 s  wait 1
       7.07 s  C: line up 16
       9.07 s  C B A: line down 16

    No kites come closer than 2 m.

    Landed with the lines twisted:
       5.57 s  C (2 uncanceled)
      11.07 s  A, B and C (2 uncanceled)

    The lines are twisted: 2 crossings, 2 uncanceled.
    The routine ends with a kite on the ground, so the moves below start from there.
    For moves that are all in the air, put `unwind` before the landing.

    To unwind in 7.14 s, add these lines at the end, and land after them:
      speed 3
      # 1. Move sideways to 3 m apart
      all: line to -3,0 0,0 3,0
      # 2. Form a row 7 m up
      all: line to -3,7 0,7 3,7
      # 3. Wheel one turn anticlockwise: A and B
      A B: loop anticlockwise around -1.5,7 turns 1
    """)
}

test "touching the ground isn't a landing, and one with clear lines isn't listed" with scenarios {
  text = """
    pilot A at -2
    pilot B at 2
    all: line up 16
    all: loop clockwise around 0,16
    A: line down 16 then line up 16
    all: loop clockwise down 8
    all: loop anticlockwise around 0,16 then line down 16
    """
  expect_report(text, """
    Kite team rehearsal: 2 kites, 17.42 s

       0.00 s  all: line up 16
       2.00 s  all: loop clockwise around 0,16
       2.39 s    1. A over B, left to right (1 uncanceled)
       3.17 s    2. B over A, left to right (2 uncanceled)
       3.57 s  A: line down 16 then line up 16
       7.57 s  all: loop clockwise down 8
      13.85 s  all: loop anticlockwise around 0,16 then line down 16
      14.24 s    3. B over A, right to left (1 uncanceled)
      15.03 s    4. A over B, right to left (0 uncanceled)

    No kites come closer than 2 m.

    The lines are clear: all 4 crossings cancel.
    """)
}

test "a kite can launch and land in one figure" with scenarios {
  text = """
    pilot A at -2
    pilot B at 2
    A: loop clockwise around 2,0 turns 0.5
    wait 1
    A: loop anticlockwise around 2,0 turns 0.5
    """
  expect_report(text, """
    Kite team rehearsal: 2 kites, 4.14 s

       0.00 s  A: loop clockwise around 2,0 turns 0.5
       0.78 s    1. A over B, left to right (1 uncanceled)
       1.57 s  wait 1
       2.57 s  A: loop anticlockwise around 2,0 turns 0.5
       3.35 s    2. A over B, right to left (0 uncanceled)

    No kites come closer than 2 m.

    Landed with the lines twisted:
       1.57 s  A (1 uncanceled)

    The lines are clear: all 2 crossings cancel.
    """)
}

test "a routine that lands twisted is told so, and its moves work at the end" with scenarios {
  text = pair + "all: loop clockwise around 0,10\nall: line down 10\n"
  with_routine(text, () => {
    printed = run_command("routine out.svg").stdout
    moves = suggested_lines(printed)
    expect printed.ends_with("""
      The lines are twisted: 2 crossings, 2 uncanceled.
      The routine ends with a kite on the ground, so the moves below start from there.
      For moves that are all in the air, put `unwind` before the landing.

      To unwind in 5.47 s, add these lines at the end, and land after them:
      {moves}
      """)
    write_file("routine", text + moves)
    expect run_command("routine out.svg").stdout.contains("The lines are clear")
  })
}

test "a twisted landing is listed after a circle that's flown in fifths" with scenarios {
  text = """
    pilot A at 0
    pilot B at 7
    all: line up 20
    A: loop clockwise around 7,20 turns 0.2
    A: loop clockwise around 7,20 turns 0.2
    A: loop clockwise around 7,20 turns 0.2
    A: loop clockwise around 7,20 turns 0.2
    A: loop clockwise around 7,20 turns 0.2
    A: line down 20
    wait 2
    A: line up 20
    unwind
    all: line down 20
    """
  expect_report(text, """
    Kite team rehearsal: 2 kites, 22.30 s

       0.00 s  all: line up 20
       2.50 s  A: loop clockwise around 7,20 turns 0.2
       3.59 s  A: loop clockwise around 7,20 turns 0.2
       3.87 s    1. A over B, left to right (1 uncanceled)
       4.69 s  A: loop clockwise around 7,20 turns 0.2
       5.79 s  A: loop clockwise around 7,20 turns 0.2
       6.62 s    2. B over A, left to right (2 uncanceled)
       6.89 s  A: loop clockwise around 7,20 turns 0.2
       7.99 s  A: line down 20
      10.49 s  wait 2
      12.49 s  A: line up 20
      14.99 s  unwind  # at speed 3
      14.99 s  all: line to 1.5,20 4.5,20  # Move sideways to 3 m apart
      15.83 s  A B: loop anticlockwise around 3,20 turns 1  # Wheel one turn anticlockwise: A and B
      16.61 s    3. B over A, right to left (1 uncanceled)
      18.18 s    4. A over B, right to left (0 uncanceled)
      18.97 s  all: line to 0,20 7,20  # Return to the places
      19.80 s  all: line down 20

    No kites come closer than 2 m.

    Landed with the lines twisted:
      10.49 s  A (2 uncanceled)

    The lines are clear: all 4 crossings cancel.
    """)
}

test "a pair can land after a wheel that's flown in two parts" with scenarios {
  text = """
    pilot A at -2.5
    pilot B at 2.5
    all: line up 20
    all: loop clockwise around 0,20 turns 0.4
    all: loop clockwise around 0,20 turns 0.6
    all: line down 20
    """
  expect_report(text, """
    Kite team rehearsal: 2 kites, 6.96 s

       0.00 s  all: line up 20
       2.50 s  all: loop clockwise around 0,20 turns 0.4
       2.99 s    1. A over B, left to right (1 uncanceled)
       3.28 s  all: loop clockwise around 0,20 turns 0.6
       3.97 s    2. B over A, left to right (2 uncanceled)
       4.46 s  all: line down 20

    No kites come closer than 2 m.

    Landed with the lines twisted:
       6.96 s  A and B (2 uncanceled)

    The lines are twisted: 2 crossings, 2 uncanceled.
    The routine ends with a kite on the ground, so the moves below start from there.
    For moves that are all in the air, put `unwind` before the landing.

    To unwind in 5.30 s, add these lines at the end, and land after them:
      speed 3
      # 1. Move sideways to 3 m apart
      all: line to -1.5,0 1.5,0
      # 2. Form a row 5.5 m up
      all: line to -1.5,5.5 1.5,5.5
      # 3. Wheel one turn anticlockwise: A and B
      A B: loop anticlockwise around 0,5.5 turns 1
    """)
}
