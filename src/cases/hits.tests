// What a report says when kites hit each other.
import server/scenarios { run_command }
import ../main { expect_report, pair, with_routine }

test "flying straight down through a kite makes the verdict a guess" with scenarios {
  figures = "Ann: line to 3,15 then line down 10 then line to -3,10"
  with_routine(pair + figures, () => {
    printed = run_command("routine out.svg").stdout
    expect printed.contains("Ann and Bo until 2.49 s, they hit\n")
    expect printed.ends_with("they never cross. That's a guess, since kites hit each other.\n")
  })
}

test "a hit makes the verdict a guess, though it has no close call" with scenarios {
  text = """
    pilot A at -2
    pilot B at 2
    distance 0.005
    all: line to -2,15.991 2,16
    A: line right 8 then line left 8
    """
  expect_report(text, """
    Kite team rehearsal: 2 kites, 4.00 s

       0.00 s  all: line to -2,15.991 2,16
       2.00 s  A: line right 8 then line left 8
       2.50 s    1. A over B, left to right (1 uncanceled)
       3.50 s    2. A over B, right to left (0 uncanceled)

    No kites come closer than 0.005 m.

    The lines are clear: all 2 crossings cancel. That's a guess, since kites hit each other.
    """)
}

test "a loop through a kite puts the left pilot's line on top" with scenarios {
  text = """
    pilot A at -5
    pilot B at 3
    all: line to -5,20 3,24
    A: loop clockwise around 0,20
    all: line to -5,0 3,0
    """
  expect_report(text, """
    Kite team rehearsal: 2 kites, 9.92 s

       0.00 s  all: line to -5,20 3,24
       3.00 s  A: loop clockwise around 0,20
       4.38 s    1. A over B, left to right (1 uncanceled)
       5.54 s    2. B over A, left to right (2 uncanceled)
       6.92 s  all: line to -5,0 3,0

    Closer than 2 m:
       4.13 s  A and B until 4.64 s, they hit

    Landed with the lines twisted:
       9.92 s  A and B (2 uncanceled)

    The lines are twisted: 2 crossings, 2 uncanceled. That's a guess, since kites hit each other.
    The routine ends with a kite on the ground, so the moves below start from there.
    For moves that are all in the air, put `unwind` before the landing.

    To unwind in 5.80 s, add these lines at the end, and land after them:
      speed 3
      # 1. Move sideways to 3 m apart
      all: line to -2.5,0 0.5,0
      # 2. Form a row 5.5 m up
      all: line to -2.5,5.5 0.5,5.5
      # 3. Wheel one turn anticlockwise: A and B
      A B: loop anticlockwise around -1,5.5 turns 1
    """)
}

test "a dead-on hit puts the left pilot's line on top, though a distant kite turns" with scenarios {
  text = """
    pilot A at 0
    pilot B at 4
    pilot C at 40
    all: line to 0,10 4,11 40,15
    A B: line to 8,18 -4,15
    and C: line up 2 then line down 1
    """
  expect_report(text, """
    Kite team rehearsal: 3 kites, 3.28 s

       0.00 s  all: line to 0,10 4,11 40,15
       1.87 s  A B: line to 8,18 -4,15
               and C: line up 2 then line down 1
       2.22 s    1. A over B, left to right (1 uncanceled)

    Closer than 2 m:
       2.05 s  A and B until 2.41 s, they hit

    The lines are twisted: 1 crossing, 1 uncanceled. That's a guess, since kites hit each other.

    To unwind in 9.23 s, add these lines at the end, and land after them:
      speed 3
      # 1. Move sideways to 3 m apart
      all: line to 20,18 17,15 23,16
      # 2. Form a row 16 m up
      all: line to 20,16 17,16 23,16
      # 3. Wheel half a turn anticlockwise: B and A
      B A: loop anticlockwise around 18.5,16 turns 0.5
    """)
}
