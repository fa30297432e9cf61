// The close calls in a report.
import server/scenarios { run_command }
import ../main { expect_report, pair, with_routine }

test "a near miss is flagged, and its crossing stays in the lines" with scenarios {
  expect_report(pair + "Bo: line down 1.2\nAnn: line right 5\nand Bo: line left 5", """
    Kite team rehearsal: 2 kites, 1.62 s

       0.00 s  all: line up 10
       1.00 s  Bo: line down 1.2
       1.12 s  Ann: line right 5
               and Bo: line left 5
       1.42 s    1. Ann over Bo, left to right (1 uncanceled)

    Closer than 2 m:
       1.34 s  Ann and Bo until 1.50 s, down to 1.2 m

    The lines are twisted: 1 crossing, 1 uncanceled.

    To unwind in 2.07 s, add these lines at the end, and land after them:
      speed 3
      # 1. Move sideways to 3 m apart
      all: line to 1.5,10 -1.5,8.8
      # 2. Form a row 9 m up
      all: line to 1.5,9 -1.5,9
      # 3. Wheel half a turn anticlockwise: Bo and Ann
      Bo Ann: loop anticlockwise around 0,9 turns 0.5
    """)
}

test "a loop that passes a centimeter too close is flagged" with scenarios {
  figures = "all: line to 0,50 21.969,30.959\nA: loop clockwise down 20"
  with_routine("pilot A at 0\npilot B at 30\n" + figures, () => {
    printed = run_command("routine out.svg").stdout
    expect printed.contains("Closer than 2 m:\n  10.04 s  A and B until 10.10 s, down to 1.989 m\n")
  })
}

test "kites that are still too close when the unwinding begins are flagged there too"
    with scenarios {
  with_routine(pair + "Ann: line to 3.5,11", () => {
    printed = run_command("routine out.svg").stdout
    expect printed.contains("Take care while unwinding. Closer than 2 m:\n")
  })
}

test "a close call that lasts into the unwinding is listed again, with its whole spell"
    with scenarios {
  text = """
    pilot A at -2
    pilot B at 2
    distance 3
    all: line up 16
    A: line up 2 then line right 5
    """
  expect_report(text, """
    Kite team rehearsal: 2 kites, 2.87 s

       0.00 s  all: line up 16
       2.00 s  A: line up 2 then line right 5
       2.75 s    1. A over B, left to right (1 uncanceled)

    Closer than 3 m:
       2.47 s  A and B until 2.88 s, down to 2 m

    The lines are twisted: 1 crossing, 1 uncanceled.

    To unwind in 2.67 s, add these lines at the end, and land after them:
      speed 5
      # 1. Move sideways to 5 m apart
      all: line to 2.5,18 -2.5,16
      # 2. Form a row 17 m up
      all: line to 2.5,17 -2.5,17
      # 3. Wheel half a turn anticlockwise: B and A
      B A: loop anticlockwise around 0,17 turns 0.5

    Take care while unwinding. Closer than 3 m:
       2.47 s  A and B until 3.16 s, down to 2 m
    """)
}
