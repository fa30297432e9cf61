// The crossings in a report, and the verdict on them.
import server/scenarios
import ../main { expect_report, pair }

test "a wrap that's undone leaves the lines clear" with scenarios {
  figures = "all: loop clockwise around 0,10\nall: loop anticlockwise around 0,10"
  expect_report(pair + figures, """
    Kite team rehearsal: 2 kites, 4.76 s

       0.00 s  all: line up 10
       1.00 s  all: loop clockwise around 0,10
       1.47 s    1. Ann over Bo, left to right (1 uncanceled)
       2.41 s    2. Bo over Ann, left to right (2 uncanceled)
       2.88 s  all: loop anticlockwise around 0,10
       3.35 s    3. Bo over Ann, right to left (1 uncanceled)
       4.29 s    4. Ann over Bo, right to left (0 uncanceled)

    No kites come closer than 2 m.

    The lines are clear: all 4 crossings cancel.
    """)
}

test "a follow's crossings are listed under the title, without the routine's comments"
    with scenarios {
  text = """
    title Snake #2
    pilot Ann at -1 kite -4  # laid out wide
    pilot Bo at 1 kite 0
    pilot Cy at 3 kite 4

    # Cy leads.
    speed 10
    all:   line up 20
    follow Cy Bo Ann: line up 6 then line left 20  # back over the others
    """
  expect_report(text, """
    Snake #2: 3 kites, 4.60 s

       0.00 s  all: line up 20
       2.00 s  follow Cy Bo Ann: line up 6 then line left 20
       2.60 s    1. Cy over Bo, right to left (1 uncanceled)
       2.70 s    2. Cy over Ann, right to left (2 uncanceled)
       3.00 s    3. Bo over Ann, right to left (3 uncanceled)

    No kites come closer than 2 m.

    The lines are twisted: 3 crossings, 3 uncanceled.

    To unwind in 7.80 s, add these lines at the end, and land after them:
      speed 3
      # 1. Move sideways to 3 m apart
      all: line to 4,26 1,26 -2,26
      # 2. Wheel half a turn clockwise: everyone
      all: loop clockwise around 1,26 turns 0.5
    """)
}

test "a kite that stops above another and turns back hasn't crossed it" with scenarios {
  text = """
    pilot A at -2
    pilot B at 2
    all: line up 16
    A: line up 4 then line right 4
    wait 1
    A: line left 4 then line down 4
    """
  expect_report(text, """
    Kite team rehearsal: 2 kites, 5.00 s

       0.00 s  all: line up 16
       2.00 s  A: line up 4 then line right 4
       3.00 s  wait 1
       4.00 s  A: line left 4 then line down 4

    No kites come closer than 2 m.

    The lines are clear: they never cross.
    """)
}
