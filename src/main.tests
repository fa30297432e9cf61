// These tests run the real main on a simulated machine. They cover its exit codes and its files.
// Those in cases/ use the same helpers to cover what it prints, with a file for each topic.
import server/scenarios { CommandResult, read_file, run_command, write_file }

pub const pair = "pilot Ann at -3\npilot Bo at 3\nspeed 10\nall: line up 10\n"

pub fn with_routine(text: Str, scene: fn()) {
  scenarios.run(main, autostart: false, files: [("routine", text)], scene)
}

pub fn expect_report(text: Str, report_text: Str) {
  with_routine(text, () => {
    expect run_command("routine out.svg") == CommandResult { stdout: "{report_text}\n" }
  })
}

test "two pairs that wheel at once are unwound at once, by a move each" with scenarios {
  text = """
    pilot A at -6
    pilot B at -2
    pilot C at 2
    pilot D at 6
    all: line up 16
    A B: loop clockwise around -4,16 turns 2
    and C D: loop anticlockwise around 4,16 turns 2
    """
  expect_report(text, """
    Kite team rehearsal: 4 kites, 5.14 s

       0.00 s  all: line up 16
       2.00 s  A B: loop clockwise around -4,16 turns 2
               and C D: loop anticlockwise around 4,16 turns 2
       2.39 s    1. A over B, left to right (1 uncanceled)
       2.39 s    2. D over C, right to left (2 uncanceled)
       3.17 s    3. B over A, left to right (3 uncanceled)
       3.17 s    4. C over D, right to left (4 uncanceled)
       3.96 s    5. A over B, left to right (5 uncanceled)
       3.96 s    6. D over C, right to left (6 uncanceled)
       4.74 s    7. B over A, left to right (7 uncanceled)
       4.74 s    8. C over D, right to left (8 uncanceled)

    No kites come closer than 2 m.

    The lines are twisted: 8 crossings, 8 uncanceled.

    To unwind in 6.78 s, add these lines at the end, and land after them:
      speed 3
      # 1. Move sideways to 3 m apart
      all: line to -4.5,16 -1.5,16 1.5,16 4.5,16
      # 2. Wheel 2 turns clockwise: C and D
      C D: loop clockwise around 3,16 turns 2
      # 3. Wheel 2 turns anticlockwise: A and B
      and A B: loop anticlockwise around -3,16 turns 2
    """)
}

test "two wheels stay apart if a move between them flies one of their kites" with scenarios {
  text = """
    pilot A at -4
    pilot B at 0
    pilot C at 4
    all: line up 16
    A B: loop clockwise around -2,16
    B C: loop anticlockwise around 2,16
    A B: loop clockwise around -2,16
    """
  expect_report(text, """
    Kite team rehearsal: 3 kites, 6.71 s

       0.00 s  all: line up 16
       2.00 s  A B: loop clockwise around -2,16
       2.39 s    1. A over B, left to right (1 uncanceled)
       3.17 s    2. B over A, left to right (2 uncanceled)
       3.57 s  B C: loop anticlockwise around 2,16
       3.96 s    3. C over B, right to left (3 uncanceled)
       4.74 s    4. B over C, right to left (4 uncanceled)
       5.14 s  A B: loop clockwise around -2,16
       5.53 s    5. A over B, left to right (5 uncanceled)
       6.31 s    6. B over A, left to right (6 uncanceled)

    No kites come closer than 2 m.

    The lines are twisted: 6 crossings, 6 uncanceled.

    To unwind in 9.75 s, add these lines at the end, and land after them:
      speed 3
      # 1. Move sideways to 3 m apart
      all: line to -3,16 0,16 3,16
      # 2. Wheel one turn anticlockwise: A and B
      A B: loop anticlockwise around -1.5,16 turns 1
      # 3. Wheel one turn clockwise: B and C
      B C: loop clockwise around 1.5,16 turns 1
      # 4. Wheel one turn anticlockwise: A and B
      A B: loop anticlockwise around -1.5,16 turns 1
    """)
}

test "each failure has its message and exit code" with scenarios {
  with_routine(pair + "Bo: line down 11", () => {
    expect run_command("routine out.svg")
      == CommandResult { exit_code: 1, stderr: "kites: line 5: Bo's kite would hit the ground\n" }
    expect run_command("x out.svg")
      == CommandResult { exit_code: 2, stderr: "kites: \"x\": no such file or folder\n" }
    write_file("empty", "")
    expect run_command("empty out.svg")
      == CommandResult { exit_code: 1, stderr: "kites: a team needs at least two pilots\n" }
    expect read_file("out.svg") is none
    expect run_command("").exit_code == 2
    expect run_command("--help").stdout.contains("usage")
  })
}

test "a refused routine changes no file, and the picture can't replace the routine" with scenarios {
  with_routine(pair, () => {
    write_file("bad", pair + "dance")
    write_file("out.svg", "old")
    expect run_command("bad out.svg").exit_code == 1 and read_file("out.svg") == "old"
    expect run_command("routine ./routine")
      == CommandResult { exit_code: 2, stderr: "kites: the picture would overwrite the routine\n" }
    expect read_file("routine") == pair
    expect run_command("routine nowhere/out.svg").exit_code == 3
  })
}

test "the picture is saved, with the user's words escaped" with scenarios {
  with_routine("title <b> & co\npilot <A> at 0\npilot B at 5\n<A>: line up 5", () => {
    expect run_command("routine out.svg").exit_code == 0
    svg = read_file("out.svg") else panic("it was saved")
    expect svg.starts_with("<svg ") and svg.contains("<title>&lt;b&gt; &amp; co</title>")
    expect not svg.contains("<A>")
  })
}

test "the picture has the report's verdict, moves and close calls" with scenarios {
  with_routine(pair + "Ann: line to 3,11 then line right 5", () => {
    printed = run_command("routine out.svg").stdout
    svg = read_file("out.svg") else panic("it was saved")
    for words in [
      "twisted: 1 crossing, 1 uncanceled.",
      "3. Wheel half a turn anticlockwise: Bo and Ann",
    ] {
      expect printed.contains(words) and svg.contains(words)
    }

    expect svg.contains(">1 close call under 2 m<") and svg.count("<circle r='23'") == 2
  })
}

test "an `unwind` clears the lines for a landing, and takes no time if they're clear"
    with scenarios {
  text = """
    pilot A at -2
    pilot B at 2
    all: line up 16
    all: loop clockwise around 0,16
    unwind
    all: line down 8
    speed 2
    all: line down 8
    unwind
    """
  expect_report(text, """
    Kite team rehearsal: 2 kites, 12.04 s

       0.00 s  all: line up 16
       2.00 s  all: loop clockwise around 0,16
       2.39 s    1. A over B, left to right (1 uncanceled)
       3.17 s    2. B over A, left to right (2 uncanceled)
       3.57 s  unwind  # at speed 3
       3.57 s  all: line to -1.5,16 1.5,16  # Move sideways to 3 m apart
       3.73 s  A B: loop anticlockwise around 0,16 turns 1  # Wheel one turn anticlockwise: A and B
       4.52 s    3. B over A, right to left (1 uncanceled)
       6.09 s    4. A over B, right to left (0 uncanceled)
       6.87 s  all: line to -2,16 2,16  # Return to the places
       7.04 s  all: line down 8
       8.04 s  all: line down 8
      12.04 s  unwind  # already clear

    No kites come closer than 2 m.

    The lines are clear: all 4 crossings cancel.
    """)
}

test "after an `unwind`, the kites fill the same places in the pilots' order" with scenarios {
  text = """
    pilot A at -4
    pilot B at 0
    pilot C at 4
    all: line up 16
    A: line up 5 then line right 8
    unwind
    all: line to -4,0 0,0 4,0
    """
  expect_report(text, """
    Kite team rehearsal: 3 kites, 13.20 s

       0.00 s  all: line up 16
       2.00 s  A: line up 5 then line right 8
       3.12 s    1. A over B, left to right (1 uncanceled)
       3.62 s  unwind  # at speed 3
       3.62 s  all: line to 0,21 -3,16 3,16  # Move sideways to 3 m apart
       4.95 s  all: line to 0,17 -3,17 3,17  # Form a row 17 m up
       6.29 s  B A: loop anticlockwise around -1.5,17 turns 0.5  # Wheel half a turn anticlockwise: B and A
       7.07 s    2. A over B, right to left (0 uncanceled)
       7.86 s  all: line to -3,16 0,21 3,16  # Return to the heights
       9.19 s  all: line to 0,16 4,21 4,16  # Return to the places
      10.52 s  all: line to -4,0 0,0 4,0

    No kites come closer than 2 m.

    The lines are clear: all 2 crossings cancel.
    """)
}

fn expect_refusal(figures: Str, message: Str) {
  expect_routine_refused("pilot A at -2\npilot B at 2\nall: line up 16\n" + figures, message)
}

fn expect_routine_refused(text: Str, message: Str) {
  with_routine(text, () => {
    expect run_command("routine out.svg")
      == CommandResult { exit_code: 1, stderr: "kites: {message}\n" }
    expect read_file("out.svg") is none
  })
}

test "an `unwind` with twisted lines and a kite on the ground is refused" with scenarios {
  expect_refusal(
    "all: loop clockwise around 0,16\nB: line down 16\nunwind",
    "line 6: can't unwind while B's kite is on the ground",
  )
}

test "a figure after an `unwind` starts from the kite's new place" with scenarios {
  expect_refusal(
    "A: line up 4 then line right 8\nunwind\nA: line down 20",
    "line 6: A's kite would hit the ground",
  )
}

test "an `unwind` may be the whole routine, with the kites on the ground" with scenarios {
  expect_report(
    "pilot A at -2\npilot B at 2\n  unwind  # to be sure",
    """
      Kite team rehearsal: 2 kites, 0.00 s

         0.00 s  unwind  # already clear

      No kites come closer than 2 m.

      The lines are clear: they never cross.
      """,
  )
}

test "`unwind in` takes just that long, whether or not the lines are clear" with scenarios {
  text = """
    pilot A at -8
    pilot B at -4
    pilot C at 0
    pilot D at 4
    pilot E at 8
    all: line up 16
    C D: loop clockwise around 2,16
    and A B: loop clockwise around -6,16
    D E: loop anticlockwise around 6,16
    unwind in 6
    unwind in 1.5
    all: line down 16
    """
  expect_report(text, """
    Kite team rehearsal: 5 kites, 14.64 s

       0.00 s  all: line up 16
       2.00 s  C D: loop clockwise around 2,16
               and A B: loop clockwise around -6,16
       2.39 s    1. A over B, left to right (1 uncanceled)
       2.39 s    2. C over D, left to right (2 uncanceled)
       3.17 s    3. B over A, left to right (3 uncanceled)
       3.17 s    4. D over C, left to right (4 uncanceled)
       3.57 s  D E: loop anticlockwise around 6,16
       3.96 s    5. E over D, right to left (5 uncanceled)
       4.74 s    6. D over E, right to left (6 uncanceled)
       5.14 s  unwind in 6  # at speed 3.9
       5.14 s  all: line to -6,16 -3,16 0,16 3,16 6,16  # Move sideways to 3 m apart
       5.65 s  D E: loop clockwise around 4.5,16 turns 1  # Wheel one turn clockwise: D and E
               and A B: loop anticlockwise around -4.5,16 turns 1  # Wheel one turn anticlockwise: A and B
       6.25 s    7. B over A, right to left (5 uncanceled)
       6.25 s    8. D over E, left to right (4 uncanceled)
       7.46 s    9. A over B, right to left (3 uncanceled)
       7.46 s    10. E over D, left to right (2 uncanceled)
       8.07 s  C D: loop anticlockwise around 1.5,16 turns 1  # Wheel one turn anticlockwise: C and D
       8.67 s    11. D over C, right to left (1 uncanceled)
       9.88 s    12. C over D, right to left (0 uncanceled)
      10.48 s  all: line to -8,16 -4,16 0,16 4,16 8,16  # Return to the places
      11.14 s  unwind in 1.5  # already clear
      12.64 s  all: line down 16

    No kites come closer than 2 m.

    The lines are clear: all 12 crossings cancel.
    """)
}

test "`unwind in` may be slow, and returns to places that are too close" with scenarios {
  text = """
    pilot A at -2
    pilot B at 2
    all: line up 16
    all: loop anticlockwise around 0,16 turns 0.5
    all: line to 0.7,16 -0.7,16
    unwind in 5
    all: line to -2,0 2,0
    """
  expect_report(text, """
    Kite team rehearsal: 2 kites, 9.95 s

       0.00 s  all: line up 16
       2.00 s  all: loop anticlockwise around 0,16 turns 0.5
       2.39 s    1. B over A, right to left (1 uncanceled)
       2.78 s  all: line to 0.7,16 -0.7,16
       2.94 s  unwind in 5  # at speed 1.3
       2.94 s  all: line to 1.5,16 -1.5,16  # Move sideways to 3 m apart
       3.56 s  B A: loop clockwise around 0,16 turns 0.5  # Wheel half a turn clockwise: B and A
       5.37 s    2. B over A, left to right (0 uncanceled)
       7.18 s  all: line to -0.7,16 0.7,16  # Return to the places
       7.94 s  all: line to -2,0 2,0

    Closer than 2 m:
       2.91 s  A and B until 3.18 s, down to 1.4 m
       7.57 s  A and B until 8.42 s, down to 1.4 m

    The lines are clear: all 2 crossings cancel.
    """)
}

test "an `unwind in` that's too brief is refused, with the least time that would do"
    with scenarios {
  expect_refusal(
    "all: loop clockwise around 0,16 turns 2\nspeed 4.25\nunwind in 4.7\nspeed 20\nall: line down 16",
    "line 6: at speed 4.25, unwinding needs at least 4.73 seconds",
  )
}

test "an `unwind in` that needs over an hour is told that no time would do" with scenarios {
  expect_refusal(
    "all: loop clockwise around 0,16 turns 40\nspeed 0.1\nunwind in 3600",
    "line 6: at speed 0.1, unwinding needs at least 3779.92 seconds, which is more than `unwind in` allows",
  )
}

test "an `unwind` keeps to the speed at its line, and a later suggestion to the last"
    with scenarios {
  text = """
    pilot A at -8
    pilot B at -4
    pilot C at 0
    pilot D at 4
    pilot E at 8
    all: line up 20
    all: loop clockwise around 0,20 turns 0.5
    speed 2.5
    unwind
    speed 8
    A: loop clockwise around -4,20 turns 0.5
    and B C: line left 4
    and D E: loop anticlockwise around 6,20
    """
  expect_report(text, """
    Kite team rehearsal: 5 kites, 16.35 s

       0.00 s  all: line up 20
       2.50 s  all: loop clockwise around 0,20 turns 0.5
       4.07 s    1. A over B, left to right (1 uncanceled)
       4.07 s    2. A over C, left to right (2 uncanceled)
       4.07 s    3. B over C, left to right (3 uncanceled)
       4.07 s    4. A over D, left to right (4 uncanceled)
       4.07 s    5. B over D, left to right (5 uncanceled)
       4.07 s    6. C over D, left to right (6 uncanceled)
       4.07 s    7. A over E, left to right (7 uncanceled)
       4.07 s    8. B over E, left to right (8 uncanceled)
       4.07 s    9. C over E, left to right (9 uncanceled)
       4.07 s    10. D over E, left to right (10 uncanceled)
       5.64 s  unwind  # at speed 2.5
       5.64 s  all: line to 6,20 3,20 0,20 -3,20 -6,20  # Move sideways to 3 m apart
       6.44 s  all: loop anticlockwise around 0,20 turns 0.5  # Wheel half a turn anticlockwise: everyone
      10.21 s    11. D over E, right to left (9 uncanceled)
      10.21 s    12. C over E, right to left (8 uncanceled)
      10.21 s    13. C over D, right to left (7 uncanceled)
      10.21 s    14. B over E, right to left (6 uncanceled)
      10.21 s    15. B over D, right to left (5 uncanceled)
      10.21 s    16. B over C, right to left (4 uncanceled)
      10.21 s    17. A over E, right to left (3 uncanceled)
      10.21 s    18. A over D, right to left (2 uncanceled)
      10.21 s    19. A over C, right to left (1 uncanceled)
      10.21 s    20. A over B, right to left (0 uncanceled)
      13.98 s  all: line to -8,20 -4,20 0,20 4,20 8,20  # Return to the places
      14.78 s  A: loop clockwise around -4,20 turns 0.5
               and B C: line left 4
               and D E: loop anticlockwise around 6,20
      15.17 s    21. E over D, right to left (1 uncanceled)
      15.37 s    22. A over B, left to right (2 uncanceled)
      15.76 s    23. A over C, left to right (3 uncanceled)
      15.95 s    24. D over E, right to left (4 uncanceled)

    No kites come closer than 2 m.

    The lines are twisted: 24 crossings, 4 uncanceled.

    To unwind in 3.80 s, add these lines at the end, and land after them:
      speed 3
      # 1. Move sideways to 3 m apart
      all: line to 0,20 -6,20 -3,20 3,20 6,20
      # 2. Wheel one turn clockwise: D and E
      D E: loop clockwise around 4.5,20 turns 1
      # 3. A passes over B and C
      and A: loop anticlockwise around -3,20 turns 0.5
      and B C: line right 3
    """)
}

test "`unwind here` flies just the wheel, at one gap a second" with scenarios {
  text = """
    pilot A at -2
    pilot B at 2
    all: line up 16 right 12
    all: loop clockwise around 12,16
    unwind here
    all: line down 16
    unwind here
    """
  expect_report(text, """
    Kite team rehearsal: 2 kites, 9.21 s

       0.00 s  all: line up 16 right 12
       2.50 s  all: loop clockwise around 12,16
       2.89 s    1. A over B, left to right (1 uncanceled)
       3.67 s    2. B over A, left to right (2 uncanceled)
       4.07 s  unwind here  # at speed 4
       4.07 s  A B: loop anticlockwise around 12,16 turns 1  # Wheel one turn anticlockwise: A and B
       4.85 s    3. B over A, right to left (1 uncanceled)
       6.42 s    4. A over B, right to left (0 uncanceled)
       7.21 s  all: line down 16
       9.21 s  unwind here  # already clear

    No kites come closer than 2 m.

    The lines are clear: all 4 crossings cancel.
    """)
}

test "`unwind here` keeps to a slower routine's speed, and `here` may be a pilot" with scenarios {
  text = """
    pilot A at -6
    pilot B at -2
    pilot C at 2
    pilot here at 6
    all: line up 16
    B C: loop anticlockwise around 0,16
    speed 2.5
    unwind here
    all: line down 16
    """
  expect_report(text, """
    Kite team rehearsal: 4 kites, 14.99 s

       0.00 s  all: line up 16
       2.00 s  B C: loop anticlockwise around 0,16
       2.39 s    1. C over B, right to left (1 uncanceled)
       3.17 s    2. B over C, right to left (2 uncanceled)
       3.57 s  unwind here  # at speed 2.5
       3.57 s  B C: loop clockwise around 0,16 turns 1  # Wheel one turn clockwise: B and C
       4.82 s    3. B over C, left to right (1 uncanceled)
       7.34 s    4. C over B, left to right (0 uncanceled)
       8.59 s  all: line down 16

    No kites come closer than 2 m.

    The lines are clear: all 4 crossings cancel.
    """)
}

test "`unwind here in` takes just that long, whether or not the lines are clear" with scenarios {
  text = """
    pilot A at -5
    pilot B at 0
    pilot C at 5
    all: line up 16
    A: loop clockwise around 0,16 turns 0.5
    and B C: line left 5
    unwind here in 3
    unwind here in 1.5
    all: line to -5,0 0,0 5,0
    """
  expect_report(text, """
    Kite team rehearsal: 3 kites, 10.46 s

       0.00 s  all: line up 16
       2.00 s  A: loop clockwise around 0,16 turns 0.5
               and B C: line left 5
       2.74 s    1. A over B, left to right (1 uncanceled)
       3.22 s    2. A over C, left to right (2 uncanceled)
       3.96 s  unwind here in 3  # at speed 5.3
       3.96 s  A: loop anticlockwise around 0,16 turns 0.5  # A passes over B and C
               and B C: line right 5
       5.08 s    3. A over C, right to left (1 uncanceled)
       5.81 s    4. A over B, right to left (0 uncanceled)
       6.96 s  unwind here in 1.5  # already clear
       8.46 s  all: line to -5,0 0,0 5,0

    No kites come closer than 2 m.

    The lines are clear: all 4 crossings cancel.
    """)
}

test "kites that aren't evenly spaced unwind in the usual row" with scenarios {
  text = """
    pilot A at -4
    pilot B at 0
    pilot C at 5
    all: line up 16
    A B: loop clockwise around -2,16
    unwind here
    all: line down 16
    """
  expect_report(text, """
    Kite team rehearsal: 3 kites, 10.04 s

       0.00 s  all: line up 16
       2.00 s  A B: loop clockwise around -2,16
       2.39 s    1. A over B, left to right (1 uncanceled)
       3.17 s    2. B over A, left to right (2 uncanceled)
       3.57 s  unwind here  # at speed 3, in the usual row
       3.57 s  all: line to -3,16 0,16 3,16  # Move sideways to 3 m apart
       4.23 s  A B: loop anticlockwise around -1.5,16 turns 1  # Wheel one turn anticlockwise: A and B
       5.02 s    3. B over A, right to left (1 uncanceled)
       6.59 s    4. A over B, right to left (0 uncanceled)
       7.37 s  all: line to -4,16 0,16 5,16  # Return to the places
       8.04 s  all: line down 16

    No kites come closer than 2 m.

    The lines are clear: all 4 crossings cancel.
    """)
}

test "a wheel in the kites' own row may touch the ground, but not go below it" with scenarios {
  text = """
    pilot A at -2
    pilot B at 2
    all: line up 16
    all: loop clockwise around 0,16
    all: line down 14.5
    unwind here
    all: line up 14.5
    all: loop clockwise around 0,16
    all: line down 14
    unwind here
    all: line down 2
    """
  expect_report(text, """
    Kite team rehearsal: 2 kites, 20.04 s

       0.00 s  all: line up 16
       2.00 s  all: loop clockwise around 0,16
       2.39 s    1. A over B, left to right (1 uncanceled)
       3.17 s    2. B over A, left to right (2 uncanceled)
       3.57 s  all: line down 14.5
       5.38 s  unwind here  # at speed 3, in the usual row
       5.38 s  all: line to -1.5,1.5 1.5,1.5  # Move sideways to 3 m apart
       5.54 s  all: line to -1.5,5.5 1.5,5.5  # Form a row 5.5 m up
       6.88 s  A B: loop anticlockwise around 0,5.5 turns 1  # Wheel one turn anticlockwise: A and B
       7.66 s    3. B over A, right to left (1 uncanceled)
       9.23 s    4. A over B, right to left (0 uncanceled)
      10.02 s  all: line to -1.5,1.5 1.5,1.5  # Return to the heights
      11.35 s  all: line to -2,1.5 2,1.5  # Return to the places
      11.52 s  all: line up 14.5
      13.33 s  all: loop clockwise around 0,16
      13.73 s    5. A over B, left to right (1 uncanceled)
      14.51 s    6. B over A, left to right (2 uncanceled)
      14.90 s  all: line down 14
      16.65 s  unwind here  # at speed 4
      16.65 s  A B: loop anticlockwise around 0,2 turns 1  # Wheel one turn anticlockwise: A and B
      17.44 s    7. B over A, right to left (1 uncanceled)
      19.01 s    8. A over B, right to left (0 uncanceled)
      19.79 s  all: line down 2

    No kites come closer than 2 m.

    The lines are clear: all 8 crossings cancel.
    """)
}

test "a center that needs a fourth decimal sends the kites to the usual row" with scenarios {
  text = """
    pilot A at -2
    pilot B at 2
    all: line up 16
    all: loop clockwise around 0,16
    B: line right 1.001
    unwind here
    all: line down 16
    """
  expect_report(text, """
    Kite team rehearsal: 2 kites, 9.83 s

       0.00 s  all: line up 16
       2.00 s  all: loop clockwise around 0,16
       2.39 s    1. A over B, left to right (1 uncanceled)
       3.17 s    2. B over A, left to right (2 uncanceled)
       3.57 s  B: line right 1.001
       3.69 s  unwind here  # at speed 3, in the usual row
       3.69 s  all: line to -1.5,16 1.5,16  # Move sideways to 3 m apart
       4.19 s  A B: loop anticlockwise around 0,16 turns 1  # Wheel one turn anticlockwise: A and B
       4.98 s    3. B over A, right to left (1 uncanceled)
       6.55 s    4. A over B, right to left (0 uncanceled)
       7.33 s  all: line to -2,16 3.001,16  # Return to the places
       7.83 s  all: line down 16

    No kites come closer than 2 m.

    The lines are clear: all 4 crossings cancel.
    """)
}

test "an `unwind here in` that's too brief is refused, even if the usual row would fit"
    with scenarios {
  line = each("unwind here in 2", "unwind here in 3.92")
  expect_routine_refused(
    "pilot A at -5\npilot B at 5\nall: line up 16\nall: loop clockwise around 0,16\n{line}",
    "line 5: at speed 8, unwinding needs at least 3.93 seconds",
  )
}

test "`unwind here` is refused in a row on the ground" with scenarios {
  expect_routine_refused(
    "pilot A at -2\npilot B at 2\nA: loop clockwise around 2,0 turns 0.5\nunwind here",
    "line 4: can't unwind while A's kite is on the ground",
  )
}

test "a second routine on the command line is kept, and an old picture is replaced" with scenarios {
  sunday = "title Sunday\npilot A at -2\npilot B at 2\nall: line up 16\nall: line down 16\n"
  with_routine("pilot A at -2\npilot B at 2\nall: line up 8\n", () => {
    write_file("two.kites", sunday)
    expect run_command("routine two.kites") == CommandResult {
      exit_code: 2,
      stderr: "kites: \"two.kites\" is not a picture, so it's left as it is\n",
    }

    expect read_file("two.kites") == sunday

    write_file("old.picture", "<svg xmlns='http://www.w3.org/2000/svg'></svg>\n")
    expect run_command("two.kites old.picture").stdout.starts_with("Sunday: 2 kites, 4.00 s\n")
    expect (read_file("old.picture") else "").contains("<title>Sunday</title>")
  })
}

test "a file is replaced just if it's named as a picture, begins as one, or is empty"
    with scenarios {
  (name, is_named_svg) = each(
    ("out.svg", true),
    ("a.kites.svg", true),
    ("out.svg.kites", false),
    ("out.SVG", false),
    ("outsvg", false),
  )
  (contents, is_spare) = each(
    ("", true),
    ("<svg", true),
    ("<svg></svg>\n", true),
    ("<sv", false),
    ("\n", false),
    (" <svg></svg>", false),
    ("<?xml version='1.0'?><svg></svg>", false),
    ("pilot <svg at 0\npilot B at 5\n<svg: line up 5\n", false),
  )
  with_routine(pair, () => {
    write_file(name, contents)
    outcome = run_command("routine {name}")
    if is_named_svg or is_spare {
      expect outcome.exit_code == 0 and (read_file(name) else "").contains("<title>")
    } else {
      stderr = "kites: \"{name}\" is not a picture, so it's left as it is\n"
      expect outcome == CommandResult { exit_code: 2, stderr } and read_file(name) == contents
    }
  })
}

test "a `speed` line in the middle of a figure is refused" with scenarios {
  expect_routine_refused(
    "pilot A at -2\npilot B at 2\nA: line up 8\nspeed 1\nand B: line up 8\n",
    "line 5: the speed goes before the whole figure, and not between its lines",
  )
}

test "both kinds of `unwind` work after part of a turn" with scenarios {
  text = """
    pilot A at -2.5
    pilot B at 2.5
    all: line up 20
    all: loop clockwise around 0,20 turns 0.4
    unwind
    all: loop anticlockwise around 0,20 turns 0.4
    unwind here
    all: line down 20
    """
  expect_report(text, """
    Kite team rehearsal: 2 kites, 11.04 s

       0.00 s  all: line up 20
       2.50 s  all: loop clockwise around 0,20 turns 0.4
       2.99 s    1. A over B, left to right (1 uncanceled)
       3.28 s  unwind  # at speed 3
       3.28 s  all: line to 1.5,21.469 -1.5,18.531  # Move sideways to 3 m apart
       3.45 s  all: line to 1.5,20 -1.5,20  # Form a row 20 m up
       3.94 s  B A: loop anticlockwise around 0,20 turns 0.5  # Wheel half a turn anticlockwise: B and A
       4.73 s    2. A over B, right to left (0 uncanceled)
       5.52 s  all: line to -1.5,18.531 1.5,21.469  # Return to the heights
       6.00 s  all: line to -2.023,18.531 2.023,21.469  # Return to the places
       6.18 s  all: loop anticlockwise around 0,20 turns 0.4
       6.47 s    3. B over A, right to left (1 uncanceled)
       6.96 s  unwind here  # at speed 5
       6.96 s  B A: loop clockwise around 0,20 turns 0.5  # Wheel half a turn clockwise: B and A
       7.75 s    4. B over A, left to right (0 uncanceled)
       8.54 s  all: line down 20

    No kites come closer than 2 m.

    The lines are clear: all 4 crossings cancel.
    """)
}

test "a plait is undone by half turns, one after another" with scenarios {
  text = """
    pilot A at -4
    pilot B at 0
    pilot C at 4
    all: line up 16
    A B: loop clockwise around -2,16 turns 0.5
    A C: loop anticlockwise around 2,16 turns 0.5
    B C: loop clockwise around -2,16 turns 0.5
    B A: loop anticlockwise around 2,16 turns 0.5
    C A: loop clockwise around -2,16 turns 0.5
    C B: loop anticlockwise around 2,16 turns 0.5
    """
  expect_report(text, """
    Kite team rehearsal: 3 kites, 6.71 s

       0.00 s  all: line up 16
       2.00 s  A B: loop clockwise around -2,16 turns 0.5
       2.39 s    1. A over B, left to right (1 uncanceled)
       2.78 s  A C: loop anticlockwise around 2,16 turns 0.5
       3.17 s    2. C over A, right to left (2 uncanceled)
       3.57 s  B C: loop clockwise around -2,16 turns 0.5
       3.96 s    3. B over C, left to right (3 uncanceled)
       4.35 s  B A: loop anticlockwise around 2,16 turns 0.5
       4.74 s    4. A over B, right to left (4 uncanceled)
       5.14 s  C A: loop clockwise around -2,16 turns 0.5
       5.53 s    5. C over A, left to right (5 uncanceled)
       5.92 s  C B: loop anticlockwise around 2,16 turns 0.5
       6.31 s    6. B over C, right to left (6 uncanceled)

    No kites come closer than 2 m.

    The lines are twisted: 6 crossings, 6 uncanceled.

    To unwind in 9.75 s, add these lines at the end, and land after them:
      speed 3
      # 1. Move sideways to 3 m apart
      all: line to -3,16 0,16 3,16
      # 2. Wheel half a turn clockwise: B and C
      B C: loop clockwise around 1.5,16 turns 0.5
      # 3. Wheel half a turn anticlockwise: A and C
      A C: loop anticlockwise around -1.5,16 turns 0.5
      # 4. Wheel half a turn clockwise: A and B
      A B: loop clockwise around 1.5,16 turns 0.5
      # 5. Wheel half a turn anticlockwise: C and B
      C B: loop anticlockwise around -1.5,16 turns 0.5
      # 6. Wheel half a turn clockwise: C and A
      C A: loop clockwise around 1.5,16 turns 0.5
      # 7. Wheel half a turn anticlockwise: B and A
      B A: loop anticlockwise around -1.5,16 turns 0.5
    """)
}

test "a kite that's laid out past its neighbor's is refused" with scenarios {
  text = """
    pilot A at -2 kite 3
    pilot B at 2
    all: line up 16
    """
  expect_routine_refused(text, "line 2: B's kite has to start to the right of A's")
}

test "a loop that dips a millimeter below the ground is refused at its own `and` line"
    with scenarios {
  text = """
    pilot A at -2
    pilot B at 2
    all: line up 9.999
    A: line up 1
    and B: loop clockwise right 30 up 40
    """
  expect_routine_refused(text, "line 5: B's kite would hit the ground")
}
