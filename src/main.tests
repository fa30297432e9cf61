// These tests run the real main on a simulated machine. They cover its exit codes and its files.
// Those in cases/ use the same helpers to cover what it prints, with a file for each topic.
import server/scenarios { CommandResult, read_file, run_command, write_file }

pub const pair = "pilot Ann at -3\npilot Bo at 3\nspeed 10\nall: line up 10\n"

pub fn with_routine(text: Str, scene: fn()) {
  scenarios.run(main, autostart: false, files: [("routine", text)], scene)
}

pub fn expect_report(text: Str, report_text: Str) {
  with_routine(text, () => {
    expect run_command("routine out.svg") == CommandResult { stdout: "{report_text}\n" }
  })
}

test "each failure has its message and exit code" with scenarios {
  with_routine(pair + "Bo: line down 11", () => {
    expect run_command("routine out.svg")
      == CommandResult { exit_code: 1, stderr: "kites: line 5: Bo's kite would hit the ground\n" }
    expect run_command("x out.svg")
      == CommandResult { exit_code: 2, stderr: "kites: \"x\": no such file or folder\n" }
    write_file("empty", "")
    expect run_command("empty out.svg")
      == CommandResult { exit_code: 1, stderr: "kites: a team needs at least two pilots\n" }
    expect read_file("out.svg") is none
    expect run_command("").exit_code == 2
    expect run_command("--help").stdout.contains("usage")
  })
}

test "a refused routine changes no file, and the picture can't replace the routine" with scenarios {
  with_routine(pair, () => {
    write_file("bad", pair + "dance")
    write_file("out.svg", "old")
    expect run_command("bad out.svg").exit_code == 1 and read_file("out.svg") == "old"
    expect run_command("routine ./routine")
      == CommandResult { exit_code: 2, stderr: "kites: the picture would overwrite the routine\n" }
    expect read_file("routine") == pair
    expect run_command("routine nowhere/out.svg").exit_code == 3
  })
}

test "the picture is saved, with the user's words escaped" with scenarios {
  with_routine("title <b> & co\npilot <A> at 0\npilot B at 5\n<A>: line up 5", () => {
    expect run_command("routine out.svg").exit_code == 0
    svg = read_file("out.svg") else panic("it was saved")
    expect svg.starts_with("<svg ") and svg.contains("<title>&lt;b&gt; &amp; co</title>")
    expect not svg.contains("<A>")
  })
}

test "the picture has the report's verdict, moves and close calls" with scenarios {
  with_routine(pair + "Ann: line to 3,11 then line right 5", () => {
    printed = run_command("routine out.svg").stdout
    svg = read_file("out.svg") else panic("it was saved")
    for words in [
      "twisted: 1 crossing, 1 uncanceled.",
      "3. Wheel half a turn anticlockwise: Bo and Ann",
    ] {
      expect printed.contains(words) and svg.contains(words)
    }

    expect svg.contains(">1 close call under 2 m<") and svg.count("<circle r='23'") == 2
  })
}

fn expect_refusal(figures: Str, message: Str) {
  expect_routine_refused("pilot A at -2\npilot B at 2\nall: line up 16\n" + figures, message)
}

fn expect_routine_refused(text: Str, message: Str) {
  with_routine(text, () => {
    expect run_command("routine out.svg")
      == CommandResult { exit_code: 1, stderr: "kites: {message}\n" }
    expect read_file("out.svg") is none
  })
}

test "an `unwind` with twisted lines and a kite on the ground is refused" with scenarios {
  expect_refusal(
    "all: loop clockwise around 0,16\nB: line down 16\nunwind",
    "line 6: can't unwind while B's kite is on the ground",
  )
}

test "a figure after an `unwind` starts from the kite's new place" with scenarios {
  expect_refusal(
    "A: line up 4 then line right 8\nunwind\nA: line down 20",
    "line 6: A's kite would hit the ground",
  )
}

test "an `unwind in` that's too brief is refused, with the least time that would do"
    with scenarios {
  expect_refusal(
    "all: loop clockwise around 0,16 turns 2\nspeed 4.25\nunwind in 4.7\nspeed 20\nall: line down 16",
    "line 6: at speed 4.25, unwinding needs at least 4.73 seconds",
  )
}

test "an `unwind in` that needs over an hour is told that no time would do" with scenarios {
  expect_refusal(
    "all: loop clockwise around 0,16 turns 40\nspeed 0.1\nunwind in 3600",
    "line 6: at speed 0.1, unwinding needs at least 3779.92 seconds, which is more than `unwind in` allows",
  )
}

test "an `unwind here in` that's too brief is refused, even if the usual row would fit"
    with scenarios {
  line = each("unwind here in 2", "unwind here in 3.92")
  expect_routine_refused(
    "pilot A at -5\npilot B at 5\nall: line up 16\nall: loop clockwise around 0,16\n{line}",
    "line 5: at speed 8, unwinding needs at least 3.93 seconds",
  )
}

test "`unwind here` is refused in a row on the ground" with scenarios {
  expect_routine_refused(
    "pilot A at -2\npilot B at 2\nA: loop clockwise around 2,0 turns 0.5\nunwind here",
    "line 4: can't unwind while A's kite is on the ground",
  )
}

test "a second routine on the command line is kept, and an old picture is replaced" with scenarios {
  sunday = "title Sunday\npilot A at -2\npilot B at 2\nall: line up 16\nall: line down 16\n"
  with_routine("pilot A at -2\npilot B at 2\nall: line up 8\n", () => {
    write_file("two.kites", sunday)
    expect run_command("routine two.kites") == CommandResult {
      exit_code: 2,
      stderr: "kites: \"two.kites\" is not a picture, so it's left as it is\n",
    }

    expect read_file("two.kites") == sunday

    write_file("old.picture", "<svg xmlns='http://www.w3.org/2000/svg'></svg>\n")
    expect run_command("two.kites old.picture").stdout.starts_with("Sunday: 2 kites, 4.00 s\n")
    expect (read_file("old.picture") else "").contains("<title>Sunday</title>")
  })
}

test "a file is replaced just if it's named as a picture, begins as one, or is empty"
    with scenarios {
  (name, is_named_svg) = each(
    ("out.svg", true),
    ("a.kites.svg", true),
    ("out.svg.kites", false),
    ("out.SVG", false),
    ("outsvg", false),
  )
  (contents, is_spare) = each(
    ("", true),
    ("<svg", true),
    ("<svg></svg>\n", true),
    ("<sv", false),
    ("\n", false),
    (" <svg></svg>", false),
    ("<?xml version='1.0'?><svg></svg>", false),
    ("pilot <svg at 0\npilot B at 5\n<svg: line up 5\n", false),
  )
  with_routine(pair, () => {
    write_file(name, contents)
    outcome = run_command("routine {name}")
    if is_named_svg or is_spare {
      expect outcome.exit_code == 0 and (read_file(name) else "").contains("<title>")
    } else {
      stderr = "kites: \"{name}\" is not a picture, so it's left as it is\n"
      expect outcome == CommandResult { exit_code: 2, stderr } and read_file(name) == contents
    }
  })
}

test "a `speed` line in the middle of a figure is refused" with scenarios {
  expect_routine_refused(
    "pilot A at -2\npilot B at 2\nA: line up 8\nspeed 1\nand B: line up 8\n",
    "line 5: the speed goes before the whole figure, and not between its lines",
  )
}

test "both kinds of `unwind` work after part of a turn" with scenarios {
  text = """
    pilot A at -2.5
    pilot B at 2.5
    all: line up 20
    all: loop clockwise around 0,20 turns 0.4
    unwind
    all: loop anticlockwise around 0,20 turns 0.4
    unwind here
    all: line down 20
    """
  expect_report(text, """
    Kite team rehearsal: 2 kites, 11.04 s

       0.00 s  all: line up 20
       2.50 s  all: loop clockwise around 0,20 turns 0.4
       2.99 s    1. A over B, left to right (1 uncanceled)
       3.28 s  unwind  # at speed 3
       3.28 s  all: line to 1.5,21.469 -1.5,18.531  # Move sideways to 3 m apart
       3.45 s  all: line to 1.5,20 -1.5,20  # Form a row 20 m up
       3.94 s  B A: loop anticlockwise around 0,20 turns 0.5  # Wheel half a turn anticlockwise: B and A
       4.73 s    2. A over B, right to left (0 uncanceled)
       5.52 s  all: line to -1.5,18.531 1.5,21.469  # Return to the heights
       6.00 s  all: line to -2.023,18.531 2.023,21.469  # Return to the places
       6.18 s  all: loop anticlockwise around 0,20 turns 0.4
       6.47 s    3. B over A, right to left (1 uncanceled)
       6.96 s  unwind here  # at speed 5
       6.96 s  B A: loop clockwise around 0,20 turns 0.5  # Wheel half a turn clockwise: B and A
       7.75 s    4. B over A, left to right (0 uncanceled)
       8.54 s  all: line down 20

    No kites come closer than 2 m.

    The lines are clear: all 4 crossings cancel.
    """)
}

test "a kite that's laid out past its neighbor's is refused" with scenarios {
  text = """
    pilot A at -2 kite 3
    pilot B at 2
    all: line up 16
    """
  expect_routine_refused(text, "line 2: B's kite has to start to the right of A's")
}

test "a loop that dips a millimeter below the ground is refused at its own `and` line"
    with scenarios {
  text = """
    pilot A at -2
    pilot B at 2
    all: line up 9.999
    A: line up 1
    and B: loop clockwise right 30 up 40
    """
  expect_routine_refused(text, "line 5: B's kite would hit the ground")
}
