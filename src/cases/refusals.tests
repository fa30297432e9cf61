// Routines that are refused, with a message and no picture.
import server/scenarios { CommandResult, read_file, run_command }
import ../main { with_routine }

fn expect_routine_refused(text: Str, message: Str) {
  with_routine(text, () => {
    expect run_command("routine out.svg")
      == CommandResult { exit_code: 1, stderr: "kites: {message}\n" }
    expect read_file("out.svg") is none
  })
}

fn expect_refusal(figures: Str, message: Str) {
  expect_routine_refused("pilot A at -2\npilot B at 2\nall: line up 16\n" + figures, message)
}

test "a kite that's laid out past its neighbor's is refused" with scenarios {
  text = """
    pilot A at -2 kite 3
    pilot B at 2
    all: line up 16
    """
  expect_routine_refused(text, "line 2: B's kite has to start to the right of A's")
}

test "a `speed` line in the middle of a figure is refused" with scenarios {
  expect_routine_refused(
    "pilot A at -2\npilot B at 2\nA: line up 8\nspeed 1\nand B: line up 8\n",
    "line 5: the speed goes before the whole figure, and not between its lines",
  )
}

test "a loop that dips a millimeter below the ground is refused at its own `and` line"
    with scenarios {
  text = """
    pilot A at -2
    pilot B at 2
    all: line up 9.999
    A: line up 1
    and B: loop clockwise right 30 up 40
    """
  expect_routine_refused(text, "line 5: B's kite would hit the ground")
}

test "an `unwind` with twisted lines and a kite on the ground is refused" with scenarios {
  expect_refusal(
    "all: loop clockwise around 0,16\nB: line down 16\nunwind",
    "line 6: can't unwind while B's kite is on the ground",
  )
}

test "`unwind here` is refused in a row on the ground" with scenarios {
  expect_routine_refused(
    "pilot A at -2\npilot B at 2\nA: loop clockwise around 2,0 turns 0.5\nunwind here",
    "line 4: can't unwind while A's kite is on the ground",
  )
}

test "a figure after an `unwind` starts from the kite's new place" with scenarios {
  expect_refusal(
    "A: line up 4 then line right 8\nunwind\nA: line down 20",
    "line 6: A's kite would hit the ground",
  )
}

test "an `unwind in` that's too brief is refused, with the least time that would do"
    with scenarios {
  expect_refusal(
    "all: loop clockwise around 0,16 turns 2\nspeed 4.25\nunwind in 4.7\nspeed 20\nall: line down 16",
    "line 6: at speed 4.25, unwinding needs at least 4.73 seconds",
  )
}

test "an `unwind in` that needs over an hour is told that no time would do" with scenarios {
  expect_refusal(
    "all: loop clockwise around 0,16 turns 40\nspeed 0.1\nunwind in 3600",
    "line 6: at speed 0.1, unwinding needs at least 3779.92 seconds, which is more than `unwind in` allows",
  )
}

test "an `unwind here in` that's too brief is refused, even if the usual row would fit"
    with scenarios {
  line = each("unwind here in 2", "unwind here in 3.92")
  expect_routine_refused(
    "pilot A at -5\npilot B at 5\nall: line up 16\nall: loop clockwise around 0,16\n{line}",
    "line 5: at speed 8, unwinding needs at least 3.93 seconds",
  )
}
