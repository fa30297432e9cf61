// These tests run the real main on a simulated machine. They cover its exit codes and its files.
// Those in cases/ use the same helpers to cover what it prints, with a file for each topic.
import server/scenarios { CommandResult, read_file, run_command, write_file }

pub const pair = "pilot Ann at -3\npilot Bo at 3\nspeed 10\nall: line up 10\n"

pub fn with_routine(text: Str, scene: fn()) {
  scenarios.run(main, autostart: false, files: [("routine", text)], scene)
}

pub fn expect_report(text: Str, report_text: Str) {
  with_routine(text, () => {
    expect run_command("routine out.svg") == CommandResult { stdout: "{report_text}\n" }
  })
}

test "each failure has its message and exit code" with scenarios {
  with_routine(pair + "Bo: line down 11", () => {
    expect run_command("routine out.svg")
      == CommandResult { exit_code: 1, stderr: "kites: line 5: Bo's kite would hit the ground\n" }
    expect run_command("x out.svg")
      == CommandResult { exit_code: 2, stderr: "kites: \"x\": no such file or folder\n" }
    write_file("empty", "")
    expect run_command("empty out.svg")
      == CommandResult { exit_code: 1, stderr: "kites: a team needs at least two pilots\n" }
    expect read_file("out.svg") is none
    expect run_command("").exit_code == 2
    expect run_command("--help").stdout.contains("usage")
  })
}

test "a refused routine changes no file, and the picture can't replace the routine" with scenarios {
  with_routine(pair, () => {
    write_file("bad", pair + "dance")
    write_file("out.svg", "old")
    expect run_command("bad out.svg").exit_code == 1 and read_file("out.svg") == "old"
    expect run_command("routine ./routine")
      == CommandResult { exit_code: 2, stderr: "kites: the picture would overwrite the routine\n" }
    expect read_file("routine") == pair
    expect run_command("routine nowhere/out.svg").exit_code == 3
  })
}

test "a second routine on the command line is kept, and an old picture is replaced" with scenarios {
  sunday = "title Sunday\npilot A at -2\npilot B at 2\nall: line up 16\nall: line down 16\n"
  with_routine("pilot A at -2\npilot B at 2\nall: line up 8\n", () => {
    write_file("two.kites", sunday)
    expect run_command("routine two.kites") == CommandResult {
      exit_code: 2,
      stderr: "kites: \"two.kites\" is not a picture, so it's left as it is\n",
    }

    expect read_file("two.kites") == sunday

    write_file("old.picture", "<svg xmlns='http://www.w3.org/2000/svg'></svg>\n")
    expect run_command("two.kites old.picture").stdout.starts_with("Sunday: 2 kites, 4.00 s\n")
    expect (read_file("old.picture") else "").contains("<title>Sunday</title>")
  })
}

test "a file is replaced just if it's named as a picture, begins as one, or is empty"
    with scenarios {
  (name, is_named_svg) = each(
    ("out.svg", true),
    ("a.kites.svg", true),
    ("out.svg.kites", false),
    ("out.SVG", false),
    ("outsvg", false),
  )
  (contents, is_spare) = each(
    ("", true),
    ("<svg", true),
    ("<svg></svg>\n", true),
    ("<sv", false),
    ("\n", false),
    (" <svg></svg>", false),
    ("<?xml version='1.0'?><svg></svg>", false),
    ("pilot <svg at 0\npilot B at 5\n<svg: line up 5\n", false),
  )
  with_routine(pair, () => {
    write_file(name, contents)
    outcome = run_command("routine {name}")
    if is_named_svg or is_spare {
      expect outcome.exit_code == 0 and (read_file(name) else "").contains("<title>")
    } else {
      stderr = "kites: \"{name}\" is not a picture, so it's left as it is\n"
      expect outcome == CommandResult { exit_code: 2, stderr } and read_file(name) == contents
    }
  })
}

test "the picture is saved, with the user's words escaped" with scenarios {
  with_routine("title <b> & co\npilot <A> at 0\npilot B at 5\n<A>: line up 5", () => {
    expect run_command("routine out.svg").exit_code == 0
    svg = read_file("out.svg") else panic("it was saved")
    expect svg.starts_with("<svg ") and svg.contains("<title>&lt;b&gt; &amp; co</title>")
    expect not svg.contains("<A>")
  })
}

test "the picture has the report's verdict, moves and close calls" with scenarios {
  with_routine(pair + "Ann: line to 3,11 then line right 5", () => {
    printed = run_command("routine out.svg").stdout
    svg = read_file("out.svg") else panic("it was saved")
    for words in [
      "twisted: 1 crossing, 1 uncanceled.",
      "3. Wheel half a turn anticlockwise: Bo and Ann",
    ] {
      expect printed.contains(words) and svg.contains(words)
    }

    expect svg.contains(">1 close call under 2 m<") and svg.count("<circle r='23'") == 2
  })
}
