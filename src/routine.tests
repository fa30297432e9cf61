const pair = "pilot Ann at -2\npilot Bo at 2\n"

fn legs_of(line: Str) -> List<Leg> {
  figures = read(pair + line).figures
  :fly(_, parts) = figures[0].action else panic("the line flies kites")
  parts[0].legs
}

fn mistake_in(text: Str) -> Text {
  _ = read(text) catch e { return "{e.line_number else 0}: {e.message}" }
  "none"
}

test "settings, comments and figures are read" {
  routine = read("""
    \u{feff}title Ballet #2: the return
    pilot Ann at -1.5 kite -6  # on the left\r
    pilot Bo at 1.5

    distance 2.5
    speed 10
    Bo:   line up 10
    and Ann: line left 1 up 2
    wait 1.5
    """)
  expect routine.title == "Ballet #2: the return" and routine.distance == 2500
  expect routine.pilots == [
    Pilot { name: "Ann", stands: -1500, launches: -6000 },
    Pilot { name: "Bo", stands: 1500, launches: 1500 },
  ]

  parts: List<Part> = [
    Part {
      line_number: 7,
      kites: [1],
      follows: false,
      legs: [:line_by(Offset { right: 0, up: 10_000 })],
    },
    Part {
      line_number: 8,
      kites: [0],
      follows: false,
      legs: [:line_by(Offset { right: -1000, up: 2000 })],
    },
  ]
  expect routine.figures == [
    Figure { lines: ["Bo: line up 10", "and Ann: line left 1 up 2"], action: :fly(10_000, parts) },
    Figure { lines: ["wait 1.5"], action: :wait(1_500_000) },
  ]
}

test "a title may begin with #" {
  expect read("title #1 Team\n" + pair + "wait 1").title == "#1 Team"
}

table TitleWord | text: Str {
  plain         | "Ballet"
  hash          | "#"
  numbered      | "#1"
  colon         | "all:"
  keyword       | "title"
}

test "a title is kept as it's written" (first: TitleWord, rest: List<TitleWord>) {
  title = first.text + rest.map(word => " {word.text}").join("")
  expect read("title {title}\n" + pair + "wait 1").title == title
}

test "each kind of leg is read" {
  expect legs_of("all: line to -1,2 3,4.5")
    == [:line_to([Point { x: -1000, y: 2000 }, Point { x: 3000, y: 4500 }])]
  expect legs_of("follow Bo Ann: line to 1,2 then loop clockwise down 3") == [
    :line_to([Point { x: 1000, y: 2000 }]),
    :circle(:clockwise, :beside(Offset { right: 0, up: -3000 }), 1000),
  ]
  expect legs_of("Ann: loop anticlockwise around 0,9 turns 0.25")
    == [:circle(:anticlockwise, :fixed(Point { x: 0, y: 9000 }), 250)]
}

test "a mistake in a line is named, with the line's number" {
  (line, message) = each(
    ("dance", "expected a setting, or a figure such as `all: line up 10`"),
    ("pilot Cy 3", "expected `pilot NAME at X`, and perhaps `kite X`"),
    ("pilot all at 3", "`all` can't be a pilot's name"),
    ("pilot unwind at 3", "`unwind` can't be a pilot's name"),
    ("pilot Ann at 3", "there are two pilots called Ann"),
    ("pilot Cy at 2", "list the pilots from left to right: Cy isn't right of Bo"),
    ("pilot Cy at 3 kite 2", "Cy's kite has to start to the right of Bo's"),
    ("pilot Cy at 1001", "a position is from -1000 to 1000 meters"),
    ("distance 0", "a distance is from 0.001 to 1000 meters"),
    ("speed 0", "a speed is from 0.1 to 100 meters a second"),
    ("speed 1.0001", "expected a number with at most three decimals, not `1.0001`"),
    ("wait -1", "a wait is from 0.001 to 3600 seconds"),
    ("wait 9000000000000000", "a wait is from 0.001 to 3600 seconds"),
    ("unwind in 0", "the time to unwind in is from 0.001 to 3600 seconds"),
    ("unwind in 3600.001", "the time to unwind in is from 0.001 to 3600 seconds"),
    ("unwind in", "expected `unwind`, and perhaps `in SECONDS`"),
    ("unwind 8", "expected `unwind`, and perhaps `in SECONDS`"),
    ("unwind in 8 here", "expected `unwind`, and perhaps `in SECONDS`"),
    ("unwind here 8", "expected `unwind here`, and perhaps `in SECONDS`"),
    ("unwind here here", "expected `unwind here`, and perhaps `in SECONDS`"),
    ("unwind here in 0", "the time to unwind in is from 0.001 to 3600 seconds"),
    ("title a\u{1b}[2J", "the line has a control character"),
    ("and Ann: line up 1", "`and` has to come after a line that flies kites"),
    ("follow: line up 1", "expected `all` or some names before the colon"),
    ("Cy: line up 1", "no pilot is called Cy"),
    ("Bo Bo: line up 1", "Bo is named twice"),
    ("all:", "expected `line` or `loop`"),
    ("all: line up 1 then", "expected `line` or `loop`"),
    ("all: line to 1,1", "expected 2 points after `line to`"),
    ("Bo: line to 1", "expected a point such as -3,12, not `1`"),
    ("Bo: line to 1,-1", "a height is from 0 to 1000 meters"),
    (
      "Bo: line up 1 down 1",
      "expected directions and distances, such as `up 5` or `left 3 down 2`",
    ),
    ("Bo: loop up 1", "expected `clockwise` or `anticlockwise` after `loop`"),
    ("Bo: loop clockwise around", "expected one point after `around`"),
    ("Bo: loop clockwise up 1 turns 0", "a loop has from 0.001 to 100 turns"),
  )
  expect mistake_in(pair + line) == "3: {message}"
}

test "lines that don't fit together are refused" {
  launched = pair + "all: line up 1\n"
  expect mistake_in("") == "0: a team needs at least two pilots"
  expect mistake_in(pair) == "0: the routine has no figures"
  expect mistake_in("all: line up 1") == "1: the pilots go before the figures"
  expect mistake_in(launched + "pilot Cy at 9") == "4: the pilots go before the figures"
  expect mistake_in(launched + "distance 3") == "4: the distance goes before the figures"
  expect mistake_in(launched + "and Bo: line up 1") == "4: Bo is already flying in this figure"
  expect mistake_in(pair + "Ann: line up 1\nunwind\nand Bo: line up 1")
    == "5: `and` has to come after a line that flies kites"
}

// A line of a routine, in which # stands for a pilot who isn't in any other line.
table Line | text: Str {
  flies    | "P#: line up 1"
  joins    | "and P#: line up 1"
  slow     | "speed 1"
  usual    | "speed 8"
  blank    | ""
  title    | "title speed"
}

type Lines = List<Line> where it.size <= 8

test "each line is flown at the last speed above it, unless that splits its figure" (lines: Lines) {
  var text = List.filled_by(9, kite => "pilot P{kite} at {kite}\n").join("") + "P8: line up 1\n"
  var speed = 8000, speeds: List<Int> = [8000], is_after_speed = false
  for at, line in lines {
    text.add(line.text.replace("#", "{at}") + "\n")
    match line {
      :joins if is_after_speed => {
        expect mistake_in(text).starts_with("{11 + at}: the speed goes before the whole figure")
        return
      }
      :flies | :joins => {
        speeds.push(speed)
        is_after_speed = false
      }
      :slow | :usual => {
        speed = if line == :slow { 1000 } else { 8000 }
        is_after_speed = true
      }
      :blank | :title => {}
    }
  }

  var speeds_read = List<Int>()
  for figure in read(text).figures {
    if figure.action is :fly(asked, parts) { speeds_read.grow_by(parts.size, asked) }
  }

  expect speeds_read == speeds
}
