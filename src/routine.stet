// Reads a routine: the pilots, a few settings, and the figures. README.md describes the format.
import ./braid { Way }
import ./sky { Across, Height, Length, Point, Thousandths }

pub const longest_pause = 3_600_000_000

// A kite is known by its pilot's position in the row, counted from the left.
pub type Kite = Size
pub type Speed = Int where 100 <= it <= 100_000      // millimeters a second
pub type Turns = Int where 1 <= it <= 100_000        // thousandths of a turn
pub type Pause = Int where 1 <= it <= longest_pause  // microseconds

pub data Pilot { name: Text, stands: Across, launches: Across }

pub data Routine {
  title: Text = "Kite team rehearsal",
  pilots: List<Pilot> = [],
  distance: Length = 2000,  // Kites that come closer than this are flagged.
  speed: Speed = 8000,      // This is from the last `speed` line so far.
  figures: List<Figure> = [],
}

// `lines` is the figure as it was written.
pub data Figure { lines: List<Text>, action: Action }
pub type Action = wait(Pause) | fly(Speed, List<Part>) | unwind(Unwind)

// `speed` is the routine's own at that line, and `takes` is the time after `in`.
pub data Unwind { line_number: Int, speed: Speed, says_here: Bool, takes: Pause? }

// What some of the kites do in a figure. If they follow, only the first flies the legs itself.
pub data Part { line_number: Int, kites: List<Kite>, follows: Bool, legs: List<Leg> }

pub type Leg =
  | line_to(List<Point>)  // There's one point for each kite that flies it.
  | line_by(Offset)
  | circle(Way, Center, Turns)

pub type Center = fixed(Point) | beside(Offset)
pub data Offset { right: Int, up: Int }

// Why a routine can't be read or flown.
pub data Mistake { line_number: Int?, message: Text }

// A mistake in a line whose number the reader doesn't know.
type BadLine { message: Text }

const keywords: List<Text> = [
  "all", "and", "follow", "title", "pilot", "distance", "speed", "wait", "unwind",
]

// A routine while it's being read.
type Reader {
  routine: Routine,
  is_speed_new: Bool = false,  // A `speed` line has come since the last line that flies kites.
}

pub fn read(text: Str) -> Routine {
  var reader = Reader { routine: Routine {} }
  for index, line in text.trim_prefix("\u{feff}").lines() { reader.add_line(index + 1, line) }
  routine = take reader.routine
  if routine.pilots.size < 2 {
    fail Mistake { line_number: none, message: "a team needs at least two pilots" }
  }

  if routine.figures.is_empty() {
    fail Mistake { line_number: none, message: "the routine has no figures" }
  }

  routine
}

// Reads figures that the program has written for a team. They have no line numbers.
pub fn read_figures(lines: [Text], pilots: [Pilot], speed: Speed) -> List<Figure> {
  var reader = Reader { routine: Routine { pilots, speed } }
  for line in lines { reader.add_line(0, line) }
  reader.routine.figures
}

fn Reader.add_line(edit self, line_number: Int, line: Str) {
  @read_line(line_number, line) catch e { fail Mistake { line_number, message: e.message } }
}

fn Reader.read_line(edit self, line_number: Int, line: Str) {
  if line.char_list().any(c => c != '\t' and is_unprintable(c)) {
    fail BadLine { message: "the line has a control character" }
  }

  content = line.cut('#').0
  words = content.words().list()
  match words[..] {
    [] => {}
    ["title", ..] if line.trim() != "title" =>
      @routine.title = line.trim().trim_prefix("title").trim()
    ["pilot", name, "at", stands] => @routine.add_pilot(name, stands, stands)
    ["pilot", name, "at", stands, "kite", launches] => @routine.add_pilot(name, stands, launches)
    ["pilot", ..] => fail BadLine { message: "expected `pilot NAME at X`, and perhaps `kite X`" }
    ["distance", number] => {
      if not @routine.figures.is_empty() {
        fail BadLine { message: "the distance goes before the figures" }
      }

      @routine.distance = read_length(number)
    }
    ["speed", number] => {
      @routine.speed = Speed.of(read_thousandths(number))
        else fail BadLine { message: "a speed is from 0.1 to 100 meters a second" }
      @is_speed_new = true
    }
    ["wait", number] => @routine.figures.push(Figure {
      lines: [words.join(" ")],
      action: :wait(read_pause(number, "a wait")),
    })
    ["unwind", ..] => {
      request = read_unwind(line_number, words[1..], @routine.speed)
      @routine.figures.push(Figure { lines: [words.join(" ")], action: :unwind(request) })
    }
    ["and", ..] => {
      part = @routine.read_part(line_number, content.trim().trim_prefix("and"))
      @join_last_figure(part, words.join(" "))
    }
    else => {
      part = @routine.read_part(line_number, content)
      @routine.figures.push(Figure {
        lines: [words.join(" ")],
        action: :fly(@routine.speed, [part]),
      })

      @is_speed_new = false
    }
  }
}

// XML can't hold most of these, and a terminal would obey them.
fn is_unprintable(c: Char) -> Bool { Int(c) is 0..=0x1f | 0x7f..=0x9f | 0xfffe | 0xffff }

fn Routine.add_pilot(edit self, name: Str, stands: Str, launches: Str) {
  if not @figures.is_empty() { fail BadLine { message: "the pilots go before the figures" } }
  if keywords.any(keyword => keyword == name) or name.contains(":") {
    fail BadLine { message: "`{name}` can't be a pilot's name" }
  }

  if @pilots.any(other => other.name == name) {
    fail BadLine { message: "there are two pilots called {name}" }
  }

  pilot = Pilot { name, stands: read_across(stands), launches: read_across(launches) }
  if @pilots.last() is some(neighbor) {
    if pilot.stands <= neighbor.stands {
      fail BadLine {
        message: "list the pilots from left to right: {name} isn't right of {neighbor.name}",
      }
    }

    // Otherwise the lines would be crossed before anything was recorded.
    if pilot.launches <= neighbor.launches {
      fail BadLine { message: "{name}'s kite has to start to the right of {neighbor.name}'s" }
    }
  }

  @pilots.push(pilot)
}

fn Reader.join_last_figure(edit self, part: Part, line: Str) {
  if @routine.figures.pop() is not some(Figure { lines, action: :fly(speed, parts) }) {
    fail BadLine { message: "`and` has to come after a line that flies kites" }
  }

  if @is_speed_new {
    fail BadLine { message: "the speed goes before the whole figure, and not between its lines" }
  }

  for kite in part.kites {
    if parts.any(other => other.kites.has(kite)) {
      fail BadLine { message: "{@routine.pilots[kite].name} is already flying in this figure" }
    }
  }

  @routine.figures.push(Figure { lines: lines + [line], action: :fly(speed, parts + [part]) })
}

// Reads the words after `unwind`: perhaps "here", and then perhaps "in SECONDS".
fn read_unwind(line_number: Int, words: [Str], speed: Speed) -> Unwind {
  says_here = words is ["here", ..]
  (name, rest) = if says_here { ("unwind here", words[1..]) } else { ("unwind", words) }
  takes: Pause? = match rest {
    [] => none
    ["in", number] => read_pause(number, "the time to unwind in")
    else => fail BadLine { message: "expected `{name}`, and perhaps `in SECONDS`" }
  }

  Unwind { line_number, speed, says_here, takes }
}

// Reads "Ann Bo: LEG then LEG", which may begin with "follow".
fn Routine.read_part(self, line_number: Int, text: Str) -> Part {
  (who, some(what)) = text.cut(':')
    else fail BadLine { message: "expected a setting, or a figure such as `all: line up 10`" }
  names = who.words().list()
  follows = names.first() == "follow"
  kites = @read_kites(if follows { names[1..] } else { names[..] })
  fliers = if follows { 1 } else { kites.size }
  var legs = List<Leg>()
  words = what.words().list()
  for leg in words.split_where(word => word == "then") { legs.push(read_leg(leg, fliers)) }
  Part { line_number, kites, follows, legs }
}

fn Routine.read_kites(self, names: [Str]) -> List<Kite> {
  if @pilots.is_empty() { fail BadLine { message: "the pilots go before the figures" } }
  if names.is_empty() {
    fail BadLine { message: "expected `all` or some names before the colon" }
  }

  if names is ["all"] { return List.filled_by(@pilots.size, kite => kite) }

  var kites = List<Kite>()
  for name in names {
    kite = @pilots.find_where(pilot => pilot.name == name)
      else fail BadLine { message: "no pilot is called {name}" }
    if kites.has(kite) { fail BadLine { message: "{name} is named twice" } }
    kites.push(kite)
  }

  kites
}

fn read_leg(words: [Str], fliers: Size) -> Leg {
  match words {
    ["line", "to", ..] => {
      if words.size - 2 != fliers {
        fail BadLine { message: "expected {fliers.with_noun("point", "points")} after `line to`" }
      }

      :line_to(words[2..].map(word => read_point(word)))
    }
    ["line", ..] => :line_by(read_offset(words[1..]))
    ["loop", word, ..] if Way.from_name(word) is some(way) => read_loop(way, words[2..])
    ["loop", ..] => fail BadLine { message: "expected `clockwise` or `anticlockwise` after `loop`" }
    else => fail BadLine { message: "expected `line` or `loop`" }
  }
}

fn read_loop(way: Way, words: [Str]) -> Leg {
  has_turns = words.size >= 2 and words[words.size - 2] == "turns"
  turns = Turns.of(if has_turns { read_thousandths(words[words.size - 1]) } else { 1000 })
    else fail BadLine { message: "a loop has from 0.001 to 100 turns" }
  place = if has_turns { words[..words.size - 2] } else { words }
  center: Center = match place {
    ["around", point] => :fixed(read_point(point))
    ["around", ..] => fail BadLine { message: "expected one point after `around`" }
    else => :beside(read_offset(place))
  }

  :circle(way, center, turns)
}

// Reads "up 5" or "left 3 down 2".
fn read_offset(words: [Str]) -> Offset {
  expected = "expected directions and distances, such as `up 5` or `left 3 down 2`"
  if words.is_empty() { fail BadLine { message: expected } }

  var offset = Offset { right: 0, up: 0 }
  for pair in words.chunks(2) {
    match pair {
      ["left", number] if offset.right == 0 => offset.right = -read_length(number)
      ["right", number] if offset.right == 0 => offset.right = read_length(number)
      ["down", number] if offset.up == 0 => offset.up = -read_length(number)
      ["up", number] if offset.up == 0 => offset.up = read_length(number)
      else => fail BadLine { message: expected }
    }
  }

  offset
}

fn read_point(word: Str) -> Point {
  (x, some(y)) = word.cut(',')
    else fail BadLine { message: "expected a point such as -3,12, not `{word}`" }
  Point {
    x: read_across(x),
    y: Height.of(read_thousandths(y))
      else fail BadLine { message: "a height is from 0 to 1000 meters" },
  }
}

fn read_across(word: Str) -> Across {
  Across.of(read_thousandths(word))
    else fail BadLine { message: "a position is from -1000 to 1000 meters" }
}

fn read_length(word: Str) -> Length {
  Length.of(read_thousandths(word))
    else fail BadLine { message: "a distance is from 0.001 to 1000 meters" }
}

fn read_pause(word: Str, what: Str) -> Pause {
  if read_thousandths(word).checked_mul(1000) is some(micros) and Pause.of(micros) is some(pause) {
    return pause
  }

  fail BadLine { message: "{what} is from 0.001 to 3600 seconds" }
}

fn read_thousandths(word: Str) -> Int {
  number = Thousandths.read(word)
    else fail BadLine { message: "expected a number with at most three decimals, not `{word}`" }
  number.units
}
