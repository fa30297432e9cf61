// SVG animation on one clock that repeats. A viewer that can't animate shows one still moment.
import markup
import ./sky { Micros }

pub data Movie { length: Micros, still: Micros }

// An attribute's numbers at one time. A list of keys starts at time 0, and its times never fall.
pub data Key { time: Micros, numbers: List<F64> }

// Rounds to a tenth of a pixel.
pub fn px(number: F64) -> Text { "{(number * 10).round() / 10 + 0}" }

pub fn numbers_text(numbers: [F64]) -> Text { numbers.map(number => px(number)).join(" ") }

// Shows `content` from one time until another, or until the movie ends.
pub fn Movie.during(self, from: Micros, until: Micros?, content: Html) -> Html {
  end = min(until else @length, @length)
  if from >= end { return "" }

  change = @element(:display, ["none", "inline", "none"], [0, from, end])
  if from <= @still < end {
    "<g>{change}{content}</g>"
  } else {
    "<g display='none'>{change}{content}</g>"
  }
}

// Moves `content` steadily from each key's x and y to the next's.
pub fn Movie.moved(self, keys: [Key], content: Html) -> Html {
  "<g transform='translate({@at_still(keys)})'>{@animate(:translate, keys)}{content}</g>"
}

// Turns `content` to each key's angle in degrees, at that key's time.
pub fn Movie.turned(self, keys: [Key], content: Html) -> Html {
  "<g transform='rotate({@at_still(keys)})'>{@animate(:rotate, keys)}{content}</g>"
}

// Returns the numbers of the last key that the still moment has reached.
pub fn Movie.at_still(self, keys: [Key]) -> Text {
  key = keys.last_where(key => key.time <= @still) else panic("keys start at time 0")
  numbers_text(key.numbers)
}

pub table Property | opening: Str                                | mode: Str {
  translate        | "animateTransform attributeName='transform' type='translate'" | "linear"
  rotate           | "animateTransform attributeName='transform' type='rotate'" | "discrete"
  points           | "animate attributeName='points'"            | "linear"
  dash_offset      | "animate attributeName='stroke-dashoffset'" | "linear"
  display          | "animate attributeName='display'"           | "discrete"
}

// Returns the element that animates its parent's property. The last key holds to the movie's end.
pub fn Movie.animate(self, property: Property, keys: [Key]) -> Html {
  values = keys.map(key => numbers_text(key.numbers))
  times = keys.map(key => key.time)
  @element(property, values + [values[values.size - 1]], times + [@length])
}

// Html takes no data in `values`, so this is written unescaped. Keep it private, and give it only
// numbers and fixed words.
fn Movie.element(self, property: Property, values: [Text], times: [Micros]) -> Html {
  shares = times.map(time => (F64(time) / F64(@length)).round_to(7).without_exponent())
  timing = "calcMode='{property.mode}' dur='{F64(@length) / 1e6}s' repeatCount='indefinite'"
  markup.any_html(
    "<{property.opening} {timing} keyTimes='{shares.join(";")}' values='{values.join(";")}'/>"
  )
}

test "an animation's last key holds until the movie ends" {
  keys = [Key { time: 0, numbers: [-0.04, 2.26] }, Key { time: 1_000_000, numbers: [5, 6] }]
  svg = Movie { length: 4_000_000, still: 2_000_000 }.moved(keys, "").text()
  expect svg.contains("translate(5 6)") and svg.contains("dur='4s'")
  expect svg.contains("keyTimes='0;0.25;1' values='0 2.3;5 6;5 6'")
}
