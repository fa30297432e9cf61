// Plays an animated SVG from its text, as a viewer would, so that a test can see what's on show.
import html
import ./sky { Micros }

data Animation { target: Text, is_linear: Bool, times: List<F64>, values: List<Text> }
data Element { tag: html.Tag, parent: Size?, text: Text = "", animation: Animation? = none }

pub type Player { elements: List<Element> }

// An element that's visible. `x` and `y` are how far it and its parents are moved, and `animated`
// is the present value of what it animates.
pub data Shape { tag: html.Tag, text: Text, x: F64, y: F64, animated: List<F64> }

pub fn Shape.get(self, attribute: Str) -> Text { @tag.get(attribute) else "" }
pub fn Shape.number(self, attribute: Str) -> F64 { numbers_in(@get(attribute))[0] }

pub fn numbers_in(text: Str) -> List<F64> {
  text
    .replace("M", " ")
    .replace("V", " ")
    .replace("C", " ")
    .words()
    .filter_map(word => word.to_float())
}

pub fn Player.new(svg: Str) -> Player {
  var elements = List<Element>(), open = List<Size>()
  for token in html.tokens(svg) {
    match token {
      :start(tag) if tag.name.starts_with("animate") =>
        elements[open[open.size - 1]].animation = animation_of(tag)
      :start(tag) => {
        elements.push(Element { tag, parent: open.last() })
        if not tag.is_self_closing { open.push(elements.size - 1) }
      }
      :end(name) => expect open.pop() is some(at) and elements[at].tag.name == name
      :text(text) => if open.last() is some(at) { elements[at].text.add(text) }
      :comment(_) => {}
    }
  }

  expect open.is_empty()
  Player { elements }
}

fn animation_of(tag: html.Tag) -> Animation {
  shares = attribute(tag, "keytimes").split(';').map(share => numbers_in(share)[0])
  values: List<Text> = attribute(tag, "values").split(';').map(value => "{value}")
  is_linear = attribute(tag, "calcmode") == "linear"

  // A viewer ignores an animation that breaks any of these.
  expect shares.size == values.size and shares[0] == 0
  for at in 1..shares.size { expect shares[at - 1] <= shares[at] <= 1 }
  if is_linear { expect shares.last() == 1 }

  length = numbers_in(attribute(tag, "dur").trim_suffix("s"))[0] * 1e6
  target = tag.get("type") else attribute(tag, "attributename")
  Animation { target, is_linear, times: shares.map(share => share * length), values }
}

fn attribute(tag: html.Tag, name: Str) -> Str { tag.get(name) else panic("an animation has this") }

fn Animation.key_at(self, time: Micros) -> Size {
  @times.partition_point(key => key <= F64(time)) - 1
}

fn Animation.numbers_at(self, time: Micros) -> List<F64> {
  key = @key_at(time)
  from = numbers_in(@values[key])
  if not @is_linear { return from }

  to = numbers_in(@values[key + 1])
  share = (F64(time) - @times[key]) / (@times[key + 1] - @times[key])
  List.filled_by(from.size, at => from[at] + (to[at] - from[at]) * share)
}

// Returns the numbers that a property has without its animation.
fn unanimated(tag: html.Tag, target: Str) -> List<F64> {
  value = tag.get(if target is "translate" | "rotate" { "transform" } else { target }) else "0"
  if target == "display" { [] } else { numbers_in(value.replace("(", " ").replace(")", " ")) }
}

// Returns the shapes in the order painted. With no time, they're those of a viewer that can't
// animate.
pub fn Player.view(self, time: Micros?) -> List<Shape> {
  var shapes = List<Shape>(), origins = Map<Size, (F64, F64)>()
  for at, element in @elements {
    (x, y) = if element.parent is some(parent) {
      origins.get(parent) else continue
    } else {
      (0.0, 0.0)
    }

    transform = element.tag.get("transform") else ""
    var shift = numbers_in((transform.strip_prefix("translate(") else "0 0").trim_suffix(")"))
    var is_hidden = element.tag.get("display") == "none", animated = List<F64>()
    if time is some(now) and element.animation is some(animation) {
      animated = animation.numbers_at(now)
      if animation.target == "translate" { shift = animated }
      if animation.target == "display" {
        is_hidden = animation.values[animation.key_at(now)] == "none"
      }
    }

    if is_hidden { continue }
    if time is none and element.animation is some(animation) {
      animated = unanimated(element.tag, animation.target)
    }

    origins[at] = (x + shift[0], y + shift[1])
    shapes.push(Shape {
      tag: element.tag,
      text: element.text,
      x: x + shift[0],
      y: y + shift[1],
      animated,
    })
  }

  shapes
}
