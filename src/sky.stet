// Positions in the sky, as the pilots see it, in millimeters, and times, in whole microseconds.
//
// A position comes in two forms. Kites are flown from Place to Place, in floats, so that rounding
// can't build up. Each step is then judged on the nearest Points, in whole numbers, so that which
// kite is higher or nearer is worked out exactly. hits.stet explains the one exception.

// No kite line is near a kilometer long, and this bound keeps the exact arithmetic in range.
pub const reach = 1_000_000

pub type Across = Int where -reach <= it <= reach  // Positive is to the pilots' right.
pub type Height = Int where 0 <= it <= reach
pub type Length = Int where 1 <= it <= reach
pub type Micros = Int

pub data Point { x: Across, y: Height }

// Where a kite really is. Each leg goes on from here, and not from the nearest Point.
pub data Place { x: F64, y: F64 }

pub fn Point.place(self) -> Place { Place { x: F64(@x), y: F64(@y) } }

pub fn Place.moved(self, right: F64, up: F64) -> Place { Place { x: @x + right, y: @y + up } }

pub fn Place.distance_to(self, other: Place) -> F64 { (@x - other.x).hypot(@y - other.y) }

pub fn Place.nearest_point(self) -> Point {
  in_sky(self) catch _ { panic("a figure that leaves the sky is refused") }
}

pub type OutOfSky = below_ground | too_far

// Returns the nearest Point, or fails if that would be outside the sky.
pub fn in_sky(place: Place) -> Point {
  (x, y) = (nearest_millimeter(place.x), nearest_millimeter(place.y))
  if y < 0 { fail OutOfSky.below_ground }
  Point { x: Across.of(x) else fail OutOfSky.too_far, y: Height.of(y) else fail OutOfSky.too_far }
}

// Rounds a coordinate. Two kites in one column have to stay in one, though a float may put one of
// them just under a half and the other just over. So the line is drawn a little below the half.
fn nearest_millimeter(coordinate: F64) -> Int { whole((coordinate + 0.500_001).floor()) }

// For claims: any moment of a step, however finely it's cut, as the parts gone and still to go.
pub spec data Instant { gone: Int, to_go: Int } where gone >= 0 and to_go >= 0 and gone + to_go > 0

// A place whose coordinates are multiplied by an Instant's `gone + to_go`, to keep them whole.
pub spec data Scaled { x: Int, y: Int }

pub spec fn place_at(from: Point, to: Point, moment: Instant) -> Scaled {
  Scaled {
    x: from.x * moment.to_go + to.x * moment.gone,
    y: from.y * moment.to_go + to.y * moment.gone,
  }
}

// The whole microseconds of a step that are gone at that moment, and those still to go.
pub spec fn time_gone(duration: Int, moment: Instant) -> Int {
  opaque
  (duration * moment.gone).floor_div(moment.gone + moment.to_go)
}

pub spec fn time_to_go(duration: Int, moment: Instant) -> Int {
  time_gone(duration, Instant { gone: moment.to_go, to_go: moment.gone })
}

pub fn whole(number: F64) -> Int {
  number.round().to_int() else panic("lengths and times fit an Int")
}

// Writes millimeters as meters, in the way that a routine does.
pub fn meters(millimeters: Int) -> Text {
  Thousandths.units(millimeters).text().without_trailing_zeros()
}

// Rounds down to hundredths.
pub fn seconds(time: Micros) -> Text { "{time / 1_000_000}.{(time / 10_000 % 100).zero_pad(2)}" }

pub type Thousandths = Decimal(3)

expect meters(-1500) == "-1.5" and meters(20_000) == "20" and meters(0) == "0"
