// Parts of circles, which are what a loop is made of.
import math { tau }
import ./sky { Place, whole }

// A kite that starts its loop at `center + arm` turns from the angle `from` to the angle `to`.
// Those are in radians, anticlockwise from that start. The center may be outside the sky.
pub data Arc { center: Place, arm: (F64, F64), from: F64, to: F64 }

fn Arc.radius(self) -> F64 { @arm.0.hypot(@arm.1) }

pub fn Arc.length(self) -> F64 { @radius() * (@to - @from).abs() }

fn Arc.angle(self, share: F64) -> F64 { @from + (@to - @from) * share }

// Returns the part between two shares of the arc, each from 0 to 1.
pub fn Arc.between(self, first: F64, last: F64) -> Arc {
  Arc { ..self, from: @angle(first), to: @angle(last) }
}

// Returns the place after a share of the arc.
pub fn Arc.place(self, share: F64) -> Place {
  angle = @angle(share)
  (cos, sin) = (angle.cos(), angle.sin())
  (x, y) = @arm
  @center.moved(x * cos - y * sin, x * sin + y * cos)
}

// Returns those of the circle's rightmost, highest, leftmost and lowest places that the arc passes.
pub fn Arc.extremes(self) -> List<Place> {
  radius = @radius()
  least_angle = @arm.1.atan2(@arm.0) + min(@from, @to)
  var places = List<Place>()
  for quarter, (right, up) in [(radius, 0.0), (0.0, radius), (-radius, 0.0), (0.0, -radius)] {
    if (tau * F64(quarter) / 4 - least_angle).floor_mod(tau) <= (@to - @from).abs() {
      places.push(@center.moved(right, up))
    }
  }

  places
}

// In millimeters, so it's less than what rounding a place can change.
const most_stray = 0.25

// Returns how many equal straight lines it takes to stay within `most_stray` of the arc. One that
// spans an angle strays by radius * angle² / 8 at most.
pub fn Arc.chords_needed(self) -> Int {
  whole(((@to - @from).abs() * (@radius() / (8 * most_stray)).sqrt()).ceil())
}
