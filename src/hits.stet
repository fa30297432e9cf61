// Kites under 1 cm apart have hit. That's tested in three places, which answer three questions.
//
// Which line is on top? `hits_in_passing`, below, says whether two kites hit just as they change
// sides. If so, the crossing `is_hit`, and has the left pilot's line on top. A hit at any other
// moment doesn't count here. This one uses true Places, because in a steep pass, a millimeter of
// rounding to the side is many up or down.
//
// Is the verdict a guess? `Lookout.has_seen_hit` says whether any two kites have hit at any moment,
// going by their rounded Points. They needn't have crossed, and if the chosen distance is under
// 1 cm they needn't have a close call either. Rounding can hide a hit that `hits_in_passing` finds,
// so the verdict asks `Rehearsal.has_hit`, which counts both kinds.
//
// Does a row of the report say "they hit"? `CloseCall.is_hit` goes by that one call's least
// distance, which is the rounded one that the row would otherwise print. It decides nothing else.
import ./flight { Flight, Frame }
import ./routine { Kite }
import ./sky { Micros }

pub const hit_distance = 10  // millimeters

// In millimeters. Lengths that differ by less than this are really equal.
const float_error = 1e-6

// Says whether `left`, which is right of `right` in the last of the frames so far, hit it as they
// changed sides. It finds that moment on the kites' true ways.
pub fn hits_in_passing(flight: Flight, left: Kite, right: Kite, so_far: [Frame]) -> Bool {
  before = so_far.last_where(frame => not is_past(flight, left, right, frame.time))
  var early = before?.time else flight.start
  var late = so_far[so_far.size - 1].time
  while late - early > 1 {
    middle = early + (late - early) / 2
    if is_past(flight, left, right, middle) { late = middle } else { early = middle }
  }

  [early, late].all(time => {
    gap = flight.place(left, time).distance_to(flight.place(right, time))
    gap < F64(hit_distance) - float_error
  })
}

fn is_past(flight: Flight, left: Kite, right: Kite, time: Micros) -> Bool {
  flight.place(left, time).x > flight.place(right, time).x + float_error
}
