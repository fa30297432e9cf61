// Picks the speed of an unwinding. `ways` has the longest way that a kite flies in each of its
// figures, which sets that figure's time at any speed.
import ./flight
import ./routine { Mistake, Routine, Speed, Unwind, longest_pause }
import ./rows { wanted_spacing }
import ./sky { Micros, meters, seconds }

// The turns are tight, so a kite takes at least a second to go from one place in the row to the
// next.
pub fn gentle_speed(plan: Routine, speed: Speed) -> Speed { min(speed, wanted_spacing(plan)) }

const speed_step = 100  // a tenth of a meter a second

// Returns the lowest speed that flies the ways in time, unless that's over the routine's.
pub fn speed_to_fit(ways: [F64], time: Micros, request: Unwind) -> Speed {
  claim if succeeds {
    result % 100 == 0 and result <= request.speed and time_at(result, ways) <= time
  }

  // No speed that fits is passed over, or refused.
  claim every tenths in 1..request.speed / 100 + 1 {
    if time_at(tenths * 100, ways) <= time { succeeds and result <= tenths * 100 }
  }

  most_steps = request.speed / speed_step
  for steps in 1..most_steps + 1 {
    if time_at(steps * speed_step, ways) <= time { return steps * speed_step }
  }

  least = least_time(ways, request.speed)
  var message =
    "at speed {meters(request.speed)}, unwinding needs at least {seconds(least)} seconds"
  if least > longest_pause { message.add(", which is more than `unwind in` allows") }
  fail Mistake { line_number: request.line_number, message }
}

// Returns the least time, in whole hundredths, that `unwind in` accepts at the routine's speed.
pub fn least_time(ways: [F64], speed: Speed) -> Micros {
  time_at(speed / speed_step * speed_step, ways).round_up(10_000)
}

fn time_at(speed: Speed, ways: [F64]) -> Micros { ways.sum(way => flight.time_to_fly(way, speed)) }
