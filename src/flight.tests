import ./drawn_routines { Sketches, routine_text }
import ./flight_model { Model, spot_of }
import ./routine as routines

const team = "pilot Ann at -4\npilot Bo at 0\npilot Cy at 4\nspeed 10\nall: line up 20\n"

// Returns the last figure of a routine in which three kites first climb for two seconds.
fn last_flight(figures: Str) -> Flight {
  var flights = fly_all(routines.read(team + figures))
  flights.pop() else panic("the team climbs")
}

fn fly_all(plan: routines.Routine) -> List<Flight> {
  var time = 0, from = launch(plan.pilots).places()
  var flights = List<Flight>()
  for figure in plan.figures {
    flight = fly(figure, time, from, plan.pilots)
    time = flight.end
    from = flight.last_places
    flights.push(flight)
  }

  flights
}

fn points_at(flight: Flight, time: Micros) -> List<(Int, Int)> {
  flight.frame_at(time).points.map(point => (Int(point.x), Int(point.y)))
}

test "the longest path sets the time, the others keep pace, and the rest hover" {
  flight = last_flight("Ann: line left 6 up 8\nand Cy: line to 4,15")
  expect flight.start == 2_000_000 and flight.end == 3_000_000
  expect points_at(flight, 2_500_000) == [(-7000, 24_000), (0, 20_000), (4000, 17_500)]
}

test "a wait takes its time, and a line to the same place takes none" {
  expect last_flight("wait 1.5").end == 3_500_000
  expect last_flight("Bo: line to 0,20").frames().is_empty()
}

test "a loop turns the right way, in the time that its circle takes" {
  flight = last_flight("all: loop clockwise down 5")
  duration = flight.end - flight.start
  expect F64(duration).is_near(tau * 5 / 10 * 1e6, 2000)
  (x, y) = points_at(flight, flight.start + duration / 4)[1]
  expect (x - 5000).abs() <= 1 and (y - 15_000).abs() <= 1
  expect points_at(flight, flight.end) == points_at(flight, flight.start)
}

test "a loop around one point wheels the team" {
  flight = last_flight("all: loop anticlockwise around 0,20 turns 0.25")
  expect points_at(flight, flight.end) == [(0, 16_000), (0, 20_000), (0, 24_000)]
}

test "followers take the leader's corners, and keep their gaps" {
  flight = last_flight("follow Cy Bo Ann: line up 3 then line right 3")
  expect flight.end - flight.start == 600_000
  expect points_at(flight, flight.end) == [(2000, 20_000), (4000, 22_000), (7000, 23_000)]
  expect flight.frames().map(frame => frame.time) == [2_300_000, 2_400_000, 2_600_000]
}

test "a figure that leaves the sky is refused" {
  expect last_flight("wait 1\nBo: loop clockwise down 10.001") fails Mistake {
    line_number: 7,
    message: "Bo's kite would hit the ground",
  }

  expect last_flight("Bo: line up 1\nand Cy: line right 997") fails Mistake {
    line_number: 7,
    message: "Cy's kite would fly more than 1000 meters up or to the side",
  }
}

test "times strictly rise at the extremes of size and speed" {
  figure = each(
    "speed 100\nall: loop clockwise up 0.001 turns 3",
    "speed 100\nfollow all: loop clockwise up 0.002 then line left 0.001",
    "speed 0.1\nAnn: loop clockwise up 490 turns 100\nand Bo: line to 1000,1000",
  )
  flight = last_flight(figure)
  for track in flight.tracks {
    for at in 1..track.size { expect track[at - 1].time < track[at].time }
  }

  expect flight.frames().last()?.time == flight.end
}

test "a loop that leaves the sky only between two waypoints is refused" {
  // Each circle's radius is 50 m. From `touching` it reaches the edge, and from `over` 1 mm past.
  far = "fly more than 1000 meters up or to the side"
  (touching, over, outcome) = each(
    ("0,10", "0,9.999", "hit the ground"),
    ("0,910", "0,910.001", far),
    ("920,50", "920.001,50", far),
    ("-980,50", "-980.001,50", far),
  )
  circle = "loop {each(Way.all).name} right 30 up 40"
  expect last_flight("Bo: line to {touching} then {circle}") succeeds
  expect last_flight("Bo: line to {over} then {circle} turns 0.1") succeeds
  expect last_flight("Bo: line to {over} then {circle}") fails Mistake { line_number: 6, message }
    and message == "Bo's kite would {outcome}"
}

test "a follower that stops partway around a loop stops on the circle" {
  // Bo is 4 m, or 0.04 radians, short of the top of a circle of 100 m around 4,120.
  flight = last_flight("follow Cy Bo: loop anticlockwise up 100 turns 0.5")
  expect points_at(flight, flight.end)[1..] == [(7999, 219_920), (4000, 220_000)]
}

test "a follower that stops just past a waypoint still ends on the nearest millimeter" {
  flight = last_flight("""
    all: line to -4.314,382.159 -2,400 6,400
    follow Bo Cy Ann: loop anticlockwise around -4,403 turns 1.125 then loop anticlockwise down 3 turns 0.85
    """)
  expect points_at(flight, flight.end)[0] == (-7081, 404_874)  // It's -7080.52 before rounding.
}

test "even a loop of a millimeter takes the time that its circle does" {
  flight = last_flight("Bo: loop clockwise left 0.001 turns 0.25")
  expect flight.end - flight.start == 157
}

test "every frame has the kites where the model has them" (sketches: Sketches) {
  plan = routines.read(routine_text(sketches))
  model = Model.new(plan)
  var now = launch(plan.pilots)
  for flight in fly_all(plan) {
    for frame in flight.frames() {
      for kite, point in frame.points {
        // Rounding once moves a place by up to 0.71 mm, however many legs came before. And
        // a follower lags by its last piece until the figure ends, if that's too short to time.
        expect spot_of(point).distance_to(model.spot(kite, frame.time)) < 0.71 + 0.2
      }

      now = frame
    }
  }

  expect F64(now.time) == model.end
}

test "a kite lands from a loop that's above the ground only between two waypoints" {
  flight = last_flight("all: line down 20\nBo: loop clockwise right 1 down 31.821 turns 0.01")
  expect flight.tracks[1].all(waypoint => waypoint.point().y == 0)
  expect flight.landing_kites() == [1]
}

test "a kite lands from a millimeter up, but not by stopping there or in a figure of no time" {
  expect last_flight("Bo: line down 19.999").landing_kites().is_empty()
  expect last_flight("Bo: line down 19.999\nBo: line down 0.001").landing_kites() == [1]
  expect last_flight("Bo: line down 20\nBo: line to 0,0").landing_kites().is_empty()
}

test "a follower whose last piece is too short to time still ends exactly where it should" {
  // Ann has 0.17 mm to go after its last waypoint.
  loops = "loop anticlockwise down 1 turns 0.68 then loop anticlockwise down 1 turns 1.19"
  flight = last_flight("follow Cy Bo Ann: {loops}")
  angle = tau * 1.87 - 8
  exact = Place { x: 4000 - 1000 * angle.sin(), y: 19_000 + 1000 * angle.cos() }
  expect flight.last_places[0].distance_to(exact) < 1e-6
}
