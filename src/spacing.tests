// Watches a kite that hovers at 0,5000 and one that passes through these places, a second apart.
fn calls_along(places: [(Int, Int)], distance: Length) -> List<CloseCall> {
  var frames = List<Frame>()
  for second, (x, y) in places {
    frames.push(Frame {
      time: second * 1_000_000,
      points: [Point { x: 0, y: 5000 }, Point { x, y }],
    })
  }

  var lookout = Lookout.new(distance, frames[0])
  for at in 1..frames.size { lookout.watch(frames[at - 1], frames[at]) }
  lookout.calls
}

test "a brief pass between two frames is flagged, with its times and least distance" {
  [call] = calls_along([(-1_000_000, 5300), (1_000_000, 5300)], 500)[..] else panic("there's one")
  expect (call.start - 499_800).abs() <= 1 and (call.end - 500_200).abs() <= 1
  expect call.nearest == 300 and not call.is_hit()
}

test "exactly the chosen distance isn't too close" {
  expect calls_along([(-900, 5500), (900, 5500), (300, 5400), (400, 5400)], 501).size == 2
  expect calls_along([(-900, 5500), (900, 5500), (300, 5400), (400, 5400)], 500).is_empty()
}

test "a spell over several steps is one call, and a later one is another" {
  calls = calls_along([(200, 5000), (100, 5000), (100, 5000), (900, 5000), (400, 5000)], 500)
  expect calls.map(call => (call.start, call.nearest)) == [(0, 100), (3_800_000, 400)]
  expect calls.map(call => call.end) == [2_500_000, 4_000_000]
}

test "kites that start too close are flagged, even if they never move" {
  expect calls_along([(1, 5000)], 2)
    == [CloseCall { first: 0, second: 1, start: 0, end: 0, nearest: 1 }]
}

test "flying through another kite is a hit" {
  expect calls_along([(0, 4000), (0, 7000)], 500).map(call => call.is_hit()) == [true]
  expect calls_along([(-700, 4700), (1400, 5600)], 500).map(call => call.is_hit()) == [true]
}

test "the longest step that a routine can have gets exact times" {
  // Two kites swap corners of the sky at 0.1 m/s.
  (low, high) = (Point { x: -reach, y: 0 }, Point { x: reach, y: reach })
  start = Frame { time: 0, points: [low, high] }
  var lookout = Lookout.new(2000, start)
  lookout.watch(start, Frame { time: 22_360_679_775, points: [high, low] })
  expect lookout.calls
    == [CloseCall { first: 0, second: 1, start: 11_170_339_887, end: 11_190_339_888, nearest: 0 }]
}

type Nearby = Int where -9 <= it <= 9

test "a moment is inside a call exactly when the kites are too close" (
  first: (Nearby, Nearby),
  rest: List<(Nearby, Nearby)>,
) {
  start: List<(Nearby, Nearby)> = [first]
  places = (start + rest).map(((x, y)) => (x * 100, 5000 + y * 100))
  calls = calls_along(places, 500)
  for step in 1..places.size {
    (from_x, from_y) = places[step - 1]
    (to_x, to_y) = places[step]
    for percent in 0..=100 {
      x = F64(from_x) + F64((to_x - from_x) * percent) / 100
      y = F64(from_y) + F64((to_y - from_y) * percent) / 100
      apart = x.hypot(y - 5000)
      time = (step - 1) * 1_000_000 + percent * 10_000
      around = calls.filter(call => call.start <= time <= call.end)
      if apart < 499.999 {
        expect around.size == 1 and F64(around[0].nearest) <= apart + 1e-6
      }

      if apart > 500.001 { expect around.is_empty() }
    }
  }
}
