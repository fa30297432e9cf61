import ./braid { Tangle }

fn frame(time: Micros, places: [(Int, Int)]) -> Frame {
  Frame { time, points: places.map(((x, y)) => Point { x, y }) }
}

fn crossings_of(frames: [Frame]) -> List<Crossing> {
  var order: List<Kite> = List.filled_by(frames[0].points.size, kite => kite)
  var found = List<Crossing>()
  for at in 1..frames.size {
    found.append(cross(edit order, frames[at - 1], frames[at], (_, _) => false))
  }

  found
}

test "the kite that's higher as they meet passes over, wherever it starts and ends" {
  start = frame(0, [(0, 10), (10, 50)])
  expect crossings_of([start, frame(1000, [(90, 500), (0, 50)])])
    == [Crossing { time: 100, left: 0, right: 1, swap: Swap { place: 0, way: :clockwise } }]

  late_climb = crossings_of([start, frame(1000, [(90, 400), (0, 50)])])
  expect late_climb.map(crossing => (crossing.over(), crossing.under())) == [(1, 0)]
}

test "stopping directly above a kite is one crossing if it goes on, and none if it turns back" {
  start = frame(0, [(0, 9), (5, 1)])
  above = frame(10, [(5, 9), (5, 1)])
  higher = frame(20, [(5, 12), (5, 1)])
  expect crossings_of([start, above, higher, frame(30, [(0, 9), (5, 1)])]).is_empty()
  expect crossings_of([start, above, higher, frame(30, [(6, 9), (5, 1)])]).map(c => c.time) == [20]
}

test "three kites that meet on one vertical cross in three pairs" {
  found = crossings_of([frame(0, [(-5, 9), (0, 5), (5, 1)]), frame(10, [(5, 9), (0, 5), (-5, 1)])])
  expect found.map(c => (c.time, c.over(), c.under())) == [(5, 0, 1), (5, 0, 2), (5, 1, 2)]
}

// So few places make ties, hits and triple meetings common.
type Near = Int where 0 <= it <= 3
type Scene = [(Near, Near); 4]

fn frames_through(scenes: [Scene]) -> List<Frame> {
  var frames: List<Frame> = [frame(0, [(0, 0), (1, 0), (2, 0), (3, 0)])]
  for scene in scenes {
    frames.push(frame(frames.size * 1000, scene.map(((x, y)) => (Int(x), Int(y)))))
  }

  frames
}

test "each pair's crossings are those seen by watching that pair alone" (scenes: List<Scene>) {
  frames = frames_through(scenes)
  found = crossings_of(frames)
  expect found.map(crossing => crossing.time).is_sorted()
  for a in 0..4 {
    for b in a + 1..4 {
      recorded = found.filter(c => min(c.left, c.right) == a and max(c.left, c.right) == b)
      expect recorded.map(c => (c.time, c.left, c.over())) == watch_pair(frames, a, b)
    }
  }
}

// Returns each crossing's time, the kite that moves right, and the kite on top.
fn watch_pair(frames: [Frame], a: Kite, b: Kite) -> List<(Micros, Kite, Kite)> {
  var seen = List<(Micros, Kite, Kite)>(), is_a_left = true
  for at in 1..frames.size {
    before = frames[at - 1].points
    after = frames[at].points
    if after[a].x == after[b].x or (after[a].x < after[b].x) == is_a_left { continue }

    share =
      F64(before[a].x - before[b].x) / F64(before[a].x - before[b].x - after[a].x + after[b].x)
    a_above = F64(before[a].y - before[b].y) * (1 - share) + F64(after[a].y - after[b].y) * share
    time = frames[at - 1].time + (share * 1000 + 1e-6).floor().to_int_clamped()
    seen.push((time, if is_a_left { a } else { b }, if a_above > -1e-6 { a } else { b }))
    is_a_left = not is_a_left
  }

  seen
}

// A kite that flies straight up or down through another could have gone by on either side, so the
// verdict on such a flight is a guess, and the report says so.
fn has_vertical_hit(before: [Point], after: [Point]) -> Bool {
  for a in 0..4 {
    for b in a + 1..4 {
      is_on_one_vertical = before[a].x == before[b].x and after[a].x == after[b].x
      if is_on_one_vertical and (before[a].y - before[b].y) * (after[a].y - after[b].y) <= 0 {
        return true
      }
    }
  }

  false
}

fn meet_on_one_spot(frames: [Frame]) -> Bool {
  for at in 1..frames.size {
    if has_vertical_hit(frames[at - 1].points, frames[at].points) { return true }
  }

  false
}

test "flying a flight backward cancels all of its crossings" (scenes: List<Scene>) {
  frames = frames_through(scenes)
  if meet_on_one_spot(frames) { return }

  var tangle = Tangle.new()
  for crossing in crossings_of(frames + frames.reversed()) { tangle.add([crossing.swap]) }
  expect tangle.is_clear()
}
