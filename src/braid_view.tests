import ./drawn_routines { Scenes, scene_text }
import ./helpers { rehearsed }

fn swaps_shown(rows: [Row], time: Micros) -> List<Swap> {
  shown = rows.filter(row => row.from <= time and time < (row.until else Int.max_value()))
  for at, row in shown { expect row.level == at }
  shown.map(row => row.swap)
}

test "after each figure, the braids show the crossings so far and the tangle" (scenes: Scenes) {
  var text = "pilot A at 0\npilot B at 2\npilot C at 4\npilot D at 6\nall: line up 3\nwait 1\n"
  var stops = List<rehearsal.Rehearsal>()
  for scene in scenes {
    text.add(scene_text(scene, left: 0, gap: 1) + "wait 1\n")
    stops.push(rehearsed(text))
  }

  entries = rehearsed(text).entries
  flown = rows_of(flown_changes(entries), 4)
  uncanceled = rows_of(uncanceled_changes(entries), 4)
  for stop in stops {
    expect swaps_shown(flown, stop.now.time - 1) == stop.entries.map(entry => entry.crossing.swap)
    expect swaps_shown(uncanceled, stop.now.time - 1) == stop.tangle.swaps
  }

  for at, row in flown {
    crossing = entries[at].crossing
    expect row.order[row.swap.place..row.swap.place + 2] == [crossing.right, crossing.left]
  }
}

test "the line that passes over is painted last" {
  (way, top) = each((braid.Way.clockwise, 0), (braid.Way.anticlockwise, 1))
  svg = draw_row(Row { level: 0, swap: Swap { place: 0, way }, order: [1, 0], from: 0 }, 40).text()
  expect svg.ends_with("stroke='{kite_color(top)}'/></g>")
}

test "a change deep in the braid draws only the rows that can be seen" {
  swaps = List.filled(200, Swap { place: 0, way: :clockwise })
  changes = [
    Change { time: 1, kept: 0, added: swaps },
    Change { time: 2, kept: 0, added: swaps[1..] },
  ]
  seen = rows_of(changes, 2).filter(row => row.is_seen)

  // One more of the old rows comes into view as the braid scrolls back for the change.
  expect seen.count(row => row.from == 1) == 17 and seen.count(row => row.from == 2) == 16
}
