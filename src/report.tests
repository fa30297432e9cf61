import ./braid_model { windings }
import ./drawn_routines { Hops, hop_text, hopping_team }
import ./flight_model { Model }
import ./helpers { Run, rehearsed }
import ./routine as routines { Kite }

fn lands(model: Model, kite: Kite, start: Micros, end: Micros) -> Bool {
  heights = List.filled_by(101, at => model.spot(kite, start + (end - start) * at / 100).y.round())
  heights.last() == 0 and heights.any(height => height > 0)
}

test "the report lists just the landings that the models find twisted, each once" (hops: Hops) {
  var text = copy hopping_team, start = 0, rows = ""
  for hop in hops {
    text.add(hop_text(hop))
    model = Model.new(routines.read(text))
    so_far = rehearsed(text)
    end = sky.whole(model.end)
    names =
      [0, 1, 2].filter(kite => lands(model, kite, start, end)).map(kite => so_far.pilots[kite].name)
    start = end
    if windings(3, so_far.entries.map(entry => entry.crossing.swap)) == windings(3, []) { continue }

    who = match names[..] {
      [] => continue
      [only] => "{only}"
      [first, second] => "{first} and {second}"
      else => "A, B and C"
    }

    rows.add("{time_column(end)}{who} ({so_far.tangle.swaps.size} uncanceled)\n")
  }

  printed = Run(text).printed()
  section =
    printed.cut_text("\nThe lines are ").0.cut_text("\n\nLanded with the lines twisted:\n").1
  if rows.is_empty() { expect section is none } else { expect section == rows }
}
