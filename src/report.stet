// Words the outcome of a rehearsal for the team leader.
import ./crossings { Crossing }
import ./rehearsal { FlownFigure, Landing, Rehearsal }
import ./routine { Pilot, Routine }
import ./sky { Micros, meters, seconds }
import ./spacing { CloseCall }
import ./unwinding { Unwinding }
import ./wording { listed }

const ends_on_ground = """
  The routine ends with a kite on the ground, so the moves below start from there.
  For moves that are all in the air, put `unwind` before the landing.

  """

pub fn write(routine: Routine, flown: Rehearsal, unwinding: Unwinding) -> Text {
  var text = "{routine.title}: {flown.pilots.size} kites, {seconds(flown.now.time)} s\n\n"
  for figure in flown.figures { text.add(timeline(flown, figure)) }
  text.add("\n" + close_calls(routine, flown.lookout.calls))
  landings = flown.twisted_landings()
  if not landings.is_empty() { text.add("\n" + landed_twisted(landings, flown.pilots)) }
  text.add("\n{verdict(flown)}\n")
  if not flown.is_clear() {
    if flown.now.points.any(point => point.y == 0) { text.add(ends_on_ground) }
    text.add("\n" + suggestion(routine, flown.now.time, unwinding))
  }

  text
}

// The moves can be pasted into the routine as they are, so their summaries are comments.
fn suggestion(routine: Routine, start: Micros, unwinding: Unwinding) -> Text {
  takes = seconds(unwinding.rehearsal.now.time - start)
  var text = "To unwind in {takes} s, add these lines at the end, and land after them:\n"
  text.add("  speed {meters(unwinding.speed)}\n")
  for index, move in unwinding.moves {
    text.add("  # {index + 1}. {move.summary}\n")
    for line in move.lines { text.add("  {line}\n") }
  }

  calls = unwinding.rehearsal.lookout.calls.filter(call => call.end > start)
  if not calls.is_empty() {
    text.add("\nTake care while unwinding. " + close_calls(routine, calls))
  }

  text
}

pub fn verdict(flown: Rehearsal) -> Text {
  claim result.starts_with(
    if flown.is_clear() { "The lines are clear" } else { "The lines are twisted" }
  )
  claim if flown.entries.any(entry => entry.crossing.is_hit) {
    result.ends_with("That's a guess, since kites hit each other.")
  }

  crossed = flown.entries.size
  finding = if not flown.is_clear() {
    "The lines are twisted: {crossed.with_noun("crossing", "crossings")}, {flown.tangle.swaps.size.with_commas()} uncanceled."
  } else if crossed == 0 {
    "The lines are clear: they never cross."
  } else {
    "The lines are clear: all {crossed.with_commas()} crossings cancel."
  }

  if flown.has_hit() { "{finding} That's a guess, since kites hit each other." } else { finding }
}

// Lists a figure and its crossings, with the time of each.
fn timeline(flown: Rehearsal, figure: FlownFigure) -> Text {
  lines = commented(figure)
  if lines.is_empty() { return "" }

  var text = "{time_column(figure.flight.start)}{lines.join("\n" + " ".repeat(11))}\n"
  for at in figure.first_entry..figure.end_entry {
    entry = flown.entries[at]
    passing = describe(entry.crossing, flown.pilots)
    text.add(time_column(entry.crossing.time))
    text.add("  {at + 1}. {passing} ({entry.uncanceled()} uncanceled)\n")
  }

  text
}

// Returns a figure's lines, with a comment on each that begins an `unwind` or one of its moves.
fn commented(figure: FlownFigure) -> List<Text> {
  match figure.role {
    :written => figure.lines
    :unwind(:already_clear) => with_comment(figure.lines, "already clear")
    :unwind(:as_asked(speed)) => with_comment(figure.lines, "at speed {meters(speed)}")
    :unwind(:not_here(speed)) =>
      with_comment(figure.lines, "at speed {meters(speed)}, in the usual row")
    :moves(moves) => moves.flat_map(move => with_comment(move.lines, move.summary))
    :hover => []
  }
}

fn with_comment(lines: [Text], comment: Str) -> List<Text> {
  ["{lines[0]}  # {comment}"] + lines[1..]
}

fn describe(crossing: Crossing, pilots: [Pilot]) -> Text {
  direction = if crossing.over() == crossing.left { "left to right" } else { "right to left" }
  "{pilots[crossing.over()].name} over {pilots[crossing.under()].name}, {direction}"
}

fn close_calls(routine: Routine, calls: [CloseCall]) -> Text {
  if calls.is_empty() {
    return "No kites come closer than {meters(routine.distance)} m.\n"
  }

  var text = "Closer than {meters(routine.distance)} m:\n"
  for call in calls.sorted_by(call => call.start) {
    pair = "{routine.pilots[call.first].name} and {routine.pilots[call.second].name}"
    how_near = if call.is_hit() { "they hit" } else { "down to {meters(call.nearest)} m" }

    // The end is rounded up, so that the printed times cover the whole spell.
    until = seconds(call.end.round_up(10_000))
    text.add("{time_column(call.start)}{pair} until {until} s, {how_near}\n")
  }

  text
}

fn landed_twisted(landings: [Landing], pilots: [Pilot]) -> Text {
  var text = "Landed with the lines twisted:\n"
  for landing in landings {
    names = listed(landing.kites.map(kite => pilots[kite].name))
    text.add("{time_column(landing.time)}{names} ({landing.uncanceled} uncanceled)\n")
  }

  text
}

fn time_column(time: Micros) -> Text { "{seconds(time).pad_start(7)} s  " }
