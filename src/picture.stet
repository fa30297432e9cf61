// Lays out the animated picture of a rehearsal.
import markup
import ./animation { Key, Movie, px }
import ./braid_view
import ./rehearsal { Landing, Rehearsal }
import ./report
import ./routine { Routine }
import ./sky { meters, seconds }
import ./sky_view
import ./style { danger, faint, figure_fill, good, ink, move_fill, page, shortened, twisted }
import ./unwinding { Unwinding }

const border = 20.0
const panels_top = 56.0
const caption_height = 18.0
const letter_width = 0.6  // as a share of the font's size
const gutter = 12.0
const moves_top = 80.0
const move_columns = 3
const move_width = 410.0
const move_height = 24.0
const final_hold = 2_500_000

// The movie has the routine and then the unwinding. Its still moment is the routine's end.
pub fn draw(plan: Routine, flown: Rehearsal, unwound: Unwinding) -> Text {
  whole = unwound.rehearsal
  movie = Movie { length: whole.now.time + final_hold, still: flown.now.time }
  braid_width = braid_view.width(plan.pilots.size)
  flown_left = border + sky_view.width + gutter
  uncanceled_left = flown_left + braid_width + gutter
  width = uncanceled_left + braid_width + border
  most_captions = whole.figures.map(figure => max(figure.moves().size, 1)).max()
    else panic("a routine has figures")
  timeline_top = panels_top + sky_view.height + 26 + F64(most_captions) * caption_height
  height =
    timeline_top + moves_top + F64(unwound.moves.size.ceil_div(move_columns)) * move_height + 8
  svg: Html = """
    <svg xmlns='http://www.w3.org/2000/svg' viewBox='0 0 {width} {height}' font-family='sans-serif'>
    <title>{plan.title}</title>
    {braid_view.clip_path(plan.pilots.size)}
    <rect width='{width}' height='{height}' fill='{page}'/>
    <text x='{border}' y='38' font-size='22' font-weight='bold' fill='{ink}'>{shortened(plan.title, 56)}</text>
    <g transform='translate({border} {panels_top})'>{sky_view.draw(movie, whole)}</g>
    <g transform='translate({flown_left} {panels_top})'>
    {braid_view.draw_flown(movie, plan.pilots, whole.entries)}</g>
    <g transform='translate({uncanceled_left} {panels_top})'>
    {braid_view.draw_uncanceled(movie, plan.pilots, whole.entries)}</g>
    <g transform='translate({border} {timeline_top})'>
    {draw_captions(movie, flown, whole, width - 2 * border)}
    {draw_timeline(movie, plan, whole)}
    {draw_landings(flown.twisted_landings(), whole)}{draw_verdict(flown)}
    {draw_moves(movie, flown, unwound)}
    </g>
    </svg>
    """
  svg.xml() + "\n"
}

// Says which figure or moves are being flown. Only the suggested moves have numbers.
fn draw_captions(movie: Movie, flown: Rehearsal, whole: Rehearsal, width: F64) -> List<Html> {
  var captions = List<Html>(), number = 0
  for at, figure in whole.figures {
    var lines = List<Text>()
    match figure.role {
      :written | :unwind(_) => lines.push(shortened(figure.lines.join(" "), 108))
      :hover => lines.push("Hovering, with the lines clear")
      :moves(moves) if at < flown.figures.size =>
        lines = moves.map(move => "Unwinding: {move.summary}")
      :moves(moves) => for move in moves {
        number += 1
        lines.push(shortened("Unwinding, move {number}: {move.summary}", 108))
      }
    }

    caption = draw_caption(lines, if figure.role is :moves(_) { good } else { ink }, width)
    captions.push(movie.during(figure.flight.start, figure.flight.end, caption))
  }

  captions
}

// The last line is just above the timeline. One that's too long for `width` gets smaller letters.
fn draw_caption(lines: [Text], color: Str, width: F64) -> Html {
  var texts = List<Html>()
  for at, line in lines {
    y = -16 - F64(lines.size - 1 - at) * caption_height
    size = min(width / (F64(line.char_count()) * letter_width), 14)
    texts.push("<text y='{y}' font-size='{px(size)}' fill='{color}'>{line}</text>")
  }

  "{texts}"
}

// In pixels per microsecond.
fn timeline_scale(whole: Rehearsal) -> F64 { sky_view.width / F64(max(whole.now.time, 1)) }

// A bar with a block for each figure, and a red mark for each close call.
fn draw_timeline(movie: Movie, plan: Routine, whole: Rehearsal) -> Html {
  scale = timeline_scale(whole)
  var blocks = List<Html>()
  for figure in whole.figures {
    x = F64(figure.flight.start) * scale
    length = F64(figure.flight.end - figure.flight.start) * scale
    color = if figure.role is :moves(_) { move_fill } else { figure_fill }
    blocks.push(
      "<rect x='{px(x)}' width='{px(length)}' height='14' fill='{color}' stroke='{page}'/>"
    )
  }

  for call in whole.lookout.calls {
    x = F64(call.start) * scale
    length = max(F64(call.end - call.start) * scale, 3)
    blocks.push("<rect x='{px(x)}' y='-3' width='{px(length)}' height='20' fill='{danger}'/>")
  }

  calls = whole.lookout.calls.size
  keys = [0, movie.still, whole.now.time].map(time => Key { time, numbers: [F64(time) * scale, 0] })
  """
    {blocks}{movie.moved(keys, "<path d='M0-6V20' stroke='{ink}' stroke-width='2'/>")}
    <g font-size='12' fill='{faint}'>
    <text y='36' fill='{if calls == 0 { faint } else { danger }}'>{calls.with_noun("close call", "close calls")} under {meters(plan.distance)} m</text>
    <text x='{sky_view.width}' y='36' text-anchor='end'>{seconds(whole.now.time)} s</text>
    </g>
    """
}

// Marks each twisted landing on the timeline, and counts them just above the verdict. The mark is
// an arrowhead, to differ from a close call's in shape as well as in color.
fn draw_landings(landings: [Landing], whole: Rehearsal) -> Html {
  if landings.is_empty() { return "" }

  var marks = List<Html>()
  for landing in landings {
    x = F64(landing.time) * timeline_scale(whole)
    marks.push("<path d='M{px(x)} 0l-7-11h14z' fill='{twisted}' stroke='{page}'/>")
  }

  count = landings.size.with_noun("twisted landing", "twisted landings")
  "{marks}<text x='240' y='36' font-size='12' font-weight='bold' fill='{twisted}'>{count}</text>"
}

fn draw_verdict(flown: Rehearsal) -> Html {
  (color, advice) = if flown.is_clear() { (good, "") } else { (twisted, " To unwind:") }
  """
    <text y='66' font-size='16' fill='{faint}'>The routine ends at {seconds(flown.now.time)} s.
    <tspan font-weight='bold' fill='{color}'>{report.verdict(flown)}{advice}</tspan></text>
    """
}

// Lists the suggested moves down the columns, and lights each one as it's flown.
fn draw_moves(movie: Movie, flown: Rehearsal, unwound: Unwinding) -> List<Html> {
  per_column = unwound.moves.size.ceil_div(move_columns)
  light: Html =
    "<rect width='{move_width - 8}' height='{move_height - 2}' rx='4' fill='{move_fill}'/>"
  var moves = List<Html>()
  for figure in unwound.rehearsal.figures[flown.figures.size..] {
    flight = figure.flight
    for move in figure.moves() {
      at = moves.size
      x = F64(at / per_column) * move_width
      y = moves_top + F64(at % per_column) * move_height
      moves.push("""
        <g transform='translate({x} {y})'>{movie.during(flight.start, flight.end, light)}
        <text x='8' y='16' font-size='13' fill='{ink}'>{at + 1}. {shortened(move.summary, 54)}</text></g>
        """)
    }
  }

  moves
}
