// Lays out the animated picture of a rehearsal.
import markup
import ./animation { Key, Movie, px }
import ./rehearsal { Rehearsal }
import ./report { seconds }
import ./routine { Routine }
import ./sky { meters }
import ./sky_view
import ./style { danger, faint, good, ink, page, panel, shortened, twisted }
import ./unwinding { Unwinding }

const border = 20.0
const panels_top = 56.0
const timeline_top = panels_top + sky_view.height + 44
const final_hold = 2_500_000

// The movie has the routine and then the unwinding. Its still moment is the routine's end.
pub fn draw(plan: Routine, flown: Rehearsal, unwound: Unwinding) -> Text {
  whole = unwound.rehearsal
  movie = Movie { length: whole.now.time + final_hold, still: flown.now.time }
  width = sky_view.width + 2 * border
  height = timeline_top + 84
  svg: Html = """
    <svg xmlns='http://www.w3.org/2000/svg' viewBox='0 0 {width} {height}' font-family='sans-serif'>
    <title>{plan.title}</title>
    <rect width='{width}' height='{height}' fill='{page}'/>
    <text x='{border}' y='38' font-size='22' font-weight='bold' fill='{ink}'>{shortened(plan.title, 56)}</text>
    <g transform='translate({border} {panels_top})'>{sky_view.draw(movie, whole)}</g>
    <g transform='translate({border} {timeline_top})'>
    {draw_captions(movie, flown, unwound)}
    {draw_timeline(movie, plan, whole)}
    <text y='66' font-size='16' font-weight='bold' fill='{if flown.is_clear() { good } else { twisted }}'>{report.verdict(flown)}</text>
    </g>
    </svg>
    """
  svg.xml() + "\n"
}

// Says which figure or move is being flown.
fn draw_captions(movie: Movie, flown: Rehearsal, unwound: Unwinding) -> List<Html> {
  var captions = List<Html>()
  for at, figure in unwound.rehearsal.figures {
    move = at - flown.figures.size
    (words, color) = if move < 0 {
      (figure.lines.join(" "), ink)
    } else {
      ("Unwinding, move {move + 1}: {unwound.moves[move].summary}", good)
    }

    caption: Html = "<text y='-16' font-size='14' fill='{color}'>{shortened(words, 108)}</text>"
    captions.push(movie.during(figure.flight.start, figure.flight.end, caption))
  }

  captions
}

// A bar with a block for each figure, and a red mark for each close call.
fn draw_timeline(movie: Movie, plan: Routine, whole: Rehearsal) -> Html {
  scale = sky_view.width / F64(max(whole.now.time, 1))
  var blocks = List<Html>()
  for at, figure in whole.figures {
    x = F64(figure.flight.start) * scale
    length = F64(figure.flight.end - figure.flight.start) * scale
    color = if at < plan.figures.size { "#41598a" } else { "#2f7d5b" }
    blocks.push(
      "<rect x='{px(x)}' width='{px(length)}' height='14' fill='{color}' stroke='{page}'/>"
    )
  }

  for call in whole.lookout.calls {
    x = F64(call.start) * scale
    length = max(F64(call.end - call.start) * scale, 3)
    blocks.push("<rect x='{px(x)}' y='-3' width='{px(length)}' height='20' fill='{danger}'/>")
  }

  calls = whole.lookout.calls.size
  keys = [0, movie.still, whole.now.time].map(time => Key { time, numbers: [F64(time) * scale, 0] })
  """
    {blocks}{movie.moved(keys, "<path d='M0-6V20' stroke='{ink}' stroke-width='2'/>")}
    <g font-size='12' fill='{faint}'>
    <text y='36' fill='{if calls == 0 { faint } else { danger }}'>{calls.with_noun("close call", "close calls")} under {meters(plan.distance)} m</text>
    <text x='{sky_view.width}' y='36' text-anchor='end'>{seconds(whole.now.time)} s</text>
    </g>
    """
}
