# Notes

## Open questions about the spec
None.

## Rules that must always hold
1. Every crossing is recorded once, with its two kites and its direction. If they change sides under 1 cm apart, the line of the pilot further left passes over, and the verdict is a guess. Otherwise the higher kite's line does.
2. The lines are declared clear only when the recorded crossings cancel completely, and they always are then. Only "none" has to be exact: any other count of uncanceled crossings needn't be the least.
3. Any moment when two kites are closer than the chosen distance is flagged, however brief. A miss of under 2 mm needn't be flagged, and a pair that turns at exactly the chosen distance may be.
4. Flying the suggested moves leaves the lines clear, and joining wheels doesn't raise the number of close calls.
5. The picture shows the same flight, crossings, twisted landings and moves as the report.
6. A routine that can't be read or flown is refused with its line number, and no file is changed.
7. Every landing with twisted lines is reported once, wherever it comes, and no landing with clear lines is.
8. After every `unwind`, the lines are clear, and the kites fill the same places as before it, in the pilots' order. So `unwind here` leaves each kite just where a plain `unwind` would.
9. No unwinding brings two kites too close, unless those places were too close already or the row is squeezed.
10. What follows `unwind in` or `unwind here in` starts exactly that much later, however the lines were twisted.
11. A circle flown in parts leaves a kite just where one loop would.
12. Saving a picture never destroys a routine, unless its name ends in `.svg`.

## Other rules
- Canceling covers anything that real lines shed without the kites moving: a crossing and its opposite, even when other lines have to slide past first. Three lines that are plaited are twisted, though no two of them are wrapped.
- The sky is a flat picture, seen from behind the pilots, who stand in one row. Line length, wind and the size of a kite aren't modeled.
- A kite hovers while others fly.
- A hit makes the verdict a guess, even if the kites don't change sides. It's only listed as a close call if it's also under the chosen distance. A kite that flies straight up or down through another keeps its side.
- A kite that stops directly above or below another hasn't crossed it until it goes on past.
- Kites at exactly the chosen distance aren't flagged. Close calls, crossings and the ground are judged on a loop's true circle, whatever its size.
- Rounding doesn't build up: each leg goes on from exactly where the last one ended, in one figure or many, and an `unwind` gives those exact places back. Unwinding moves start from the nearest whole millimeters.
- Crossings, close calls, rows and the ground are judged on places rounded to the nearest millimeter. So a distance between moving kites can be off by up to 2 mm either way, and a pair at exactly the chosen distance may be flagged as it turns. That's one close call, which lasts until the pair stops turning or is 2 mm outside the distance.
- Kites on the ground are flagged like any others. A hit is a distance under 1 cm, after that rounding, but whether kites change sides that close is judged without it. If they miss by under 2 mm and change sides further apart, rounding may decide which is higher.
- A close call's printed times are rounded outward, and the picture shows it for at least 0.4 s. Kites that end too close stay marked.
- A kite lands when it ends a figure at height 0, having been above the ground at some moment of that figure, its start included. Touching the ground partway isn't a landing, and nor is waiting on it or sliding along it. A landing is twisted if the crossings up to the end of that figure don't cancel completely, whichever kites' lines they're in.
- The report lists twisted landings between the close calls and the verdict, in a section that's left out if there are none. Each such figure has one row, with its end time, the kites that land in the pilots' order, and the running count.
- The picture marks each twisted landing with an amber arrowhead on the timeline. If there are any, it counts them just above the verdict.
- A team has at least two pilots, and its kites start in the pilots' order. A name is one word without `:` or `#`, and isn't a word that can begin a line, such as `all`, `wait` or `unwind`. It may be `here`.
- `#` begins a comment, except in the title.
- A figure that would take a kite below the ground, or over 1000 m up or to the side, is refused. A speed is from 0.1 to 100 m/s, a loop has at most 100 turns, and a wait is at most an hour.
- Except in the kites' own row, unwinding begins by forming the usual row. That's in front of the pilots, spaced at 1.5 times the chosen distance (rounded up to a meter, and at least 3 m), and is flown at no more than one such space a second, unless `unwind in` needs more. A row that would be over 900 m wide is squeezed, which can cause close calls. Below the suggested moves, the report lists those, and any close call that's still going on when the moves begin, with the times and least distance of its whole spell. Unwinding ends with the kites in the air, in the pilots' order.
- When the same kites wheel the same way twice in the unwinding, and no move in between flies any of them, the two wheels are one move, in the place of the earlier one. A move has at most 100 turns, and the rest goes into another, in the place of the first half turn that didn't fit.
- After joining, each wheel or pass goes into the figure just after the last one that flies any of its kites, below any moves that are already there. Suggested moves are numbered in that order.
- In a squeezed row, joining wheels or flying them together may change which pairs are too close. Flying them together may also give more close calls than flying them in turn would, and all are flagged.
- `unwind here` stays in the kites' own row if they're at one height and evenly spaced, both to the millimeter, with gaps of at least 1 m. It flies a plain `unwind`'s wheels and passes, in the same figures and words, with this row's centers and gap, and no other moves. Its speed is one gap a second, or the routine's if that's slower. `here` goes straight after `unwind`.
- If there's no such row, or one of those moves would go below the ground, leave the sky, need a fourth decimal or break rule 9, the line is flown as without `here`, and its row in the report ends in `, in the usual row`. A row whose gap is under the chosen distance is too close already, so the kites stay in it, even if the moves bring them closer still, and every close call is flagged.
- `unwind here` uses the usual row rather than add a close call to a row that has none. That goes even for a wheel at exactly the chosen distance, which rounding flags.
- The speed and any least time of an `unwind here in` come from the moves that would be flown. Too little time is a refusal, and never a reason to use the usual row.
- An `unwind` returns by "Return to the heights" and then "Return to the places", each left out if nobody would move. Stacked places count in the order that their lines had.
- In the report, an `unwind` has a row that ends in `# at speed 3` or `# already clear`, and each of its moves' first lines ends in the move's words. Hovering has no row. Its figures count in the routine's length, crossings, close calls and verdict.
- The least time that a refused `unwind in` gives is for the routine's speed rounded down to a tenth, and is rounded up to hundredths. If a kite is on the ground too, the refusal is for that. If the moves need over an hour, it still gives that time, and says that it's over the limit.
- While moves are flown, the picture shows each one's words on a line of its own. Those of an `unwind` are never cut, have no numbers, and aren't in the list of suggested moves. On the timeline they have the color of the suggested moves, and hovering has that of a wait.
- In both braids, and in the still picture, each name stands at the top end of its own pilot's strand, and changes lanes with it. It may be off its strand only while the braid is scrolling.
- Through a symbolic link, the picture replaces the file that the link leads to, so that's the name that has to end in `.svg`. A file that can't be read isn't replaced unless its name does. A pipe, a device or `/dev/stdout` is written to, and not replaced. A mistake in the routine is reported before a file that isn't a picture.
- The suggested moves needn't be the shortest, and may take far longer than flying the routine backward.
- For a team of over eight, the search for a short list of moves gives up after a fixed amount of work. The tangle is then undone layer by layer, mostly by wheels of two neighbors, flown together. That's often many more moves, but they usually take less time to fly.
- For a team of over eight, a long tangle is canceled less thoroughly, so its count may be higher than a small team's would be. Whether the lines are clear is still exact.
- The picture lists every suggested move, even if a viewer then shrinks it to fit. A name on the braid is cut to fit its lane, down to two letters.
- A viewer that can't animate shows the moment at which the routine ends.
