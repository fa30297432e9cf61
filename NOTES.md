# Notes

## Open questions about the spec
None.

## Rules that must always hold
1. Every crossing is recorded once, with its two kites and its direction. If they change sides under 1 cm apart, the line of the pilot further left passes over, and the verdict is a guess. Otherwise the higher kite's line does.
2. The lines are declared clear only when the recorded crossings cancel completely, and they always are then. Only "none" has to be exact: any other count of uncanceled crossings needn't be the least.
3. Any moment when two kites are closer than the chosen distance is flagged, however brief. A miss of under 2 mm needn't be flagged, and a pair that turns at exactly the chosen distance may be.
4. Flying the suggested moves leaves the lines clear, and joining wheels doesn't raise the number of close calls.
5. The picture shows the same flight, crossings, twisted landings and moves as the report.
6. A routine that can't be read or flown is refused with its line number, and no file is changed.
7. Every landing with twisted lines is reported once, wherever it comes, and no landing with clear lines is.
8. After every `unwind`, the lines are clear, and the kites fill the same places as before it, in the pilots' order. So `unwind here` leaves each kite just where a plain `unwind` would.
9. No unwinding brings two kites too close, unless those places were too close already or the row is squeezed.
10. What follows `unwind in` or `unwind here in` starts exactly that much later, however the lines were twisted.
11. A circle flown in parts leaves a kite just where one loop would.
12. Saving a picture never destroys a routine, unless its name ends in `.svg`.

## Other rules
- **The sky** is a flat picture, seen from behind the pilots, who stand in one row. Line length, wind and the size of a kite aren't modeled.
- **A team** has at least two pilots, and its kites start in the pilots' order. A name is one word without `:` or `#`, and isn't a word that can begin a line, such as `all`, `wait` or `unwind`. It may be `here`.
- **Limits.** A figure that would take a kite below the ground, or over 1000 m up or to the side, is refused. A speed is from 0.1 to 100 m/s, a loop has at most 100 turns, and a wait or an `unwind in` is at most an hour.
- **Rounding.** Crossings, close calls, hits, rows and the ground are judged on a loop's true circle, with places rounded to the nearest millimeter. Only whether kites hit as they change sides is judged without rounding, so if they miss by under 2 mm and change sides further apart than 1 cm, rounding may decide which is higher. Unwinding moves start from the rounded places, and an `unwind` gives the exact ones back.
- **Crossing.** A kite that stops directly above or below another, or flies straight up or down through it, keeps its side until it goes on past.
- **Canceling** covers anything that real lines shed without the kites moving: a crossing and its opposite, even when other lines have to slide past first. Three plaited lines are twisted, though no two of them are wrapped.
- **A close call** is flagged on the ground too, but not at exactly the chosen distance. If rounding flags a pair that turns at that distance, it's one close call, until they stop turning or are 2 mm outside it. Its printed times are rounded outward. The picture shows it for at least 0.4 s, and kites that end too close stay marked.
- **A landing** needs the kite to have been above the ground in that figure, its start included, so touching the ground partway, waiting on it and sliding along it don't count. It's twisted whichever kites' lines are. Each such figure has one row in the report, with its end time, the kites that land in the pilots' order, and the running count, and the picture counts them just above the verdict. With none, the section and the count are left out.
- **The usual row** is where unwinding is flown, and where the suggested moves end, in the air and in the pilots' order. It's in front of the pilots, spaced at 1.5 times the chosen distance (rounded up to a meter, and at least 3 m), and is flown at no more than one such space a second, unless `unwind in` needs more.
- **A squeezed row** is one that would have been over 900 m wide. There, joining wheels or flying them together may change which pairs are too close, and flying them together may give more close calls than flying them in turn.
- **Below the suggested moves,** the report lists their close calls, and any that's still going on when they begin, with the times and least distance of its whole spell.
- **Joining wheels.** When the same kites wheel the same way twice, and no move in between flies any of them, the two wheels are one move, in the place of the earlier one. A move has at most 100 turns, and the rest goes into another, in the place of the first half turn that didn't fit.
- **The order of moves.** After joining, each wheel or pass goes into the figure just after the last one that flies any of its kites, below any moves that are already there. Suggested moves are numbered in that order.
- **An `unwind` returns** by "Return to the heights" and then "Return to the places", each left out if nobody would move. Stacked places count in the order that their lines had.
- **`unwind here`** keeps a plain `unwind`'s figures and words for its wheels and passes. It stays in a row whose gap is under the chosen distance, even if the moves bring the kites closer still.
- **The least time** that a refused `unwind in` or `unwind here in` gives is for the moves that would be flown, at the routine's speed rounded down to a tenth, and is rounded up to hundredths. If it's over an hour, the refusal also says that it's over the limit. Too little time is never a reason to use the usual row. If a kite is on the ground too, the refusal is for that.
- **In the report, an `unwind`** has a row that ends in `# at speed 3` or `# already clear`, and each move's words end its first line. Hovering has no row. Its figures count in the routine's length, crossings, close calls and verdict.
- **A team of over eight** has a long tangle canceled less thoroughly, so its count may be higher than a small team's would be. Its search for a short list of moves gives up after a fixed amount of work, and the tangle is then undone layer by layer, mostly by wheels of two neighbors. Those usually take less time to fly.
- **In the picture, each move** has its words on a line of their own while it's flown. Every suggested move is listed, however many there are. Those of an `unwind` aren't listed, numbered or cut. On the timeline they have the color of the suggested moves, and hovering has that of a wait.
- **A name on a braid** changes lanes with its strand, and may be off it only while the braid is scrolling. It's cut to fit its lane, down to two letters.
- **A viewer that can't animate** shows the moment at which the routine ends.
- **Saving.** Through a symbolic link, the picture replaces the file that the link leads to, so that's the name that has to end in `.svg`. A file that can't be read isn't replaced unless its name does. A pipe, a device or `/dev/stdout` is written to, and not replaced. A mistake in the routine is reported before a file that isn't a picture.
