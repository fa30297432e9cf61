# Notes

## Open questions about the spec
- **What does "cancel" cover?** We take it as anything that real lines shed without the kites moving: a crossing and its opposite, even when other lines have to slide past first. Counting each pair's wraps isn't enough, since three lines can be plaited while no two of them are wrapped.
- **Is the sky flat?** We take it as a flat picture, seen from behind the pilots, who stand in one row. Line length, wind and the size of a kite aren't given, so they aren't modeled. Kites are never nearer in the air than in this picture.
- **What does a kite do while others fly?** It hovers, as a four-line kite can.
- **Which line is on top when two kites hit dead on?** Nobody can say. We record the earlier-listed pilot's as on top, flag the hit, and say that the verdict is a guess.

## Rules that must always hold
1. Every crossing is recorded once, with its two kites and its direction. The higher kite's line is the one that passes over.
2. The lines are declared clear only when the recorded crossings cancel completely, and they always are then.
3. Any moment when two kites are closer than the chosen distance is flagged, however brief.
4. Flying the suggested moves leaves the lines clear.
5. The picture shows the same flight, crossings and moves as the report.
6. A routine that can't be read or flown is refused with its line number, and no file is changed.
