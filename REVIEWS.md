# Reviews

## 2027-01-08, at b1b7360
Two bugs, neither mended.

### 1. After a circle flown in parts, a twisted landing goes unreported, or a good one is refused

    pilot A at 0
    pilot B at 7
    all: line up 20
    A: loop clockwise around 7,20 turns 0.2
    A: loop clockwise around 7,20 turns 0.2
    A: loop clockwise around 7,20 turns 0.2
    A: loop clockwise around 7,20 turns 0.2
    A: loop clockwise around 7,20 turns 0.2
    A: line down 20
    wait 2
    A: line up 20
    unwind
    all: line down 20

- **Right answer:** A goes 20 m up, once around B and 20 m down, so it lands with two crossings in the lines. Rule 7 says that every such landing is reported. With the circle written as one loop, the report does have `Landed with the lines twisted:` and `10.49 s  A (2 uncanceled)`.
- **What it did:** It lists no twisted landing, and says "The lines are clear: all 4 crossings cancel." It has A waiting 1 mm above the ground. An `unwind` straight after `A: line down 20` is accepted too, though it should be refused.

It also goes the other way:

    pilot A at -2.5
    pilot B at 2.5
    all: line up 20
    all: loop clockwise around 0,20 turns 0.4
    all: loop clockwise around 0,20 turns 0.6
    all: line down 20

- **Right answer:** Both kites land, twisted, as they do with `turns 0.5` twice. No kite goes below the ground.
- **What it did:** It exits with 1, and `line 6: B's kite would hit the ground`.

Of 231 team wheels that I flew in parts and then landed, 17 were refused like this, all in fifths or tenths of a turn. The silent case is rarer: 1 of 154 circles by a single kite. NOTES.md says that each leg ends on a whole millimeter, but allows for that only in distances between kites.

### 2. One wheel of a large grid takes minutes
This prints a routine of two figures, in which 49 kites form a 7 by 7 grid and wheel once:

    n = 7
    for i in range(n*n): print(f"pilot P{i} at {2*i - n*n + 1}")
    print("all: line to", *(f"{4*(i//n) - 2*(n-1)},{40 + 4*(i%n) - 2*(n-1)}" for i in range(n*n)))
    print("all: loop clockwise around 0,40")

- **Right answer:** A report within seconds. Nothing limits a team's size, and festivals fly grids like this. With `all: loop anticlockwise around 0,40` added, there are twice the crossings, and `n = 8` takes 0.7 s. One wheel of 64 kites in a row takes 1.7 s.
- **What it did:** It took 0.2 s for `n = 5`, 8 s for 6, 80 s for 7, and **12 minutes** for 8. Other runs shared the four cores for part of the last two. Teams of up to 16 took under 5 s in all that I tried.

### For the owner to decide
These are as README.md or NOTES.md says, but could hurt a user.
- **Should touching down within a figure count as a landing?** With twisted lines, `all: line down 15 then line up 15` from 15 m gets no warning, though the same legs as two figures are a twisted landing.
- **May the suggested moves be far longer than flying back?** One wheel the other way clears the grids above, in under a minute at speed 3. The program suggests 13 moves (4 minutes) for `n = 5`, and 102 moves (46 minutes) for `n = 7`.
- **May `unwind here` bring a row that's too close still closer?** With gaps of 1.2 m and `distance 1.3`, a pass came down to 1.136 m. It's flagged, but the usual row has room for it.

### Tried, with no fault found
- About 19,000 random routines of 2 to 6 kites, with lines, loops, follows and all four forms of `unwind`, against a model of my own with true circles. The pairs that were flagged agreed, and so did the verdict in the 11,700 with no near hit. Three of those had more crossings than the model, in brief pairs that cancel, which I put down to its 4 cm steps.
- On the same routines: nothing panicked, every picture was well-formed XML, pasted moves cleared the lines, a refusal's least time was accepted, and adding `unwind` or `unwind here` gave no close call to a routine that had none.
- Markup and odd spaces in titles and names, pilots called `then` and `here`, odd and huge numbers, a byte order mark, CR LF, routines that take no time, and 100 turns of a 500 m circle at the lowest speed.
- Saving the picture over the routine (by another path, a symbolic link, a hard link or standard input), onto a folder, and into a missing one.
- One paused frame of a 16-kite picture, in Chromium.

## 2027-01-08, second review, at 7fc5e6e
One small bug, not mended. The code is the same as in the review above, so its two bugs are still open.

### 1. In a dead-on hit, the wrong line can be recorded on top, which changes the verdict

    pilot A at -5
    pilot B at 3
    all: line to -5,20 3,24
    A: loop clockwise around 0,20
    all: line to -5,0 3,0

- **Right answer:** B hovers exactly on A's circle, being 3 m across and 4 m up from a center that's 5 m from A. NOTES.md says that in a dead-on hit "the line of the pilot further left is recorded as on top", and that crossings are judged on the true circle. So the first crossing is `A over B`, 2 are uncanceled, and the landing is twisted. That's what it reports with B at `0,25`, on the same circle.
- **What it did:** It records `B over A`, lists no twisted landing, and says "The lines are clear: all 2 crossings cancel." It does flag the hit and call the verdict a guess, so the user is warned.

That came in 24 of 48 loops through a hovering kite. Straight lines do it too, if another kite turns meanwhile. This has `B over A`, but without its last line it has `A over B`, though C is over 30 m away:

    pilot A at 0
    pilot B at 4
    pilot C at 40
    all: line to 0,10 4,11 40,15
    A B: line to 8,18 -4,15
    and C: line up 2 then line down 1

### More on the slow grids above
Smaller teams are slow too, if the routine is long and ends twisted. Six random routines of 40 figures for 16 kites took 34 to 55 s each. Two sets of 12 kites that circle opposite ways three times took 33 s. Other runs shared the cores.

### For the owner to decide
- **Should the picture replace another routine?** In a folder with two routines, `tmp/main *.kites` overwrites the second with an SVG, says nothing of it, and exits with 0. NOTES.md allows that, but the routine is lost. The command could refuse to replace a file that isn't an SVG.
- **May a long list of moves shrink the whole picture?** With 192 moves for 8 kites, Chromium fits it all into a 1920 by 1080 window, so the sky is 400 pixels wide and the text is 6 pixels high.
- **Are two letters enough for a name on the braid?** With 8 pilots, Anna, Andy and Anja are all `An…`, and only their colors tell them apart.

### Tried, with no fault found
- 5,000 random routines of 2 to 9 kites at the limits: millimeter figures, the sky's corners, squeezed rows, speeds of 0.1 and 100, and distances from 0.001 to 1000. Nothing panicked. The 3,704 that were accepted have the same report and picture as at 3e13bf0 (rule 11).
- Those 3,704 again, ending in a row: `unwind here` had the same wheels and passes as `unwind`. Each least time of an hour or less was accepted, and a hundredth less was refused.
- 150 routines of 6 to 16 kites that fly up to 60 figures and then fly them backward. All ended clear.
- 3,000 routines with one pair flying straight above another, in step or mirrored, with loops and follows. No kite crossed the one above it.
- About 7,000 dead-on hits on lines and circles. Every verdict was called a guess.
- A routine cut short at every byte, given twice over, or in Latin-1 or UTF-16, and a report piped back in. A save that fails partway leaves the old picture, and one through a link keeps the link and the file's mode.
- Six moments of the example's picture against its report, and pictures of up to 14 MB, in Chromium.
