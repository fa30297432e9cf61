# Kite Team Rehearsal

Kite teams can fly with their lines twisted together, as long as they undo the twists before landing. This command lets a team leader try a routine on paper first. You write down where the pilots stand and which figures they fly. It times the figures, records which line passes over which, and cancels the crossings that undo each other. It warns you of kites that come too close or land with the lines twisted, and suggests moves that unwind what's left.

## Rehearsing a routine

A routine is a text file. In this one, which is `examples/pair.kites`, two kites climb 16 m and circle each other once:

    title Pair practice
    pilot Ann at -2
    pilot Bo at 2
    all: line up 16
    all: loop clockwise around 0,16

Build the command, and then give it the routine and a name for the picture:

    stet build
    tmp/main examples/pair.kites tmp/pair.svg

It prints this report:

    Pair practice: 2 kites, 3.57 s

       0.00 s  all: line up 16
       2.00 s  all: loop clockwise around 0,16
       2.39 s    1. Ann over Bo, left to right (1 uncanceled)
       3.17 s    2. Bo over Ann, left to right (2 uncanceled)

    No kites come closer than 2 m.

    The lines are twisted: 2 crossings, 2 uncanceled.

    To unwind in 3.30 s, add these lines at the end, and land after them:
      speed 3
      # 1. Move sideways to 3 m apart
      all: line to -1.5,16 1.5,16
      # 2. Wheel one turn anticlockwise: Ann and Bo
      Ann Bo: loop anticlockwise around 0,16 turns 1

The report lists each figure with its crossings, and counts the crossings that are uncanceled so far. Then come the close calls, any twisted landings, and the verdict on the lines. If they end twisted, it suggests moves, which you can paste at the end of the routine. In a *wheel*, neighbors in a row circle their middle. In a *pass*, one kite flies over or under some others, which shift to make room.

Open `tmp/pair.svg` in a browser to watch the routine, followed by the suggested moves. Beside the sky, the braid of the lines grows, both as flown and after canceling, with each pilot's name at the top of their strand. A timeline shows the close calls in red, and has an amber arrowhead at each twisted landing. For a longer routine, try `examples/sunday.kites`.

The picture replaces an existing file only if its name ends in `.svg`, it begins with `<svg`, or it's empty, and it never replaces the routine itself. Otherwise nothing is changed, and there's no report.

The exit code is 0 whatever the verdict, 1 for a mistake in the routine, 2 for a wrong command line, a file that can't be read or one that isn't a picture, and 3 if the output can't be written.

## Writing a routine

A routine lists the pilots, then any settings, and then the figures. A `#` begins a comment, except in the title.

    title Loops and follows
    pilot Ann at -3            # list the pilots from left to right
    pilot Bo at 3 kite 4       # the kite starts in front of its pilot, unless you say where
    distance 2                 # flag kites closer than this (2 if left out)
    speed 8                    # for the figures below it (8 if left out)

    all: line up 15
    all: loop clockwise down 3
    follow Bo Ann: line right 4 then loop clockwise down 4 then line right 9
    Ann: line to -4,15
    and Bo: line to 4,15
    all: loop anticlockwise around 0,15 turns 0.5
    wait 1

Numbers are meters and seconds, with up to three decimals. A point `X,Y` is X to the right, as the pilots see it, and Y above the ground. Kites start on the ground. A figure is `all` or some names, a colon, and legs joined by `then`:

| Leg | What each kite does |
|-|-|
| `line right 4 up 2` | Flies straight by that much. The directions are `left`, `right`, `up` and `down`. |
| `line to -4,15 4,15` | Flies straight to its own point. Give one for each kite, in the order named. |
| `loop clockwise down 3` | Circles a center that's 3 m below it. The other way is `anticlockwise`. |
| `loop clockwise around 0,15` | Circles that point, so that a group wheels. Either loop may end in `turns 0.5`. |

- After `follow`, the first kite named flies the legs. Each of the others heads for where the kite ahead began, takes its route, and flies as far as the leader.
- A line that begins with `and` is flown along with the one above it. A `speed` goes before the whole figure, so an `and` line is refused if one comes between them.
- A figure's kites start and finish together. The one with the longest way flies at `speed`, and kites that aren't named hover.

Kites under 1 cm apart have hit, and the verdict is then a guess, whatever the chosen distance. If they change sides that close, the line of the pilot further left is on top. Otherwise the higher kite's line is.

## Unwinding

The suggested moves clear the lines, but they aren't always the fewest that would, and may take far longer than flying the routine backward. Wheels and passes that share no kites are flown together. A team of over eight with a long tangle may get many small moves.

Those moves start from wherever the routine ends. So for a routine that lands, put `unwind` before the landing instead, as `examples/landing.kites` does:

    title Pair practice
    pilot Ann at -2
    pilot Bo at 2
    all: line up 16
    all: loop clockwise around 0,16
    unwind
    all: line down 16

The command `tmp/main examples/landing.kites tmp/landing.svg` lists the moves where they're flown:

    Pair practice: 2 kites, 9.04 s

       0.00 s  all: line up 16
       2.00 s  all: loop clockwise around 0,16
       2.39 s    1. Ann over Bo, left to right (1 uncanceled)
       3.17 s    2. Bo over Ann, left to right (2 uncanceled)
       3.57 s  unwind  # at speed 3
       3.57 s  all: line to -1.5,16 1.5,16  # Move sideways to 3 m apart
       3.73 s  Ann Bo: loop anticlockwise around 0,16 turns 1  # Wheel one turn anticlockwise: Ann and Bo
       4.52 s    3. Bo over Ann, right to left (1 uncanceled)
       6.09 s    4. Ann over Bo, right to left (0 uncanceled)
       6.87 s  all: line to -2,16 2,16  # Return to the places
       7.04 s  all: line down 16

    No kites come closer than 2 m.

    The lines are clear: all 4 crossings cancel.

`unwind` may stand wherever `wait` may. If the lines are clear there, it takes no time. Otherwise the team flies the moves that would be suggested if the routine ended there, at the speed that would be suggested, and returns to the places that it had: first up or down, and then sideways. The leftmost pilot's kite takes the leftmost place, and so on, so a kite may not get its own place back. Later figures go on from there, at the routine's own speed. An `unwind` with twisted lines and a kite on the ground is refused.

`unwind in 8` takes exactly 8 seconds, to keep time with the music. All the moves are flown at the lowest speed, in tenths of a meter a second, that fits them in, and the kites hover for the rest. If that's faster than the routine's `speed` at that line, it's refused, and you're told the least time that would do.

`unwind here` and `unwind here in 8` stay in the row that the kites are already flying. They have to be at one height and evenly spaced, both to the millimeter, and at least 1 m apart. The team then flies just the wheels and passes, while kites that are in no move hover, and each kite ends where `unwind` would leave it. Without `in`, the speed is one gap a second, or the routine's if that's slower.

Sometimes the line is flown as it would be without `here`, and the report then says `in the usual row`. That happens in three cases:
- The kites aren't in such a row.
- A move there would go below the ground, leave the sky, or need a center between two millimeters.
- A move there would cause a close call, in a row that isn't too close already. A wheel needs a gap just over the chosen distance, and a pass needs up to 1.2 times that distance.

## What's proved

A flight is cut into steps in which every kite flies straight, and the proofs start from those steps. These are proved:
- **Every step of every figure is checked,** in order, from the launch to the end of the suggested moves. That includes the figures that an `unwind` adds.
- **In each step, two kites that change sides are recorded exactly once,** the right way around, and with the time at which they pass. The higher one is on top, unless the crossing is recorded as a hit. Then the left pilot's line is, and the verdict says that it's a guess. Which crossings are hits is only tested. The record has a step's crossings in the order in which they happen, and has nothing else.
- **Each crossing's place in the braid is that of its own two kites,** when the lines are followed from the pilots' hands.
- **If the verdict says that the lines are clear, the recorded crossings cancel completely.** The same goes for the crossings so far, wherever the running count is 0. What's left after canceling is always the same tangle as the record. "The same" is defined by Dynnikov's coordinates, and that these tell all tangles apart is a published theorem.
- **Every instant of every step at which two kites are too close is within the times of one of that pair's close calls,** however brief it is.
- **Every landing that's found counts as twisted, unless the crossings up to then cancel completely.** Finding which kites land, and which crossings came before, is only tested. A kite lands if it ends a figure at height 0, to the nearest millimeter.
- **An `unwind in` that's accepted takes exactly its time,** with or without `here`, and however the lines were twisted.
- **The search for an `unwind in`'s speed finds the lowest that fits,** in tenths of a meter a second. It gives up only if none fits, up to the routine's speed.
- **`unwind here` counts the kites' places as a row just when they're level, evenly spaced and at least 1 m apart,** and the speed that it picks for that row is never over the routine's. Whether it then stays in that row is only tested.
- **No file is written until the routine has been read and flown,** so one that's refused changes nothing.
- **The picture is saved only where the check for other files has just allowed it.** Which files that check allows is only tested.

The proofs are about runs that finish. They don't rule out the command stopping with an internal error.

Some rules are checked on every run, and the command stops with an error if one is broken. The suggested moves are flown, and have to leave the lines clear. Every `unwind`, with or without `here`, has to leave the lines clear, and the kites in the same places as before, in the pilots' order. The moves of an `unwind in` mustn't run over its time.

## What's only tested

- **Reading.** Tests check that a routine is read as it's written, and that a wrong one is refused.
- **Flying.** Tests compare the steps with an independent model that flies the figures on true circles. They check that rounding doesn't build up from leg to leg, so that a circle flown in parts ends where one loop would, and that kites which fly one directly above the other get no crossing.
- **Close calls.** Against that model, kites that are over 2 mm inside the chosen distance are flagged, and those over 2 mm outside it aren't. In between, rounding places to millimeters decides. Tests also check that nothing is flagged needlessly, where one close call ends and the next begins, and each one's least distance.
- **Hits.** Tests check that a crossing or a close call counts as a hit when its kites are under 1 cm apart.
- **Canceling.** Against an independent model of braids, lines whose crossings cancel completely are always found to be clear. If they don't cancel, the count of uncanceled ones may be more than the least possible.
- **Suggested moves.** Tests check that the moves cause no new close call, unless their row has to be squeezed to fit the sky. They check that wheels of the same kites are joined into one move without adding a close call, and that moves which share no kites are flown together, each as early as it can be.
- **`unwind`.** Tests compare it with a model that pastes in the suggested moves and the return. They check that it brings no kites too close, unless their places were or the row is squeezed, and that it's refused on the ground.
- **`unwind here`.** Against a model that shifts those moves, it flies the same wheels and passes in the kites' own row, at the right speed, and uses the usual row just when it has to. Tests check that it adds no close call, unless the row was too close already or the usual one is squeezed.
- **The time to unwind.** Tests check how long the moves take, that they're flown at the speed that was picked for them, and the least time that a refused `unwind in` or `unwind here in` gives.
- **Big teams.** Tests check that teams up to an 8 by 8 grid are rehearsed in seconds, and how long their moves take to fly.
- **The report.** Tests check that it lists every crossing, close call and move. Against the models of flight and of braids, it lists each twisted landing once, and no landing with clear lines.
- **The picture.** Tests play the SVG, and compare its kites and lines with the model, and its close calls, twisted landings, braid and moves with the report. They also check that each name is on its own strand.
