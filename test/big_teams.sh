#!/bin/sh
# Rehearses big teams that end twisted, with and without a final `unwind`. Each run should take
# about ten seconds at most. This allows 15, and counts only the processor's time.
set -eu

pilots() {
  awk -v n="$1" 'BEGIN { for (kite = 0; kite < n; kite++) print "pilot P" kite " at " (2 * kite - n + 1) }'
}

grid() {
  pilots $(($1 * $1))
  awk -v n="$1" 'BEGIN {
    printf "all: line to"
    for (kite = 0; kite < n * n; kite++) printf " %d,%d", 4 * int(kite / n) - 2 * (n - 1), 40 + 4 * (kite % n) - 2 * (n - 1)
    print "\nall: loop clockwise around 0,40"
  }'
}

# So many kites fly so many figures to random points, in a sky 80 m wide and 50 m high.
scatter() {
  pilots "$1"
  awk -v n="$1" -v figures="$2" 'function draw() { seed = (seed * 75 + 74) % 65537; return seed }
  BEGIN {
    for (figure = 0; figure < figures; figure++) {
      printf "all: line to"
      for (kite = 0; kite < n; kite++) {
        x = draw() % 801 / 10 - 40
        printf " %.1f,%.1f", x, 1 + draw() % 491 / 10
      }
      print ""
    }
  }'
}

# Two rings of so many kites, one inside the other, circle opposite ways three times.
rings() {
  pilots $((2 * $1))
  awk -v n="$1" 'BEGIN {
    printf "all: line to"
    for (kite = 0; kite < 2 * n; kite++) {
      radius = kite < n ? 10 : 18
      angle = 6.283185 * (kite + radius / 100) / n
      printf " %.3f,%.3f", radius * cos(angle), 40 + radius * sin(angle)
      if (kite < n) inner = inner " P" kite; else outer = outer " P" kite
    }
    print "\n" inner ": loop clockwise around 0,40 turns 3"
    print "and" outer ": loop anticlockwise around 0,40 turns 3"
  }'
}

rehearse() {
  (ulimit -t 15; exec "$PROGRAM" routine out.svg > report) || { echo "$1: too slow, or refused"; exit 1; }
}

expect_moves_within() {
  takes=$(sed -n 's/^To unwind in \([0-9]*\).*/\1/p' report)
  [ "$takes" -le "$1" ] || { echo "$2: the moves take $takes s"; exit 1; }
}

# Takes the most seconds that the suggested moves may need, and the command that writes the routine.
try() {
  most=$1
  shift
  "$@" > routine
  rehearse "$*"
  expect_moves_within "$most" "$*"

  echo unwind >> routine
  rehearse "$* with an unwind"
  grep -q '^The lines are clear: all' report
}

# The times are those of the moves that a full search finds.
try 759 grid 6
try 2780 grid 7
try 2780 grid 8  # That search takes too long to be worth running, so this has the smaller grid's.
try 2170 scatter 16 40
try 1824 rings 12

# No other size of team is slow either. The moves take at most 1.6 s for each uncanceled crossing,
# which is what undoing them one by one would, and two minutes to form the row.
for shape in 'scatter 9 100' 'scatter 13 30' 'scatter 24 10' 'scatter 40 4' 'scatter 64 2' 'rings 7' 'rings 18'; do
  $shape > routine
  rehearse "$shape"
  uncanceled=$(sed -n 's/^The lines are twisted: .* \([0-9,]*\) uncanceled.*/\1/p' report | tr -d ,)
  expect_moves_within $((uncanceled * 16 / 10 + 120)) "$shape"
done

grid 6 > routine
echo 'unwind in 1' >> routine
code=0
"$PROGRAM" routine out.svg 2> err || code=$?
[ "$code" = 1 ]
grep -q 'needs at least' err
