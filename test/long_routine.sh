#!/bin/sh
# Rehearses 500 figures for eight kites, and expects clear lines once it has added `unwind` lines,
# or the suggested moves.
set -eu

awk 'BEGIN {
  for (kite = 0; kite < 8; kite++) print "pilot P" kite " at " (4 * kite - 14)
  print "all: line up 30"
  seed = 1
  for (figure = 0; figure < 500; figure++) {
    seed = (seed * 75 + 74) % 65537
    first = seed % 7
    last = first + 1 + int(seed / 7) % (7 - first)
    names = ""
    for (kite = first; kite <= last; kite++) names = names " P" kite
    way = int(seed / 64) % 2 ? "clockwise" : "anticlockwise"
    print names ": loop " way " around " (2 * (first + last) - 14) ",30"
  }
}' > routine

"$PROGRAM" routine out.svg > report
grep -q '^The lines are twisted' report
tail -n 1 out.svg | grep -q '</svg>'

awk '{ print } NR % 100 == 9 { print "unwind in 3600" } NR % 100 == 59 { print "unwind" }' routine > timed
"$PROGRAM" timed out.svg > timed_report
grep -q '^The lines are clear: all [0-9,]* crossings cancel.$' timed_report
grep -q '^No kites come closer' timed_report

sed 's/^unwind/unwind here/' timed > in_row
"$PROGRAM" in_row out.svg > in_row_report
grep -q '^The lines are clear: all [0-9,]* crossings cancel.$' in_row_report
grep -q '^No kites come closer' in_row_report
[ "$(grep -c 'unwind here.*# at speed [0-9.]*$' in_row_report)" = 10 ]

sed '1,/^To unwind/d' report >> routine
"$PROGRAM" routine out.svg > report
grep -q '^The lines are clear: all [0-9,]* crossings cancel.$' report
grep -q '^No kites come closer' report
