#!/bin/sh
# Each of 100,000 trips has two places of its own, so there are 200,000 warnings. None may be lost,
# and the hundred trips that start in each minute have to stay in the order they were listed.
set -eu
. "$(dirname "$0")/helpers.sh"

awk "$awk_helpers"'
function warn(direction, place, n) {
  print "blocks: warning: no trip or deadhead leads " direction " \"" place n "\" (trip " n ")" > "expected"
}
BEGIN {
  print "trip,from,start,to,end" > "trips.csv"
  for (n = 0; n < 100000; n++)
    print n ",A" n "," clock(1500 - n % 1000) ",B" n "," clock(1530 - n % 1000) > "trips.csv"

  for (first = 999; first >= 0; first--)
    for (n = first; n < 100000; n += 1000) { warn("to", "A", n); warn("from", "B", n) }
}'

"$PROGRAM" trips.csv > out 2> warnings
cmp expected warnings
tail -n 1 out | grep -F 'Minimum fleet: 100,000 buses for 100,000 trips'
