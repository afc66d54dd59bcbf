#!/bin/sh
# Without a depot, a full table of deadheads takes seconds, whatever its times are like.
set -eu

# write_day SHAPE TRIPS writes trips that are scattered among 200 places, and all the drives between
# those. In a corridor, every trip goes from its first half to its second.
write_day() {
  awk -v shape="$1" -v count="$2" '
  function clock(t) { return sprintf("%d:%02d", t / 60, t % 60) }
  function random(n) { seed = seed * 16807 % 2147483647; return seed % n }
  function drive(a, b) {
    if (shape == "flat") return 20
    if (shape == "zones") return int(a / 50) == int(b / 50) ? 10 : 20
    if (shape == "corridor") return 1 + int(0.6 * (a > b ? a - b : b - a))
  }
  BEGIN {
    seed = 1
    print "trip,from,start,to,end" > "trips.csv"
    for (n = 0; n < count; n++) {
      a = random(200); b = random(200); start = 300 + random(1200)
      if (shape == "corridor") { a %= 100; b = 100 + b % 100 }
      print n ",P" a "," clock(start) ",P" b "," clock(start + 15 + random(55)) > "trips.csv"
    }

    print "from,to,minutes" > "listed.csv"
    for (a = 0; a < 200; a++)
      for (b = 0; b < 200; b++) if (a != b) print "P" a ",P" b "," drive(a, b) > "listed.csv"
  }'
}

# run TABLE fails if it takes 40 seconds of CPU time.
run() {
  (ulimit -t 40 && "$PROGRAM" trips.csv --deadheads "$1" --layover 5 > out)
}

code=0
for day in 'flat 4,545' 'zones 4,375' 'corridor 9,105'; do
  set -- $day
  write_day $1 100000
  run listed.csv && grep -F "Minimum fleet: $2 buses" out || { echo "$1: failed"; code=1; }
done
exit $code
