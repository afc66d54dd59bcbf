#!/bin/sh
# Adding the long drives to a table of deadheads mustn't make a run much slower, since buses seldom
# need them. Each day is timed with just its short drives, and then with one for every pair of places.
set -eu
. "$(dirname "$0")/helpers.sh"

# write_day SHAPE TRIPS PLACES writes trips among places on a map, all the drives between them, and
# the short ones. Trips are scattered, or run up and down lines, more often one way in each peak.
write_day() {
  awk -v shape="$1" -v count="$2" -v places="$3" "$awk_helpers"'
  function drive(a, b) { return 1 + int(sqrt((x[a] - x[b]) ^ 2 + (y[a] - y[b]) ^ 2) / 10) }
  function trip(from, start, to, minutes) {
    print "T" ++trips ",P" from "," clock(start) ",P" to "," clock(start + minutes) > "trips.csv"
  }
  function line(from, to, headway, peak, t) {
    for (t = 300 + random(headway); t < 1500; t += t > peak && t < peak + 120 ? 5 : headway)
      trip(from, t, to, drive(from, to) + 10)
  }
  BEGIN {
    for (a = 0; a < places; a++) { x[a] = random(800); y[a] = random(800) }

    print "from,to,minutes" > "full.csv"; print "from,to,minutes" > "short.csv"
    for (a = 0; a < places; a++)
      for (b = 0; b < places; b++) {
        if (a == b) continue
        print "P" a ",P" b "," drive(a, b) > "full.csv"
        if (drive(a, b) <= 15) print "P" a ",P" b "," drive(a, b) > "short.csv"
      }

    print "trip,from,start,to,end" > "trips.csv"
    while (trips < count)
      if (shape == "scattered") {
        trip(random(places), 300 + random(1200), random(places), 15 + random(55))
      } else {
        a = random(places); b = random(places); headway = 8 + random(23)
        line(a, b, headway, 420); line(b, a, headway, 990)
      }
  }'
}

run() { "$PROGRAM" trips.csv --deadheads "$1" --layover 5 2> warnings; }

code=0
for day in 'scattered 20000 400' 'scattered 30000 100' 'lines 40000 400' 'lines 60000 100'; do
  write_day $day
  short=$(cpu_seconds run short.csv)
  full=$(cpu_seconds run full.csv)
  echo "$day: $short s with the short drives, $full s with all"
  is_about_as_fast "$full" "$short" || code=1
done
exit $code
