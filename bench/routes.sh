#!/bin/sh
# bench/routes.sh ROUTES MINUTES [TRIPS]
#
# Writes trips.csv and deadheads.csv in the current folder, for timing a large day by hand. Each
# route joins two places of its own, with a bus each way every MINUTES from 5:00 to 25:00. With TRIPS,
# that many trips are scattered among the same places instead. Every deadhead is listed, and the
# depot is P0, in the middle of the map. README.md's table has the times of:
#
#   blocks trips.csv --deadheads deadheads.csv --layover 5 --depot P0 --park-after 60
set -eu
. "$(dirname "$0")/../test/helpers.sh"

awk -v routes="$1" -v every="$2" -v scattered="${3:-0}" "$awk_helpers"'
function drive(a, b) { return 1 + int(sqrt((x[a] - x[b]) ^ 2 + (y[a] - y[b]) ^ 2)) }
function trip(from, start, to, minutes) {
  print ++trips ",P" from "," clock(start) ",P" to "," clock(start + minutes) > "trips.csv"
}
BEGIN {
  places = 2 * routes; x[0] = y[0] = 30
  for (a = 1; a <= places; a++) { x[a] = random(60); y[a] = random(60) }

  print "from,to,minutes" > "deadheads.csv"
  for (a = 0; a <= places; a++)
    for (b = 0; b <= places; b++) if (a != b) print "P" a ",P" b "," drive(a, b) > "deadheads.csv"

  print "trip,from,start,to,end" > "trips.csv"
  if (scattered) {
    while (trips < scattered) {
      a = 1 + random(places); b = 1 + random(places); start = 300 + random(1200)
      trip(a, start, b, 15 + random(55))
    }
  } else {
    for (a = 1; a <= places; a++) {
      b = a % 2 ? a + 1 : a - 1
      for (start = 300 + random(every); start < 1500; start += every)
        trip(a, start, b, 10 + drive(a, b))
    }
  }
}'
