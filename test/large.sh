#!/bin/sh
# Schedules 100,000 trips among 200 places, with a known answer. The trips are made by driving 4,000
# buses at random, so 4,000 are enough, and all of them are on a trip at 5:30, so no fewer will do.
set -eu
. "$(dirname "$0")/helpers.sh"

awk "$awk_helpers"'
BEGIN {
  print "from,to,minutes" > "deadheads.csv"
  for (a = 0; a < 200; a++)
    for (k = 1; k <= 20; k++) print "P" a ",P" (a + k) % 200 "," k > "deadheads.csv"

  print "trip,from,start,to,end" > "trips.csv"
  for (bus = 0; bus < 4000; bus++) {
    place = random(200); time = 315 + random(15)
    for (n = 0; n < 25; n++) {
      to = random(200); end = time + 20 + random(40)
      print "T" bus "-" n ",P" place "," clock(time) ",P" to "," clock(end) > "trips.csv"
      k = random(3) ? 0 : random(21)
      place = (to + k) % 200; time = end + 5 + k + random(5)
    }
  }
}'

"$PROGRAM" trips.csv --deadheads deadheads.csv --layover 5 > out
tail -n 1 out | grep -F 'Minimum fleet: 4,000 buses for 100,000 trips'
check_trips out

# Each printed connection has time for the layover, and for a deadhead that's listed.
awk "$awk_helpers"'
$1 == "Block" { blocks++; place = -1 }
$5 == "trip" {
  k = (substr($7, 2) - place + 200) % 200
  if (place >= 0 && (k > 20 || minutes_in($1) < free + 5 + k)) { print "impossible: " $0; bad = 1 }
  place = substr($9, 2) + 0; free = minutes_in($2)
}
END { exit bad || blocks != 4000 }' out

# With --am-pm it's the same report, apart from how the times are written and lined up.
"$PROGRAM" trips.csv --deadheads deadheads.csv --layover 5 --am-pm > am_pm
awk '{
  for (i = 1; i <= NF; i++) {
    if ($i !~ /:[0-9]/) continue
    hour = substr($i, 1, 2) + 0
    after = (hour % 24 < 12 ? " am" : " pm") (hour < 24 ? "" : " (+1 day)")
    $i = ((hour + 11) % 12 + 1) substr($i, 3, 3) after substr($i, 6)
  }
  print
}' out > expected
awk '{ $1 = $1; print }' am_pm | cmp expected -
