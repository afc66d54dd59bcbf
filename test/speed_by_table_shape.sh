#!/bin/sh
# Without a depot, a full table of deadheads takes seconds, whatever its times and its rows' order.
# Each shape of table is timed against one of drives on a map.
set -eu
. "$(dirname "$0")/helpers.sh"

# write_day SHAPE TRIPS writes trips that are scattered among 200 places, and all the drives between
# those. In a corridor, every trip goes from its first half to its second. With spokes, every drive
# goes by way of the center.
write_day() {
  awk -v shape="$1" -v count="$2" "$awk_helpers"'
  function drive(a, b) {
    if (shape == "flat") return 20
    if (shape == "zones") return int(a / 50) == int(b / 50) ? 10 : 20
    if (shape == "corridor") return 1 + int(0.6 * (a > b ? a - b : b - a))
    if (shape == "bays") return a % 4 == b % 4 ? 0 : 20
    if (shape == "instant") return 0
    if (shape == "spokes") return 2 + int(x[a] / 20) + int(x[b] / 20)
    if (shape == "map") return 1 + int(sqrt((x[a] - x[b]) ^ 2 + (y[a] - y[b]) ^ 2) / 10)
  }
  BEGIN {
    print "trip,from,start,to,end" > "trips.csv"
    for (n = 0; n < count; n++) {
      a = random(200); b = random(200); start = 300 + random(1200)
      if (shape == "corridor") { a %= 100; b = 100 + b % 100 }
      print n ",P" a "," clock(start) ",P" b "," clock(start + 15 + random(55)) > "trips.csv"
    }

    for (a = 0; a < 200; a++) { x[a] = random(400); y[a] = random(400) }
    print "from,to,minutes" > "listed.csv"
    for (a = 0; a < 200; a++)
      for (b = 0; b < 200; b++) if (a != b) print "P" a ",P" b "," drive(a, b) > "listed.csv"
  }'
}

run() { run_within 40 trips.csv --deadheads "$1" --layover 5; }

# reorder KEY prints the table with its rows sorted by this awk expression.
reorder() {
  head -n 1 listed.csv
  awk "$awk_helpers NR > 1 { print ($1), \$0 }" listed.csv | sort -n | cut -d ' ' -f 2
}

code=0
for day in 'flat 4,545' 'zones 4,375' 'corridor 9,105'; do
  set -- $day
  write_day $1 100000
  run listed.csv > out && grep -F "Minimum fleet: $2 buses" out || { echo "$1: failed"; code=1; }
done

# An ordinary day sets the pace. Speed mustn't cost it more than about its 47,000 minutes empty.
write_day map 20000
usual=$(cpu_seconds run listed.csv)
echo "map: $usual s, $(empty_minutes out) min empty"
[ "$(empty_minutes out)" -le 49000 ] || code=1

for shape in flat zones corridor bays instant spokes; do
  write_day $shape 20000
  reorder -NR > reversed.csv
  reorder 'random(2147483647)' > shuffled.csv
  buses=
  for order in listed reversed shuffled; do
    taken=$(cpu_seconds run $order.csv)
    echo "$shape, $order: $taken s, $(fleet out) buses"
    is_about_as_fast "$taken" "$usual" || code=1
    [ "${buses:=$(fleet out)}" = "$(fleet out)" ] || code=1
  done
done
exit $code
