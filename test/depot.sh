#!/bin/sh
# Schedules 6,000 trips among 60 places from a depot, with every deadhead listed, and checks each row
# of the report. The trips are scattered through the day, or crowded into its two peaks.
set -eu
. "$(dirname "$0")/helpers.sh"

write_day() {
  awk -v shape="$1" "$awk_helpers"'
  BEGIN {
    for (a = 0; a <= 60; a++) { x[a] = random(400); y[a] = random(400); name[a] = "P" a }
    name[60] = "Garage"

    print "from,to,minutes" > "deadheads.csv"
    for (a = 0; a <= 60; a++)
      for (b = 0; b <= 60; b++) {
        minutes = 1 + random(8) + int(sqrt((x[a] - x[b]) ^ 2 + (y[a] - y[b]) ^ 2) / 10)
        if (a != b) print name[a] "," name[b] "," minutes > "deadheads.csv"
      }

    print "trip,from,start,to,end" > "trips.csv"
    for (n = 0; n < 6000; n++) {
      start = shape == "scattered" ? 300 + random(1200) : 360 + 540 * random(2) + random(180)
      end = start + 15 + random(55)
      print "T" n ",P" random(60) "," clock(start) ",P" random(60) "," clock(end) > "trips.csv"
    }
  }'
}

run() { run_within 30 trips.csv --deadheads deadheads.csv --layover 5 --depot Garage "$@"; }

# Each bus goes from the depot and back with no gap in time or place, each drive and layover has its
# length, each trip is run once, and the totals are right.
check() {
  check_trips "$1"
  tr -d , < "$1" | awk "$awk_helpers"'
  function wrong() { print "wrong: " $0; bad = 1 }
  BEGIN { while ((getline < "deadheads.csv") > 0) { split($0, row, ","); drive[row[1], row[2]] = row[3] } }
  $1 == "Block" { blocks++; place = "Garage"; time = minutes_in($3); end = minutes_in($5); last = ""; next }
  $1 == "Minimum" { if ($3 != blocks || $8 != empty) wrong(); next }
  NF == 0 { if (place != "Garage" || time != end) wrong(); next }
  {
    from = $6 == "at" ? $NF : $(NF - 2)
    if (from != place || minutes_in($1) != time || minutes_in($2) - time != $3) wrong()
    if (last == "trip" && !($5 == "layover" && $3 == 5) && minutes_in($2) != end) wrong()
    if ($5 ~ /^(empty|pull-)/) { empty += $3; if ($3 != drive[from, $NF]) wrong() }
    place = $NF; time = minutes_in($2); last = $5
  }
  END { exit bad }'
}

for shape in scattered peaks; do
  write_day $shape
  run > waiting
  check waiting
  for minutes in 0 60 400; do
    run --park-after $minutes > parking
    check parking
    tail -n 1 parking
    [ "$(grep -c '^Block' parking)" = "$(grep -c '^Block' waiting)" ]
  done

  run --park-after 400 | cmp parking -
done
