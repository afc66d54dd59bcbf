# What the scripts share. This has no #! line, so it isn't run as a test itself.

# Functions for an awk program, as in: awk "$awk_helpers"' BEGIN { print clock(random(1440)) }'
# Times are in minutes. Every program draws the same numbers, whichever awk runs it.
awk_helpers='
function clock(t) { return sprintf("%d:%02d", t / 60, t % 60) }
function minutes_in(text, parts) { split(text, parts, ":"); return parts[1] * 60 + parts[2] }
function random(n) { seed = seed * 16807 % 2147483647; return seed % n }
BEGIN { seed = 1 }
'

# run_within SECONDS ARGUMENT... runs the program, and fails if it takes that much CPU time.
run_within() (
  ulimit -t "$1" && shift && "$PROGRAM" "$@"
)

# cpu_seconds COMMAND... runs the command with its output in the file "out", and prints its CPU time.
cpu_seconds() {
  ("$@" > out && times > used) || exit 1
  awk 'NR == 2 { split($1, user, /[ms]/); print user[1] * 60 + user[2] }' used
}

# is_about_as_fast SECONDS USUAL allows three times the usual, and one second more. Comparing two
# times means that any machine will do.
is_about_as_fast() {
  awk -v taken="$1" -v usual="$2" 'BEGIN { exit !(taken <= 3 * usual + 1) }'
}

# check_trips REPORT fails unless it has each trip of trips.csv once, with its own times and places.
check_trips() {
  awk -F, 'NR > 1 { print $1, $2, $3, $4, $5 }' trips.csv | sort > listed_trips
  awk '$5 == "trip" { sub(/^0/, "", $1); sub(/^0/, "", $2); print $6, $7, $1, $9, $2 }' "$1" |
    sort | cmp listed_trips -
}

# fleet REPORT and empty_minutes REPORT print those numbers from its last line.
fleet() { tail -n 1 "$1" | tr -d , | sed -n 's/^Minimum fleet: \([0-9]*\) bus.*/\1/p'; }
empty_minutes() { tail -n 1 "$1" | tr -d , | sed -n 's/.* \([0-9]*\) min empty$/\1/p'; }
