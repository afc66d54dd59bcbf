#!/bin/sh
# Tries the built program, $PROGRAM, on real files and streams. It runs in an empty folder.
set -eu

printf 'trip,from,start,to,end\nowl,B,24:30,A,25:10\nlate,A,23:00,B,23:50\n' > trips.csv
"$PROGRAM" trips.csv > out
grep -qxF 'Block 1: 23:00 to 25:10, 2 trips, 0 min empty' out
grep -qxF 'Minimum fleet: 1 bus for 2 trips, 0 min empty' out

"$PROGRAM" --help | grep -q 'trip,from,start,to,end'
"$PROGRAM" --help | grep -q -e '--am-pm .*4:35 pm'

# Output that was lost isn't reported as a success.
if [ -w /dev/full ]; then
  code=0
  "$PROGRAM" trips.csv > /dev/full 2> err || code=$?
  [ "$code" = 3 ]
  grep -qF 'the output is incomplete' err
fi

# A warning changes neither the report nor the exit code, even if it can't be written.
printf 'trip,from,start,to,end\n1,A,6:00,B,7:00\n' > trips.csv
"$PROGRAM" trips.csv > expected 2> err
grep -qxF 'blocks: warning: no trip or deadhead leads to "A" (trip 1)' err
"$PROGRAM" trips.csv > out 2>&-
cmp expected out
if [ -w /dev/full ]; then
  "$PROGRAM" trips.csv > out 2> /dev/full
  cmp expected out
fi
