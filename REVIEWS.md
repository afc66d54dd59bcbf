# Reviews

## 2027-01-06, at d0958df

One bug, of speed. No wrong answer or panic was found.

### Bug: without a depot, some full tables of deadheads take minutes

**Input.** Save this as day.sh. It writes trips scattered among 200 places, and a flat allowance of
20 minutes between any two places, as a scheduler might give who has no measured times.

```sh
awk -v n=$1 'function r(k) { s = s * 16807 % 2147483647; return s % k }
function c(t) { return sprintf("%d:%02d", t / 60, t % 60) }
BEGIN {
  s = 1; print "trip,from,start,to,end" > "trips.csv"; print "from,to,minutes" > "flat.csv"
  for (i = 0; i < n; i++) {
    a = r(200); b = r(200); t = 300 + r(1200)
    print i ",P" a "," c(t) ",P" b "," c(t + 15 + r(55)) > "trips.csv"
  }
  for (a = 0; a < 200; a++) for (b = 0; b < 200; b++) if (a != b) print "P" a ",P" b ",20" > "flat.csv"
}'
```

    sh day.sh 100000
    tmp/main trips.csv --deadheads flat.csv --layover 5

**The right answer** is a report in seconds. With every deadhead listed and no depot, README.md says
that 20,000 trips among 200 places take about a second, and 100,000 take 3 to 10 seconds.

**What it did.** It printed its report after 3 min 47 s. Each of these was run once, by itself:

| Deadheads | 20,000 trips | 100,000 trips |
|-|-:|-:|
| flat.csv | 19 s | 227 s |
| Four zones of 50 places: 10 minutes within a zone, and 20 between zones | 12 s | 161 s |
| A corridor, with all trips in one direction (see below) | 6.5 s | 74 s |
| To compare: flat.csv with its rows shuffled, which gives the same fleet | 2.8 s | 36 s |
| To compare: straight lines between random points, in a square of 40 minutes a side | 1.7 s | 24 s |

For the corridor, the trips have `a = r(100); b = 100 + r(100)`, and a drive takes
1 + int(0.6 × |a − b|) minutes.

Adding a depot 10 minutes from every place to flat.csv allows just the same connections. The 20,000
trips then get their 1,039 buses, and the least driving too, in 4.4 s in place of 19.

### Known gaps, for the owner to decide

Each is documented, and was seen to give no warning. An earlier ticket accepted all but the last.

- Without a depot, the empty running can be far above the least. The 20,000 trips with flat.csv get
  159,420 minutes, where the run with a depot shows that as many buses need only 89,320.
- A deadheads file cut from `B,A,20` to `B,A,2` gives one bus two trips that are 5 minutes apart.
- A trip at 0:10 that was meant as 24:10 shares a bus with one from 23:30 to 24:30.
- "Airprot" at the end of one trip and the start of the next loses Airport's layover of 10 minutes.
- A bus that drives empty to a place with a layover of 15 minutes may leave there at once.
- `--park-after` can add driving, as its ticket allows, and the report doesn't say how much.
  README.md's example has 112 empty minutes with `--park-after 60`, and 87 without.

### What was tried

- 12,000 random days of up to 11 trips, against a separate model with an exhaustive search: the
  fleet, a depot's empty time, the whole report in both notations, the warnings of unknown places
  and dead ends, and the first missing drive. They had ties, seconds, turning loops, blank and zero
  deadheads, a depot that's a terminal, and times around 0:00, noon, 24:00 and 48:00. All agreed.
- Odd files: a byte order mark, CR LF and stray CRs, stray and spaced quotes, control characters,
  wide letters, a second header, an empty file, the largest time and one second more, the same file
  twice, a link and a pipe. Wrong command lines, and standard output or error full or closed.
- 248 timed runs, on eight shapes of day with up to six kinds of deadheads. With a depot, 6,000 trips
  among 60 places always took under a second. 20,000 among 200 took up to 21 s, with three runs at
  once, where README.md measured 5 to 6 s.

### What README.md calls proved

Each sentence was read against its claims. Two said too much, and are corrected:

- The least empty time is among schedules that also park as `--park-after` says.
- For the first missing drive, the order of trips that start together is only tested.

## 2027-01-06, second review, at 333bdb5

One small bug, in a warning. No wrong schedule or panic was found. The code is as it was in the
first review, so that one's bug is still open too.

### Bug: some places that differ only in spacing or case get no warning

**Input.** Save this as trips.csv, and run `tmp/main trips.csv`.

```
trip,from,start,to,end
1,Bay 1,6:00,Zoo,6:30
2,Zoo,6:30,Bay 1,7:00
3,Bay1,7:10,Zoo,7:40
4,Zoo,7:40,Bay1,8:10
```

**The right answer** is 2 buses, with the warning `these look alike, but count as different places`.
README.md promises it for "trips' places that differ only in case, spacing, invisible characters or
how an accent is stored". It matters here, since with one spelling the day needs 1 bus.

**What it did.** It gave 2 buses, and nothing on standard error. With a doubled space in place of
the missing one, it does warn. These pairs get no warning either:

- Spacing: `Main/5th` and `Main / 5th`, or `St. John` and `St.John`.
- Case, in Turkish: `Kadıköy` and `KADIKÖY`, or `Şişli` and `ŞİŞLİ`.
- Invisible characters: a name with and without a control character such as U+007F, though the
  report shows that as U+FFFD.

### More gaps, for the owner to decide

- Deadheads of 0 minutes, as between the bays of one station, don't get README.md's "If the smallest
  fleet needs no empty runs, it gets none". Take the trips `1,X,6:00,A,7:00`, `2,X,6:00,B,7:01`,
  `3,A,7:30,X,8:00` and `4,C,7:30,X,8:00`. The deadheads `B,A,0` and `A,C,0` give 2 buses and 0 min
  empty. Adding `B,C,10` gives 2 buses and 10 min. It's allowed, as a move of 0 minutes counts as an
  empty run.
- A deadhead that's listed only the other way, or only in two legs, can cost a bus with no warning.
  Round trips between A and B, and later between C and D, need 1 bus with `A,C,5`. They get 2 with
  `C,A,5`, or with `A,B,5` and `B,C,5`. An earlier ticket accepted both rules.
- With a depot, a large day can take much longer than README.md's table suggests. The time also
  grows with the number of places, and depends on the timetable:

| Trips | Places | `sh routes.sh` | Regular routes | Scattered trips, same deadheads |
|-:|-:|-|-:|-:|
| 6,000 | 60 | `30 12` | 0.8 s | 0.8 s |
| 20,000 | 200 | `100 12` | 40 s | 15 s |
| 20,000 | 500 | `250 30` | 121 s | 40 s |
| 48,000 | 200 | `100 5` | 25 s | 79 s |
| 40,000 | 1,000 | `500 30` | 594 s | not run |

Each was run once, by itself, as
`tmp/main trips.csv --deadheads drives.csv --layover 5 --depot P0 --park-after 60`, except that the
last had no `--park-after`, and one other job beside it.

This isn't counted as a bug. The ticket's 6,000 trips do take seconds, and a separate network
simplex in C++ was only 2 to 4 times as fast on the two regular days of 20,000. This machine may also
be slower than README.md's: test/depot.sh's scattered day, enlarged to 20,000 trips among 200 places,
took 14 s, where the table has 5 to 6. This is routes.sh, whose arguments are the number of routes
and the minutes between buses:

```sh
awk -v routes=$1 -v every=$2 'function r(k) { s = s * 16807 % 2147483647; return s % k }
function c(t) { return sprintf("%d:%02d", t / 60, t % 60) }
function d(a, b) { return 1 + int(sqrt((x[a] - x[b]) ^ 2 + (y[a] - y[b]) ^ 2)) }
BEGIN {
  s = 1; n = 2 * routes; x[0] = y[0] = 30
  print "trip,from,start,to,end" > "trips.csv"; print "from,to,minutes" > "drives.csv"
  for (a = 1; a <= n; a++) { x[a] = r(60); y[a] = r(60) }
  for (a = 1; a <= n; a++) for (t = 300 + r(every); t < 1500; t += every) {
    b = a % 2 ? a + 1 : a - 1
    print ++i ",P" a "," c(t) ",P" b "," c(t + 10 + d(a, b)) > "trips.csv"
  }
  for (a = 0; a <= n; a++) for (b = 0; b <= n; b++)
    if (a != b) print "P" a ",P" b "," d(a, b) > "drives.csv"
}'
```

### What was tried

- 4,000 random days of 15 to 600 trips, half of them with a depot, each split among four files with
  their columns in different orders. They had many ties, and times and drives up to the limit. A
  separate model agreed on the fleet, every row, length and total, and the order of blocks that tie.
  Each day gave the same report twice, and the 645 that needed no empty run got none.
- On those two days of 20,000 trips, the network simplex gave the same fleet and empty time.
- 27,844 CSV lines, against a separate parser: every ending of up to seven letters, quotes, commas
  and spaces, and longer quoted cells with tabs and doubled quotes. All agreed.
- 21 pairs of similar names, 100,000 unknown places in one warning, and 200,000 dead ends.
- Spreadsheet exports: UTF-16, semicolons, tabs, a `sep=` line, 16,000 columns and a million empty
  rows. Also a cell of 9 MB, 3,000 trip files, a block of 300,000 trips, and a file that was being
  replaced during 300 runs.
- Odd spellings of `--layover`'s number, odd file names, and an empty or non-UTF-8 `--depot`.
- 315 timed runs on ten shapes of day, with times to the second, 2 to 5,000 places, and full, sparse
  or no deadheads. Without a depot, 100,000 trips with few places or sparse deadheads took at most
  13 s. With one, 6,000 trips took at most 7 s, and 20,000 at most 51 s.
