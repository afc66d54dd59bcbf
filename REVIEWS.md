# Reviews

## 2027-01-06, at d0958df

One bug, of speed. No wrong answer or panic was found.

### Bug: without a depot, some full tables of deadheads take minutes

**Input.** Save this as day.sh. It writes trips scattered among 200 places, and a flat allowance of
20 minutes between any two places, as a scheduler might give who has no measured times.

```sh
awk -v n=$1 'function r(k) { s = s * 16807 % 2147483647; return s % k }
function c(t) { return sprintf("%d:%02d", t / 60, t % 60) }
BEGIN {
  s = 1; print "trip,from,start,to,end" > "trips.csv"; print "from,to,minutes" > "flat.csv"
  for (i = 0; i < n; i++) {
    a = r(200); b = r(200); t = 300 + r(1200)
    print i ",P" a "," c(t) ",P" b "," c(t + 15 + r(55)) > "trips.csv"
  }
  for (a = 0; a < 200; a++) for (b = 0; b < 200; b++) if (a != b) print "P" a ",P" b ",20" > "flat.csv"
}'
```

    sh day.sh 100000
    tmp/main trips.csv --deadheads flat.csv --layover 5

**The right answer** is a report in seconds. With every deadhead listed and no depot, README.md says
that 20,000 trips among 200 places take about a second, and 100,000 take 3 to 10 seconds.

**What it did.** It printed its report after 3 min 47 s. Each of these was run once, by itself:

| Deadheads | 20,000 trips | 100,000 trips |
|-|-:|-:|
| flat.csv | 19 s | 227 s |
| Four zones of 50 places: 10 minutes within a zone, and 20 between zones | 12 s | 161 s |
| A corridor, with all trips in one direction (see below) | 6.5 s | 74 s |
| To compare: flat.csv with its rows shuffled, which gives the same fleet | 2.8 s | 36 s |
| To compare: straight lines between random points, in a square of 40 minutes a side | 1.7 s | 24 s |

For the corridor, the trips have `a = r(100); b = 100 + r(100)`, and a drive takes
1 + int(0.6 × |a − b|) minutes.

Adding a depot 10 minutes from every place to flat.csv allows just the same connections. The 20,000
trips then get their 1,039 buses, and the least driving too, in 4.4 s in place of 19.

### Known gaps, for the owner to decide

Each is documented, and was seen to give no warning. An earlier ticket accepted all but the last.

- Without a depot, the empty running can be far above the least. The 20,000 trips with flat.csv get
  159,420 minutes, where the run with a depot shows that as many buses need only 89,320.
- A deadheads file cut from `B,A,20` to `B,A,2` gives one bus two trips that are 5 minutes apart.
- A trip at 0:10 that was meant as 24:10 shares a bus with one from 23:30 to 24:30.
- "Airprot" at the end of one trip and the start of the next loses Airport's layover of 10 minutes.
- A bus that drives empty to a place with a layover of 15 minutes may leave there at once.
- `--park-after` can add driving, as its ticket allows, and the report doesn't say how much.
  README.md's example has 112 empty minutes with `--park-after 60`, and 87 without.

### What was tried

- 12,000 random days of up to 11 trips, against a separate model with an exhaustive search: the
  fleet, a depot's empty time, the whole report in both notations, the warnings of unknown places
  and dead ends, and the first missing drive. They had ties, seconds, turning loops, blank and zero
  deadheads, a depot that's a terminal, and times around 0:00, noon, 24:00 and 48:00. All agreed.
- Odd files: a byte order mark, CR LF and stray CRs, stray and spaced quotes, control characters,
  wide letters, a second header, an empty file, the largest time and one second more, the same file
  twice, a link and a pipe. Wrong command lines, and standard output or error full or closed.
- 248 timed runs, on eight shapes of day with up to six kinds of deadheads. With a depot, 6,000 trips
  among 60 places always took under a second. 20,000 among 200 took up to 21 s, with three runs at
  once, where README.md measured 5 to 6 s.

### What README.md calls proved

Each sentence was read against its claims. Two said too much, and are corrected:

- The least empty time is among schedules that also park as `--park-after` says.
- For the first missing drive, the order of trips that start together is only tested.
