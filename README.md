# blocks

How many buses does a timetable need? `blocks` is a command for transit schedulers. It reads one
service day's trips, chains them together for the fewest possible buses, and prints each bus's day.
If you name a depot, it also finds the least empty driving for that many buses.

This page and the report use a few of a scheduler's words:

- A **trip** carries passengers from one place to another, at the times in the timetable.
- A **block** is one bus's work for the day, so the number of blocks is the size of the fleet.
- A **deadhead** is a drive without passengers from one place to another. You say how long each one
  takes, and the report calls it an `empty run`.
- A **layover** is the pause that a bus has to take after a trip, before it goes on. Any time that's
  left over until its next trip is a `wait`.
- A **depot** is the garage where buses start and end the day. A **pull-out** is a drive from the
  depot to the start of a trip, and a **pull-in** is a drive back from the end of one.

A bus can run one trip after another only if there's time for both the layover and the deadhead.

## Running it

From the top of this project, build the command with Stet, and run it on the files in example/:

    stet release -o out/blocks
    out/blocks example/trips.csv --deadheads example/deadheads.csv --layovers example/layovers.csv --layover 5

```
Block 1: 06:00 to 25:10, 4 trips, 0 min empty
  06:00  06:40   40 min  trip 101  Central -> Airport
  06:40  06:50   10 min  layover   at Airport
  06:50  07:30   40 min  trip 102  Airport -> Central
  07:30  07:35    5 min  layover   at Central
  07:35  23:40  965 min  wait      at Central
  23:40  24:20   40 min  trip N1   Central -> Airport
  24:20  24:30   10 min  layover   at Airport
  24:30  25:10   40 min  trip N2   Airport -> Central

Block 2: 06:20 to 08:10, 2 trips, 20 min empty
  06:20  07:00  40 min  trip 201   Harbor -> College
  07:00  07:05   5 min  layover    at College
  07:05  07:25  20 min  empty run  College -> Harbor
  07:25  07:30   5 min  wait       at Harbor
  07:30  08:10  40 min  trip 202   Harbor -> College

Minimum fleet: 2 buses for 6 trips, 20 min empty
```

Without a depot, a block runs from its first trip to its last. A row gives the start, the end and
the length of one thing that the bus does, and the last line gives the answer. Times go on past
24:00, so 25:10 is late in the same service day. Only the trip file is required, and `out/blocks
--help` lists the options.

## The files

Each file is UTF-8 CSV with a header, and a row on each line, so a cell can't have a line break. The
columns may be in any order, and others are ignored.

| File | Columns | A row |
|-|-|-|
| Trips, in one or more files | `trip,from,start,to,end` | `N2,Airport,24:30,Central,25:10` |
| `--deadheads` | `from,to,minutes` | `College,Harbor,20` |
| `--layovers` | `place,minutes` | `Airport,10` |

- Times are H:MM or H:MM:SS, and go on past 24:00. A trip has to end later than it starts.
- A deadhead is for one direction. If it's missing or blank, a bus can't make that drive. Staying
  in one place takes no time, unless you list a time from that place to itself.
- A layover belongs to the place where a trip ends, and comes before any deadhead. Places that
  aren't listed get `--layover MINUTES`, or 0.
- Names have to match exactly, in all the files and after `--depot`.

A mistake in a file stops the run. No blocks are printed, and the message names the file and the
line.

## A depot

With `--depot PLACE`, every bus starts and ends its day there. The schedule has the fewest buses,
and among those that do, the least empty time: empty runs, pull-outs and pull-ins. A bus is never
added to save driving.

    out/blocks example/trips.csv --deadheads example/depot_deadheads.csv --layovers example/layovers.csv --layover 5 --depot Garage --park-after 60

```
Block 1: 05:50 to 07:45, 2 trips, 25 min empty
  05:50  06:00  10 min  pull-out  Garage -> Central
  06:00  06:40  40 min  trip 101  Central -> Airport
  06:40  06:50  10 min  layover   at Airport
  06:50  07:30  40 min  trip 102  Airport -> Central
  07:30  07:45  15 min  pull-in   Central -> Garage

Block 2: 05:50 to 25:25, 4 trips, 87 min empty
  05:50  06:20   30 min  pull-out   Garage -> Harbor
  06:20  07:00   40 min  trip 201   Harbor -> College
  07:00  07:05    5 min  layover    at College
  07:05  07:25   20 min  empty run  College -> Harbor
  07:25  07:30    5 min  wait       at Harbor
  07:30  08:10   40 min  trip 202   Harbor -> College
  08:10  08:15    5 min  layover    at College
  08:15  08:27   12 min  pull-in    College -> Garage
  08:27  23:30  903 min  parked     at Garage
  23:30  23:40   10 min  pull-out   Garage -> Central
  23:40  24:20   40 min  trip N1    Central -> Airport
  24:20  24:30   10 min  layover    at Airport
  24:30  25:10   40 min  trip N2    Airport -> Central
  25:10  25:25   15 min  pull-in    Central -> Garage

Minimum fleet: 2 buses for 6 trips, 112 min empty
```

- A block's first pull-out arrives just as its first trip starts. Its last pull-in leaves as its
  last trip ends, with no layover. Ten minutes before 0:00 is written `-00:10`.
- Between two trips a bus takes its layover. Then it goes directly, or else it pulls in, is parked
  and pulls out again. So the depot can join places that have no deadhead between them.
- If only one way fits, the bus takes it, however long it then waits. If both fit, it goes through
  the depot when that's strictly less driving, or when its `wait` would be strictly longer than
  `--park-after MINUTES`, if given. That option needs `--depot`, and never changes the fleet.
- Blocks are numbered by their heading's start, then by their first trip's start, and then as those
  trips are listed.

The depot's drives go in the deadheads file, and it may also be a terminal. There has to be a drive
from it to every place where a trip starts, and to it from every place where one ends. Otherwise no
blocks are printed, the exit code is 1, and the first that's missing is named after any warnings:

    blocks: no deadhead from "Garage" to "Harbor" (trip 201)

## Times with am and pm

With `--am-pm`, each heading and row is on the twelve-hour clock, with or without a depot.

    out/blocks example/trips.csv --deadheads example/deadheads.csv --layovers example/layovers.csv --layover 5 --am-pm

```
Block 1: 6:00 am to 1:10 am (+1 day), 4 trips, 0 min empty
            6:00 am            6:40 am   40 min  trip 101  Central -> Airport
            6:40 am            6:50 am   10 min  layover   at Airport
            6:50 am            7:30 am   40 min  trip 102  Airport -> Central
            7:30 am            7:35 am    5 min  layover   at Central
            7:35 am           11:40 pm  965 min  wait      at Central
           11:40 pm  12:20 am (+1 day)   40 min  trip N1   Central -> Airport
  12:20 am (+1 day)  12:30 am (+1 day)   10 min  layover   at Airport
  12:30 am (+1 day)   1:10 am (+1 day)   40 min  trip N2   Airport -> Central

Block 2: 6:20 am to 8:10 am, 2 trips, 20 min empty
  6:20 am  7:00 am  40 min  trip 201   Harbor -> College
  7:00 am  7:05 am   5 min  layover    at College
  7:05 am  7:25 am  20 min  empty run  College -> Harbor
  7:25 am  7:30 am   5 min  wait       at Harbor
  7:30 am  8:10 am  40 min  trip 202   Harbor -> College

Minimum fleet: 2 buses for 6 trips, 20 min empty
```

- The hour has no leading zero, and seconds are shown unless they're 0. So 16:35 is `4:35 pm`,
  21:55:01 is `9:55:01 pm`, noon is `12:00 pm` and 00:10 is `12:10 am`.
- A time from 24:00 on also says its day, so that it can't be taken for that morning: 24:00 is
  `12:00 am (+1 day)`, and 49:10 is `1:10 am (+2 days)`. A pull-out ten minutes before 0:00 is
  `11:50 pm (-1 day)`.
- The option changes nothing else. In a trip file, `4:35 pm` is a mistake even with `--am-pm`.

## Warnings

A mistyped name can cost a bus, so the command warns of three things, on standard error and in this
order. A warning never changes the blocks, the report or the exit code.

**Places with no trip.** One line names every place that has a deadhead or a layover, but no trip,
unless it's the depot.

    blocks: warning: no trip starts or ends at "Pier", "Zoo"

**Places that look alike.** There's a line for each group of trips' places that differ only in case,
spacing, invisible characters or how an accent is stored.

    blocks: warning: these look alike, but count as different places: "Bay 1" (trip 1), "Bay1" (trip 3)

This disregards all spaces and control characters, and counts `I`, `i`, `İ` and `ı` as one letter.
Other accents and punctuation tell names apart, so `Pena` and `Peña` get no warning, and nor do
`Bay 1` and `Bay-1`.

**Dead ends.** There's a line for each place that nothing leads to or from.

    blocks: warning: no trip or deadhead leads to "Airprot" (trip 102)
    blocks: warning: no trip or deadhead leads from "Centrl" (trip 102)

- Nothing leads to a place if trips start there, but none ends there and no deadhead goes there from
  another place. Nothing leads from a place if trips end there, but none starts there and no
  deadhead goes from there to another place.
- A deadhead with blank minutes doesn't count. One of 0 minutes does, and so does one whose other
  place has no trips. Layovers and times of day don't matter. All the trip files count together, and
  the rule applies without `--deadheads` too.
- A line names the place's earliest trip, or of those that tie, the one listed first. The lines come
  in that order of their trips, with a trip's start before its end.

## Exit codes

| Code | Meaning |
|-:|-|
| 0 | The blocks were printed, with or without warnings. |
| 1 | A file has a mistake, or a drive from or to the depot is missing. |
| 2 | The command line is wrong, or a file can't be read. |
| 3 | The output couldn't be written. |
| 141 | The output went to a pipe that was closed, as with `\| head`. |

## Limits

Without a depot, the fleet is the minimum, but the empty time may be far above the least. If the
smallest fleet can run with 0 min empty, it does. If it needs no empty run at all, not even one of
0 minutes, it gets none.

There can be only one depot, and it has no limit on its room.

Deadheads and layovers are whole minutes. They and the trips' times can't exceed 2^32 - 1 seconds,
which is 136 years, though a pull-in may end later than that.

Some mistakes aren't caught:

- A typo that both starts and ends trips isn't a dead end, so it escapes that warning.
- A file that was cut short can pass for a whole one, with a last deadhead of 20 minutes read as 2.
- A trip after midnight has to be written as 24:10, not 0:10, which is taken as early in the day.
- A deadhead that's listed only the other way, or only as two legs, can cost a bus with no warning.
  A bus never chains two drives, except for a pull-in and a pull-out.

## How long it takes

Without a depot, and with a deadhead for every pair of places, a day of 20,000 trips among 200
places takes up to a second. One of 100,000 trips takes 2 to 10 seconds, or up to 40 among 1,000
places. That was measured with drives on a map, a flat time, times by zone and one-way trips along a
corridor. The order of the deadheads' rows makes little difference to the time, but can change which
trips share a bus.

A depot takes longer, and the time grows with about the square of the number of trips. The number of
places and the timetable matter too, so two days with as many trips can take very different times.
These were measured with every deadhead listed and `--park-after 60`:

| Trips | Places | Timetable | Time | Memory |
|-:|-:|-|-:|-:|
| 6,000 | 60 | scattered trips | 0.7 s | 16 MB |
| 6,000 | 60 | 30 routes, every 12 minutes | 0.5 s | 16 MB |
| 20,000 | 200 | scattered trips | 10 s | 170 MB |
| 20,000 | 200 | 100 routes, every 12 minutes | 20 s | 240 MB |
| 20,000 | 500 | scattered trips | 15 s | 350 MB |
| 20,000 | 500 | 250 routes, every 30 minutes | 60 s | 410 MB |
| 48,000 | 200 | scattered trips | 44 s | 410 MB |
| 48,000 | 200 | 100 routes, every 5 minutes | 14 s | 380 MB |
| 100,000 | 200 | scattered trips | 2 min 5 s | 810 MB |

`bench/routes.sh 100 12` writes the day of 100 routes with a bus every 12 minutes, and
`bench/routes.sh 100 12 20000` writes 20,000 scattered trips among the same places. On other
machines, the two regular days of 20,000 trips have taken 10 to 40 seconds among 200 places, and 46
to 121 among 500.

Of 24 kinds of day with 6,000 trips among 60 places, each with `--park-after` at 0, 60 and 400 and
without it, the slowest took about a second.

## What is proved and what is only tested

Stet's compiler proves claims that are written beside the code, and a proved claim holds for every
input. The proofs are about runs that finish, and they trust Stet's compiler and libraries.

**Proved about the files** (src/rows.stet, and src/input.stet against src/layouts.stet):

- Each line after the header is one row, unless all its cells are empty. No lines are joined.
- Each row of each trip file becomes one trip, with that row's id, places and times, and there are
  no other trips. The deadheads and layovers are those in their files and `--layover`, and no
  others.
- Times and minutes are read as they're written, so 25:10 can't be read as 01:10.
- The reader accepts a file exactly if its header has each needed column once and every row is
  valid: it's UTF-8, it has the header's number of cells, its names, times and minutes can be read,
  a trip ends after it starts, and nothing is listed twice. Otherwise it gives the line of the first
  mistake, no blocks are printed, and the exit code isn't 0.

Splitting a line into cells is proved if the line is strict CSV (RFC 4180). Allowing spaces around a
quoted cell, and refusing a line that has a stray quote, are only tested.

**Proved about the blocks** (src/blocks.stet against src/rules.stet):

- Every trip is in exactly one block, and blocks are in the order that they start.
- Each connection has time for the layover, and for the deadhead or both of the depot's drives. No
  bus is on two trips at once, or goes to another place without a travel time.
- No schedule that keeps those rules has fewer blocks. src/proofs/blocks.stet explains why.
- Without a depot, if the smallest fleet can run with 0 min empty, it does. src/proofs/driving.stet
  explains why.
- With a depot, no schedule that has as many blocks, and keeps the same rule for parking, drives
  empty for less time. src/proofs/depot.stet explains why.
- `--park-after` doesn't change the number of blocks. It can add empty driving: the example above
  has 112 minutes with it, and 87 without.

With a depot, the connections, the fleet and the empty time are **checked on every run**. The search
itself isn't proved. Its answer is tried against every pair of trips (src/certificate.stet), and
what's proved is that an answer which passes keeps these rules. One that didn't would stop the
program with an error, and no blocks would be printed. That it always passes is only tested.
Without a depot, the program checks that each round of matching saves a bus, and would stop in the
same way if one didn't.

**Proved about what's printed** (src/workday.stet and src/report.stet):

- A workday has just its block's trips, in order, with their own places and times. Between two trips
  comes the layover, and then the empty run and any wait, or the pull-in, any parking and the
  pull-out. Layovers and drives have the lengths that were given, and none is left out unless it
  takes no time. Each activity begins when and where the one before it ended.
- With a depot, a workday begins and ends there, and its drives add up to the empty time that was
  minimized. Where going directly and going through the depot take the same driving, which of the
  two the rows show is only tested.
- The report has each workday once, in order, and the fleet that it gives is the number of them.
- The times in a block's heading, and in each row of its table, are written so that they mean the
  workday's own times, so 25:10 can't be written as 01:10, or with `--am-pm` as a bare `1:10 am`.
  That proof stops at the table's cells. Lining them up is left to a library, and is only tested.
  So is spelling that doesn't change a time's meaning, such as a leading zero or seconds of `:00`.

**Proved about dead ends** (src/warnings/dead_ends.stet against src/rules.stet):

- Every dead end is found, once, and no other place. Each comes with its earliest trip, and they're
  in the order of those trips, with a trip's start before its end.
- No connection that a bus could make between two trips begins or ends at a dead end.
- The command logs one line for each of them (src/warnings.stet and src/main.stet). What each line
  says is only tested.

**Proved about the command** (src/main.stet and src/depot.stet):

- Whatever it warns of, it builds the blocks from the files that its options name, prints their
  report and nothing else on standard output, and exits with 0.
- It only gives up on a wrong command line, a file that can't be read or has a mistake, a missing
  drive from or to the depot, or output that can't be written.
- A missing drive is found exactly if there is one. It's the earliest trip's, with its start before
  its end.
- The report is on the twelve-hour clock exactly if `--am-pm` is among the options.

**Only tested:**

- Reading the command line is only tested.
- So is keeping trips which start together in the order listed. That breaks ties in the order of the
  blocks, in the warnings, and in which missing drive is named.
- The report's trip ids, places, labels, lengths and totals are only tested.
- The text of a message is only tested, including the file and line that it shows, and which exit
  code goes with it.
- Finding the places that have no trip or that look alike is only tested, and so is carrying on when
  a warning can't be written.
- It's only tested that a fleet which needs no empty run gets none, not even one of 0 minutes.
- It's only tested that runs with and without `--am-pm` differ in nothing but how their times are
  written and lined up.
- Speed is only tested, and so is finishing a run without crashing.

The tests compare fleets, and a depot's empty time, with an exhaustive search and with textbook
algorithms. They also compare whole reports and warnings with a model's on generated files, run
100,000 trips whose minimum is known, and check every row for 6,000 trips from a depot.

## Working on it

`stet prove --thorough` proves the claims, and `stet test --thorough --scripts` runs all the tests.
NOTES.md has the rules that must always hold, and the finer points that this page leaves out.

| Where | What's there |
|-|-|
| src/main.stet | The command line, the files and the exit codes |
| src/input.stet, src/rows.stet, src/clock.stet | Reading the files, and reading and writing times |
| src/warnings.stet, src/warnings/ | The warnings |
| src/blocks.stet | Building the blocks, by one of the two searches |
| src/solver.stet | The search without a depot, by maximum bipartite matching |
| src/savings.stet, src/assignment.stet, src/certificate.stet | The search with a depot, and its check |
| src/workday.stet, src/report.stet | Each bus's day, and the report |
| src/rules.stet, src/layouts.stet, src/proofs/ | The rules as the claims state them, and the proofs |
| src/model.tests, src/depot_model.tests | The slow models that the tests compare with |
| src/main.tests, src/end_to_end/ | Tests of the whole command, by subject |
| test/ | Scripts that run the built command on real files and large days |
