# Notes

## Open questions about the spec

- Does it matter that one odd kind of look-alike pair gets no warning? It has a Greek iota subscript
  in one name for an iota in the other, then a space or a control character, and then a loose
  combining accent. Such a pair warned while spaces counted. Without the space, the accent is on
  different letters, as in `ᾴ` and `αί`, and I took that to tell the names apart.

## Rules that must always hold

1. Every trip is in exactly one block.
2. No bus is given a trip that it can't make: there's time for both the layover and the deadhead.
3. No bus is sent between two different places that I gave no travel time for.
4. There's no way to run my timetable with fewer buses, counting connections through the depot, and
   `--park-after` never changes the number.
5. 25:10 is late in the day. It's never read, compared or printed as 01:10.
6. A mistake in my files stops the run and says where it is. No trip is skipped or guessed at.
7. I'm warned of every place that nothing leads to or from, as README.md defines that, and this
   warning names no other.
8. A warning never changes the blocks, the report or the exit code.
9. With a depot, every bus starts and ends its day there, and has time for every layover and drive,
   each of which I gave.
10. With a depot, no schedule with that many buses drives empty for less time.
11. `--am-pm` changes only how the report's times are written. I get the same blocks in the same
    order, with the same rows and totals. Without it, no time is on the twelve-hour clock.
12. Trips' places that differ only in case, spacing, invisible characters or how an accent is stored
    always get the warning that they look alike.
13. If the smallest fleet can run with 0 min empty, it does. With a depot that's rule 10, which
    counts pull-outs, pull-ins and the parking that I asked for.
14. Without a depot, if the smallest fleet needs no empty run, not even one of 0 minutes, it gets
    none.

## Other rules

- The layover is that of the place where the earlier trip ends, taken once, before any empty run
  or pull-in. A block's last trip has none, and the depot adds none of its own.
- A trip that takes no time is refused. So is a cell with a line break, even in an ignored column.
- Deadheads are one-way, and aren't chained, except for a pull-in and a pull-out through the depot.
- Names have to match exactly, and so does the one after `--depot`.
- For the warning of places that look alike, a character is invisible if Unicode calls it white
  space, a control (Cc) or default ignorable. A combining dot on top of any of the four i's is
  disregarded, since that's one way to store `İ`. On another letter, as in `ż`, it's an accent.
- For that warning, a combining accent after a space or an invisible character counts as being on
  the letter before. So `ᾳ`, a space and an acute accent look like `ᾴ`, and not like `αί`.
- A file needn't end with a line break.
- 0:10 is early in the day, with no warning.
- Without a depot, the command needn't find the least empty running, beyond rules 13 and 14.
- Of trips that start together, the one listed first is in the earliest file on the command line,
  and then on the earliest line.
- A connection that fits to the second is allowed.
- A trip's id, a deadhead's pair of places and a layover's place may each be listed only once, even
  with the same values. Trip ids are shared by all the trip files.
- An option may be given only once, even `--am-pm`. A second one is a wrong command line:
  `blocks: --am-pm was given twice (see --help)`.
- Deadheads and layovers are whole minutes. They and the times can't exceed 2^32 - 1 seconds,
  though a pull-in may end later than that.
- Spaces around a cell, the case of a heading, and rows with nothing in them are ignored.
- A line ends with LF or CR LF. Any other CR is a mistake, and so is a quote in an unquoted cell.
- A column that's needed may be in the header only once. Every row has as many cells as the header.
- Only the first mistake is reported, and then no blocks are printed. The trip files are read in the
  order given, then the deadheads and then the layovers, each from the top.
- A file with a header and no trips is a day that needs 0 buses.
- Blocks are numbered by their heading's start, then by their first trip's start, and then as those
  trips are listed. The same files always give the same blocks.
- Without a depot, a block runs from its first trip to its last, and there's no limit on a wait.
- With a depot, a block runs from its pull-out to its last pull-in. A bus is never added to save
  driving.
- If both ways between two trips fit, a bus goes through the depot when that's strictly less driving,
  or when it would wait strictly longer than `--park-after`. If only one fits, it takes that one.
- A time that's listed from the depot to itself applies to each pull-out for a trip that starts
  there, and to each pull-in after one that ends there.
- A missing drive from or to the depot stops the run with exit code 1, after the warnings. Only the
  first is named: the earliest trip's, and its start before its end.
- The depot is left out of the warning "no trip starts or ends at", and of no other.
- With `--am-pm`, a time in a heading or a row has an hour from 1 to 12 with no leading zero, the
  minutes, the seconds unless they're 0, one space, and `am` or `pm`. Noon is `12:00 pm`, 0:00 is
  `12:00 am`, and 24:00 is `12:00 am (+1 day)`.
- The two columns of times are lined up on the right, each as wide as its longest time in that
  block, counting any `(+1 day)`.
- `4:35 pm` in a trip file is a mistake, even with `--am-pm`.
