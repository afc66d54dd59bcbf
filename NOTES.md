# Notes

## Rules that must always hold

1. Every trip is in exactly one block.
2. No bus is given work that it can't do. It has time for every layover and every drive, and it's
   never sent between two different places that I gave no travel time for. With a depot, it starts
   and ends its day there.
3. There's no way to run my timetable with fewer buses, counting connections through the depot, and
   `--park-after` never changes the number.
4. With a depot, no schedule with that many buses drives empty for less time, counting pull-outs,
   pull-ins and the parking that I asked for. Without one, the empty time needn't be the least. But
   if the smallest fleet can run with 0 min empty, it does, and if it needs no empty run, not even
   one of 0 minutes, it gets none.
5. 25:10 is late in the day. It's never read, compared or printed as 01:10.
6. A mistake in my files stops the run and says where it is. No trip is skipped or guessed at.
7. I'm warned of every place that nothing leads to or from, as README.md defines that, and this
   warning names no other.
8. Trips' places that differ only in case, spacing, invisible characters or how an accent is stored
   always get the warning that they look alike.
9. A warning never changes the blocks, the report or the exit code.
10. `--am-pm` changes only how the report's times are written.

## Other rules

These are the ones that neither SPEC.md nor README.md gives.

### Files and options

- A line ends with LF or CR LF, or with the end of the file. Any other CR is a mistake, even in an
  ignored column, and so is a quote in an unquoted cell.
- A byte order mark, spaces around a cell, the case of a heading, and rows with nothing in them are
  ignored.
- A column that's needed may be in the header only once. Every row has as many cells as the header.
- A trip's id, a deadhead's pair of places and a layover's place may each be listed only once, even
  with the same values. Trip ids are shared by all the trip files.
- Only the first mistake is reported. The trip files are read in the order given, then the deadheads
  and then the layovers, each from the top.
- A file with a header and no trips is a day that needs 0 buses.
- An option may be given only once, even a flag. A second one is a wrong command line:
  `blocks: --am-pm was given twice (see --help)`.

### Blocks

- A connection that fits to the second is allowed, and there's no limit on a wait.
- A block's last trip has no layover, and a bus that's parked takes no second one at the depot.
- A time that's listed from the depot to itself applies to each pull-out for a trip that starts
  there, and to each pull-in after one that ends there.
- Of trips that start together, the one listed first is in the earliest file on the command line,
  and then on the earliest line.
- The same files always give the same blocks.
- The two columns of times are lined up on the right, each as wide as its longest time in that
  block, counting any `(+1 day)`.

### Places that look alike

- A character is invisible if Unicode calls it white space, a control (Cc) or default ignorable.
- A combining dot on top of any of the four i's is disregarded, since that's one way to store `İ`.
  On another letter, as in `ż`, it's an accent.
- A combining accent after a space or an invisible character counts as being on the letter before.
  So `ᾳ`, a space and an acute accent look like `ᾴ`. They don't look like `αί`, and that pair needs
  no warning.
