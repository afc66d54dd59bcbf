# Notes

## Open questions about the spec

None.

## Rules that must always hold

1. Every trip is in exactly one block.
2. No bus is given a trip that it can't make: there's time for both the layover and the deadhead.
3. No bus is sent between two different places that I gave no travel time for.
4. There's no way to run my timetable with fewer buses.
5. 25:10 is late in the day. It's never read, compared or printed as 01:10.
6. A mistake in my files stops the run and says where it is. No trip is skipped or guessed at.
7. I'm warned of every place that nothing leads to or from, as README.md defines that, and this
   warning names no other.
8. A warning never changes the blocks, the report or the exit code.

## Other rules

- The layover is that of the place where the earlier trip ends, taken once, before any empty run.
- A trip that takes no time is refused. So is a cell with a line break, even in an ignored column.
- Deadheads are one-way, and aren't chained.
- Names have to match exactly.
- A file needn't end with a line break.
- 0:10 is early in the day, with no warning.
- Today's command needn't find the least empty running.
- Of trips that start together, the one listed first is in the earliest file on the command line,
  and then on the earliest line.
- A connection that fits to the second is allowed.
- A trip's id, a deadhead's pair of places and a layover's place may each be listed only once, even
  with the same values. Trip ids are shared by all the trip files. An option may be given only once.
- Deadheads and layovers are whole minutes. They and the times can't exceed 2^32 - 1 seconds.
- Spaces around a cell, the case of a heading, and rows with nothing in them are ignored.
- A line ends with LF or CR LF. Any other CR is a mistake, and so is a quote in an unquoted cell.
- A column that's needed may be in the header only once. Every row has as many cells as the header.
- Only the first mistake is reported, and then no blocks are printed. The trip files are read in the
  order given, then the deadheads and then the layovers, each from the top.
- A file with a header and no trips is a day that needs 0 buses.
- Blocks are numbered in the order that they start, and the same files always give the same blocks.
- A block runs from its first trip to its last. There are no depots, and no limit on a wait.
