# Notes

## Open questions about the spec

- **Whose layover applies when a bus drives empty between two trips?** The spec doesn't say. We take
  the layover of the place where the earlier trip ends, once, before the empty run. So a bus may
  drive empty to a place that has a layover of 15 minutes, and leave at once.
- **Can a trip take no time?** We refuse one. Two such trips could each follow the other, and
  matching only finds the minimum when no trips can form a loop.
- **May a bus chain two deadheads, from A to B to C, if A to C has no time?** We say no, since the
  spec says that a missing time means no connection. Nor does A to B give a time for B to A.
- **May a quoted cell have a line break, as CSV allows?** We refuse one, even in a column that we
  ignore. A note of two lines looks just like two stray quotes that have swallowed a trip (rule 6).
- **Are two spellings of a name one place?** We say no, and warn if they look alike. A plain typo in
  a trip, such as "Airprot", gets no warning, and can cost a bus or lose that place's layover.
- **Should a file have to end with a line break?** We don't ask for one, as many editors leave it
  out. So a file that was cut short can pass, with a last deadhead of 20 minutes read as 2.
- **Is a trip from 0:10 to 0:40 early or late?** We take it as written, at the start of the day,
  with no warning. If 24:10 was meant, the fleet can be wrong.
- **Should the empty running be the least possible?** The spec leaves it to us. We try short drives
  first, but another schedule with as few buses may drive less.

## Rules that must always hold

1. Every trip is in exactly one block.
2. No bus is given a trip that it can't make: there's time for both the layover and the deadhead.
3. No bus is sent between two different places that I gave no travel time for.
4. There's no way to run my timetable with fewer buses.
5. 25:10 is late in the day. It's never read, compared or printed as 01:10.
6. A mistake in my files stops the run and says where it is. No trip is skipped or guessed at.

## Other rules

- A connection that fits to the second is allowed.
- A trip's id, a deadhead's pair of places and a layover's place may each be listed only once, even
  with the same values. Trip ids are shared by all the trip files. An option may be given only once.
- Deadheads and layovers are whole minutes. They and the times can't exceed 2^32 - 1 seconds.
- Spaces around a cell, the case of a heading, and rows with nothing in them are ignored.
- A line ends with LF or CR LF. Any other CR is a mistake, and so is a quote in an unquoted cell.
- A column that's needed may be in the header only once. Every row has as many cells as the header.
- Only the first mistake is reported, and then no blocks are printed. The trip files are read in the
  order given, then the deadheads and then the layovers, each from the top.
- A file with a header and no trips is a day that needs 0 buses.
- Blocks are numbered in the order that they start, and the same files always give the same blocks.
- A block runs from its first trip to its last. There are no depots, and no limit on a wait.
