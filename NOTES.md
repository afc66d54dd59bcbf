# Notes

## Open questions about the spec

- **Whose layover applies when a bus drives empty between two trips?** The spec doesn't say. We take
  the layover of the place where the earlier trip ends, once, before the empty run.
- **Can a trip take no time?** We refuse one. Two such trips could each follow the other, and
  matching only finds the minimum when no trips can form a loop.
- **May a bus chain two deadheads, from A to B to C, if A to C has no time?** We say no, since the
  spec says that a missing time means no connection. Nor does A to B give a time for B to A.

## Rules that must always hold

1. Every trip is in exactly one block.
2. No bus is given a trip that it can't make: there's time for both the layover and the deadhead.
3. No bus is sent between two different places that I gave no travel time for.
4. There's no way to run my timetable with fewer buses.
5. 25:10 is late in the day. It's never read, compared or printed as 01:10.
6. A mistake in my files stops the run and says where it is. No row is skipped or guessed at.
