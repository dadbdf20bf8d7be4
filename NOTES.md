# Notes

## Open questions
- **Must a truck come home empty?** The spec doesn't say. Here it must, so a side is reported if
  no usable site accepts one of its wastes.
- **Do turn bans hold across a stop?** At a disposal site they do: the street before an unload and
  the street after it make a turn. The depot is a yard, which a truck may enter and leave by any
  street. A truck that only drives past it obeys the bans there, but a route may pull in and set
  out again, as a step of its own. Without that, two sides that can each be collected might fit on
  no one route. If the yard can't be used that way, such sides need separate trucks or a new reason.
- **How long does a pull-in take?** The directions give it no time, but the work is shared as if it
  took an hour, so a truck that has to pull in gets less. In a town where every unload forced one,
  the trucks came home between 5:11 and 8:18, where about 7:10 would do.
  Sharing by the clock would even that out, at the price of more pull-ins.
- **Is it a dead end if the only other street is of no use?** Here it isn't, even if the turn onto
  that street is banned, or it's a ramp that never comes back. With `dead_ends`, a side that leads
  only there is reported as `no_way_back`. The alternative is to allow the U-turn.
- **Should a truck cross town to fill its other compartment?** Sides are ordered by driving time
  alone. With one district of only trash, one of only recycling and a distant site, a truck makes
  each trip half empty, and took 66% longer than with the same waste spread evenly. Ordering by
  loads as well would need another kind of search.
- **Is there a longest shift?** The spec gives none, so no side is left out for lack of time.
- **Is it enough to avoid pull-ins and idle trucks only most of the time?** The planner weighs a
  pull-in between one side and the next, and an idle truck by the cuts of its one tour. In about one
  small, heavily banned town in a thousand, another way to share the sides would avoid a pull-in,
  and more rarely it would put an idle truck to use. To rule that out, it would have to try them all.

## Rules that must always hold
1. Every required side is collected exactly once, or reported, and never both.
2. A side is reported only if no truck can collect it, and the reason that's given is true.
3. Every route runs unbroken from the depot to the depot. It never goes the wrong way or makes a
   banned turn, even on a trip to unload.
4. A truck collects one side at a time, moving with that side's traffic.
5. Neither compartment ever overflows, a site empties only the wastes that it accepts, and every
   truck comes home empty.
6. A hand-edited plan passes the check exactly when it keeps rules 1 to 5.
7. The directions give the plan's own steps, with the right curb, loads and times.

## Other rules
- Each side of a one-way street takes a pass of its own, in the street's direction.
- A side's load is never split. Both of its wastes have to fit in one empty truck.
- A required side with no load still needs its pass, but needs no site.
- A site at the depot can always be used, even if no route comes back there.
- Sites never fill up or close, and trucks don't hold each other up.
- If several reasons keep a side from being collected, the planner gives the first in README.md's
  list. The check accepts any that's true.
- Between one side and the next, the planner pulls in at the depot only if there's no other way, or
  that saves an hour.
- The planner aims for an early finish. Trucks that it finds no use for stay at the depot.
- A street can't start and end at the same junction. Split a loop in two.
- A time, a load or a capacity is from 0 to 4,294,967,295.
- Ids are compared exactly, apart from plain spaces around them. One that begins or ends with
  another kind, such as a no-break space, is refused.
- Unknown columns are ignored, and so are a plan's cells that their row's action doesn't need. But
  a heading is refused if only its case or punctuation keeps it from being a column that's missing.
- A row may run over several lines, inside quotes. It's refused if its cells then hold enough commas
  for another row, since two stray quotes, such as ditto marks, would hide the rows between them.
  The header has to be on one line.
- A plan's row that names something unknown, or junctions that its street doesn't join, is input
  that can't be read. Only the first such mistake is reported.
- A town's file can't be a symbolic link that leads out of its folder.
- `--out` replaces its file whole or not at all, and refuses to replace one of the town's files.
