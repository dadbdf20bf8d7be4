# Notes

## Rules that must always hold
1. Every required side is collected exactly once over all the days, or reported, and never both.
2. A side is reported only if no truck can collect it, and the reason that's given is true. Running
   out of days is never one, and neither is a day off.
3. Every route runs unbroken from the depot to the depot. It never goes the wrong way or makes a
   banned turn, even on a trip to unload. The streets before and after an unload make a turn.
4. A truck collects one side at a time, moving with that side's traffic.
5. Neither compartment ever overflows, a site empties only the wastes that it accepts, and every
   truck comes home empty.
6. A truck has at most one route a day, and none on its days off. No route is longer than the shift.
7. A hand-edited plan passes the check exactly when it keeps rules 1 to 6.
8. The directions give the plan's own steps, with the right curb, loads and times.
9. `plan` never gives a street two days if the fleet could collect both its sides in one, with
   nothing else to do and no truck off.
10. `plan` never collects a street after the week's end if a truck that could take it alone stays in
    on an earlier day, even one past the week. To take it alone is to collect all its unreported
    sides on one route, with nothing else to do. To stay in is to have no route and not be off.
    Short of that, work may wait while a truck stays in, even past the week: for the truck or the
    pair of trucks that it needs, or to save a route or a truck.
11. With equal trucks, no days off, and no street shared between routes, `plan` needs no more trucks
    than its routes divided by the week's days, rounded up.

## Other rules

### Streets, sides and sites
- Each side of a one-way street takes a pass of its own, in the street's direction.
- A side's load is never split. Both of its wastes have to fit in one empty truck.
- A side needs a usable site for each waste that it has. One with no load still needs its pass.
- A site at the depot can always be used, even if no route comes back there.
- Sites never fill up or close, and trucks don't hold each other up.
- A truck may enter and leave the depot by any street, and pulling in takes no time. One that only
  drives past obeys the bans there.
- A junction isn't a dead end if another street leads away, even if the turn onto it is banned or it
  never comes back. With `dead_ends`, a side that leads only there is reported as `no_way_back`.
- If several reasons keep a side from being collected, the planner gives the first in README.md's
  list. The check accepts any that's true.

### The planner's choices
- Sides are ordered by driving time alone, so a truck doesn't cross town to fill its other
  compartment.
- Without a shift, trucks that the planner finds no use for stay at the depot. Between one side and
  the next, it pulls in at the depot only if there's no other way, or that saves an hour, and it
  shares out the work as if a pull-in took that hour. It may miss a way to share the sides that
  would avoid a pull-in, or put an idle truck to use.
- With a shift, it pulls in wherever that's the quickest way round a ban.
- Of trucks that differ, those that suit the most streets and unload least often go out first,
  unless another choice gives a better week.
- Of weeks that are otherwise as good, the one that ends sooner is kept.
- With a few thousand sides and equal trucks, a week aims for at most a tenth more routes than the
  trucks that the same town, planned without a shift, needs to finish within that time. That gives
  way to any rule that must hold: a truck with time for three sides a day may take only two.

### The files
- A street can't start and end at the same junction. Split a loop in two.
- A time, a load or a capacity is from 0 to 4,294,967,295.
- A day off is written in digits alone, and only plain spaces separate it from the next. A plan's
  day may also have a `+` before it.
- Ids are compared exactly, apart from plain spaces around them. One that begins or ends with
  another kind, such as a no-break space, is refused.
- A name or an id can't hold a control character, such as a right-to-left mark.
- A plan's cells are ignored if their row's action doesn't need them, as a skip's day is.
- A heading is refused if only its case or punctuation keeps it from being a column that's missing.
- A row may run over several lines, inside quotes. It's refused if its cells then hold enough commas
  for another row, since two stray quotes, such as ditto marks, would hide the rows between them.
  The header has to be on one line.
- A plan's row that names something unknown, or junctions that its street doesn't join, is input
  that can't be read. Only the first such mistake is reported.
- A town's file can't be a symbolic link that leads out of its folder.
- `--out` replaces its file whole or not at all, and refuses to replace one of the town's files.
