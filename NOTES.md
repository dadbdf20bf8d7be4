# Notes

## Open questions
- **May a week go over the ticket's tenth more routes, to keep a street's sides on one day?** Here it
  may, as that rule has to hold. If one truck has time for three sides a day, it takes only two. The
  search has also missed the tenth by one route where under ten are needed and the fleet is smaller
  than that, and by up to a fifth for a single truck among one-way streets that take no time to
  collect.
- **Is an overrun measured in days, or in work?** With 7 routes, 5 trucks and a week of one day, the
  work runs to day 2 either way, and 4 trucks would do. Here all 5 go out on day 1, so that as few
  routes as possible fall after the week.

## Rules that must always hold
1. Every required side is collected exactly once over all the days, or reported, and never both.
2. A side is reported only if no truck can collect it, and the reason that's given is true. Running
   out of days is never one.
3. Every route runs unbroken from the depot to the depot. It never goes the wrong way or makes a
   banned turn, even on a trip to unload.
4. A truck collects one side at a time, moving with that side's traffic.
5. Neither compartment ever overflows, a site empties only the wastes that it accepts, and every
   truck comes home empty.
6. A truck has at most one route a day, and no route is longer than the shift.
7. A hand-edited plan passes the check exactly when it keeps rules 1 to 6.
8. The directions give the plan's own steps, with the right curb, loads and times.
9. `plan` never gives a street two days if the fleet could collect both its sides in one, with
   nothing else to do.

## Other rules
- Each side of a one-way street takes a pass of its own, in the street's direction.
- A side's load is never split. Both of its wastes have to fit in one empty truck.
- Since a truck comes home empty, a side is reported if no usable site accepts one of its wastes.
- Turn bans hold across an unload: the street before it and the street after it make a turn.
- The depot is a yard, which a truck may enter and leave by any street. One that only drives past
  obeys the bans there, but a route may pull in and set out again, as a step that takes no time.
- A junction isn't a dead end if another street leads away, even if the turn onto it is banned or it
  never comes back. With `dead_ends`, a side that leads only there is reported as `no_way_back`.
- A required side with no load still needs its pass, but needs no site.
- A site at the depot can always be used, even if no route comes back there.
- Sites never fill up or close, and trucks don't hold each other up.
- If several reasons keep a side from being collected, the planner gives the first in README.md's
  list. The check accepts any that's true.
- Sides are ordered by driving time alone, so a truck doesn't cross town to fill its other
  compartment.
- Without a shift, the planner aims for an early finish, and trucks that it finds no use for stay at
  the depot. Between one side and the next, it pulls in at the depot only if there's no other way,
  or that saves an hour, and it shares out the work as if a pull-in took that hour. It may miss a
  way to share the sides that would avoid a pull-in, or put an idle truck to use.
- With a shift, the planner aims first to overrun the week as little as possible, then for few
  routes, then for few trucks. Its days count from 1 without gaps, and on each day the first listed
  of equal trucks go out. It pulls in wherever that's the quickest way round a ban.
- With a few thousand sides and equal trucks, a week has at most a tenth more routes than the trucks
  that the same town, planned without a shift, needs to finish within that time. See the first open
  question for exceptions.
- Of trucks that differ, those that suit the most streets and unload least often go out first,
  unless another choice gives a better week. Of weeks that are as good, the shorter is kept.
- `no_time` is true only if no other reason is, so it's never true in a town without a shift.
- The check accepts gaps between days, days past the week, and streets that are split over two days.
- A street can't start and end at the same junction. Split a loop in two.
- A time, a load or a capacity is from 0 to 4,294,967,295.
- Ids are compared exactly, apart from plain spaces around them. One that begins or ends with
  another kind, such as a no-break space, is refused.
- Unknown columns are ignored, and so are a plan's cells that their row's action doesn't need, such
  as a skip's day. But a heading is refused if only its case or punctuation keeps it from being a
  column that's missing.
- A row may run over several lines, inside quotes. It's refused if its cells then hold enough commas
  for another row, since two stray quotes, such as ditto marks, would hide the rows between them.
  The header has to be on one line.
- A plan's row that names something unknown, or junctions that its street doesn't join, is input
  that can't be read. Only the first such mistake is reported.
- A town's file can't be a symbolic link that leads out of its folder.
- `--out` replaces its file whole or not at all, and refuses to replace one of the town's files.
