# Collection Street Router

`router` plans the routes of a town's garbage trucks, which carry trash and recycling in separate
compartments. You describe the streets, the trucks, the depot and the disposal sites in CSV files,
and it prints turn-by-turn directions for each truck. The routes obey one-way streets and turn bans,
and go to unload before anything overflows. If a side of a street can't be collected, it says why.
It can also spread the work over a week of shifts, and check a plan that you've edited by hand.

## Planning a day
From the top of this project, build the program and plan the example town:

    stet build -o tmp/router
    tmp/router plan examples/millbrook --out tmp/plan.csv

That saves the plan, and prints its directions. Here is part of them:

    Truck T1: 5 sides and 3 unloads in 1:41:40
      0:00:00  Leave the depot at Yard.
      0:00:00  Take Yard Lane (yard) to Mill/First.
      0:00:40  Turn onto Mill Street (mill-1) to Mill/Second. COLLECT on your right. Aboard: 280 trash and 90 recycling.
      ...
      0:20:40  UNLOAD 580 trash at Landfill. Aboard: 0 trash and 190 recycling.
      ...
    Collected: 9 of 11 sides.
    Not collected: the right side of oak-2, as no truck has room for its load, even when empty.
    Not collected: the right side of ramp, as no legal route leads from it back to the depot.

This town has no shift, so each truck has one route, of any length. You can edit the saved plan in a
spreadsheet. Then `check` lists any rules that it breaks, and `show` checks it and prints its
directions:

    tmp/router check examples/millbrook tmp/plan.csv
    tmp/router show examples/millbrook tmp/plan.csv

The exit code is 0 for a sound plan, even one that reports sides, 1 for a plan that breaks a rule,
2 for input that can't be read, and 3 for output that can't be written. A closed pipe gives 141.

## Planning a week
To plan a week, give town.csv the length of a shift and a number of days. This gives a copy of the
example town five days of one hour, with both trucks off on day 2:

    mkdir -p tmp/week
    cp examples/millbrook/*.csv tmp/week
    printf 'depot,drives_on,u_turns,shift_seconds,days\nYard,right,dead_ends,3600,5\n' > tmp/week/town.csv
    printf 'id,trash,recycling,days_off\nT1,1000,600,2\nT2,800,400,2\n' > tmp/week/trucks.csv
    tmp/router plan tmp/week

The directions go by day, and end with a summary:

    Day 1, truck T1: 1 side and 2 unloads in 0:54:30
      0:00:00  Leave the depot at Yard.
      ...
    Day 1: 2 routes and 3 sides in 1:53:15
    Day 3: 2 routes and 4 sides in 1:56:15
    Day 4: 2 routes and 2 sides in 1:40:40
    Needed: 2 of 2 trucks.
    Collected: 9 of 11 sides.
    ...

Each truck has at most one route a day, no longer than the shift. Both sides of a street get the
same day, unless the fleet couldn't collect them in one, and then a `Split` line names the street.
Work that doesn't fit the week goes on into further days, and an `Over` line says how far.

A truck has no route on its days off, even those past the week. Of equal trucks, the first listed
that aren't off go out. Days count from 1 and keep their numbers, and one before the last is left
empty only if some truck is off that day.

Work may wait for a truck that it needs, or to save a route or a truck. But a street is collected
after the week's end only if no truck that could take it alone stays in on an earlier day.

`check` and `show` accept empty days, split streets and any amount of lateness. They report a route
on a day off at its first line, as in `line 6: truck T1 is off on day 2`.

## The town
A town is a folder of six CSV files, as in [examples/millbrook](examples/millbrook). Columns in
brackets may be blank or left out. Unknown columns are ignored, so take care over the spelling of an
optional one: a column named `day_off` gives no truck a day off. Times are whole seconds. Loads are
whole numbers, in any one unit for each waste. `true` and `false` are read as `yes` and `no`, and
they're the words that a refusal uses, as in `one_way: must be true or false`.

| File | Columns | Each row is |
|-|-|-|
| town.csv | depot, drives_on, u_turns, [shift_seconds, days] | The only row. The depot is a junction. Traffic drives on the `right` or `left`. U-turns are allowed `anywhere`, or only at `dead_ends`, where no other street leads away. Give both of the last two, or neither, each from 1 to 4,294,967,295. |
| streets.csv | id, [name], from, to, one_way, seconds, [seconds_back] | One block between two junctions, which you name as you like. If one_way is `yes`, it runs from `from` to `to`. |
| banned_turns.csv | from_street, at, onto_street | A turn that's banned at a junction. The same street twice bans a U-turn. |
| sides.csv | street, side, trash, recycling, [seconds] | A required side, `left` or `right` as seen from the street's `from`. Its seconds are for collecting, on top of the driving. |
| sites.csv | id, junction, accepts_trash, accepts_recycling, [seconds] | A disposal site, with `yes` or `no` for each waste, and the time to unload. |
| trucks.csv | id, trash, recycling, [days_off] | A truck, and what each compartment holds. Its days off are day numbers from 1 to 4,294,967,295, with spaces between, such as `2 4`. Only a town with a shift may have any. |

## The plan
A saved plan has the columns truck, action, street, from, to, side, site and reason. With a shift,
`day` comes first. It's blank for a skip, and a step's blank or missing day means 1. Each day, a
truck starts at the depot, takes that day's rows in order, and has to end at the depot, empty.

| Action | Needs | Means |
|-|-|-|
| `drive` | truck, street, from, to | Drive along a street. |
| `collect` | truck, street, from, to, side | Drive along it, and collect the side that sides.csv calls by that name. |
| `unload` | truck, site | Empty every compartment that the site accepts. |
| `depot` | truck | Pull in at the depot, and set out again by any street. |
| `skip` | street, side, reason | Report a side. The reason is `no_way_there`, `no_way_back`, `no_truck` (none has room), `no_trash_site`, `no_recycling_site` or, if none of those is true, `no_time` (no route for it fits the shift). |

An id that a spreadsheet would change, such as 3/4, is saved with a `'` before it. It's read with
or without one.

## How it plans
Without a shift, the planner makes one short tour of all the sides, and cuts that into stretches so
that the last truck is home early. For each stretch it chooses when to unload, where, and which
compartments.

For a week, it gives out whole streets, a district at a time, until no more fit the shift. It plans
several weeks in different ways, which `plan_week` in [src/week.stet](src/week.stet) lists in order.
Of those that leave no street late while a truck could take it, it keeps the one that overruns
least, then has the fewest routes, then the fewest after the week's end, and then the fewest trucks.

## Its limits
- Routes are short, but not the shortest possible. On very small towns, the last truck is home under
  10% later than it could be on average, but the worst case takes twice as long.
- The search may miss the best week, so `Needed` and `Over` describe only the plan at hand. Fewer
  trucks or days may be enough, and now and then a shorter list of trucks gets a better week.
- A large town's week usually has at most a tenth more routes than the trucks that would do the work
  in one such day. That has been missed by one route where under ten are needed and the fleet is
  smaller still, and by up to a fifth for a single truck among one-way streets that take no time to
  collect.
- Without a shift, a town of 16,000 sides takes about 3 seconds to plan, and one of 85,000 about a
  minute. Each site adds about 5 MB of memory at the smaller size.
- A week of 16,000 sides takes 2 to 20 seconds, or up to about 30 with hundreds of different trucks
  or many days off. One of 85,000 takes about two minutes. A few hundred sides that are scattered
  over a map of 50,000 streets take about 5 seconds.

## What's proved
The checker is proved to pass a plan exactly when it keeps these rules, which
[src/rules.stet](src/rules.stet) states. The proofs start from the town and the plan as they were
read, so a column that's ignored for a misspelt heading plays no part.
- Every required side is collected once or reported once, and not both.
- A side is reported only for a reason that's true. So none is left out if any truck could collect
  it by any legal route that fits the shift, however many days the work takes.
- A truck has at most one route a day, and none on its days off. No route is longer than the shift.
- Every route runs unbroken from depot to depot, and never goes the wrong way or makes a banned
  turn, even across an unload. The one way round a ban is at the depot, where a truck may pull in
  and set out again by any street.
- A side is collected only if it's required, and only while moving with its traffic.
- No compartment overflows, and all that's picked up reaches a site that accepts it.

It's also proved that:
- A plan is only saved or turned into directions if it keeps those rules.
- The banned turns are exactly those that were read from banned_turns.csv and those that
  `dead_ends` stands for. With `dead_ends`, a truck makes no U-turn where another street leads away,
  unless it pulls in at the depot.
- The times, loads and curbs that are worked out for the directions are the plan's. Putting them
  into words is only tested.

The planner's search isn't proved. Instead, its plan goes through the checker on every run, and the
program stops if that finds a problem. The checker doesn't ask whether a better plan exists.

## What's only tested
Most of these tests draw small towns at random, and compare the program with a
[model](src/model.tests) that shares no code with it. Others plan large towns with the built program.
- The planner always finds a plan, and gives the first true reason for each side that it reports.
- The files are read and the plan is saved correctly. A separate script also replays a large town's
  saved plan.
- The directions are worded correctly. A simulated driver follows them line by line, and has to
  drive exactly the saved plan. The week's summary and the checker's messages are tested too.
- A week keeps the rules that the checker doesn't look at: when a street may be split, when one may
  be late, when a day may be empty, and which of equal trucks go out.
- With equal trucks, no days off and no street shared between routes, a week needs no more trucks
  than its routes divided by its days, rounded up.
- In the towns that are tried, listing spare trucks doesn't raise the number needed, and a week
  doesn't overrun because a scarce truck does work that others could.
- Days off that fall after both the week and the work change nothing.
- Routes are short and even. Small towns are compared with the best possible plan, and over 95% of
  those tried get the best possible week. In a large town without a shift, the longest route is
  within 5% of the mean.
- Planning stays quick for a large town, for many sites, and for a few sides on a large map.

To run the proofs and the tests, use `stet prove --thorough` and `stet test --thorough --scripts`.
The scripts in [slow/](slow) try more large towns, and are run by hand. [NOTES.md](NOTES.md) has the
rules that must always hold, and the finer points that this page leaves out.
