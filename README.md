# Collection Street Router

`router` routes two-compartment garbage trucks along every required street side. It obeys one-way
streets and turn bans, adds trips to unload before anything overflows, and says why for each side
that can't be collected. Given a shift, it plans a working week. It also checks plans that were
edited by hand.

Build it with `stet build -o tmp/router`, and try it on the example town:

    tmp/router plan examples/millbrook --out tmp/plan.csv   # print directions, and save the plan
    tmp/router check examples/millbrook tmp/plan.csv        # list the rules that a plan breaks
    tmp/router show examples/millbrook tmp/plan.csv         # check a plan, and print its directions

The exit code is 0 for a sound plan, even one that reports sides, 1 for a plan that breaks a rule,
2 for input that can't be read, and 3 for output that can't be written. A closed pipe gives 141.

## The town
A town is a folder of six CSV files, as in [examples/millbrook](examples/millbrook). Columns in
brackets may be blank or left out, and unknown columns are ignored. Times are whole seconds. Loads
are whole numbers, in any one unit for each waste.

| File | Columns | Each row is |
|-|-|-|
| town.csv | depot, drives_on, u_turns, [shift_seconds, days] | The only row. The depot is a junction. Traffic drives on the `right` or `left`. U-turns are allowed `anywhere`, or only at `dead_ends`, where no other street leads away. Give both of the last two, or neither, each from 1 to 4,294,967,295. |
| streets.csv | id, [name], from, to, one_way, seconds, [seconds_back] | One block between two junctions, which you name as you like. If one_way is `yes`, it runs from `from` to `to`. |
| banned_turns.csv | from_street, at, onto_street | A turn that's banned at a junction. The same street twice bans a U-turn. |
| sides.csv | street, side, trash, recycling, [seconds] | A required side, `left` or `right` as seen from the street's `from`. Its seconds are for collecting, on top of the driving. |
| sites.csv | id, junction, accepts_trash, accepts_recycling, [seconds] | A disposal site, with `yes` or `no` for each waste, and the time to unload. |
| trucks.csv | id, trash, recycling, [days_off] | A truck, and what each compartment holds. Its days off are day numbers from 1 to 4,294,967,295, with spaces between, such as `2 4`. Only a town with a shift may have any. |

## The week
With `shift_seconds` and `days`, each truck has at most one route a day, no longer than the shift.
Both sides of a street get the same day, unless the fleet couldn't collect them in one. Work that
doesn't fit the week goes on into further days. The directions go by day, and end with a summary:

    Day 1: 2 routes and 2 sides in 0:31:00
    Day 3: 1 route and 1 side in 0:14:00
    Needed: 2 of 3 trucks.
    Split: elm, on days 1 and 3.
    Over: the work runs to day 3, and the week ends on day 2.

A truck has no route on its days off, even those past the week. Of equal trucks, the first listed
that aren't off go out. Days keep their numbers, so a day on which some truck is off may have no
route. A street that needs a certain truck, or two on one day, waits until they're in. `check` and
`show` report a route on a day off at its first line, as in `line 6: truck T1 is off on day 2`.

Inside the week, work may wait to save a route or a truck. But a street is collected after the
week's end only if no truck that could take it alone, on one route, stays in on an earlier day.
`check` and `show` accept a plan however late it is.

Without a shift, each truck has one route, of any length.

## The plan
A saved plan has the columns truck, action, street, from, to, side, site and reason. With a shift,
`day` comes first. It's blank for a skip, and a step's blank or missing day means 1. Each day, a
truck starts at the depot, takes that day's rows in order, and has to end at the depot, empty.

| Action | Needs | Means |
|-|-|-|
| `drive` | truck, street, from, to | Drive along a street. |
| `collect` | truck, street, from, to, side | Drive along it, and collect the side that sides.csv calls by that name. |
| `unload` | truck, site | Empty every compartment that the site accepts. |
| `depot` | truck | Pull in at the depot, and set out again by any street. |
| `skip` | street, side, reason | Report a side. The reason is `no_way_there`, `no_way_back`, `no_truck` (none has room), `no_trash_site`, `no_recycling_site` or, if none of those is true, `no_time` (no route for it fits the shift). |

An id that a spreadsheet would change, such as 3/4, is saved with a `'` before it. It's read with
or without one.

## How it plans
It makes one short tour of all the sides, and cuts that into stretches so that the last truck is
home early. For each stretch it chooses when to unload, where, and which compartments. Routes are
short, but not the shortest possible. A town of 16,000 sides takes about 3 seconds, and one of
85,000 about a minute. Each site adds about 5 MB of memory at the smaller size.

For a week, it gives out whole streets, a district at a time, until no more fit the shift. A
district follows the tour, or else grows outward from a far street, and several trucks may share
one. It tries several such ways. Of the weeks that leave no street late while a truck could take it,
it keeps the one that overruns least, then has the fewest routes, then the fewest after the week's
end, and then the fewest trucks. If trucks have days off, it also tries leaving some of those out.
Last, it moves routes to other days if that saves a truck, and tries smaller crews if a large one
still leaves days unused.

A week of 16,000 sides takes 2 to 20 seconds, and up to about 30 with hundreds of different trucks
or many days off. One of 85,000 takes under two minutes, and a round of 200 sides on a map of 50,000
streets about 5 seconds.

## What's proved
The checker is proved to pass a plan exactly when it keeps these rules, which
[src/rules.stet](src/rules.stet) states. The proofs start from the town and the plan as they were
read, so a column that's ignored for a misspelt heading, such as `day_off`, plays no part.
- Every required side is collected once or reported once, and not both.
- A side is reported only for a reason that's true. So none is left out if any truck could collect
  it by any legal route that fits the shift, however many days the work takes.
- A truck has at most one route a day, and none on its days off. No route is longer than the shift.
- Every route runs unbroken from depot to depot, and never goes the wrong way or makes a banned
  turn, even across an unload. The one way round a ban is at the depot, where a truck may pull in
  and set out again by any street.
- A side is collected only if it's required, and only while moving with its traffic.
- No compartment overflows, and all that's picked up reaches a site that accepts it.

It's also proved that:
- A plan is only saved or turned into directions if it keeps those rules.
- The banned turns are exactly those that were read from banned_turns.csv and those that
  `dead_ends` stands for. With `dead_ends`, a truck makes no U-turn where another street leads away,
  unless it pulls in at the depot.
- The times, loads and curbs that are worked out for the directions are the plan's. Putting them
  into words is only tested.

**Checked on every run:** the planner's search isn't proved. Its plan goes through the checker, and
the program stops if that finds a problem. The checker doesn't ask whether a better plan exists, so
`Needed` and `Over` describe only the plan at hand. Fewer trucks or days may be enough.

**Only tested,** mostly on random towns, against a [model](src/model.tests) that shares no code with
the program:
- That the planner always finds a plan, and gives the first true reason for a side that it reports.
- That it gives a street two days only if the fleet couldn't collect it in one, leaves a day
  empty only if some truck is off, and sends the first listed of equal trucks that aren't off. The
  checker doesn't look at these.
- That no street is collected after the week's end if a truck that could take it alone stays in on
  an earlier day. The planner keeps only such weeks, but the checker doesn't look.
- That with equal trucks, no days off and no street shared between routes, a week needs no more
  trucks than its routes divided by its days, rounded up.
- That a long list of trucks doesn't raise the number needed. In 200 small towns with thirty listed,
  no smaller fleet that has days for those routes does as well. It's only an aim: ten villages get
  4 trucks from 12 or 30, but nine, in four days, get 17 routes on 5, where a list of 4 gets 16.
- That a city of 20,001 sides doesn't overrun because its one big truck does others' work. Other
  sizes are in [slow/](slow).
- That a round of 30, 100 or 200 sides on a large map takes at most twice as long as one of 201.
- That days off which fall after both the week and the work change nothing.
- Reading the files and writing the plan. A separate script also replays a large town's saved plan.
- The words of the directions. A simulated driver follows them line by line, on either side of the
  road, and has to drive exactly the saved plan. The checker's messages are tested by examples.
- That routes are short and even. Equal trucks finish within 0.2% of the best way to cut the tour,
  on towns of up to 8 sides. On 600 towns of 5 sides, the last truck is home as early as possible in
  about half, and under 10% later on average, but the worst takes twice as long. A pull-in at the
  depot counts as an hour there. On the large town, the longest route is within 5% of the mean.
  Where every side takes the same time to fetch, two kinds of truck share them as evenly as they can.
- That a week is short. Of 400 towns of 6 sides, at least 390 get the best possible days, routes and
  trucks, and at least 384 of 400 with days off. Grid towns of 3,300 and 16,000 sides take at most a
  tenth more routes than the trucks that they need without a shift. That's only an aim: it has been
  missed by one route where under ten are needed and the fleet is smaller than that, and by up to a
  fifth for a single truck among one-way streets that take no time to collect. The larger town's
  week with days off is in [slow/](slow), and is run by hand.
- The week's summary lines.
