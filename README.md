# Collection Street Router

`router` routes two-compartment garbage trucks along every required street side. It obeys one-way
streets and turn bans, adds trips to unload before anything overflows, and says why for each side
that can't be collected. It also checks plans that were edited by hand.

Build it with `stet build -o tmp/router`, and try it on the example town:

    tmp/router plan examples/millbrook --out tmp/plan.csv   # print directions, and save the plan
    tmp/router check examples/millbrook tmp/plan.csv        # list the rules that a plan breaks
    tmp/router show examples/millbrook tmp/plan.csv         # check a plan, and print its directions

The exit code is 0 for a sound plan, even one that reports sides, 1 for a plan that breaks a rule,
2 for input that can't be read, and 3 for output that can't be written. A closed pipe gives 141.

## The town
A town is a folder of six CSV files, as in [examples/millbrook](examples/millbrook). Columns in
brackets may be blank or left out. Times are whole seconds. Loads are whole numbers, in any one
unit for each waste.

| File | Columns | Each row is |
|-|-|-|
| town.csv | depot, drives_on, u_turns | The only row. The depot is a junction. Traffic drives on the `right` or `left`. U-turns are allowed `anywhere`, or only at `dead_ends`, where no other street leads away. |
| streets.csv | id, [name], from, to, one_way, seconds, [seconds_back] | One block between two junctions, which you name as you like. If one_way is `yes`, it runs from `from` to `to`. |
| banned_turns.csv | from_street, at, onto_street | A turn that's banned at a junction. The same street twice bans a U-turn. |
| sides.csv | street, side, trash, recycling, [seconds] | A required side, `left` or `right` as seen from the street's `from`. Its seconds are for collecting, on top of the driving. |
| sites.csv | id, junction, accepts_trash, accepts_recycling, [seconds] | A disposal site, with `yes` or `no` for each waste, and the time to unload. |
| trucks.csv | id, trash, recycling | A truck, and what each compartment holds. |

## The plan
A saved plan has the columns truck, action, street, from, to, side, site and reason. Each truck
starts at the depot, takes its rows in order, and has to end at the depot, empty.

| Action | Needs | Means |
|-|-|-|
| `drive` | truck, street, from, to | Drive along a street. |
| `collect` | truck, street, from, to, side | Drive along it, and collect the side that sides.csv calls by that name. |
| `unload` | truck, site | Empty every compartment that the site accepts. |
| `depot` | truck | Pull in at the depot, and set out again by any street. |
| `skip` | street, side, reason | Report a side. The reason is `no_way_there`, `no_way_back`, `no_truck` (none has room), `no_trash_site` or `no_recycling_site`. |

An id that a spreadsheet would change, such as 3/4, is saved with a `'` before it. It's read with
or without one.

## How it plans
It makes one short tour of all the sides, and cuts that into stretches so that the last truck is
home early. For each stretch it chooses when to unload, where, and which compartments. Routes are
short, but not the shortest possible. A town of 16,000 sides takes about 3 seconds, and one of
85,000 about a minute. Each site adds about 5 MB of memory at the smaller size.

## What's proved
[src/rules.stet](src/rules.stet) states these rules, for the town and the plan as they were read:
- Every required side is collected once or reported once, and not both.
- A side is reported only for a reason that's true. So none is left out if any truck could collect
  it by any legal route.
- Every route runs unbroken from depot to depot, and never goes the wrong way or makes a banned
  turn, even across an unload. The one way round a ban is at the depot, where a truck may pull in
  and set out again by any street.
- A side is collected only if it's required, and only while moving with its traffic.
- No compartment overflows, and all that's picked up reaches a site that accepts it.

The checker is proved to pass a plan exactly when it keeps those rules. It's also proved that:
- A plan is only saved or turned into directions if it keeps them.
- The banned turns are exactly those that were read from banned_turns.csv and those that
  `dead_ends` stands for. With `dead_ends`, a truck makes no U-turn where another street leads away,
  unless it pulls in at the depot.
- The times, loads and curbs that are worked out for the directions are the plan's. Putting them
  into words is only tested.

**Checked on every run:** the planner's search isn't proved. Its plan goes through the checker, and
the program stops if that finds a problem.

**Only tested,** mostly on random towns, against a [model](src/model.tests) that shares no code with
the program:
- That the planner always finds a plan, and gives the first true reason for a side that it reports.
- Reading the files and writing the plan. A separate script also replays a large town's saved plan.
- The words of the directions. A simulated driver follows them line by line, on either side of the
  road, and has to drive exactly the saved plan. The checker's messages are tested by examples.
- That routes are short and even. Equal trucks finish within 0.2% of the best way to cut the tour,
  on towns of up to 8 sides. On 600 towns of 5 sides, the last truck is home as early as possible in
  about half, and under 10% later on average, but the worst takes twice as long. A pull-in at the
  depot counts as an hour there. On the large town, the longest route is within 5% of the mean.
  Where every side takes the same time to fetch, two kinds of truck share them as evenly as they can.
