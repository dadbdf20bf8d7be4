# Collection Street Router

`router` routes two-compartment garbage trucks along every required street side. It obeys one-way
streets and turn bans, adds trips to unload before anything overflows, and says why for each side
that can't be collected. It also checks plans that were edited by hand.

Build it with `stet build -o tmp/router`, and try it on the example town:

    tmp/router plan examples/millbrook --out tmp/plan.csv   # print directions, and save the plan
    tmp/router check examples/millbrook tmp/plan.csv        # list the rules that a plan breaks
    tmp/router show examples/millbrook tmp/plan.csv         # check a plan, and print its directions

The exit code is 0 for a sound plan, even one that reports sides, 1 for a plan that breaks a rule,
2 for input that can't be read, and 3 for output that can't be written.

## The town
A town is a folder of six CSV files, as in [examples/millbrook](examples/millbrook). Columns in
brackets may be blank or left out. Times are whole seconds. Loads are whole numbers, in any one
unit for each waste.

| File | Columns | Each row is |
|-|-|-|
| town.csv | depot, drives_on, u_turns | The only row. The depot is a junction. Traffic drives on the `right` or `left`. U-turns are allowed `anywhere`, or only at `dead_ends`, where no other street leads away. |
| streets.csv | id, [name], from, to, one_way, seconds, [seconds_back] | One block between two junctions, which you name as you like. If one_way is `yes`, it runs from `from` to `to`. |
| banned_turns.csv | from_street, at, onto_street | A turn that's banned at a junction. The same street twice bans a U-turn. |
| sides.csv | street, side, trash, recycling, [seconds] | A required side, `left` or `right` as seen from the street's `from`. Its seconds are for collecting, on top of the driving. |
| sites.csv | id, junction, accepts_trash, accepts_recycling, [seconds] | A disposal site, with `yes` or `no` for each waste, and the time to unload. |
| trucks.csv | id, trash, recycling | A truck, and what each compartment holds. |

## The plan
A saved plan has the columns truck, action, street, from, to, side, site and reason. Each truck
starts at the depot, takes its rows in order, and has to end at the depot, empty.

| Action | Needs | Means |
|-|-|-|
| `drive` | truck, street, from, to | Drive along a street. |
| `collect` | truck, street, from, to, side | Drive along it, and collect the side that sides.csv calls by that name. |
| `unload` | truck, site | Empty every compartment that the site accepts. |
| `depot` | truck | Pull in at the depot, and set out again by any street. |
| `skip` | street, side, reason | Report a side. The reason is `no_way_there`, `no_way_back`, `no_truck` (none has room), `no_trash_site` or `no_recycling_site`. |

An id that a spreadsheet would change, such as 3/4, is saved with a `'` before it. It's read with
or without one.

## How it plans
It makes one short tour of all the sides, and cuts that into stretches so that the last truck is
home early. For each stretch it chooses when to unload, where, and which compartments. Routes are
short, but not the shortest possible. A town of 16,000 sides takes about 3 seconds, and one of
85,000 about a minute.

## What's proved
[src/rules.stet](src/rules.stet) states these rules, for the town and the plan as they were read:
- Every required side is collected once or reported once, and not both.
- Every route runs unbroken from depot to depot, and never goes the wrong way or makes a banned
  turn, even across an unload.
- A side is collected only if it's required, and only while moving with its traffic.
- No compartment overflows, and all that's picked up reaches a site that accepts it.

The checker is proved to pass a plan exactly when it keeps those rules and its `skip` rows are
accepted. The planner's search isn't proved. Its plan is checked on every run, and it's proved that
a plan is only saved or turned into directions if it keeps those rules.

**Only tested:**
- Whether a reported side really can't be collected, and why. This is compared with a search of
  every possible route, on random towns.
- That the planner always finds a plan, and that its routes are short and even.
- Reading the files, including the bans that `dead_ends` stands for, and writing the plan, the
  directions and the checker's messages. A separate script replays the saved plan of a large town.
