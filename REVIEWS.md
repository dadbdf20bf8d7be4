# Reviews

## 2027-01-06, at a7af533
Two bugs were found. No plan broke a rule that must hold.

### Bug 1: a week asks for 8 trucks, where its own routes need 2
**Input.** Sixteen dead ends off the depot, and ten equal trucks with no days off:

| File | Rows |
|-|-|
| town.csv | depot `D`, `right`, `anywhere`, shift_seconds 28800, days 5 |
| streets.csv | `s0` to `s15`, each two-way and 600 seconds, from `D` to a junction of its own |
| banned_turns.csv | None |
| sides.csv | The right side of each, with 1 trash and 0 recycling. In order, their seconds are 6000, 24000, 13200, 13200, 2400, 20400, 9600, 16800, 13200, 9600, 16800, 20400, 16800, 13200, 2400 and 6000. |
| sites.csv | `dump` at `D`, which accepts both wastes and takes no time |
| trucks.csv | `T0` to `T9`, each holding 100 and 100 |

**Right answer.** `Needed: 2 of 10 trucks.` By README.md and NOTES.md, of weeks with the same
overrun and routes, the one with fewer trucks is better. No better routes have to be found: change
only the day and truck cells of the saved plan, so that T0 takes five of its routes and T1 three.
`show` passes that plan, with no split street and no overrun, and says that 2 trucks are needed.

**What it did.** `plan` leaves days 2 to 5 empty, and prints:

    Day 1: 8 routes and 16 sides in 62:00:00
    Needed: 8 of 10 trucks.

A planner who sizes the fleet by that line gets four times too many trucks. It happens on ordinary
streets too: a grid with 240 required sides, one to a street, and a 5,000-second shift got 9 trucks
on day 1, and the same 9 routes passed with 2. A small case is the town above with just five sides,
of 13200, 9600, 13200, 7800 and 7800 seconds. It gets 2 trucks on day 1, where 1 would do.

The days-off ticket kept such towns' plans exactly as they were, so a fix changes that output.

### Bug 2: 200 sides on a large map take four minutes, and 201 take seven seconds
**Input.** A city's street map, of which only a few sides are required, as for a round of bulky
waste. This script writes it, given the number of sides:

```python
import os, sys
W, N = 160, int(sys.argv[1])
os.makedirs("town", exist_ok=True)
def save(name, *rows): open(f"town/{name}.csv", "w").write("\n".join(rows) + "\n")
streets = [(f"j{x}_{y}", f"j{x+a}_{y+b}") for x in range(W) for y in range(W)
           for a, b in [(1, 0), (0, 1)] if x + a < W and y + b < W]
save("town", "depot,drives_on,u_turns,shift_seconds,days", "j80_80,right,dead_ends,28800,5")
save("streets", "id,from,to,one_way,seconds",
     *(f"s{i},{a},{b},no,{15 + i * 7 % 31}" for i, (a, b) in enumerate(streets)))
save("banned_turns", "from_street,at,onto_street")
save("sides", "street,side,trash,recycling,seconds",
     *(f"s{i * 7919 % len(streets)},right,50,20,60" for i in range(N)))
save("sites", "id,junction,accepts_trash,accepts_recycling", "dump,j1_1,yes,yes")
save("trucks", "id,trash,recycling", *(f"T{i},8000,4000" for i in range(5)))
```

**Right answer.** A plan in seconds. README.md gives 2 to 20 for a week of 16,000 sides, and this
map, of 50,880 streets, is about the size of its 85,000-side town.

**What it did.** `plan` took 238 s for 200 sides, and 7 s for 201. Both weeks have 5 routes and 1
truck. Without a shift, the 200 take 3.5 s. On a map of 8,950 streets, 200 sides took 13.5 s, and
210 took 0.8 s.

### For the owner to decide
- **Should work wait past the week, to save a route?** In a 5-day week, truck Big is off on days 1
  to 30, and one side fits no other truck. In a town of 110 sides, all 110 were put on day 31, while
  two other trucks stayed in all week. That follows the order for comparing weeks, which puts fewer
  routes before fewer late ones, but it leaves 109 sides' bins out for a month.
- **Should a street be split, if its two trucks are never in together that week?** This is the open
  question in NOTES.md. With one truck off on days `1 3 5` and the other on `2 4`, both sides wait
  for day 6 of a 5-day week.
- **Should a heading such as `day_off` or `days_of` be refused?** It's ignored as unknown, so the
  truck goes out on its day off, with no warning.
- **Is a search that sometimes misses good enough?** README.md allows for it. Of 14,394 towns of up
  to 4 sides, 5 ran further past the week than they had to, and 36 more took extra routes. Without a
  shift, the worst of 1,000 towns of up to 5 sides finished half as late again as it could have.

### What else was tried, with nothing found
- 40,000 random towns, with bans, one-way streets, mixed trucks and days off. None stopped the
  program. By a separate search, no week used a day off, split a street that it needn't, left a gap
  with nobody off, or passed over the first listed of equal trucks.
- On about 23,000 towns, giving trucks days off when they were idle never made the overrun worse.
- Weeks of 15,000 to 19,000 sides: grids, trees, one long road, all one-way, one truck, tiny trucks,
  one-waste trucks, short and endless shifts, and a year of weekends off. They took 1 to 25 s, or
  49 s if no street takes time to drive. Eight weeks of 3,572 sides met the aim of a tenth.
- Odd `days_off` cells, repeated headings, and about 800 ids made of quotes, signs and slashes,
  saved and read back. Plans that were cut short, doubled, interleaved or put on a day off. `--out`
  aimed at the town's files, directly and through links, and at places that can't be written.

## 2027-01-06, at 343ec5a
The code is as the review above found it, so its two bugs stand, and this one looked elsewhere. Two
more were found. No plan broke a rule that must hold.

### Bug 3: one more side makes a week run three days over, while 49 trucks stay in
**Input.** A city with one big truck and sixty small ones. One side in 200 has a load that only the
big truck holds. This script writes it, given the number of sides:

```python
import os, sys
W, N = 72, int(sys.argv[1])
os.makedirs("town", exist_ok=True)
def save(name, *rows): open(f"town/{name}.csv", "w").write("\n".join(rows) + "\n")
streets = [(f"j{x}_{y}", f"j{x+a}_{y+b}") for x in range(W) for y in range(W)
           for a, b in [(1, 0), (0, 1)] if x + a < W and y + b < W]
sides = [f"s{i},{hand},{3000 if i % 100 == 0 and hand == 'right' else 50},20,60"
         for i in range(len(streets)) for hand in ["left", "right"]]
save("town", "depot,drives_on,u_turns,shift_seconds,days", "j36_36,right,dead_ends,28800,5")
save("streets", "id,from,to,one_way,seconds",
     *(f"s{i},{a},{b},no,{15 + i * 7 % 31}" for i, (a, b) in enumerate(streets)))
save("banned_turns", "from_street,at,onto_street")
save("sides", "street,side,trash,recycling,seconds", *sides[:N])
save("sites", "id,junction,accepts_trash,accepts_recycling", "dump,j36_36,yes,yes")
save("trucks", "id,trash,recycling", "Big,12000,4000", *(f"T{i},2900,2000" for i in range(60)))
```

**Right answer.** For 20,001 sides, a week with no `Over` line. By README.md and NOTES.md, overrun
matters more than anything else in a week. To get one, plan the 100 streets that have a heavy side
with only Big, and the other streets with only the small trucks, and join the two saved plans.
`show` passes that plan for the whole town. It ends on day 5, with 18 trucks and no split street.

**What it did.** 20,000 sides fit the week, with 22 trucks. With one more ordinary side, it prints:

    Needed: 12 of 61 trucks.
    Over: the work runs to day 8, and the week ends on day 5.

So 6,664 sides, a third of the city, are collected late, while 49 trucks never leave the depot. Only
100 sides need Big. README.md allows that a better week may exist, but this is no near miss. Every such
town of over 20,000 sides that was tried overran. One of 39,600 sides ran to day 16 with 12 of its
121 trucks, where joined plans end on day 7.

### Bug 4: a week asks for 12 trucks out of 30, and for 4 out of 5
This has bug 1's harm, but it's a larger week, and moving its routes to other days would split
streets. So try a fix for bug 1 on this too.

**Input.** Ten villages, of 3,600 sides in all, and thirty equal trucks with no days off:

```python
import os
os.makedirs("town", exist_ok=True)
def save(name, *rows): open(f"town/{name}.csv", "w").write("\n".join(rows) + "\n")
grid = [(f"j{x}_{y}", f"j{x+a}_{y+b}") for x in range(10) for y in range(10)
        for a, b in [(1, 0), (0, 1)] if x + a < 10 and y + b < 10]
local = [(f"v{v}s{i}", f"v{v}{a},v{v}{b},no,{15 + i * 7 % 31}")
         for v in range(10) for i, (a, b) in enumerate(grid)]
save("town", "depot,drives_on,u_turns,shift_seconds,days", "v0j0_0,right,dead_ends,28800,5")
save("streets", "id,from,to,one_way,seconds", *(f"{id},{rest}" for id, rest in local),
     *(f"r{v},v0j0_0,v{v}j9_9,no,1800" for v in range(1, 10)))
save("banned_turns", "from_street,at,onto_street")
save("sides", "street,side,trash,recycling,seconds",
     *(f"{id},{hand},50,20,60" for id, _ in local for hand in ["left", "right"]))
save("sites", "id,junction,accepts_trash,accepts_recycling,seconds", "dump,v0j1_1,yes,yes,600")
save("trucks", "id,trash,recycling", *(f"T{i},8000,4000" for i in range(30)))
```

**Right answer.** `Needed: 4 of 30 trucks.` With only its first five trucks listed, the same town
gets 18 routes on 4 trucks, with no overrun and no split street. `show` passes that plan for the
fleet of thirty. Of weeks with the same overrun and routes, the one with fewer trucks is better.

**What it did.** It also takes 18 routes, but leaves days 3 to 5 empty, and asks for three times the
trucks. A planner who lists plenty of trucks, to learn how many are needed, is misled.

    Day 1: 12 routes and 2,544 sides in 94:38:35
    Day 2: 6 routes and 1,056 sides in 44:34:56
    Needed: 12 of 30 trucks.

### For the owner to decide
The questions above are still open, and there's one more.
- **Should a name be refused for a right-to-left mark?** A Hebrew street name that ends in U+200F,
  which can't be seen, stops the run with `name: can't hold a control character`.

### What else was tried, with nothing found
- The ticket's rule 2. On 4,000 random towns with no days off, with and without a shift, the
  directions and saved plans match those of a build from before the ticket, byte for byte.
- Taking trucks away, in about 2,500 random towns with mixed fleets. No week overran less for it.
  Without a shift, one town finished sooner, by 5%.
- Eight towns of 2 to 150 villages, joined by long roads. All met the aim of a tenth.
- Size, with four running at once: 16,000 sides with 200 sites took up to 57 s, and with 1,000 trucks
  up to 19 s. A week of 85,000 sides took 111 s. Memory is about 6 MB a site.
- Files with CR line ends, semicolons, UTF-16, Latin-1, inch marks, ditto marks, and numbers such as
  `1,500` or `1:30`. Each was refused, and none was misread.
- A plan with a BOM, CRLF, reordered columns and a note of two lines, whose problems got the right
  line numbers. A plan read from a pipe, and a town reached through a link. `--out` kept a link and
  a file's permissions, and left the old file whole when the run was interrupted.
