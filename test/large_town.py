#!/usr/bin/env python3
"""Plans a large grid town with the built program, $PROGRAM, and replays the saved plan.

The replay shares no code with the program, so it also tests how the files are read and written.
It then does the same for a working week. An argument sets the grid's width, and a second one,
days-off, adds a week in which trucks have days off.
"""
import csv
import os
import random
import subprocess
import sys
import time
from collections import Counter, defaultdict

WIDTH = int(sys.argv[1]) if len(sys.argv) > 1 else 70
rng = random.Random(1)


def junction(x, y):
    return f"{x}/{y}"


streets = {}  # id: (from, to, one_way, seconds)
for x in range(WIDTH):
    for y in range(WIDTH):
        for name, far, line in [("e", (x + 1, y), y), ("n", (x, y + 1), x)]:
            if max(far) < WIDTH and rng.random() < 0.93:
                ends = [junction(x, y), junction(*far)]
                if line % 8 == 6:
                    ends.reverse()
                streets[f"{name}{x}.{y}"] = (*ends, line % 4 == 2, rng.randint(15, 45))

meeting = defaultdict(list)
for street, (start, end, _, _) in streets.items():
    meeting[start].append(street)
    meeting[end].append(street)

bans = {(a, at, b) for at, here in meeting.items() for a in here for b in here if rng.random() < 0.04}
sides = {  # (street, side): (trash, recycling, seconds)
    (street, side): (rng.randint(0, 150), rng.randint(0, 50), rng.randint(30, 120))
    for street in streets
    for side in ["left", "right"]
    if rng.random() < 0.9
}
depot = junction(WIDTH // 2, WIDTH // 3)
sites = {  # id: (junction, accepts_trash, accepts_recycling, seconds)
    "landfill": (junction(1, 1), True, False, 600),
    "sorting": (junction(WIDTH - 2, WIDTH // 2), False, True, 400),
    "transfer": (junction(WIDTH // 3, WIDTH - 2), True, True, 900),
}
trucks = {f"T{n}": (8000, 4000) if n % 4 else (5000, 2000) for n in range(WIDTH * WIDTH // 60 + 1)}


def write(name, header, rows):
    with open(f"town/{name}.csv", "w", newline="") as file:
        csv.writer(file).writerows([header.split(), *rows])


os.makedirs("town", exist_ok=True)
write("town", "depot drives_on u_turns", [(depot, "right", "dead_ends")])
write("streets", "id from to one_way seconds", [(k, *v) for k, v in streets.items()])
write("banned_turns", "from_street at onto_street", sorted(bans))
write("sides", "street side trash recycling seconds", [(*k, *v) for k, v in sides.items()])
write("sites", "id junction accepts_trash accepts_recycling seconds", [(k, *v) for k, v in sites.items()])
write("trucks", "id trash recycling", [(k, *v) for k, v in trucks.items()])


def run(*arguments):
    return subprocess.run([os.environ["PROGRAM"], *arguments], check=True, capture_output=True).stdout


def plan():
    """Returns the directions, the saved rows by day and truck, the skipped sides and the time."""
    started = time.monotonic()
    directions = run("plan", "town", "--out", "plan.csv")
    elapsed = time.monotonic() - started
    assert run("show", "town", "plan.csv") == directions

    routes = defaultdict(list)
    with open("plan.csv", newline="") as file:
        for row in csv.DictReader(file):
            # A ' keeps a spreadsheet from reading an id such as 3/4 as a date.
            cells = {name: cell.removeprefix("'") for name, cell in row.items()}
            routes[int(row.get("day") or 1), row["truck"]].append(cells)
    skipped = [(row["street"], row["side"]) for row in routes.pop((1, ""), [])]
    return directions, routes, skipped, elapsed


directions, routes, skipped, elapsed = plan()


def may_turn(street, at, onto):
    exits = [s for s in meeting[at] if streets[s][0] == at or not streets[s][2]]
    return (street, at, onto) not in bans and (street != onto or exits == [onto])


def replay(capacity, rows):
    """Returns the sides that a route collects, its seconds, and the seconds spent collecting."""
    at, came_by, load, collected, seconds, collecting = depot, None, [0, 0], [], 0, 0
    for row in rows:
        if row["action"] == "depot":
            assert at == depot, row
            came_by = None
        elif row["action"] == "unload":
            where, *accepts, unloading = sites[row["site"]]
            assert at == where, row
            load = [0 if accepted else amount for accepted, amount in zip(accepts, load)]
            seconds += unloading
        else:
            street = row["street"]
            start, end, one_way, driving = streets[street]
            forward = (row["from"], row["to"]) == (start, end)
            assert row["from"] == at, row
            assert forward or (not one_way and (row["from"], row["to"]) == (end, start)), row
            assert may_turn(came_by, at, street), row
            at, came_by, seconds = row["to"], street, seconds + driving
            if row["action"] == "collect":
                assert one_way or forward == (row["side"] == "right"), row
                *amounts, extra = sides[street, row["side"]]
                load = [a + b for a, b in zip(load, amounts)]
                assert all(amount <= room for amount, room in zip(load, capacity)), row
                collected.append((street, row["side"]))
                seconds, collecting = seconds + extra, collecting + driving + extra
    assert at == depot and load == [0, 0]
    return collected, seconds, collecting


collected, seconds, collecting = zip(*(replay(trucks[truck], routes[1, truck]) for truck in trucks))
assert Counter(skipped + [side for route in collected for side in route]) == Counter(list(sides))
assert f"Collected: {len(sides) - len(skipped):,} of {len(sides):,} sides." in directions.decode()

# Every load fits a truck, so a side is skipped only if no route from the depot and back has it.
legs = {(s, a, b) for s, (a, b, _, _) in streets.items()}
legs |= {(s, b, a) for s, a, b in legs if not streets[s][2]}
after, before = defaultdict(list), defaultdict(list)
for leg in legs:
    street, _, at = leg
    for onto in meeting[at]:
        following = (onto, at, next(end for end in streets[onto][:2] if end != at))
        if following in legs and may_turn(street, at, onto):
            after[leg].append(following)
            before[following].append(leg)


def reached(pending, links):
    seen = set(pending)
    while pending:
        fresh = set(links[pending.pop()]) - seen
        seen |= fresh
        pending += fresh
    return seen


usable = reached([leg for leg in legs if leg[1] == depot], after)
usable &= reached([leg for leg in legs if leg[2] == depot], before)
for street, side in skipped:
    start, end, one_way, _ = streets[street]
    leg = (street, start, end) if one_way or side == "right" else (street, end, start)
    assert leg not in usable, leg

overhead = sum(seconds) / sum(collecting)
imbalance = max(seconds) * len(seconds) / sum(seconds)
print(f"{len(sides)} sides, {len(skipped)} skipped, {len(trucks)} trucks, planned in {elapsed:.1f} s")
print(f"all the time is {overhead:.3f} times the collecting")
print(f"the longest route is {imbalance:.3f} times the mean")

# Routes stay reasonably short and even. Larger towns spend longer on trips to the three sites.
assert imbalance < 1.05 and (WIDTH > 70 or overhead < 1.55)

# A week for fewer trucks, all equal, with a shift that's only just enough for the plan without one.
LARGE = (8000, 4000)
write("trucks", "id trash recycling", [(truck, *LARGE) for truck in trucks])
_, routes, _, _ = plan()
shift = max(replay(LARGE, rows)[1] for rows in routes.values())
fleet = list(trucks)[: len(trucks) // 3]
write("trucks", "id trash recycling", [(truck, *LARGE) for truck in fleet])
write("town", "depot drives_on u_turns shift_seconds days", [(depot, "right", "dead_ends", shift, 5)])


def plan_week(days_off):
    """Plans and replays the week, and returns its directions and its routes by day and truck."""
    directions, week, week_skipped, week_elapsed = plan()
    print(f"the week has {len(week)} routes for those {len(routes)}, planned in {week_elapsed:.1f} s")

    listed, days = list(week_skipped), defaultdict(set)
    for (day, truck), rows in week.items():
        collected, seconds, _ = replay(LARGE, rows)
        assert seconds <= shift and day <= 5 and day not in days_off[truck], (day, truck)
        listed += collected
        for street, _ in collected:
            days[street].add(day)
    assert week_skipped == skipped and Counter(listed) == Counter(list(sides))
    assert all(len(some) == 1 for some in days.values())
    assert len(week) * 10 <= len(routes) * 11

    # Half a minute, which is about ten times the plan without a shift, if this machine is slow or busy.
    assert week_elapsed < max(30, 10 * elapsed)
    return directions, week


directions, week = plan_week(defaultdict(set))
needed = -(-len(week) // 5)
assert {truck for _, truck in week} == set(fleet[:needed])
assert f"Needed: {needed} of {len(fleet)} trucks." in directions.decode()

if "days-off" not in sys.argv:
    sys.exit()

# The same with a holiday on day 3, and the first two trucks in the shop on other days too.
days_off = {truck: {3} for truck in fleet} | {fleet[0]: {1, 3}, fleet[1]: {3, 4, 6}}
cells = {truck: " ".join(map(str, days)) for truck, days in days_off.items()}
write("trucks", "id trash recycling days_off", [(truck, *LARGE, cells[truck]) for truck in fleet])
_, week = plan_week(days_off)
for day in range(1, 6):
    out = [truck for truck in fleet if (day, truck) in week]
    assert out == [truck for truck in fleet if day not in days_off[truck]][: len(out)], day

# Each truck has four days, apart from the two that the first trucks lose.
assert {truck for _, truck in week} == set(fleet[: -(-(len(week) + 2) // 4)])
