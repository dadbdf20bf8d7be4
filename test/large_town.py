#!/usr/bin/env python3
"""Plans a large grid town with the built program, $PROGRAM, and replays the saved plan.

The replay shares no code with the program, so it also tests how the files are read and written.
It then does the same for a working week. An argument sets the grid's width, and a second one,
days-off, adds a week in which trucks have days off.
"""
import csv
import random
import sys
from collections import Counter, defaultdict, namedtuple

from towns import run, write_town

LARGE, SMALL = (8000, 4000), (5000, 2000)
DAYS = 5

# The routes are the saved rows, by day and truck.
Plan = namedtuple("Plan", "directions routes skipped clock_seconds")

# The sides that a route collects, its seconds, and those of them that are spent collecting.
Replay = namedtuple("Replay", "collected seconds collecting")

# What a week is held to, by the plans without a shift.
Yardstick = namedtuple("Yardstick", "shift route_count skipped max_seconds")


def junction(x, y):
    return f"{x}/{y}"


def draw_streets(width, rng):
    """A grid with gaps, in which every fourth line is one-way."""
    streets = {}  # id: (from, to, one_way, seconds)
    for x in range(width):
        for y in range(width):
            for name, far, line in [("e", (x + 1, y), y), ("n", (x, y + 1), x)]:
                if max(far) < width and rng.random() < 0.93:
                    ends = [junction(x, y), junction(*far)]
                    if line % 8 == 6:
                        ends.reverse()
                    streets[f"{name}{x}.{y}"] = (*ends, line % 4 == 2, rng.randint(15, 45))
    return streets


class Town:
    """All but the trucks and the shift, which each check chooses."""

    def __init__(self, width):
        rng = random.Random(1)
        self.width = width
        self.depot = junction(width // 2, width // 3)
        self.streets = draw_streets(width, rng)
        self.meeting = defaultdict(list)
        for street, (start, end, _, _) in self.streets.items():
            self.meeting[start].append(street)
            self.meeting[end].append(street)

        turns = [(a, at, b) for at, here in self.meeting.items() for a in here for b in here]
        self.bans = {turn for turn in turns if rng.random() < 0.04}
        self.sides = {  # (street, side): (trash, recycling, seconds)
            (street, side): (rng.randint(0, 150), rng.randint(0, 50), rng.randint(30, 120))
            for street in self.streets
            for side in ["left", "right"]
            if rng.random() < 0.9
        }
        self.sites = {  # id: (junction, accepts_trash, accepts_recycling, seconds)
            "landfill": (junction(1, 1), True, False, 600),
            "sorting": (junction(width - 2, width // 2), False, True, 400),
            "transfer": (junction(width // 3, width - 2), True, True, 900),
        }

    def may_turn(self, street, at, onto):
        exits = [s for s in self.meeting[at] if self.streets[s][0] == at or not self.streets[s][2]]
        return (street, at, onto) not in self.bans and (street != onto or exits == [onto])


def plan(town, truck_rows, shift=None):
    """Plans the town, and reads the saved plan. `show` has to give it the same directions."""
    write_town(
        town=[(town.depot, "right", "dead_ends", *((shift, DAYS) if shift else ()))],
        streets=[(street, *cells) for street, cells in town.streets.items()],
        banned_turns=sorted(town.bans),
        sides=[(*side, *cells) for side, cells in town.sides.items()],
        sites=[(site, *cells) for site, cells in town.sites.items()],
        trucks=truck_rows,
    )
    planned = run("plan", "town", "--out", "plan.csv")
    assert run("show", "town", "plan.csv").output == planned.output

    routes = defaultdict(list)
    with open("plan.csv", newline="") as file:
        for row in csv.DictReader(file):
            # A ' keeps a spreadsheet from reading an id such as 3/4 as a date.
            cells = {name: cell.removeprefix("'") for name, cell in row.items()}
            routes[int(row.get("day") or 1), row["truck"]].append(cells)
    skipped = [(row["street"], row["side"]) for row in routes.pop((1, ""), [])]
    return Plan(planned.output, routes, skipped, planned.clock_seconds)


def replay(town, capacity, rows):
    """Drives one route, whose every step has to be legal."""
    at, came_by, load, collected, seconds, collecting = town.depot, None, [0, 0], [], 0, 0
    for row in rows:
        if row["action"] == "depot":
            assert at == town.depot, row
            came_by = None
        elif row["action"] == "unload":
            where, *accepts, unloading = town.sites[row["site"]]
            assert at == where, row
            load = [0 if accepted else amount for accepted, amount in zip(accepts, load)]
            seconds += unloading
        else:
            street = row["street"]
            start, end, one_way, driving = town.streets[street]
            forward = (row["from"], row["to"]) == (start, end)
            assert row["from"] == at, row
            assert forward or (not one_way and (row["from"], row["to"]) == (end, start)), row
            assert town.may_turn(came_by, at, street), row
            at, came_by, seconds = row["to"], street, seconds + driving
            if row["action"] == "collect":
                assert one_way or forward == (row["side"] == "right"), row
                *amounts, extra = town.sides[street, row["side"]]
                load = [a + b for a, b in zip(load, amounts)]
                assert all(amount <= room for amount, room in zip(load, capacity)), row
                collected.append((street, row["side"]))
                seconds, collecting = seconds + extra, collecting + driving + extra
    assert at == town.depot and load == [0, 0]
    return Replay(collected, seconds, collecting)


def reached(pending, links):
    seen = set(pending)
    while pending:
        fresh = set(links[pending.pop()]) - seen
        seen |= fresh
        pending += fresh
    return seen


def usable_legs(town):
    """Each street, with its two ends in order, that some route from the depot and back drives."""
    legs = {(s, a, b) for s, (a, b, _, _) in town.streets.items()}
    legs |= {(s, b, a) for s, a, b in legs if not town.streets[s][2]}
    after, before = defaultdict(list), defaultdict(list)
    for leg in legs:
        street, _, at = leg
        for onto in town.meeting[at]:
            following = (onto, at, next(end for end in town.streets[onto][:2] if end != at))
            if following in legs and town.may_turn(street, at, onto):
                after[leg].append(following)
                before[following].append(leg)

    out = reached([leg for leg in legs if leg[1] == town.depot], after)
    home = reached([leg for leg in legs if leg[2] == town.depot], before)
    return out & home


def check_each_side_is_listed_once(town, planned, replays):
    listed = planned.skipped + [side for route in replays for side in route.collected]
    assert Counter(listed) == Counter(list(town.sides))
    collected = len(town.sides) - len(planned.skipped)
    assert f"Collected: {collected:,} of {len(town.sides):,} sides." in planned.directions


def check_skips_are_out_of_reach(town, skipped):
    """Every load fits a truck, so a side is skipped only if no route there and back has it."""
    usable = usable_legs(town)
    for street, side in skipped:
        start, end, one_way, _ = town.streets[street]
        leg = (street, start, end) if one_way or side == "right" else (street, end, start)
        assert leg not in usable, leg


def check_routes_are_short_and_even(town, replays):
    seconds = [route.seconds for route in replays]
    overhead = sum(seconds) / sum(route.collecting for route in replays)
    imbalance = max(seconds) * len(seconds) / sum(seconds)
    print(f"all the time is {overhead:.3f} times the collecting")
    print(f"the longest route is {imbalance:.3f} times the mean")

    # Larger towns spend longer on trips to the three sites.
    assert imbalance < 1.05 and (town.width > 70 or overhead < 1.55)


def check_day(town, trucks):
    """Checks a plan without a shift, for trucks of two sizes, and returns it."""
    rooms = {truck: LARGE if n % 4 else SMALL for n, truck in enumerate(trucks)}
    day = plan(town, [(truck, *room) for truck, room in rooms.items()])
    counts = f"{len(town.sides)} sides, {len(day.skipped)} skipped, {len(trucks)} trucks"
    print(f"{counts}, planned in {day.clock_seconds:.1f} s")

    replays = [replay(town, room, day.routes[1, truck]) for truck, room in rooms.items()]
    check_each_side_is_listed_once(town, day, replays)
    check_skips_are_out_of_reach(town, day.skipped)
    check_routes_are_short_and_even(town, replays)
    return day


def measure_yardstick(town, trucks, day):
    """The shift is only just enough for the plan that the trucks get if they're all large."""
    routes = plan(town, [(truck, *LARGE) for truck in trucks]).routes
    return Yardstick(
        shift=max(replay(town, LARGE, rows).seconds for rows in routes.values()),
        route_count=len(routes),
        skipped=day.skipped,
        # Half a minute, or ten times the day's plan if this machine is slow or busy.
        max_seconds=max(30, 10 * day.clock_seconds),
    )


def check_any_week(town, week, yardstick, days_off):
    """It fits the days and the shift, splits no street, and is nearly as short as the day."""
    counts = f"{len(week.routes)} routes for those {yardstick.route_count}"
    print(f"the week has {counts}, planned in {week.clock_seconds:.1f} s")

    replays = {booking: replay(town, LARGE, rows) for booking, rows in week.routes.items()}
    days = defaultdict(set)
    for (day, truck), route in replays.items():
        assert route.seconds <= yardstick.shift, (day, truck)
        assert day <= DAYS and day not in days_off[truck], (day, truck)
        for street, _ in route.collected:
            days[street].add(day)

    check_each_side_is_listed_once(town, week, replays.values())
    assert week.skipped == yardstick.skipped
    assert all(len(some) == 1 for some in days.values())
    assert len(week.routes) * 10 <= yardstick.route_count * 11
    assert week.clock_seconds < yardstick.max_seconds


def check_week(town, fleet, yardstick):
    """Equal trucks with no days off need one for each week's worth of routes."""
    week = plan(town, [(truck, *LARGE) for truck in fleet], yardstick.shift)
    check_any_week(town, week, yardstick, days_off=defaultdict(set))
    needed = -(-len(week.routes) // DAYS)
    assert {truck for _, truck in week.routes} == set(fleet[:needed])
    assert f"Needed: {needed} of {len(fleet)} trucks." in week.directions


def check_days_off(town, fleet, yardstick):
    """Day 3 is a holiday, and the first two trucks are in the shop on other days too."""
    days_off = {truck: {3} for truck in fleet} | {fleet[0]: {1, 3}, fleet[1]: {3, 4, 6}}
    rows = [(truck, *LARGE, " ".join(map(str, days_off[truck]))) for truck in fleet]
    week = plan(town, rows, yardstick.shift)
    check_any_week(town, week, yardstick, days_off)
    for day in range(1, DAYS + 1):
        out = [truck for truck in fleet if (day, truck) in week.routes]
        assert out == [truck for truck in fleet if day not in days_off[truck]][: len(out)], day

    # Each truck has four days, apart from the two that the first trucks lose.
    needed = -(-(len(week.routes) + 2) // 4)
    assert {truck for _, truck in week.routes} == set(fleet[:needed])


def main():
    width = int(sys.argv[1]) if len(sys.argv) > 1 else 70
    town = Town(width)
    trucks = [f"T{n}" for n in range(width * width // 60 + 1)]
    day = check_day(town, trucks)

    yardstick = measure_yardstick(town, trucks, day)
    fleet = trucks[: len(trucks) // 3]
    check_week(town, fleet, yardstick)
    if "days-off" in sys.argv:
        check_days_off(town, fleet, yardstick)


main()
