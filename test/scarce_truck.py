#!/usr/bin/env python3
"""Checks that a city doesn't overrun because its one big truck does work that others could.

An argument, all-sizes, adds other cities.
"""
import sys

from towns import grid, plan_week

BIG = [("Big", 12000, 4000)]


def small_trucks(count):
    return [(f"T{n}", 2900, 2000) for n in range(count)]


def city_sides(width, spacing):
    """Only the big truck has room for one street in every `spacing`."""
    return [
        (street, hand, 3000 if n % spacing == 0 and hand == "right" else 50, 20, 60)
        for n, (street, *_) in enumerate(grid(width))
        for hand in ["left", "right"]
    ]


def plan_city(width, sides, trucks):
    center = f"j{width // 2}_{width // 2}"
    sites = [("dump", center, "yes", "yes", 0)]
    week = plan_week(center, streets=grid(width), sides=sides, sites=sites, trucks=trucks)
    print(f"{len(sides)} sides and {len(trucks)} trucks: {week}", flush=True)
    return week


def check_city_fits_its_week():
    assert plan_city(72, city_sides(72, 100)[:20001], BIG + small_trucks(60)).days_over == 0


def check_other_sizes():
    """At any size, with small trucks to spare, a city needs no more days than its heavy streets."""
    for width, spacing in [(30, 6), (45, 20), (76, 110), (72, 60), (100, 100)]:
        sides = city_sides(width, spacing)
        heavy = {street for street, _, trash, _, _ in sides if trash == 3000}
        alone = plan_city(width, [side for side in sides if side[0] in heavy], BIG)
        assert plan_city(width, sides, BIG + small_trucks(width)).days_over <= alone.days_over


check_city_fits_its_week()
if "all-sizes" in sys.argv:
    check_other_sizes()
