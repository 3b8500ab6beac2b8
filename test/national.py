#!/usr/bin/env python3
"""Plans a made-up national bank with the built program, and checks the plan against the rules.
It's planned as all annuals, then with some biennials, and then a year later with those growing.

usage: national.py [SAMPLES PLOTS CAGES SPECIES]
"""
import random
import sys
from datetime import date

import printed_plan

SAMPLES, PLOTS, CAGES, SPECIES = map(int, sys.argv[1:] or [100_000, 600, 60, 300])
SEASONS = 5
rng = random.Random(1)


def make_species(number):
    first = rng.randint(50, 150)
    return dict(
        species=f"sp{number}",
        crosses_with=f"sp{number - 1}" if number % 3 else "",
        pollinator=rng.choice(["insects", "insects", "wind"]),
        isolation_m=rng.choice([0, 50, 200, 500, 1500]),
        flowers_from=first,
        flowers_to=first + 30,
        threshold=85,
        sigma_years=rng.randint(10, 80),
        plants=rng.choice([50, 100, 200]),
        survival=80,
        area_m2=rng.choice([10, 20, 40, 80]),
    )


def make_sample(number):
    first = rng.randint(50, 150)
    return dict(
        sample=f"s{number}",
        species=f"sp{int(SPECIES * rng.random() ** 4)}",  # A few species hold most samples.
        seeds=rng.randint(400, 9000),
        reserve=500,
        threshold="",
        flowers_from=first,
        flowers_to=first + 30,
    )


def make_plot(number):
    x, y = number % 40 * 15, number // 40 * 15
    return dict(plot=f"p{number}", x_m=x, y_m=y, width_m=10, length_m=rng.choice([1, 2, 4, 10]))


tables = dict(
    species=[make_species(n) for n in range(SPECIES)],
    samples=[make_sample(n) for n in range(SAMPLES)],
    plots=[make_plot(n) for n in range(PLOTS)],
    cages=[dict(cage=f"c{n}", area_m2=rng.choice([20, 40])) for n in range(CAGES)],
    tests=[
        dict(sample=f"s{n}", date=date(year, 6, 1), tested=100, germinated=rng.randint(lowest, 100))
        for n in range(SAMPLES)
        for year, lowest in [(2010, 92), (2024, 84)]
    ],
)


def checked_plan(year, retest_after=None):
    plan = printed_plan.run(tables, date(year, 3, 15), SEASONS, retest_after=retest_after)
    print(f"{plan.seconds:.1f} s for {plan.summary}")
    assert all(plan.seasons), "a season is empty"
    plan.check()
    return plan


checked_plan(2027)
for species in tables["species"][1::3]:
    species["life_cycle"] = "biennial"
tables["growing"] = checked_plan(2027).next_growing()
plan = checked_plan(2028, retest_after=3)  # Every test is older than that.
assert plan.growing and len(plan.retests.rows) == SAMPLES - len(plan.growing)
