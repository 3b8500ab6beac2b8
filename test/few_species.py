#!/usr/bin/env python3
"""Plans large banks in which most samples are rivals, and checks that each takes only seconds.

usage: few_species.py [COUNT]
"""
import random
import sys
from datetime import date

import printed_plan

COUNT = int(sys.argv[1]) if sys.argv[1:] else 10
SEASONS = 2
MAX_SECONDS = 30  # Each takes a few at most, which leaves room for a slow machine.


def make_species(name, pollinator, isolation_m, area_m2=10, crosses_with=""):
    return dict(
        species=name,
        crosses_with=crosses_with,
        pollinator=pollinator,
        isolation_m=isolation_m,
        flowers_from=80,
        flowers_to=110,
        threshold=85,
        sigma_years=30,
        plants=100,
        survival=80,
        area_m2=area_m2,
    )


def make_sample(rng, name, species):
    first = rng.randint(70, 100)
    row = dict(sample=name, species=species["species"], seeds=5000, reserve=500)
    return row | dict(flowers_from=first, flowers_to=first + rng.randint(20, 35))


def make_test(rng, name):
    return dict(sample=name, date=date(2024, 6, 1), tested=100, germinated=rng.randint(70, 95))


def make_plots(rng, count, columns=50, lengths=(4,)):
    corners = [dict(x_m=n % columns * 5, y_m=n // columns * (max(lengths) + 1)) for n in range(count)]
    return [
        corner | dict(plot=f"p{n}", width_m=4, length_m=rng.choice(lengths))
        for n, corner in enumerate(corners)
    ]


def make_bank(rng, species, plots, cages):
    names = [f"s{n}" for n in range(30_000)]
    return dict(
        species=species,
        samples=[make_sample(rng, name, rng.choice(species)) for name in names],
        tests=[make_test(rng, name) for name in names],
        plots=plots,
        cages=[dict(cage=f"c{n}", area_m2=rng.choice([16, 40])) for n in range(cages)],
    )


def draw_bank(rng):
    species = [
        make_species(
            f"sp{n}",
            pollinator=rng.choice(["insects", "wind"]),
            isolation_m=rng.choice([0, 1, 2, 5, 10, 30, 200]),
            area_m2=rng.choice([10, 10, 20]),
            crosses_with=rng.choice(["", "sp0"]),
        )
        for n in range(rng.choice([1, 2, 3, 10]))
    ]
    plots = make_plots(rng, 2000, rng.choice([8, 50, 250]), rng.choice([[5], [3, 5, 10]]))
    if rng.random() < 0.5:
        rng.shuffle(plots)
    return make_bank(rng, species, plots, rng.choice([0, 60, 600]))


def banks(rng):
    yield "rye", make_bank(rng, [make_species("rye", "wind", 5)], make_plots(rng, 2000), 0)
    cereals = [make_species(name, "insects", 0) for name in ["wheat", "barley", "oats"]]
    yield "cereals", make_bank(rng, cereals, make_plots(rng, 5000), 60)
    roots = [make_species(name, "wind", 5) for name in ["rye", "beet", "chard"]]
    roots[1:] = [species | dict(life_cycle="biennial", crosses_with="beet") for species in roots[1:]]
    yield "beets", make_bank(rng, roots, make_plots(rng, 2000), 0)
    for seed in range(COUNT):
        yield f"seed {seed}", draw_bank(random.Random(seed))


for name, tables in banks(random.Random(1)):
    print(f"{name}: ", end="", flush=True)
    plan = printed_plan.run(tables, date(2027, 3, 15), SEASONS, MAX_SECONDS)
    print(f"{plan.seconds:.1f} s for {plan.summary}")
    assert all(plan.seasons), "a season is empty"
    plan.check_lists()
