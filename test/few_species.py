#!/usr/bin/env python3
"""Plans large banks in which most samples are rivals, and checks that each takes only seconds.

usage: few_species.py [COUNT]
"""
import random
import sys

from large_banks import (
    draw_cages, draw_flowering, draw_lengths, make_plots, make_sample, make_species, make_test,
    timed_plan,
)

COUNT = int(sys.argv[1]) if sys.argv[1:] else 10
SEASONS = 2
MAX_SECONDS = 30  # Each takes a few at most, which leaves room for a slow machine.


def with_backlog(rng, species, plots, cage_count=0):
    """Returns a bank with far more samples of these species than the plots can take."""
    samples = [make_sample(n, rng.choice(species)) | draw_flowering(rng, 70, 30) for n in range(30_000)]
    tests = [make_test(each, rng.randint(70, 95)) for each in samples]
    cages = draw_cages(rng, cage_count, [16, 40])
    return dict(species=species, samples=samples, tests=tests, plots=plots, cages=cages)


def with_varied_species(rng):
    species = [
        make_species(
            f"sp{n}",
            pollinator=rng.choice(["insects", "wind"]),
            isolation_m=rng.choice([0, 1, 2, 5, 10, 30, 200]),
            area_m2=rng.choice([10, 10, 20]),
            crosses_with=rng.choice(["", "sp0"]),
        )
        for n in range(rng.choice([1, 2, 3, 10]))
    ]
    columns = rng.choice([8, 50, 250])
    plots = make_plots(draw_lengths(rng, 2000, rng.choice([[5], [3, 5, 10]])), columns)
    if rng.random() < 0.5:
        rng.shuffle(plots)
    return with_backlog(rng, species, plots, rng.choice([0, 60, 600]))


def banks(rng):
    rye = make_species("rye")
    cereals = [make_species(name, "insects", 0) for name in ["wheat", "barley", "oats"]]
    beets = [make_species(name, crosses_with="beet", life_cycle="biennial") for name in ["beet", "chard"]]
    yield "rye", with_backlog(rng, [rye], make_plots(draw_lengths(rng, 2000, [4])))
    yield "cereals", with_backlog(rng, cereals, make_plots(draw_lengths(rng, 5000, [4])), 60)
    yield "beets", with_backlog(rng, [rye] + beets, make_plots(draw_lengths(rng, 2000, [4])))
    for seed in range(COUNT):
        yield f"seed {seed}", with_varied_species(random.Random(seed))


for name, tables in banks(random.Random(1)):
    plan = timed_plan(name, tables, SEASONS, MAX_SECONDS)
    assert all(plan.seasons), "a season is empty"
