#!/usr/bin/env python3
"""Plans many small, varied banks with the built program, and checks each plan against the rules.

The national bank has such a backlog that nothing in it is sown in time. These reach the rest.
Each is planned as all annuals, then with some biennials, and then a year later with those growing.

usage: small_banks.py [COUNT]
"""
import random
import sys
from datetime import date, timedelta
from decimal import Decimal

import printed_plan

COUNT = int(sys.argv[1]) if sys.argv[1:] else 1000
STARTS = [date(2027, 3, 15), date(2027, 12, 31), date(2028, 2, 29), date(9990, 1, 1)]
RETEST_YEARS = [1, 1, 2, 4, 10, 100]


def flowering(rng):
    days = sorted(rng.choice([1, 60, 61, 90, 91, 365]) for _ in range(2))
    return dict(flowers_from=days[0], flowers_to=days[1])


def make_species(rng, name, names):
    return flowering(rng) | dict(
        species=name,
        crosses_with=";".join(other for other in names if rng.random() < 0.2),
        pollinator=rng.choice(["insects", "insects", "wind"]),
        isolation_m=rng.choice([0, 5, Decimal("5.01"), 20, 25, 500]),
        threshold=rng.choice([1, 50, 85, 85, 100]),
        sigma_years=rng.choice([0.1, 1, 4.5, 10, 40, 1000]),
        plants=rng.choice([1, 50, 100]),
        survival=rng.choice([10, 80, 100]),
        area_m2=rng.choice([10, 20, Decimal("20.0001"), 40]),
    )


def make_sample(rng, name, species):
    reserve = rng.choice([0, 500])
    spare = rng.choice([-1, 0, 1, 3, rng.randint(50, 200), rng.randint(50, 200), 5000, 5000, 5000])
    row = dict(sample=name, species=species, seeds=max(0, reserve + spare), reserve=reserve)
    row["threshold"] = rng.choice(["", "", 70])
    return row | (flowering(rng) if rng.random() < 0.3 else {})


def make_test(rng, name, start):
    tested = rng.choice([1, 50, 100, 100, 400])
    share = rng.choice([0, rng.random(), 0.85, 1] + [0.9, rng.uniform(0.85, 1)] * 2)
    edge = rng.choice([90, 91, 104, 105, 181])  # Tests are combined for up to 90 days.
    day = start - timedelta(rng.choice([0, 0, 14, edge, rng.randint(1, 400), rng.randint(1, 8000)]))
    return dict(sample=name, date=day, tested=tested, germinated=round(tested * share))


# The gaps between these plots are often exactly an isolation distance.
def make_plot(rng, cell):
    x, y = cell % 4 * 15 - 20, cell // 4 * 24 - 20
    return dict(plot=f"p{cell}", x_m=x, y_m=y, width_m=10, length_m=rng.choice([1, 2, 4, 4]))


def make_bank(rng, start):
    kinds = [f"sp{n}" for n in range(rng.randint(1, 4))]
    names = [f"s{n}" for n in rng.sample(range(100), rng.randint(0, 25))]
    tested = [name for name in names for _ in range(rng.choice([0, 1, 1, 1, 2, 4]))]
    rng.shuffle(tested)
    cages = [f"c{n}" for n in range(rng.randint(0, 3))]
    cage_areas = [10, 20, 20, Decimal("20.0001"), 40, 40, 500]  # The last fits no plot.
    return dict(
        species=[make_species(rng, name, kinds) for name in kinds],
        samples=[make_sample(rng, name, rng.choice(kinds)) for name in names],
        tests=[make_test(rng, name, start) for name in tested],
        plots=[make_plot(rng, cell) for cell in rng.sample(range(12), rng.randint(0, 8))],
        cages=[dict(cage=name, area_m2=rng.choice(cage_areas)) for name in cages],
    )


def make_plans(rng, start, retest_after):
    bank, seasons = make_bank(rng, start), rng.randint(1, 5)
    annuals = printed_plan.run(bank, start, seasons, retest_after=retest_after)

    for species in bank["species"]:
        species["life_cycle"] = rng.choice(["", "annual", "biennial", "biennial"])
    mixed = printed_plan.run(bank, start, seasons, retest_after=retest_after)

    bank["growing"] = mixed.next_growing()
    next_start = printed_plan.anniversary(start, 1)
    return [annuals, mixed, printed_plan.run(bank, next_start, seasons, retest_after=retest_after)]


# Some plan has to print each of these, or the banks have become too easy.
unseen = {
    "c0", "late", "late, short of 100 plants", "already", "after 9999",
    "biennial", "late, short of 100 plants, biennial",
    "germination", "seed count", "sown in season 3",
    "not sown: no seed above the reserve",
    "not sown: the spare seed wouldn't give one plant",
    "not sown: no plot is large enough",
    "not sown: more urgent samples take the room",
}
waited_and_in_time = caged_and_growing = sown_with_small_retest = 0
for seed in range(COUNT):
    rng = random.Random(seed)
    start = rng.choice(STARTS)
    try:
        plans = make_plans(rng, start, RETEST_YEARS[seed % len(RETEST_YEARS)])
        for plan in plans:
            plan.check()
    except Exception:
        print(f"The bank with the seed {seed} failed.")
        raise
    for plan in plans:
        unseen -= {cell for rows in plan.sections.values() for row in rows for cell in row}
        sown = plan.sown_in.items()
        waited_and_in_time += sum(n > 0 and each.due > plan.days[n] for each, n in sown)
        caged_and_growing += sum(bool(each.cage) for each in plan.growing)
        small = [plan.samples[row[0]] for row in plan.retests.rows if 0 < int(row[-1]) < 100]
        sown_with_small_retest += sum(each in plan.sown_in for each in small)

assert not unseen and waited_and_in_time and caged_and_growing and sown_with_small_retest, unseen
print(f"{COUNT} banks keep the rules. {waited_and_in_time} samples waited and were still in time.")
