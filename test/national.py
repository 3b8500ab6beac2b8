#!/usr/bin/env python3
"""Plans a made-up national bank with the built program, and checks what it prints against the rules.

usage: national.py [SAMPLES PLOTS CAGES SPECIES]
"""
import csv
import itertools
import math
import os
import random
import re
import subprocess
import sys
import time

SAMPLES, PLOTS, CAGES, SPECIES = map(int, sys.argv[1:] or [100_000, 600, 60, 300])
SEASONS = 5
rng = random.Random(1)


def make_species(number):
    first = rng.randint(50, 150)
    return dict(
        species=f"sp{number}",
        crosses_with=f"sp{number - 1}" if number % 3 else "",
        pollinator=rng.choice(["insects", "insects", "wind"]),
        isolation_m=rng.choice([0, 50, 200, 500, 1500]),
        flowers_from=first,
        flowers_to=first + 30,
        threshold=85,
        sigma_years=rng.randint(10, 80),
        plants=rng.choice([50, 100, 200]),
        survival=80,
        area_m2=rng.choice([10, 20, 40, 80]),
    )


def make_sample(number):
    first = rng.randint(50, 150)
    return dict(
        sample=f"s{number}",
        species=f"sp{int(SPECIES * rng.random() ** 4)}",  # A few species hold most samples.
        seeds=rng.randint(400, 9000),
        reserve=500,
        threshold="",
        flowers_from=first,
        flowers_to=first + 30,
    )


def make_plot(number):
    x, y = number % 40 * 15, number // 40 * 15
    return dict(plot=f"p{number}", x_m=x, y_m=y, width_m=10, length_m=rng.choice([1, 2, 4, 10]))


def write(name, rows):
    """Saves a table, and returns its rows by their first column."""
    with open(f"bank/{name}.csv", "w", newline="") as file:
        writer = csv.DictWriter(file, rows[0].keys())
        writer.writeheader()
        writer.writerows(rows)
    return {next(iter(row.values())): row for row in rows}


os.makedirs("bank", exist_ok=True)
species = write("species", [make_species(n) for n in range(SPECIES)])
samples = write("samples", [make_sample(n) for n in range(SAMPLES)])
plots = write("plots", [make_plot(n) for n in range(PLOTS)])
cages = write("cages", [dict(cage=f"c{n}", area_m2=rng.choice([20, 40])) for n in range(CAGES)])
write("tests", [
    dict(sample=name, date=f"{year}-06-01", tested=100, germinated=rng.randint(lowest, 100))
    for name in samples
    for year, lowest in [(2010, 92), (2024, 84)]
])

began = time.monotonic()
command = [os.environ["PROGRAM"], "bank", "--start", "2027-03-15", "--seasons", str(SEASONS)]
output = subprocess.run(command, check=True, stdout=subprocess.PIPE, text=True).stdout
summary, *sections = [section.splitlines() for section in output.split("\n\n")]
print(f"{time.monotonic() - began:.1f} s for {summary[0]}")
tables = [[re.split("  +", line) for line in section[2:]] for section in sections]


def gap(a, b, start, size):
    return max(0, a[start] - b[start] - b[size], b[start] - a[start] - a[size])


def share_pollen(row_a, row_b):
    pair = [samples[row[0]] for row in (row_a, row_b)]
    a, b = [species[sample["species"]] for sample in pair]
    if a != b and a["crosses_with"] != b["species"] and b["crosses_with"] != a["species"]:
        return False
    if max(each["flowers_from"] for each in pair) > min(each["flowers_to"] for each in pair):
        return False
    if (row_a[3], row_b[3]) != ("-", "-") and a["pollinator"] == b["pollinator"] == "insects":
        return False
    ground = plots[row_a[2]], plots[row_b[2]]
    distance = math.hypot(gap(*ground, "x_m", "width_m"), gap(*ground, "y_m", "length_m"))
    return distance < max(a["isolation_m"], b["isolation_m"])


def is_distinct(names):
    return len(names) == len(set(names))


for rows in tables[:SEASONS]:
    assert rows, "a season is empty"
    assert is_distinct([row[2] for row in rows] + [row[3] for row in rows if row[3] != "-"])
    for pair in itertools.combinations(rows, 2):
        assert not share_pollen(*pair), pair
    for name, _, plot, cage, _, seeds, plants, *rest in rows:
        sample = samples[name]
        needs = species[sample["species"]]
        assert sample["seeds"] - int(seeds) >= sample["reserve"], name
        assert (int(plants) < needs["plants"]) == ("short" in rest[-1]), name
        assert needs["area_m2"] <= plots[plot]["width_m"] * plots[plot]["length_m"], name
        assert cage == "-" or needs["area_m2"] <= cages[cage]["area_m2"], name

assert is_distinct([row[0] for rows in tables[:SEASONS] for row in rows]), "a sample is sown twice"
assert {row[0] for rows in tables for row in rows} == samples.keys(), "a sample is missing"
