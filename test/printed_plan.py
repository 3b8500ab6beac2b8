"""Runs the built program on a bank, and checks what it prints against the rules in NOTES.md.

The program is free to choose plots and cages within those rules. Every other cell has one answer.
"""
import calendar
import csv
import itertools
import os
import re
import shutil
import subprocess
import time
from collections import defaultdict, namedtuple
from datetime import date

from model import CERTAIN, Sample

COLUMNS = dict(
    species="species crosses_with pollinator isolation_m flowers_from flowers_to threshold"
    " sigma_years plants survival area_m2 life_cycle",
    samples="sample species seeds reserve threshold flowers_from flowers_to",
    tests="sample date tested germinated",
    plots="plot x_m y_m width_m length_m",
    cages="cage area_m2",
    growing="sample plot cage",
)

Planting = namedtuple("Planting", "sample plot cage")
Retests = namedtuple("Retests", "rows oldest_allowed")


def run(tables, start, seasons, max_seconds=None, retest_after=None):
    """Saves each table's rows in the folder "bank", and returns the Plan that's printed for it.

    With `retest_after`, it runs the program again with that option, and adds the retests.
    """
    save(tables)
    command = [os.environ["PROGRAM"], "bank", "--start", str(start), "--seasons", str(seasons)]
    began = time.monotonic()
    output = subprocess.check_output(command, text=True, timeout=max_seconds)
    seconds = time.monotonic() - began

    retests = None
    if retest_after:
        command += ["--retest-after", str(retest_after)]
        longer = subprocess.check_output(command, text=True, timeout=max_seconds)
        above, table = longer.split("\nRetest before season 1\n")
        assert above == output, "--retest-after changes the plan"  # Rule 9
        retests = Retests(rows_of(table.splitlines()), anniversary(start, -retest_after).toordinal())

    (summary,), *parts = [part.splitlines() for part in output.split("\n\n")]
    sections = {title: rows_of(lines) for title, *lines in parts}
    return Plan(tables, start, seasons, summary, sections, seconds, retests)


def save(tables):
    shutil.rmtree("bank", ignore_errors=True)
    os.makedirs("bank")
    for name, rows in tables.items():
        with open(f"bank/{name}.csv", "w", newline="") as file:
            writer = csv.DictWriter(file, COLUMNS[name].split())
            writer.writeheader()
            writer.writerows(rows)


def rows_of(lines):
    """Returns the cells of a printed table, below its headings."""
    return [re.split("  +", line) for line in lines[1:]]


def anniversary(start, years):
    year = start.year + years
    return date(year, start.month, min(start.day, calendar.monthrange(year, start.month)[1]))


def percent(germination):
    return f"{germination // 10 / 10:.1f}%"


def area(plot):
    return plot["width_m"] * plot["length_m"]


def gap(a, b, start, size):
    return max(0, a[start] - b[start] - b[size], b[start] - a[start] - a[size])


def are_rivals(a, b):
    related = a.species in b.relatives or b.species in a.relatives
    return related and max(a.flowers_from, b.flowers_from) <= min(a.flowers_to, b.flowers_to)


def share_pollen(a, b):
    if not are_rivals(a.sample, b.sample):
        return False
    if (a.cage or b.cage) and a.sample.pollinator == b.sample.pollinator == "insects":
        return False
    across, along = gap(a.plot, b.plot, "x_m", "width_m"), gap(a.plot, b.plot, "y_m", "length_m")
    return across**2 + along**2 < max(a.sample.isolation_m, b.sample.isolation_m) ** 2


def is_distinct(names):
    return len(names) == len(set(names))


def assert_same(printed, expected):
    for pair in itertools.zip_longest(printed, expected):
        assert pair[0] == pair[1], "printed {}, but expected {}".format(*pair)


class Ground:
    """One season's plantings so far, and the plots and cages that they leave free."""

    def __init__(self, plots, cages):
        self.plots, self.cages, self.plantings = dict(plots), dict(cages), []

    def add(self, planting):
        self.plantings.append(planting)
        self.hold(planting.plot)
        if planting.cage:
            del self.cages[planting.cage["cage"]]

    def hold(self, plot):
        del self.plots[plot["plot"]]

    def has_spot(self, sample, when_sown):
        free = [plot for name, plot in self.plots.items() if name in when_sown.plots]
        plots = [plot for plot in free if sample.area_m2 <= area(plot)]
        cages = [cage for cage in self.cages.values() if sample.area_m2 <= cage["area_m2"]]
        smallest = sorted(cages, key=lambda cage: cage["area_m2"])[:1]  # It fits wherever any does.
        rivals = plots and [each for each in self.plantings if are_rivals(each.sample, sample)]
        return any(
            not any(share_pollen(Planting(sample, plot, cage), rival) for rival in rivals)
            for plot in plots
            for cage in [None] + smallest
            if not cage or cage["area_m2"] <= area(plot)
        )


class Plan:
    def __init__(self, tables, start, seasons, summary, sections, seconds, retests):
        self.summary, self.sections, self.seconds, self.retests = summary, sections, seconds, retests
        self.plots = {row["plot"]: row for row in tables["plots"]}
        self.cages = {row["cage"]: row for row in tables["cages"]}
        self.days = [anniversary(start, n).toordinal() for n in range(seasons + 1)]
        self.end = self.days[-1]
        self.titles = [f"Season {n + 1}, from {anniversary(start, n)}" for n in range(seasons)]

        species = {row["species"]: row for row in tables["species"]}
        tests = defaultdict(list)
        for row in tables["tests"]:
            tests[row["sample"]].append(row)
        self.samples = {
            row["sample"]: Sample(row, species[row["species"]], tests[row["sample"]], self.days[0])
            for row in tables["samples"]
        }
        rows = tables.get("growing", [])
        self.growing = [self.planting(r["sample"], "", r["plot"], r["cage"] or "-") for r in rows]
        growing = {each.sample for each in self.growing}
        self.to_plan = [sample for sample in self.samples.values() if sample not in growing]
        tested = [sample for sample in self.to_plan if sample.is_tested]
        self.ranked = sorted(tested, key=lambda sample: sample.urgency)

        self.seasons = [[self.planting(*row) for row in sections[title]] for title in self.titles]
        self.sown_in = {each.sample: n for n, season in enumerate(self.seasons) for each in season}

        # These go on to the season after the plan.
        self.flowering = [list(self.growing)] + [[] for _ in self.seasons]
        self.first_years = [[] for _ in self.flowering]
        for n, season in enumerate(self.seasons):
            for each in season:
                self.flowering[n + each.sample.is_biennial].append(each)
                self.first_years[n] += [each] * each.sample.is_biennial

    def planting(self, name, _species, plot, cage, *_):
        return Planting(self.samples[name], self.plots[plot], cage != "-" and self.cages[cage])

    def check(self):
        assert len(self.sown_in) == sum(map(len, self.seasons)), "a sample is sown twice"
        assert set(self.sown_in) <= set(self.ranked), "a growing or untested sample is sown"
        for plantings, first_years in zip(self.flowering, self.first_years):
            self.check_layout(plantings, first_years)
        for season, (title, plantings) in enumerate(zip(self.titles, self.seasons)):
            urgencies = [each.sample.urgency for each in plantings]
            assert_same(urgencies, sorted(urgencies))
            for each, row in zip(plantings, self.sections[title]):
                self.check_sowing(each.sample, season, row)
        for season in range(len(self.seasons)):
            self.check_waiting(season)
        self.check_lists()
        if self.retests is not None:
            self.check_retests()

    def check_layout(self, plantings, first_years):
        """Rules 1 and 5."""
        assert is_distinct([each.plot["plot"] for each in plantings + first_years])
        assert is_distinct([each.cage["cage"] for each in plantings if each.cage])
        for a, b in itertools.combinations(plantings, 2):
            assert not share_pollen(a, b), f"{a.sample.sample} crosses with {b.sample.sample}"
        for sample, plot, cage in plantings:
            assert sample.area_m2 <= area(plot), sample.sample
            assert not cage or sample.area_m2 <= cage["area_m2"] <= area(plot), sample.sample

    def check_sowing(self, sample, season, row):
        """Rules 2 and 3."""
        day, seeds = self.days[season], int(row[5])
        plants = sample.plants_from(seeds, day)
        is_short = plants < sample.plants
        assert sample.seeds - seeds >= sample.reserve, f"takes the reserve: {row}"
        assert sample.plants_from(seeds - 1, day) < sample.plants, f"wastes seed: {row}"
        assert not is_short or seeds == sample.spare, f"sows too little: {row}"
        assert plants >= 1 and sample.due <= self.end, f"shouldn't be sown: {row}"

        is_late = is_short or sample.germination(day) < sample.threshold * 100
        notes = ["late"] * is_late + [f"short of {sample.plants} plants"] * is_short
        notes += ["biennial"] * sample.is_biennial
        expected = [percent(sample.germination(day)), str(seeds), str(plants)]
        expected += [self.flowers(sample, season + sample.is_biennial), self.due_text(sample)]
        expected += [", ".join(notes)] * bool(notes)
        assert row[1] == sample.species and row[4:] == expected, (row, expected)

    def check_waiting(self, season):
        """Rule 4: with only the more urgent samples planted, one that waits has nowhere to go."""
        grounds = {n: Ground(self.plots, self.cages) for n in [season, season + 1]}
        planted = {each.sample: each for plantings in self.seasons for each in plantings}
        for each in self.growing if season == 0 else []:
            grounds[0].add(each)
        for sample in self.ranked:
            if self.sown_in.get(sample, season + 1) > season and sample.due <= self.end:
                if sample.plants_from(sample.spare, self.days[season]) >= 1:
                    in_flower = grounds[season + sample.is_biennial]
                    has_spot = in_flower.has_spot(sample, grounds[season])
                    assert not has_spot, f"{sample.sample} waits needlessly"
            if sample in planted:
                sown = self.sown_in[sample]
                if sample.is_biennial and sown in grounds:
                    grounds[sown].hold(planted[sample].plot)
                if sown + sample.is_biennial in grounds:
                    grounds[sown + sample.is_biennial].add(planted[sample])

    def check_lists(self):
        """Rule 6."""
        late, not_due, in_time = [], [], 0
        for sample in self.ranked:
            season = self.sown_in.get(sample)
            if sample.due > self.end:
                not_due.append(self.outlook(sample))
            elif season is None:
                late.append(self.outlook(sample) + [f"not sown: {self.obstacle(sample)}"])
            elif sample.due <= self.days[season]:
                late.append(self.outlook(sample) + [f"sown in season {season + 1}"])
            else:
                in_time += 1
        untested = sorted([s.sample, s.species] for s in self.to_plan if not s.is_tested)

        lists = {"Not due in these seasons": not_due, "Untested, and so not planned": untested}
        lists = {"Reached too late": late} | {title: rows for title, rows in lists.items() if rows}
        titles = []
        for season in range(len(self.flowering)):
            titles += self.titles[season : season + 1]
            if rows := self.second_years(season):
                titles.append(f"Second-year plants in season {season + 1}")
                assert_same(self.sections[titles[-1]], rows)
        assert_same(self.sections, titles + list(lists))
        for title, rows in lists.items():
            assert_same(self.sections[title], rows)
        assert self.summary == (
            f"{len(self.samples):,} sample{'s' * (len(self.samples) != 1)}: {in_time:,} sown in"
            f" time, {len(late):,} too late, {len(not_due):,} not due, {len(untested):,} untested"
            + f", {len(self.growing):,} growing" * bool(self.growing)
        ), self.summary

    def check_retests(self):
        """Rules 2, 8 and 10."""
        rows, oldest_allowed = self.retests
        too_old = [sample for sample in self.ranked if sample.tested_on < oldest_allowed]
        expected = [[s.sample, s.species, str(date.fromordinal(s.tested_on))] for s in too_old]
        assert_same([row[:-1] for row in rows], expected)

        sown = {row[0]: int(row[5]) for title in self.titles for row in self.sections[title]}
        for sample, row in zip(too_old, rows):
            seeds = int(row[-1])
            assert seeds == 0 or 50 <= seeds <= 100, row
            assert seeds == 0 or self.can_spare(sample, seeds, sown), f"takes too much: {row}"
            more = max(seeds + 1, 50)
            assert seeds == 100 or not self.can_spare(sample, more, sown), f"too few: {row}"
            if sample.due > self.end:
                assert sample.due_without(seeds) == sample.due, f"brings the due date forward: {row}"

    def can_spare(self, sample, seeds, sown):
        left = sample.spare - seeds
        if sample.sample in sown:
            return left >= sown[sample.sample]
        if sample.due <= self.end and "one plant" in self.obstacle(sample):
            return left >= 0
        germination = min(sample.threshold * 100, sample.germination(self.end))
        return left * germination * sample.survival >= sample.plants * CERTAIN

    def second_years(self, season):
        return sorted(
            [s.sample, s.species, plot["plot"], cage["cage"] if cage else "-", self.flowers(s, season)]
            for s, plot, cage in self.flowering[season]
            if s.is_biennial
        )

    def flowers(self, sample, season):
        days = [self.days[season] + day - 1 for day in [sample.flowers_from, sample.flowers_to]]
        return "{} to {}".format(*map(date.fromordinal, days))

    def next_growing(self):
        """Returns the rows of next year's growing.csv, made as README.md says."""
        rows = self.sections.get("Second-year plants in season 2", [])
        return [dict(sample=sample, plot=plot, cage=cage) for sample, _, plot, cage, _ in rows]

    def due_text(self, sample):
        if sample.due > date.max.toordinal():
            return "after 9999"
        return "already" if sample.due == self.days[0] else str(date.fromordinal(sample.due))

    def outlook(self, sample):
        is_weak = sample.germination(sample.due) < sample.threshold * 100
        cause = "germination" if is_weak else "seed count"
        today = percent(sample.germination(self.days[0]))
        return [sample.sample, sample.species, today, self.due_text(sample), cause]

    def obstacle(self, sample):
        if sample.spare <= 0:
            return "no seed above the reserve"
        if sample.plants_from(sample.spare, self.days[0]) < 1:
            return "the spare seed wouldn't give one plant"
        if not any(sample.area_m2 <= area(plot) for plot in self.plots.values()):
            return "no plot is large enough"
        return "more urgent samples take the room"
