#!/usr/bin/env python3
"""Dates made-up beams from harsher climates than `sample`'s, with the built program, $PROGRAM."""
import math
import random
import re
from dataclasses import dataclass

from helpers import beam_text, chronology_text, reports_on, run


@dataclass
class Climate:
    swing: float  # How much ordinary years differ. In `sample` it's 0.28.
    extremes: float = 0.0  # The share of years that begin an extreme spell.
    factor: float = 0.3  # An extreme year's share of the usual width.
    spell: int = 1
    absent: int = 0  # How many of a beam's rings are 0.
    is_coarse: bool = False  # Whether widths are measured so roughly that most are equal.
    cycle: tuple = ()  # The fewest and most years between spells, if they don't come at random.

    def spell_starts(self, years):
        starts = [-random.randrange(self.cycle[1])]
        while starts[-1] < years:
            starts.append(starts[-1] + random.randint(*self.cycle))
        return set(starts)

    def weather(self, years):
        factors, vigor, left = [], 0.0, 0
        starts = self.spell_starts(years) if self.cycle else ()
        for year in range(years):
            vigor = 0.4 * vigor + random.gauss(0, self.swing)
            left = self.spell if year in starts or random.random() < self.extremes else left - 1
            factors.append(math.exp(vigor) * (self.factor if left > 0 else 1))
        return factors

    def chronology(self, weather):
        return chronology_text(round(factor * (2 if self.is_coarse else 100)) for factor in weather)

    def beam(self, growth, absent_at):
        widths = [
            0 if age in absent_at else round(factor * (2 if self.is_coarse else 80 + 250 * math.exp(-age / 40)))
            for age, factor in enumerate(growth)
        ]
        return beam_text(widths)

    def reports(self, regions, beams):
        reports = reports_on("".join([*beams, *map(self.chronology, regions)]))
        assert len(reports) == len(beams)
        return reports


CLIMATES = [
    Climate(0.28),
    Climate(0.28, absent=2),
    Climate(0.28, 0.02, absent=1),
    Climate(0.1, 0.02),
    Climate(0.1, 0.02, absent=1),
    Climate(0.1, 0.02, absent=2),
    Climate(0.05, 0.02, absent=2),
    Climate(0.1, 0.1),
    Climate(0.1, 0.02, factor=3),
    Climate(0.1, 0.02, spell=3),
    Climate(0.1, is_coarse=True),
    Climate(0.0, 0.02, is_coarse=True),
]

# Insects, seed years and pollarding set trees back at nearly regular intervals.
CYCLES = [
    Climate(0.15, factor=0.6, cycle=(3, 4)),
    Climate(0.15, factor=0.5, spell=2, cycle=(5, 7)),
    Climate(0.12, factor=0.5, spell=3, cycle=(8, 10)),
    Climate(0.12, factor=0.5, spell=3, cycle=(8, 10), absent=2),
    Climate(0.25, factor=0.4, spell=2, cycle=(8, 9)),
    Climate(0.15, factor=0.7, spell=5, cycle=(10, 12)),
    Climate(0.12, factor=0.4, spell=3, cycle=(18, 20)),
    Climate(0.12, factor=0.4, spell=4, cycle=(24, 26)),
]

# This is the hardest kind that was found: sharp spells, in a cycle that's too loose to show well.
LOOSE_CYCLE = Climate(0.15, factor=2, spell=2, cycle=(12, 14))


def matched_year(report):
    """Returns the last ring of a beam that's clearly dated, or would be but for a recount, or else None."""
    found = re.search(r"(?:Last ring|If not, the last ring is) (\d+)", report)
    return found and int(found[1])


def check_few_strangers_are_dated(climate, regions, percent):
    sizes = [random.randint(50, 180) for _ in range(3000)]
    beams = [climate.beam(climate.weather(size), random.sample(range(size), climate.absent)) for size in sizes]
    dated = sum(matched_year(report) is not None for report in climate.reports(regions, beams))
    assert dated < percent * len(beams) / 100, (climate, len(regions), dated)


def check_natives_get_their_dates(climate, regions, percent, noise=0.6, least_rings=70):
    """A program that dated nothing would pass the other check."""
    beams, truths = [], []
    for _ in range(200):
        home, size = random.choice(regions), random.randint(least_rings, 180)
        end = random.randint(size, len(home))
        growth = [factor * math.exp(random.gauss(0, noise * climate.swing)) for factor in home[end - size : end]]
        beams.append(climate.beam(growth, []))
        truths.append(end)
    reports = climate.reports(regions, beams)
    years = [matched_year(report) for report in reports]
    assert all(year in (None, truth) for year, truth in zip(years, truths)), climate
    assert years.count(None) <= (100 - percent) * len(beams) / 100, (climate, len(regions), years.count(None))
    recounts = sum("CHECK THE COUNT" in report for report in reports)
    assert recounts <= (0.05 * len(beams) if noise else 0), (climate, len(regions), recounts)


def check_copies_keep_their_dates_under_a_steep_trend(swing, left_off, seed, seem_cyclic=()):
    """Each tree adds the same area of wood each year, from the pith on. Each year's weather is its own.

    `seem_cyclic` has the last rings of the copies that share a rhythm with their chronology by accident,
    and so aren't clear. They depend on the seed alone, and not on what other checks have drawn.
    """
    random.seed(seed)
    regions = [[math.exp(random.gauss(0, swing)) for _ in range(2000)] for _ in range(20)]
    text = "".join(map(chronology_text, regions))
    for rings in [60] * 1000 + [*range(61, 301)]:
        end = random.randint(rings, 2000)
        copy = random.choice(regions)[end - rings : end]
        widths = [factor * (math.sqrt(age + 1) - math.sqrt(age)) for age, factor in enumerate(copy)]
        text += beam_text(widths[left_off:], name=end)
    listed = run("date", "--list", "-", text=text)
    unclear = re.findall(r"^(\d+): NO CONVINCING MATCH\. Only if the last ring is \1:", listed, re.M)
    assert tuple(map(int, unclear)) == seem_cyclic, (swing, left_off, unclear)
    assert len(re.findall(r"^(\d+): felled in \1 ", listed, re.M)) == 1240 - len(unclear), (swing, left_off)


def sets_of_regions(climate):
    for count, span in [(3, 600), (20, 2000)]:
        yield [climate.weather(span) for _ in range(count)]


random.seed(1)
for climate in CLIMATES:
    for regions in sets_of_regions(climate):
        check_few_strangers_are_dated(climate, regions, percent=1)
        if not climate.is_coarse:
            check_natives_get_their_dates(climate, regions, percent=97)

for climate in [*CYCLES, LOOSE_CYCLE]:
    for regions in sets_of_regions(climate):
        check_few_strangers_are_dated(climate, regions, percent=3 if climate is LOOSE_CYCLE else 1)
        check_natives_get_their_dates(climate, regions, percent=65)
        check_natives_get_their_dates(climate, regions, percent=100, noise=0, least_rings=100)

STEEP_TRIALS = [(0.1, 0), (0.15, 0), (0.28, 0), (0.005, 10), (0.02, 10), (0.05, 10), (0.1, 10)]
for seed, (swing, left_off) in enumerate(STEEP_TRIALS, 1):
    check_copies_keep_their_dates_under_a_steep_trend(swing, left_off, seed)

# About one seed in a hundred has a copy that seems cyclic, which NOTES.md's rule 2 allows. It still
# has to get its true year.
check_copies_keep_their_dates_under_a_steep_trend(0.1, 0, seed=75, seem_cyclic=(119,))
check_copies_keep_their_dates_under_a_steep_trend(0.005, 10, seed=58, seem_cyclic=(1199,))
