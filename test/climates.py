#!/usr/bin/env python3
"""Dates made-up beams from harsher climates than `sample`'s, with the built program, $PROGRAM."""
import math
import os
import random
import re
import subprocess
from dataclasses import dataclass


@dataclass
class Climate:
    swing: float  # How much ordinary years differ. In `sample` it's 0.28.
    extremes: float = 0.0  # The share of years that begin an extreme spell.
    factor: float = 0.3  # An extreme year's share of the usual width.
    spell: int = 1
    absent: int = 0  # How many of a beam's rings are 0.
    is_coarse: bool = False  # Whether widths are measured so roughly that most are equal.

    def weather(self, years):
        factors, vigor, left = [], 0.0, 0
        for _ in range(years):
            vigor = 0.4 * vigor + random.gauss(0, self.swing)
            left = self.spell if random.random() < self.extremes else left - 1
            factors.append(math.exp(vigor) * (self.factor if left > 0 else 1))
        return factors

    def chronology(self, weather):
        widths = [round(factor * (2 if self.is_coarse else 100)) for factor in weather]
        return f"chronology c\nfirst-year 1\n{' '.join(map(str, widths))}\n"

    def beam(self, growth, absent_at):
        widths = [
            0 if age in absent_at else round(factor * (2 if self.is_coarse else 80 + 250 * math.exp(-age / 40)))
            for age, factor in enumerate(growth)
        ]
        return f"beam b\nouter bark\n{' '.join(map(str, widths))}\n"


CLIMATES = [
    Climate(0.28),
    Climate(0.28, absent=2),
    Climate(0.28, 0.02, absent=1),
    Climate(0.1, 0.02),
    Climate(0.1, 0.02, absent=1),
    Climate(0.1, 0.02, absent=2),
    Climate(0.05, 0.02, absent=2),
    Climate(0.1, 0.1),
    Climate(0.1, 0.02, factor=3),
    Climate(0.1, 0.02, spell=3),
    Climate(0.1, is_coarse=True),
    Climate(0.0, 0.02, is_coarse=True),
]


def clear_years(climate, regions, beams):
    """Returns the last ring of each beam that's clearly dated, and None for the others."""
    text = "".join([*beams, *map(climate.chronology, regions)])
    output = subprocess.check_output([os.environ["PROGRAM"], "date", "-"], input=text, text=True)
    reports = output.split("\n\n")[:-1]
    assert len(reports) == len(beams)
    return [int(re.search(r"Last ring (\d+)", each)[1]) if "CLEAR MATCH" in each else None for each in reports]


def check_under_one_stranger_in_a_hundred_is_dated(climate, regions):
    sizes = [random.randint(50, 180) for _ in range(3000)]
    beams = [climate.beam(climate.weather(size), random.sample(range(size), climate.absent)) for size in sizes]
    dated = sum(year is not None for year in clear_years(climate, regions, beams))
    assert dated < len(beams) / 100, (climate, len(regions), dated)


def check_natives_still_get_their_dates(climate, regions):
    """A program that dated nothing would pass the other check."""
    beams, truths = [], []
    for _ in range(200):
        home, size = random.choice(regions), random.randint(70, 180)
        end = random.randint(size, len(home))
        growth = [factor * math.exp(random.gauss(0, 0.6 * climate.swing)) for factor in home[end - size : end]]
        beams.append(climate.beam(growth, []))
        truths.append(end)
    years = clear_years(climate, regions, beams)
    assert all(year in (None, truth) for year, truth in zip(years, truths)), climate
    assert years.count(None) <= 0.03 * len(beams), (climate, len(regions), years.count(None))


random.seed(1)
for climate in CLIMATES:
    for count, span in [(3, 600), (20, 2000)]:
        regions = [climate.weather(span) for _ in range(count)]
        check_under_one_stranger_in_a_hundred_is_dated(climate, regions)
        if not climate.is_coarse:
            check_natives_still_get_their_dates(climate, regions)
