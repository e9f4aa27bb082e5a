#!/usr/bin/env python3
"""Dates made-up wood with sharp setbacks, as from pollarding, by the built program, $PROGRAM.

Unrelated beams must hardly ever get a settled year, and sound ones must keep theirs. README.md's
figures on setbacks come from `test/setbacks.py 5`, which tries five times as many strangers.
"""
import math
import random
import re
from dataclasses import dataclass

from helpers import SCALE, beam_text, chronology_text, reports_on, run

failures = []


@dataclass
class Wood:
    every: tuple = ()  # The fewest and most years from one setback's start to the next, if it has any.
    setback: tuple = (0.4,) * 4  # Each of its years' share of the usual width.
    swing: float = 0.12  # How much the other years differ.

    def __str__(self):
        return f"swing {self.swing}" + (f", setbacks of {self.setback} every {self.every}" if self.every else "")

    def grow(self, years):
        shares, start = [], random.randrange(100)
        while len(shares) < start + years:
            shares += [*self.setback, *[1] * (random.randint(*self.every) - len(self.setback))] if self.every else [1]
        return with_noise(shares[start : start + years], self.swing)


def with_noise(growth, noise):
    return [each * math.exp(random.gauss(0, noise)) for each in growth]


def piece_of(growth, rings, noise):
    """Returns its last ring and its growth."""
    end = random.randint(rings, len(growth))
    return end, with_noise(growth[end - rings : end], noise)


def widths_of(growth):
    return [round(200 * each) for each in growth]


def timbers_of(regions, beams):
    chronologies = "".join(chronology_text(widths_of(region)) for region in regions)
    return chronologies + "".join(beam_text(widths_of(beam), f"b{at}") for at, beam in enumerate(beams))


def settled_years(regions, beams, *options):
    """Returns each beam's settled felling year, or None."""
    listed = run("date", "--list", "-", *options, text=timbers_of(regions, beams))
    years = dict(re.findall(r"^b(\d+): felled in (\d+(?: BC)?)", listed, re.M))
    return [years.get(str(at)) for at in range(len(beams))]


def check_share(title, outcomes, least=0, most=100):
    share = 100 * sum(outcomes) / len(outcomes)
    print(f"{title}: {share:.1f}%")
    if not least <= share <= most:
        failures.append(f"{title}: {share:.1f}% isn't from {least}% to {most}%")


def check_strangers_alone(wood, count, span, most):
    dated = []
    for _ in range(SCALE * 20):
        regions = [wood.grow(span) for _ in range(count)]
        beams = [wood.grow(random.randint(50, 180)) for _ in range(100)]
        for report in reports_on(timbers_of(regions, beams)):
            dated.append("CLEAR MATCH" in report)
            assert not ("NO CONVINCING" in report and re.search(r"tr(y|ies): (under|0\.)", report)), report
    check_share(f"strangers dated, {wood}, {count} of {span} years", dated, most=most)


def check_strangers_in_barns(wood, natives, most):
    dated, kept = [], []
    for _ in range(SCALE * 300):
        region, felled = wood.grow(600), random.randint(140, 600)
        ends = [felled - random.randint(0, 20) for _ in range(natives)]
        beams = [with_noise(region[end - random.randint(60, 120) : end], 0.1) for end in ends]
        at = random.randint(0, natives)
        beams.insert(at, wood.grow(random.randint(60, 120)))
        years = settled_years([region], beams, "--together")
        dated.append(years.pop(at) is not None)
        kept += [year == str(end) for year, end in zip(years, ends)]
    check_share(f"strangers dated beside {natives} sound beams, {wood}", dated, most=most)
    check_share("  the sound beams", kept, least=93)


def check_sound_beams(wood, noise, count, span, least):
    """A program that dated nothing would pass the other checks."""
    random.seed(1)
    kept = []
    for _ in range(50):
        regions = [wood.grow(span) for _ in range(count)]
        ends, beams = zip(*(piece_of(random.choice(regions), random.randint(50, 100), noise) for _ in range(100)))
        kept += [year == str(end) for year, end in zip(settled_years(regions, beams), ends)]
    check_share(f"sound beams dated, {wood}, noise {noise}, {count} of {span} years", kept, least=least)


random.seed(1)
for every in [(18, 20), (24, 26), (30, 40), (10, 30)]:
    for count, span in [(1, 100), (1, 200), (3, 600)]:
        check_strangers_alone(Wood(every), count, span, most=2.5)
    for natives in [2, 7]:
        check_strangers_in_barns(Wood(every), natives, most=2.5)
check_strangers_alone(Wood((10, 30)), 20, 2000, most=2.5)

# Setbacks of other shapes. Those that stand out less from the other years are harder to tell apart.
for setback in [(0.4,) * 2, (0.4,) * 3, (0.4,) * 6, (2.5,) * 4]:
    check_strangers_alone(Wood((24, 26), setback), 1, 100, most=2.5)
for wood in [Wood((24, 26), (0.6,) * 4), Wood((24, 26), (0.3, 0.45, 0.6, 0.8)), Wood((24, 26), swing=0.2)]:
    check_strangers_alone(wood, 1, 100, most=4)

# Each bound is 2 below the share that's dated with no allowance for setbacks.
for wood, noise, count, span, least in [
    (Wood(swing=0.2), 0.2, 1, 100, 84.5),
    (Wood(swing=0.2), 0.3, 1, 100, 51.1),
    (Wood(swing=0.2), 0.2, 3, 600, 75),
    (Wood(swing=0.2), 0.3, 3, 600, 25.1),
    (Wood((10, 30)), 0.1, 3, 600, 96.6),
]:
    check_sound_beams(wood, noise, count, span, least)

# A noisy beam with setbacks has little else to be dated by, but a clean copy always has enough.
check_sound_beams(Wood((10, 30)), 0.2, 1, 100, least=85)
for wood in [Wood((10, 30)), Wood((24, 26)), Wood((8, 14), swing=0.05)]:
    check_sound_beams(wood, 0, 1, 200, least=100)

assert not failures, "\n".join(failures)
