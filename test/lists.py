#!/usr/bin/env python3
"""Compares `date --list`, by the built program, $PROGRAM, with a list that's copied out of the full report."""
import math
import random
import re
import time
from collections import Counter, namedtuple

from helpers import beam_text, chronology_text, run, sample

# `doubt` is empty if the year is settled.
Date = namedtuple("Date", "doubt last_ring felled")

YEARS = r"(?:Last ring|Only if the last ring is|If not, the last ring is) (.*?): (.*)"
DOUBTS = [
    "NO CONVINCING MATCH, and too close to call.",
    "NO CONVINCING MATCH.",
    "TOO CLOSE TO CALL.",
    "CHECK THE COUNT.",
    "BEAMS DISAGREE.",
    "BEYOND THE CHRONOLOGY.",
]


def doubt_in(heading):
    if "too close to call" in heading:
        return DOUBTS[0]
    return next((doubt for doubt in DOUBTS if doubt in heading), "")


def dates_in(report):
    """Returns each beam's date, or None, by its name."""
    dates = {}
    for section in report.split("\n\n"):
        heading = section.split("\n")[0]
        if heading.startswith("Group"):
            for name, remark, *years in re.findall(r"^  (\S+), rings .*?\. (.*?)" + YEARS, section, re.M):
                own, grouped = dates[name], Date(doubt_in(heading + remark), *years)
                if not grouped.doubt or not own or own.doubt:
                    dates[name] = grouped
                elif grouped.doubt == "BEAMS DISAGREE." and own.last_ring != grouped.last_ring:
                    dates[name] = own._replace(doubt=grouped.doubt)
        elif " rings): " in heading:
            years = re.search(YEARS, section)
            dates[heading.split()[0]] = years and Date(doubt_in(heading), *years.groups())
    return dates


def written_year(date):
    return re.search(r"felled in (\d+(?: BC)?)", date.felled)[1]


def year_of(date):
    number, *era = written_year(date).split()
    return -int(number) if era else int(number)


def plain_list(report):
    dates = dates_in(report)
    lines, settled = [], []
    for name in sorted((name for name in dates if dates[name]), key=lambda name: year_of(dates[name])):
        date = dates[name]
        condition = date.doubt and f"{date.doubt} Only if the last ring is {date.last_ring}: "
        lines.append(f"{name}: {condition}{date.felled}")
        if not date.doubt:
            settled.append(date)
    lines += [f"{name}: no date." for name in dates if not dates[name]]
    assert re.search(rf": {len(settled):,} of {len(lines):,} beams?\.\n$", report), report

    latest = "not known"
    if settled:
        latest = written_year(settled[-1]) + " at the earliest" * any("earliest" in date.felled for date in settled)
    return "".join(f"{line}\n" for line in lines) + f"Latest felling: {latest}.\n"


def checked_list(timbers, *options):
    listed = run("date", "--list", "-", *options, text=timbers)
    assert listed == plain_list(run("date", "-", *options, text=timbers)), listed
    return listed


def widths_of(growth, noise):
    return [round(200 * math.exp(each + random.gauss(0, noise))) for each in growth]


def awkward_barn():
    """It's felled around 1 BC. Some beams are short, miscounted or unrelated, and a chronology may be misdated."""
    region, elsewhere = ([random.gauss(0, 0.2) for _ in range(260)] for _ in range(2))
    text = chronology_text(widths_of(region[: random.choice([170, 260])], 0.15), "home", "220 BC")
    if random.random() < 0.5:
        text += chronology_text(widths_of(region[170:], 0.15), "misdated", 500)
    for number in range(random.randint(1, 8)):
        end = random.randint(170, 250)
        growth = (elsewhere if random.random() < 0.1 else region)[end - random.randint(40, 140) : end]
        if random.random() < 0.2:
            del growth[-20]
        outer = random.choice(["bark", "bark", "missing", f"missing {random.randint(1, 30)}"])
        text += beam_text(widths_of(growth, random.choice([0.1, 0.2, 0.3])), f"b{number}", outer)
    return text


def check_awkward_barns():
    kinds, seen = DOUBTS + ["no date.", "BC or the winter", "not known"], Counter()
    for _ in range(300):
        timbers = awkward_barn()
        for options in [[], ["--together"], ["--together", "--min-overlap", "35"]]:
            listed = checked_list(timbers, *options)
            seen.update(kind for kind in kinds if kind in listed)
    assert all(seen[kind] >= 5 for kind in kinds), seen


def check_a_large_file_is_listed_in_seconds_on_any_number_of_cores():
    timbers = sample(30_000, 20, 2000)
    listed = checked_list(timbers)
    started = time.monotonic()
    assert run("date", "--list", "-", text=timbers, STET_CORES="1") == listed
    assert time.monotonic() - started < 30


random.seed(1)
check_awkward_barns()
checked_list(sample(200, 20, 2000), "--together")
check_a_large_file_is_listed_in_seconds_on_any_number_of_cores()
