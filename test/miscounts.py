#!/usr/bin/env python3
"""Miscounts `sample`'s sound beams, and measures what the built program, $PROGRAM, makes of them.

It prints the first column of figures in README.md's table of miscounts, and fails if they get much worse.
"""
import random
import re

from helpers import beam_text, counted_twice, overlooked, percentages, reports_on, sample


def sound_beams(timbers):
    """Returns the true last ring and the widths of each beam that was counted right."""
    found = re.findall(r"# Truth: last ring (\d+).*\nbeam .*\nouter .*\n([\d \n]+)", timbers)
    return [(int(year), [int(word) for word in widths.split()]) for year, widths in found]


def outcome(report, truth):
    found = re.search(r"(Last ring|If so, the last ring is) (\d+)", report)
    if not found:
        return "unclear"
    return f"{'right' if int(found[2]) == truth else 'wrong'} {'date' if found[1] == 'Last ring' else 'recount'}"


def shares_dated(title, beams, chronologies):
    reports = reports_on("".join(beam_text(widths) for _, widths in beams) + chronologies)
    assert len(reports) == len(beams) > 0
    return percentages(title, [outcome(report, truth) for report, (truth, _) in zip(reports, beams)], len(beams))


def check_sound_beams_are_seldom_recounted(beams, chronologies):
    shares = shares_dated("counted right", beams, chronologies)
    assert shares["wrong recount"] < 1 and shares["right date"] > 95 and shares["wrong date"] == 0


def check_miscounts_seldom_get_a_wrong_date(slip, beams, chronologies):
    slipped = [(year, slip(widths, random.randrange(len(widths)))) for year, widths in beams]
    shares = shares_dated(f"{slip.__name__}, anywhere", slipped, chronologies)
    assert shares["wrong date"] < 8 and shares["right recount"] > 17 and shares["wrong recount"] < 2

    # The youngest ring is 1 from the end.
    for nearest, furthest, most in [(1, 5, 95), (6, 10, 58), (11, 20, 17), (21, 70, 1)]:
        slipped = [(year, slip(widths, len(widths) - random.randint(nearest, furthest))) for year, widths in beams]
        shares = shares_dated(f"{slip.__name__}, {nearest} to {furthest} from the end", slipped, chronologies)
        assert shares["wrong date"] <= most


def check_a_long_beam_has_its_slip_found():
    timbers = sample(0, 1, 20_000)
    widths = overlooked(timbers.split(" BC\n")[1].split(), 18_000)
    [report] = reports_on(timbers + beam_text(widths))
    found = re.search(r"overlooked near ring (\d+),(\d{3})\.\n  If so, the last ring is 2020:", report)
    assert found and abs(int(found[1] + found[2]) - 18_001) <= 2, report


random.seed(1)
timbers = sample(4500)
beams, chronologies = sound_beams(timbers), timbers[timbers.index("\nchronology ") :]
check_sound_beams_are_seldom_recounted(beams, chronologies)
check_miscounts_seldom_get_a_wrong_date(overlooked, beams, chronologies)
check_miscounts_seldom_get_a_wrong_date(counted_twice, beams, chronologies)
check_a_long_beam_has_its_slip_found()
