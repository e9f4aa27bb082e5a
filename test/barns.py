#!/usr/bin/env python3
"""Dates made-up barns with `--together`, by the built program, $PROGRAM.

It fails if README.md's figures on groups get much worse. Those come from
`test/barns.py 5`, which tries five times as many barns.
"""
import math
import random
import re
import time

from helpers import SCALE, beam_text, chronology_text, counted_twice, overlooked, percentages, run

YEARS = 600


def weather(years, cycle=()):
    """Returns the logarithm of each year's growth. A cycle is the fewest and most years between outbreaks."""
    growth, vigor = [], 0.0
    for _ in range(years):
        vigor = 0.4 * vigor + random.gauss(0, 0.12 if cycle else 0.2)
        growth.append(vigor)
    start = -random.randrange(cycle[1]) if cycle else years
    while start < years:
        for year in range(max(start, 0), min(start + 3, years)):
            growth[year] -= 0.7
        start += random.randint(*cycle)
    return growth


def widths_of(growth, noise=0.16):
    trends = (80 + 250 * math.exp(-age / 40) for age in range(len(growth)))
    return [round(trend * math.exp(each + random.gauss(0, noise))) for trend, each in zip(trends, growth)]


def make_barn(count, cycle=(), rings=(60, 120), years=YEARS):
    """Returns a chronology, and the true last ring and the widths of beams from one wood in its region."""
    region = weather(years, cycle)
    wood = [0.75 * regional + 0.75 * local for regional, local in zip(region, weather(years))]
    felled = random.randint(rings[1] + 20, years)
    ends = [felled - random.randint(0, 20) for _ in range(count)]
    beams = [(end, widths_of(wood[end - random.randint(*rings) : end])) for end in ends]
    return [round(100 * math.exp(each)) for each in region], beams


def settled_years(chronology, beams, first_year=1):
    """Returns each beam's settled last ring alone, and alone or in a group. It's None if it has none."""
    text = "".join(beam_text(widths, f"b{at}") for at, (_, widths) in enumerate(beams))
    report = run("date", "--together", "-", text=text + chronology_text(chronology, first_year=first_year))
    alone = dict(re.findall(r"^b(\d+) .*\n  Last ring (\d+(?: BC)?):", report, re.M))
    grouped = re.findall(r"^  b(\d+), rings .*\. Last ring (\d+(?: BC)?):", report, re.M)

    # No beam has two settled dates, and none that's sent for a recount has one.
    assert len(dict(grouped)) == len(grouped) and all(alone.get(beam, year) == year for beam, year in grouped), report
    either = alone | dict(grouped)
    assert not either.keys() & re.findall(r"^b(\d+) .*: CHECK THE COUNT", report, re.M), report
    assert "DISAGREE" in report or report.endswith(f"group: {len(either)} of {len(beams)} beams.\n"), report
    return [(alone.get(str(at)), either.get(str(at))) for at in range(len(beams))]


def shares_dated(title, trials):
    """Each trial is a beam's true last ring, and its two settled years."""
    outcomes = [
        f"{'right' if year == str(truth) else 'wrong'} {way}"
        for (truth, _), years in trials
        for way, year in zip(["alone", "together"], years)
        if year is not None
    ]
    return percentages(title, outcomes, len(trials))


def check_groups_date_more_beams(count, least):
    barns = [make_barn(count) for _ in range(SCALE * 400 // count)]
    trials = [trial for barn in barns for trial in zip(barn[1], settled_years(*barn))]
    shares = shares_dated(f"barns of {count}", trials)
    assert shares["right together"] >= least and shares["wrong together"] < 1


def check_strangers_are_seldom_dated(natives, strangers, barns, cycle=()):
    trials = []
    for _ in range(SCALE * barns):
        chronology, beams = make_barn(natives, cycle)
        beams += [(None, widths_of(weather(random.randint(60, 120), cycle))) for _ in range(strangers)]
        random.shuffle(beams)
        trials += [trial for trial in zip(beams, settled_years(chronology, beams)) if trial[0][0] is None]
    shares = shares_dated(f"{strangers} strangers among {natives} natives, cycle {cycle}", trials)
    assert shares["wrong together"] - shares["wrong alone"] < 1


def check_miscounts(slip, nearest, furthest, most, slipped=1, count=8):
    """Some beams in each barn have a slip in one year. The youngest ring is 1 from the end."""
    miscounted, sound = [], []
    for _ in range(SCALE * 80):
        chronology, beams = make_barn(count)
        end = min(end for end, _ in beams[:slipped])
        year = end + 1 - random.randint(nearest, furthest or len(beams[0][1]))
        chosen = [(end, slip(widths, len(widths) - 1 - (end - year))) for end, widths in beams[:slipped]]
        beams = random.sample(chosen + beams[slipped:], count)
        for trial in zip(beams, settled_years(chronology, beams)):
            (miscounted if trial[0] in chosen else sound).append(trial)
    title = f"{slip.__name__} in {slipped} of {count}, {nearest} to {furthest or 'all'} from the end"
    assert shares_dated(title, miscounted)["wrong together"] <= most
    assert not sound or shares_dated("  the other beams", sound)["wrong together"] < (1 if count > 2 else 5)


def check_a_slip_seldom_moves_other_beams(first_year, last_year, most, least):
    """Three beams end near 400 and four near 500. The long one that links them has a ring overlooked."""
    barns_harmed, trials = 0, []
    for _ in range(SCALE * 200):
        region = weather(YEARS)
        wood = [0.75 * regional + 0.75 * local for regional, local in zip(region, weather(YEARS))]
        ends = [felled - random.randint(0, 20) for felled in [400] * 3 + [500] * 4]
        beams = [(end, widths_of(wood[end - random.randint(60, 120) : end])) for end in ends]
        link = (500, overlooked(widths_of(wood[320:500]), random.randrange(180)))
        chronology = [round(100 * math.exp(each)) for each in region[first_year - 1 : last_year]]
        sound = list(zip(beams, settled_years(chronology, beams + [link], first_year)))
        barns_harmed += any(year not in (None, str(end)) for (end, _), (_, year) in sound)
        trials += sound
    assert shares_dated(f"two phases, chronology from {first_year} to {last_year}", trials)["right together"] >= least
    share = 100 * barns_harmed / (SCALE * 200)
    print(f"  barns in which a sound beam has a wrong year: {share:.1f}%")
    assert share <= most


def check_the_most_beams_take_seconds():
    chronology, beams = make_barn(200, rings=(70, 180), years=2000)
    started = time.monotonic()
    results = settled_years(chronology, beams)
    assert time.monotonic() - started < 10
    assert shares_dated("a barn of 200", list(zip(beams, results)))["right together"] > 85


random.seed(1)
for count, least in [(2, 55), (4, 70), (8, 80), (20, 80)]:
    check_groups_date_more_beams(count, least)
for cycle in [(), (8, 10)]:
    check_strangers_are_seldom_dated(1, 1, 200, cycle)
    check_strangers_are_seldom_dated(6, 2, 100, cycle)
    check_strangers_are_seldom_dated(100, 100, 2, cycle)
for slip in [overlooked, counted_twice]:
    for nearest, furthest, most in [(1, 5, 95), (6, 10, 70), (11, 20, 30), (21, 60, 8), (1, None, 22)]:
        check_miscounts(slip, nearest, furthest, most)
    check_miscounts(slip, 11, 20, 15, slipped=8)
    check_miscounts(slip, 11, 20, 25, count=2)
check_the_most_beams_take_seconds()
for first_year, last_year, most, least in [(1, 600, 2, 65), (391, 600, 2, 38), (1, 420, 2, 28)]:
    check_a_slip_seldom_moves_other_beams(first_year, last_year, most, least)
