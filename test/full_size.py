#!/usr/bin/env python3
"""Runs the built program, $PROGRAM, at full size, and checks it against the sample's true dates."""
import math
import re
import time

from helpers import attempt, beam_text, reports_on, run, sample


def with_truths(timbers):
    truths, reports = re.findall(r"# Truth: (.*)", timbers), reports_on(timbers)
    assert len(truths) == len(reports)
    return list(zip(truths, reports))


def number_after(words, text):
    return int(re.search(words + r" +(\d+)", text)[1])


def is_clear(report):
    return "CLEAR MATCH" in report


def widths_under(heading, timbers):
    lines = timbers.split(f"\n{heading}\n")[1].split("\n\n")[0].splitlines()
    return [float(word) for line in lines[1:] for word in line.split()]


def check_a_hundred_beams_take_seconds_and_get_their_dates():
    timbers = sample(100, 20, 2000)
    started = time.monotonic()
    results = with_truths(timbers)
    assert time.monotonic() - started < 5
    assert len(results) == 100

    sound = [(truth, report) for truth, report in results if truth.startswith("last ring")]
    clear = [(truth, report) for truth, report in sound if is_clear(report)]
    assert len(clear) >= 0.95 * len(sound) > 0, (len(clear), len(sound))
    for truth, report in clear:
        assert number_after("Last ring", report) == number_after("last ring", truth), report
        given, felled = number_after("felled in", report), number_after("felled", truth)
        assert given <= felled if "at the earliest" in report else given == felled, report


def check_under_one_stranger_in_a_hundred_is_dated():
    results = with_truths(sample(12_000, 20, 2000))
    strangers = [report for truth, report in results if truth.startswith("from none")]
    assert len(strangers) == 2000
    assert sum(is_clear(report) or "CHECK THE COUNT" in report for report in strangers) < 20


def check_a_whole_long_chronology_matches_itself():
    timbers = sample(0, 2, 20_000)
    [report] = reports_on(timbers + beam_text(widths_under("chronology region-2", timbers)))
    assert is_clear(report) and re.search(r"best +2020 +\S+ +1\.000 +20000 +region-2", report), report


def check_cores_share_a_large_file_without_changing_its_report():
    timbers = sample(30_000, 1, 250)
    with open("timbers.txt", "w") as file:
        file.write(timbers)
    report = run("date", "timbers.txt", STET_CORES="4")
    assert re.findall(r"^beam-(\d+) ", report, re.M) == [str(number) for number in range(1, 30_001)]
    assert report.endswith(f"Clearly dated: {report.count('CLEAR MATCH'):,} of 30,000 beams.\n")
    assert run("date", "-", text=timbers, STET_CORES="1") == report

    line_number = timbers.count("\n") + 1
    failed = attempt("date", "-", text=timbers + "12 x\n", STET_CORES="4")
    assert (failed.returncode, failed.stdout) == (1, "") and f":{line_number}: 'x'" in failed.stderr


def detrended(widths):
    around = [(sum(widths[at : at + 5]) - widths[at + 2]) / 4 for at in range(len(widths) - 4)]
    return [(own - mean) / (own + mean) for own, mean in zip(widths[2:], around)]


def pearson(pairs):
    x_mean, y_mean = (sum(column) / len(pairs) for column in zip(*pairs))
    xy = sum((x - x_mean) * (y - y_mean) for x, y in pairs)
    xx = sum((x - x_mean) ** 2 for x, _ in pairs)
    yy = sum((y - y_mean) ** 2 for _, y in pairs)
    return xy / math.sqrt(xx * yy)


def check_real_vector_instructions_agree_with_one_year_at_a_time():
    timbers = sample(12, 1, 600)
    chronology = detrended(widths_under("chronology region-1", timbers))
    for number, report in enumerate(reports_on(timbers), 1):
        widths = widths_under(f"beam beam-{number}", timbers)
        beam = detrended(widths)
        scores = []
        for shift in range(-len(beam), len(chronology)):
            pairs = list(zip(beam[max(-shift, 0) :], chronology[max(shift, 0) :]))
            if len(pairs) + 4 >= 50:
                r = pearson(pairs)
                t_value = r * math.sqrt((len(pairs) - 2) / (1 - r * r))
                scores.append((t_value, r, 1420 + shift + len(widths), len(pairs) + 4))

        assert f"in {len(scores)} tries" in report, report
        rows = [line.split()[1:5] for line in report.split("chronology\n")[1].splitlines()]
        assert len(rows) == 4, report
        for row, (t_value, r, year, overlap) in zip(rows, sorted(scores, reverse=True)):
            assert (int(row[0]), int(row[3])) == (year, overlap), report
            assert abs(float(row[1]) - t_value) < 0.01 and abs(float(row[2]) - r) < 0.001, report


check_a_hundred_beams_take_seconds_and_get_their_dates()
check_under_one_stranger_in_a_hundred_is_dated()
check_a_whole_long_chronology_matches_itself()
check_cores_share_a_large_file_without_changing_its_report()
check_real_vector_instructions_agree_with_one_year_at_a_time()
