"""What the scripts share: running the built program, $PROGRAM, writing its input and counting outcomes."""
import os
import subprocess
import sys
from collections import Counter

# A script that's given a number, as in `test/barns.py 5`, may try that many times as much.
SCALE = int(sys.argv[1]) if sys.argv[1:] else 1


def attempt(*arguments, text="", **variables):
    """Runs the program with `text` as its input, and any further environment variables."""
    command = [os.environ["PROGRAM"], *map(str, arguments)]
    return subprocess.run(command, input=text, capture_output=True, text=True, env=os.environ | variables)


def run(*arguments, **options):
    """The same, for a run that has to succeed. Returns what it prints."""
    result = attempt(*arguments, **options)
    assert result.returncode == 0, (arguments, result.returncode, result.stderr)
    return result.stdout


def sample(beams, chronologies=3, years=600):
    return run("sample", "--beams", beams, "--chronologies", chronologies, "--years", years)


def reports_on(timbers):
    """Returns the report on each beam."""
    return run("date", "-", text=timbers).split("\n\n")[:-1]


def beam_text(widths, name="b", outer="bark"):
    return f"beam {name}\nouter {outer}\n{' '.join(map(str, widths))}\n"


def chronology_text(widths, name="c", first_year=1):
    return f"chronology {name}\nfirst-year {first_year}\n{' '.join(map(str, widths))}\n"


def overlooked(widths, at):
    return widths[:at] + widths[at + 1 :]


def counted_twice(widths, at):
    return widths[:at] + [widths[at] / 2] * 2 + widths[at + 1 :]


def percentages(title, outcomes, trials):
    """Prints and returns how often each outcome came, per 100 trials. One that never did has a share of 0."""
    shares = Counter({name: 100 * count / trials for name, count in sorted(Counter(outcomes).items())})
    print(f"{title}: " + ", ".join(f"{name} {share:.1f}%" for name, share in shares.items()))
    return shares
