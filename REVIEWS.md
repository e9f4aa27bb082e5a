# Reviews

Each review describes the program as it was then. Bugs 1 to 4 and gap 7 have since been dealt with, and
README.md gives the limits that remain.

## 2027-01-06, of f79cc7f

Two bugs were found. Below, `tmp/main` is what `stet build` writes.

### Bug 1: one beam's miscount gives a correctly counted beam a wrong clear date

`old` is counted right. Its last ring is 1590, and it has lost at least one more. `long` has one ring
overlooked, that of 1610. The chronology begins in 1601.

```sh
python3 - > tmp/bridge.txt <<'END'
import math, random
random.seed(1)
wood = {year: 100 * math.exp(random.gauss(0, 0.2)) for year in range(1500, 1801)}
def beam(name, outer, years):
    print(f"beam {name}\nouter {outer}\n", *(round(wood[y] * math.exp(random.gauss(0, 0.1))) for y in years))
beam("old", "missing 1", range(1521, 1591))
beam("long", "bark", (y for y in range(1521, 1751) if y != 1610))
print("chronology c\nfirst-year 1601\n", *(round(wood[y]) for y in range(1601, 1801)))
END
tmp/main date --together tmp/bridge.txt
```

**Right answer:** `old` was felled in 1591 at the earliest, or has no settled year. README.md says of a
barn with one miscounted beam, "The barn's other beams keep their right dates", and rule 5 says that an
earliest year is never too late. NOTES.md excuses the miscounts that README.md names, but this isn't
one: it says that a slip among the oldest rings "usually leaves the date clear and right".

**What it did,** with no warning, and with the same settled year under `--list`:

    Group 1 (2 beams, 229 rings): CLEAR MATCH.
      old, rings 1 to 70. Last ring 1591: outer rings missing, so felled in 1592 at the earliest.
      long, rings 1 to 229. Last ring 1750: felled in 1750 or the winter after.

Without the slip, it gives 1591. Recounting `old`, or anyone's youngest 20 rings, would show nothing.

**How often.** These barns are of test/barns.py's wood, but have two building phases. Three beams of 60
to 120 rings end near 1600, four near 1700, and one runs from 1521 to 1700. Of 1,000 barns, this many
gave one of the seven short, sound beams a wrong settled year under `--together`:

| The chronology covers | No slip | A random ring of the long beam overlooked |
|-|-:|-:|
| 1201 to 1800 | 2 | 11 |
| 1591 to 1800 | 4 | 102 |
| 1201 to 1620 | 5 | 62 |

In barns of one phase, which are all that README.md measured, it was 1 in 1,000.

### Bug 2: a long, clean copy of calm wood loses its date under a smooth growth trend

Each beam is 100 rings copied from the chronology, with no noise or rounding. Its trend is that of a
tree that adds the same area of wood each year, from the pith on. Years differ by about 2%, as in
README.md's "very calm wood".

```sh
python3 - > tmp/copies.txt <<'END'
import math, random
random.seed(1)
years = [100 * math.exp(random.gauss(0, 0.02)) for _ in range(2000)]
print("chronology calm\nfirst-year 1\n", *years)
for end in range(1100, 2001, 100):
    copy = years[end - 100 : end]
    print(f"beam true-{end}\nouter bark\n", *(w * ((age + 1) ** 0.5 - age**0.5) for age, w in enumerate(copy)))
END
tmp/main date tmp/copies.txt
```

**Right answer:** ten clear matches, each in the year of its name. Rule 2 says so "whatever its growth
trend", and README.md knows of only one exception, a recount for 1 copy in 100.

**What it did:** four of the ten are NO CONVINCING MATCH. The copy that ends in 1100 has a correlation
of 0.344 with its own source. Against twenty such chronologies, of 500 copies:

| Years differ by | Rings | Not clear with the true date | Best year is wrong |
|-:|-:|-:|-:|
| 2% | 100 | 349 | 124, and one of those is a CLEAR MATCH |
| 2% | 150 | 19 | 2 |
| 3% | 100 | 37 | 3 |
| 5% | 50 | 288 | 49 |

None failed at 5% with 100 rings, at 10%, or with `sample`'s gentler trend. So it takes calm wood.

### Known gaps that could hurt, for the owner to decide

1. **Should the list pass on "Left out"?** A beam whose count differs from its group's keeps its own
   clear date. `--list --together` then prints that year bare, and drops the warning that the report
   has. With one ring overlooked 6 to 20 from the bark, in a barn of 8, that was a wrong year 78 times
   in 1,500.
2. **Should a year in the future be settled?** `sample --beams 100000 --chronologies 20 --years 2000`
   ends in 2020, but its list ends `Latest felling: 2113.` One false clear match is enough to set that line.
3. **Should a file mark where a series ends?** With `sample`'s beam-1 last in the file, cutting off 30
   bytes turns a clear 1995 into a clear 1987, still "felled in". One stray number after its widths
   gives a clear 1996. Neither can be noticed today, and README.md doesn't warn of a file cut short.
4. **Should README.md warn against a low `--min-overlap`?** At 7, the full-size sample has 42 clear
   dates, against 65 at the usual 50. Unrelated wood was no likelier to be dated.
5. **Should the count be checked against the other chronologies too?** README.md says that a slip past
   the chronology's end can't be seen. That holds even when another chronology covers it. Of 500 beams of
   1551 to 1700, each with a ring overlooked 25 to 40 from the bark, a regional chronology to 1800 gave
   37 a wrong clear date and sent 203 for a recount. Adding a closer, local one that ends in 1660 made
   that 494 wrong clear dates and 5 recounts.
6. **Should a clear match warn that its youngest rings are barely checked?** With one of the youngest 5
   overlooked, 446 of 500 beams got a settled year that's a year early. Only README.md warns of it.
7. **Should "Latest felling" allow for missing rings?** With one beam felled in 1700, and another in
   "1691 at the earliest", it's a bare `1700.`, though the second may be later. This is NOTES.md's question 3.

### What else was tried, with nothing found

- About 98,000 beams against an independent version that tries one year at a time: flat, periodic,
  spiky, coarse and zero-filled series, overhangs, BC years, and overlaps from 7 to 100. The listed
  years, t-values and tries all agreed. With `--together` and `--list`, none panicked, and the list
  settled as many beams as the report counted.
- The lists of 600 barns from around 1 BC, with ties, lost rings and miscounts, with and without groups.
  Each had every beam once and in order, and the right last line. The 23 given cases match exactly.
- Unrelated beams in ten climates. Under 1 in 100 was called clear, except for wood that's pollarded
  every 5 to 25 years, at up to 2 in 100, which is within README.md's worst case.
- Odd numbers, names, line endings and encodings, the limits of years and lost rings, a file given
  twice, links, pipes, a folder, a full disk, and the report as input.
- 100,000 beams (1 s), and 200 beams together against 1,000 chronologies of 20,000 years (3 s).

## 2027-01-06, a second review, of 5793b68

The code is as it was, so bugs 1 and 2 stand. Two more were found, and the numbers carry on from above.
Both take wood with *setbacks*, as from insects or pollarding: here, four years at 0.4 of the usual
width. Its other years differ by about 12%. Each series has its own weather and its own setbacks.

### Bug 3: unrelated wood with setbacks often gets a clear date

None of these beams belongs to any of the chronologies.

```sh
python3 - > tmp/strangers.txt <<'END'
import math, random
random.seed(1)
def wood(years):
    growth = []
    while len(growth) < years + 100:
        growth += [0.4] * 4 + [1] * random.randint(6, 26)
    return [round(200 * g * math.exp(random.gauss(0, 0.12))) for g in growth[100 : 100 + years]]
for n in range(20):
    print(f"chronology c{n}\nfirst-year 1\n", *wood(2000))
for n in range(1000):
    print(f"beam stranger-{n}\nouter bark\n", *wood(random.randint(50, 180)))
END
tmp/main date tmp/strangers.txt
```

**Right answer:** hardly any clear dates (rule 4). A clear match's chance of luck is at most 1%, and
README.md's worst case is about 3 in 100.

**What it did:** `Clearly dated: 75 of 1,000 beams.` For 33 of those, the chance of luck is given as
"under 0.01%". With `[1] * 4` in place of the setbacks, none is dated.

**How often.** Of 5,000 such beams, this share was called clear:

| Setbacks begin every | One chronology of 100 years | One of 200 | Three of 600 | Twenty of 2,000 |
|-|-:|-:|-:|-:|
| (none) | 0.4% | 0.3% | 0.3% | 0.2% |
| 8 to 10 years | 0.1% | 0.1% | 0.1% | under 0.1% |
| 18 to 20 years | 12% | 2% | 0.1% | under 0.1% |
| 24 to 26 years | 15% | 4% | 0.2% | under 0.1% |
| 30 to 40 years | 7% | 8% | 8% | 4% |
| 10 to 30 years | 6% | 6% | 9% | 7% |

In wood like the last row's, it fell to between 1% and 4% when the setbacks were to 0.6, when they wore
off gradually, or when the other years differed by 20% to 28%. So it takes sharp setbacks.

### Bug 4: a group gives a clear date to an unrelated beam that rightly has none alone

`sill` and `post` come from the chronology, and `stranger` doesn't. Setbacks begin every 24 to 26
years, as in one of test/climates.py's own climates.

```sh
python3 - > tmp/barn.txt <<'END'
import math, random
random.seed(1)
def wood(years):
    growth = []
    while len(growth) < years + 25:
        growth += [0.4] * 4 + [1] * random.randint(20, 22)
    return [round(200 * g * math.exp(random.gauss(0, 0.12))) for g in growth[random.randrange(25) :][:years]]
region = wood(600)
print("chronology c\nfirst-year 1201\n", *region)
for name, start, end in [("sill", 400, 500), ("post", 410, 490)]:
    print(f"beam {name}\nouter bark\n", *(round(w * math.exp(random.gauss(0, 0.1))) for w in region[start:end]))
print("beam stranger\nouter bark\n", *wood(90))
END
tmp/main date --together tmp/barn.txt
```

**Right answer:** no settled year for `stranger`, in all but a rare barn (rule 11). README.md's worst
case, "with sharp cycles of 12 to 20 years", is 1 or 2 in 100.

**What it did:** alone, `stranger` is NO CONVINCING MATCH, and its chance of luck is "high". Then it
gets this year, which is settled under `--list` too:

    Group 1 (3 beams, 108 rings): CLEAR MATCH.
      sill, rings 9 to 108. Last ring 1700: felled in 1700 or the winter after.
      post, rings 19 to 98. Last ring 1690: felled in 1690 or the winter after.
      stranger, rings 1 to 90. Last ring 1682: felled in 1682 or the winter after.

**How often.** A group dates `stranger` for 16 of the seeds from 1 to 200. In 2,000 barns, each with one
stranger and beams of 60 to 120 rings, this share of the strangers had a settled year only with `--together`:

| Setbacks begin every | Beside 2 sound beams | Beside 7 |
|-|-:|-:|
| (none), or 8 to 10 years | 0% | under 0.1% |
| 18 to 20 years | 7% | 6% |
| 24 to 26 years | 9% | 7% |
| 10 to 30, or 30 to 40 years | 2% | 1% |

### More known gaps that could hurt, for the owner to decide

8. **Should the count be checked for a slip of several rings at one place?** It only tries a move of
   one year. Of 2,000 beams with a slip 21 to 60 rings from the bark, one overlooked ring gave under 1% a
   wrong clear date, as README.md says. Two in a row gave 5%, and three gave 29%. A line of ten widths
   that was left out, or typed twice, gave 23%. README.md warns of nothing beyond two slips.
9. **Should a match be clear when two chronologies give different clear dates?** Of 500 beams, a
   regional chronology gave 453 their true date. After adding a closer, local one, with `first-year 1210`
   mistyped for `1201`, 452 of those were a CLEAR MATCH nine years late. The only sign is a runner-up with
   a high t-value, such as 9.12.
10. **Should an exact copy be too close to call against a near copy?** NOTES.md says so, but rule 2 and
    README.md promise a clear match. With two years at 0.2 of the usual width every 8 or 9, and other
    years that differ by 5%, 484 of 500 exact copies of 100 rings were TOO CLOSE TO CALL against twenty
    chronologies. At 12%, none was. The best year was always the true one.
11. **Should a last width of 999 be questioned?** Tucson files, a common format for ring widths, end a
    series with it. Pasted in with the widths, it gave 400 of 500 beams a clear date that's a year late.
    This is a likely way to meet gap 3.

### What else was tried, with nothing found

- Strangers in barns of wood with no setbacks, at overlaps of 7, 20, 30 and 50: single ones, eight from
  one other wood, two radii of each, and beams typed in backward. At most 6 in 1,000 gained a date from
  a group.
- 3,000 beams alone and 100 together, on 1, 2, 3 and 16 cores, and under valgrind, which hides AVX-512.
  The reports were identical.
- 300 mistakes at random lines of a large file, piped in uneven pieces, with LF or CR LF. Each stopped
  the run and named its line.
- 200 beams in a chain of 12,000 years, one beam 200 times, 10,000 short chronologies, and a beam of
  100,000 rings. Each took under 3 s and 400 MB.
- Standard input given twice, a repeated option, and the limits of `--min-overlap`.
