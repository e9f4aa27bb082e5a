# Barn Beam Dater

Dates old timbers by matching their ring widths against regional chronologies, and says how clearly
the best year stands out. Against twenty chronologies of 2,000 years, on four cores with AVX-512, a
hundred beams take about 5 ms, and 30,000 take 0.2 s and 15 MB. Without AVX-512, they take about
three times as long, or more on a processor with no 8-bit dot product.

    stet build -o tmp/beam-dater
    tmp/beam-dater sample > tmp/barn.txt    # made-up timbers, with their true dates in comments
    tmp/beam-dater date tmp/barn.txt

The report on each beam looks like this:

    beam-4 (148 rings): CLEAR MATCH.
      Last ring 1753: outer rings missing, so felled in 1763 at the earliest.
      Its t-value leads that of 1721 by 6.13.
      Chance of unrelated wood matching this well in 1,947 tries: under 0.01%.
                 last ring  t-value  correlation  overlap  chronology
      best            1753     9.79        0.635      148  region-1
      runner-up       1721     3.67        0.294      148  region-3
      runner-up       1631     3.44        0.278      148  region-3
      runner-up       1679     3.28        0.265      148  region-3

`date` takes any number of files, or `-` for standard input. A beam has to share 50 rings with a
chronology, unless `--min-overlap N` gives another number. `--together` also dates a barn's beams in
groups, and `--list` prints only the felling years, as described below.
For a sample of full size, add `--beams 100 --chronologies 20 --years 2000`.
The exit code is 0 for a report, whatever it finds, 1 for a mistake in the input or too many beams for
`--together`, 2 for a wrong option or an unreadable file, and 3 for lost output.

## Your own timbers

A file can hold any mix of beams and chronologies. Real series have to be much longer than these.

    # A line that starts with # is a comment.
    beam north sill
    outer missing 9
    212 187 240 198 176 0 154
    160 171

    chronology Upland oak
    first-year 1201
    1.02 0.87 1.21 0.95 0.99

- Widths run from the oldest ring to the youngest, in any unit. Write 0 for an absent ring.
- `outer bark` says that the last ring is the last that the tree grew. `outer missing` says that
  some are lost, and `outer missing 9` that at least nine are. If you know how much sapwood the
  species has, count the sapwood that must be gone there.
- `first-year` is the year of a chronology's first width, such as `1201` or `44 BC`.
- Files are UTF-8, and their lines end with LF or CR LF.

## How a year is judged

Each ring is compared with the mean of the two on either side, which removes the growth trend. Every
position with enough overlap then gets a correlation, and a t-value, which also counts the length of
the overlap. Years are ranked by their best t-value in any chronology.

Positions are first scored roughly, in 8 bits, 64 neighboring years at a time in vector instructions.
A rough score is raised by the most that rounding could have taken from it, and any position that
could then be listed is scored in full. So the report is the one that scoring them all in full gives.
That slower way is still used for a beam of over 2,052 rings, for one that's over twice as long as
the average chronology, and where the rough scores rule out too few.

| The report says | When |
|-|-|
| CLEAR MATCH | The best t-value leads the next year's by at least 1 and by a fifth of itself, the chance of luck is at most 1%, no miscount shows, and it passes the check for setbacks. |
| CHECK THE COUNT | Its lead and its chance of luck are those of a clear match, but moving its youngest rings by a year raises its t-value by 1 or more. |
| TOO CLOSE TO CALL | The chance of luck is at most 1%, but the lead is smaller. |
| NO CONVINCING MATCH | The chance of luck is higher, as it is when setbacks could explain the match. If the lead is small too, the report says so. |
| NOT DATED | The beam or all the chronologies are too short, or the beam has no pattern. |

The chance of luck is an estimate that allows for the number of positions tried. One absent ring that
lines up with a drought can give unrelated wood a high correlation. So the best position also gets a
correlation of ranks, in which an extreme year counts for little more than any other, and the chance
of luck goes by the lower of the two. That's why a high t-value can still be NO CONVINCING MATCH.

Unrelated wood also keeps step with a cycle, such as larch's moth outbreaks every nine years or so.
If a beam and a chronology share a cycle of up to 32 years, their rings count for as little as a sixth.
A strong cycle leaves up to a quarter of sound beams without a clear date, or more in calm wood. This
caution also costs wood with no cycle: the owner measured 5 to 8 clear dates in 100 against a
chronology of 100 to 300 years.

In twenty made-up climates, most with droughts, cycles, absent rings or coarse measurements, under 1
unrelated beam in 100 was called clear. The worst that was found is about 3 in 100, with faint setbacks
as below, or where sharp outbreaks come in a loose cycle, such as every 7 to 11 years. The program
hasn't been tried on real wood.

## Steep growth trends

A long, clean copy of a chronology gets its true date back, with a gentle growth trend or none. But
widths can't tell a steep trend from weather, as when a tree adds the same area of wood each year from
the pith on. **In calm wood, that can cost a copy its date.** If years differ by 2%, only about 3 in 10
copies of 100 rings are clear and right, and about 2 in 1,000 get a wrong clear date.

Under that trend, a copy of 60 rings or more keeps its clear, true date if its years differ by 10% or
more, or if you **leave off its oldest 10 rings.** So do that for any calm beam that reaches the pith.

Both were tried on copies of 60 rings, against twenty chronologies of 2,000 years. At 10%, from 2 to 7 in
100,000 weren't clear, as when a copy's years happen to look like a cycle. At 2%, with 10 rings left off,
all 100,000 were. None got a wrong clear date. That remedy needs years that differ by about 0.5% or more.

## Setbacks

Pollarding narrows several rings in a row, and unrelated wood can line up a few such setbacks. So **a
clear match has to beat luck between its sudden jumps too.** That goes for a beam, a fit and a group.

1. At the best position, the two detrended series are added. A *jump* is a change in that sum, from one
   year to the next, of over 2.4 times the mean change.
2. The two rings on either side of each jump are left out. So are the oldest two that were compared,
   since growth can fall as steeply from the pith.
3. The correlation of the rest needs a chance of luck of at most 1%, in a single try. If it's higher, the
   report says NO CONVINCING MATCH, and gives the chance as "high". Its scores and years are the same.

The check is passed if fewer than 12 rings are left, or if the chronology is flat in all of them, since
even a clean copy might then fail. It comes after the check of the count.

`test/setbacks.py 5` measures it on made-up wood with four years at 0.4 of the usual width, whose other
years differ by 12%. This share of unrelated beams gets a settled year:

| Setbacks begin every | One chronology of 100 years | Three of 600 | In a barn, with `--together` |
|-|-:|-:|-:|
| 18 to 20 years | 1.1% | under 0.1% | 1.2% |
| 24 to 26 years | 1.9% | 0.1% | 1.2% |
| 30 to 40 years | 1.0% | 1.8% | 2.1% |
| 10 to 30 years | 0.4% | 0.7% | 0.7% |

**What it costs.** Ordinary wood loses up to about 1 clear date in 100 beams against a chronology of 100
years, and 2 in 1,000 against three of 600. Sound beams with setbacks lose as few, unless they're noisy:
with more noise than weather between the setbacks, they lose 8 in 100 against the short chronology.

**What still gets through.**
- Faint setbacks make no jump. If they're to 0.6 of the usual width, or the other years differ by 20%,
  about 3 unrelated beams in 100 are clear against a chronology of 100 years.
- Only a match that would be clear is checked. Up to 3 in 100 unrelated beams with setbacks are sent for
  a recount, and up to a third are TOO CLOSE TO CALL, with a low chance of luck. Neither settles a
  year, but in such wood, don't take either as a sign that the beam belongs to the chronology.

## Miscounted rings

If a ring was overlooked or counted twice, the rings on either side of it fit different years. So a beam
that would be a clear match is scored again, at the best row's year and chronology, with a *stretch* of
its rings moved a year later, and a year earlier. A stretch is the youngest 5 or more of the rings that
were compared, but not all of them. If any such move raises the t-value by 1 or more, the report begins
like this, and the beam isn't counted as clearly dated:

    sill (89 rings): CHECK THE COUNT. A ring may have been overlooked near ring 69.
      If so, the last ring is 1753: felled in 1753 or the winter after.
      If not, the last ring is 1752: felled in 1752 or the winter after.

Neither year is settled. Go back to the wood, and look on both sides of that ring, counting the oldest
as 1. Look for a very narrow ring that you passed over, or a false one that you counted. If you find
one, correct the widths and date the beam again. If the count holds, the "If not" year is the one that
goes with it, but the report will go on asking.

**The check has limits.** These were measured on made-up beams of 70 to 180 rings, like `sample`'s.

About 1 sound beam in 100 is sent for a recount. It's 3 in 100 if the beam has an absent ring that the
chronology doesn't show, and up to 4 in calm wood with droughts. When a ring was miscounted, the one
that's named is within five of it 9 times in 10.

This check leaves a clean copy a clear match, with one exception that was found. In very calm wood, whose years
differ by about 2%, a trend that falls to a tenth in the youngest rings sends 1 copy in 100 for a recount.

**A clear match still doesn't show that you counted right,** so count the youngest 20 rings with extra
care. This is how often a beam with one slip gets a clear date that's a year out, as test/miscounts.py
measures it:

| Which ring | Overlooked: a year early | Counted twice: a year late |
|-|-:|-:|
| One of the youngest 5 | 93% | 78% |
| The 6th to 10th youngest | 55% | 37% |
| The 11th to 20th youngest | 16% | 11% |
| The 21st to 70th youngest | under 1% | under 1% |
| Any ring, at random | 7% | 6% |

- When the date is a year late, so is the earliest felling year.
- A slip in rings that are younger than the chronology's end can't be seen, and nearly always gets a
  wrong clear date.
- With two slips, about 5 beams in 100 get a wrong clear date, and about half of the recounts have the
  wrong "If so" year.
- A slip among the oldest rings usually leaves the date clear and right. One near the middle usually
  leaves no clear date, and isn't pointed out, since only a beam that would be clear is checked.

## Dating a barn's beams together

The mean of several beams has less of each tree's own luck in it, so it dates better than they do.
`date --together` prints the usual report, and then the groups that it finds:

    Group 1 (2 beams, 104 rings): CLEAR MATCH.
      sill, rings 21 to 104. Last ring 1753: felled in 1753 or the winter after.
      post, rings 1 to 92. Last ring 1741: outer rings missing, so felled in 1750 at the earliest.
      Left out: brace. Its count and the group's may differ near its ring 69.

The usual lead, chance of luck and table follow, for the group's last ring. It takes at most 200 beams.
Against twenty chronologies of 2,000 years, 200 of `sample`'s take about 0.1 s. Every pair is compared,
so long beams take far longer: 200 of 1,000 rings take 3 s, and 200 of 5,000 take 30 s.

A beam is *free* unless it's too short, has no pattern, or was sent for a recount. It *fits* another
beam, or a mean, if it would be a CLEAR MATCH with that as the only chronology, when the tries in its
chance of luck are multiplied by the number of beams in the files.

1. Each free beam is tried against each that was given before it. The fit with the highest t-value
   starts a group.
2. Of the free beams that fit the group's mean, the one with the highest t-value joins, until none fits.
3. The beams that are still free start again, until no pair fits. Ties go to the beam given first.

The mean is that of the beams' detrended values, ring by ring, and it's dated just as a beam is. Only a
group that's a CLEAR MATCH can settle its beams' years. Any other says "Only if the last ring is".

- **BEYOND THE CHRONOLOGY** marks a beam in a clear group that, at its year, shares fewer than
  `--min-overlap` rings with the best row's chronology. A slip in the beams that link it to the chronology
  would move its year, and nothing could show that. So the year follows "Only if the last ring is", though
  it's usually right, and the beam isn't counted as clearly dated. One with its own clear date isn't marked.
- **BEAMS DISAGREE** means that the group would be clear, but a beam in it has another clear date of
  its own. A count, a fit or a chronology is wrong. That beam's own report is unchanged, but the last
  line doesn't count it as clearly dated.
- **CHECK THE COUNT** names one of the group's rings, so look there in each beam that reaches it.
- **Left out** names a beam that would fit the final mean, but for the check of the count. The ring is
  the beam's own. The slip may be in that beam or in the group's, so recount both. The beam's own report
  stands, and it can still join a later group.

**What groups gain.** `test/barns.py 5` measures made-up barns, whose beams have 60 to 120 rings and
come from one wood. The wood shares half of its weather with the chronology.

| Beams in the barn | Clearly dated alone | Alone or in a group |
|-:|-:|-:|
| 2 | 49% | 63% |
| 4 | 46% | 79% |
| 8 | 50% | 90% |
| 20 | 50% | 91% |

About 1 sound beam in 1,000 got a wrong clear date, with groups or without. At most 2 unrelated beams in
1,000 gained a clear date from a group, even where all the wood had outbreaks every 8 to 10 years. The
worst that was found, in harsher climates, is about 2 in 100, with setbacks or sharp cycles.

**Groups let more miscounts through.** A beam with a slip near the bark can still fit its group, by its
older rings, and then gets a clear date that's a year out, where alone it might have had none. This is
how often that happens to the one miscounted beam in a barn of 8:

| Which ring | Overlooked: alone | With groups | Counted twice: alone | With groups |
|-|-:|-:|-:|-:|
| One of the youngest 5 | 44% | 86% | 40% | 76% |
| The 6th to 10th youngest | 30% | 59% | 22% | 43% |
| The 11th to 20th youngest | 9% | 21% | 8% | 15% |
| The 21st to 60th youngest | 2% | 3% | under 1% | 1% |
| Any ring, at random | 9% | 13% | 5% | 9% |

- **One beam's slip can still move another's year.** That takes a beam with no clear date of its own,
  which shares enough rings with the chronology but matches it poorly. If it joins the group on one side
  of the slip, and the rings on the other side date the group, its settled year is one out. So count
  with extra care any long beam that links two phases of building. With a slip in such a beam, under 1
  barn in 100 gave another beam a wrong year. It's far likelier if the chronology is poor in one phase.
- A slip in rings that are younger than all the other beams' can't show when the beam joins. Only the
  check of the mean against the chronology can find it.
- Nor does a slip show between beams that all have it, as when a ring is missing throughout a barn. If
  all 8 have it, over 10 rings from their ends, 5% or 6% of them get a wrong clear date.

## Listing the felling years

`date --list` prints a line for each beam in place of the report, with the oldest felling first:

    post: felled in 1741 or the winter after.
    plate: outer rings missing, so felled in 1750 at the earliest.
    sill: felled in 1753 or the winter after.
    tie beam: TOO CLOSE TO CALL. Only if the last ring is 1779: felled in 1779 or the winter after.
    peg: no date.
    Latest felling: 1753 at the earliest.

- **A year that isn't settled** follows its verdict and "Only if the last ring is". It may be far out,
  so read that beam's full report before you use it.
- A beam with missing rings is placed by its earliest felling year. One that's NOT DATED has `no date.`
  and comes last. Ties keep the order in which they were given.
- **Latest felling** is the latest of the settled years, or `not known` if there are none. It says
  `at the earliest` if any beam with a settled year has missing rings, since that beam may have been
  felled last. A beam with no settled year doesn't affect the line, and may really have been felled later.
- With `--together` as well, a beam in a group takes its year and verdict from the group, unless it's a
  clear match on its own. Then it keeps its own year, which is marked BEAMS DISAGREE if it makes its
  group disagree. A beam that's BEYOND THE CHRONOLOGY has those words here too, and is placed by its
  unsettled year. The groups aren't printed, and nor is "Left out".

A list takes about as long as the report. The limit of 200 beams applies only with `--together`.

## What's proved, and what's tested

Each proof covers one stage of the program, and holds whenever that stage gives an answer. The code that
connects the stages is only tested, and so is the wording of what's printed. **No proof says that a clear
date is the true one.** Below, a *settled* year is one that's printed with no "If" or "Only if".

**Verdicts**
- Proved: a scored beam's verdict follows the table in "How a year is judged", from its t-values, its
  chance of luck and the check of its count. So a clear match's t-value leads every listed runner-up's
  by at least 1, and by a fifth of itself.
- Proved: a beam is never a clear match if moving a stretch by a year raises its t-value by 1 or more.
  A recount names the move that raises it most, which is by at least 1. This covers only the chronology
  that matches best, so a slip past its end is missed even if another chronology would show it.
- Only tested: that this check is given the right rings and years, and the formula for a t-value. The
  whole check is compared with a plain version.
- Proved: no beam is a clear match unless it has passed the check for setbacks. That check's own
  arithmetic is only tested, against a plain version.
- Proved: if the last ring's year is right, and at least as many rings are lost as you said, the earliest
  felling year is after the last ring and never after the real felling.
- Only tested: the chance of luck, how seldom unrelated wood is called clear, a recount's two years, and
  that neither of those is given as settled.

**Groups**
- Proved: no beam is in two groups, or twice in one. None gets two different settled years for its last
  ring, and none that was sent for a recount gets one.
- Proved: a group settles a beam's year just when it's a clear match, none of its beams has another clear
  date, and that beam's place in the group has at least `--min-overlap` rings in the best row's chronology.
  Each year follows from the group's best year, that place and the beam's own outer rings.
- Only tested: which beams are grouped, their places, the mean and who's left out. Those are compared
  with a plain version.
- Only tested: that a group's year and verdict are those of its mean, its heading, the last line's count,
  and how seldom an unrelated beam gets a date from a group.

**The list**
- Proved: each beam gets just one line, with its own name. The lines go by felling year, with ties as
  they were given, and beams with no date last.
- Proved: a beam's date alone is its best year, and is settled just when it's a clear match. With
  groups, a year is settled only if the beam's own match or a clear group settles it, and a beam's own
  clear year is never replaced.
- Proved: the latest felling is the latest of the settled years. It's an earliest year just when some
  settled beam has missing rings.
- Only tested: that each beam is paired with its own date, that a grouped beam gets its group's year and
  verdict, and that a beam which makes its group disagree isn't settled. The whole list is compared with
  one that's copied out of the report.

**Years**
- Proved: each row's overlap is right for its year and chronology, and is at least `--min-overlap`. The
  number of tries is the number of positions with that much overlap, in all the chronologies.
- Proved: a piece that's cut from a series is detrended just as it was in the whole. The formula for a
  correlation gives 1, within rounding, for an exact copy that isn't flat.
- Only tested: a listed score is the right one for its beam and year. Full scores agree with a plain
  version that tries one year at a time, to 1e-12 in the correlation, and the built program is also
  compared with a version in Python.
- Only tested: a beam that can be scored is scored, and a clean copy of 50 rings or more gets its true
  date back, with or without a gentle growth trend, droughts or absent rings. So does one of 60
  rings or more with a steep trend, within the limits in "Steep growth trends".

**That no good year is missed**
- Only tested: the report lists exactly what scoring every position in full would, and the order of
  equal scores. The parts below are proved.
- Proved: the sums behind the rough scores are exact for the rounded values, and never overflow.
- Proved: every position with enough overlap has a place among the rough scores, and the slower way
  visits each one once.
- Proved: the rough search never passes a position over for a worse one, so long as it has allowed enough
  for rounding. That it has is only tested, at every position of awkward series.
- Proved: the best years are in order, each is listed once, and none that the search finds is dropped for
  a worse one.

**Reading**
- Proved: a file is read in pieces with no byte lost and no line split. Their beams and chronologies are
  joined in order. A mistake that's found in any piece stops the run, and its line number allows for the
  pieces before it.
- Proved: the fast reader, for lines of short whole numbers, gives each number once, in order, with its
  value. It takes no line that has anything else in it.
- Proved: beams that have been read keep their order, names, outer rings and exact widths.
- Only tested: headings, decimals, other lines of widths, and finding the mistakes. Reading is compared
  with a plain version.

**Printing the report**
- Proved: the beams are shared among the cores in batches, with none missed or repeated. Each beam of a
  batch is reported once, in order, with its own name, outer rings and result. No batch is handed over
  for printing before its turn.
- Checked on every run that prints in batches: each was the next, and none is missing before the last line.
- Only tested: the printing itself, that the report is the same on any number of cores, and the speed.

Indexes and arithmetic that aren't proved safe are checked at run time.
