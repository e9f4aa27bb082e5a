# Barn Beam Dater

This command helps a local historian work out when the trees in an old barn were cut. You measure the
widths of a beam's rings, and it finds the year in which the last ring grew and says how clearly that
year stands out.

Trees in one region share their good and bad years. A *chronology* is a region's record of them, with a
typical ring width for each year of a known span. The program slides your beam along each chronology
and scores every position. That score, the *t-value*, grows with how closely the two agree (their
*correlation*) and with how many rings they share (their *overlap*). Unrelated wood often reaches 4
somewhere by luck, so what counts is how far the best year leads the others.

The rules for a verdict are proved, and the scores and the rates of error are only tested. No proof says
that a date is the true one, and the program hasn't been tried on real wood. So read
[What can give a wrong year](#what-can-give-a-wrong-year) before you rely on a date.

## Try it

Run these commands in this folder. They build the program, make up six beams and three chronologies,
and date the beams. The file of made-up timbers has their true dates in its comments.

    stet build -o tmp/beam-dater
    tmp/beam-dater sample > tmp/barn.txt
    tmp/beam-dater date tmp/barn.txt

The report begins like this, and its last line says that four of the six beams are clearly dated.

    beam-1 (143 rings): CLEAR MATCH.
      Last ring 1995: felled in 1995 or the winter after.
      Its t-value leads that of 1566 by 6.15.
      Chance of unrelated wood matching this well in 1,932 tries: under 0.01%.
                 last ring  t-value  correlation  overlap  chronology
      best            1995    10.59        0.671      143  region-1
      runner-up       1566     4.44        0.355      143  region-3
      runner-up       1493     3.56        0.399       73  region-3
      runner-up       1659     3.41        0.280      143  region-1

A year is *settled* if it's printed with no "If" or "Only if", as this one is. Any other year may be far out.

## Dating your own timbers

A file can hold any mix of beams and chronologies. Real series have to be much longer than these.

    # A line that starts with # is a comment.
    beam north sill
    outer missing 9
    212 187 240 198 176 0 154
    160 171

    chronology Upland oak
    first-year 1201
    1.02 0.87 1.21 0.95 0.99

- Widths run from the oldest ring to the youngest, in any unit. Write 0 for an absent ring.
- `outer bark` says that the last ring is the last that the tree grew. `outer missing` says that at least
  one more is lost, and `outer missing 9` that at least nine are. Such a beam gets only an earliest
  felling year, which adds that many rings. Nothing is added for sapwood, so if you know how much the
  species has, count what must be gone.
- `first-year` is the year of a chronology's first width, such as `1201` or `44 BC`.
- Files are UTF-8, and their lines end with LF or CR LF.

`date` takes any number of files, or `-` for standard input, and has three options.

- `--min-overlap N` sets how many rings a beam has to share with a chronology. It's 50 unless you give
  another number, which has to be at least 7.
- `--together` also [dates the beams in groups](#dating-a-barns-beams-together), and takes at most 200 beams.
- `--list` [prints only the felling years](#listing-the-felling-years).

The exit code is 0 for a report, whatever it finds. It's 1 for a mistake in the input or too many beams,
2 for a wrong option or an unreadable file, and 3 for lost output.

## How a year is judged

Each ring is compared with the mean of the two on either side, which removes the tree's growth trend.
Every position with enough overlap is then scored, and years are ranked by their best t-value in any
chronology.

| The report says | When |
|-|-|
| CLEAR MATCH | The best t-value leads the next year's by at least 1 and by a fifth of itself, the chance of luck is at most 1%, and the match passes the checks of the count and for setbacks. |
| CHECK THE COUNT | The lead and the chance of luck are those of a clear match, but it fails the check of the count. |
| TOO CLOSE TO CALL | The chance of luck is at most 1%, but the lead is smaller. |
| NO CONVINCING MATCH | The chance of luck is higher. If the lead is small too, the report says so. |
| NOT DATED | The beam or all the chronologies are too short, or the beam has no pattern. |

**The chance of luck** is an estimate of how often unrelated wood would match as well, in as many tries.
One absent ring that lines up with a drought can give a high correlation. So the chance goes by the
correlation of the years' ranks if that's lower, and a high t-value can still be NO CONVINCING MATCH.
Unrelated wood also keeps step with a cycle, such as larch's moth outbreaks. If a beam and a chronology
share a cycle of up to 32 years, their rings count for as little as a sixth.

**The check of the count** looks for a *slip*, which is a ring that was overlooked or counted twice. A
beam that would be clear is scored again, at the best row's year and chronology, with a *stretch* of its
rings moved a year later, and a year earlier. A stretch is the youngest 5 or more of the rings that were
compared, but not all of them. The beam fails if any such move raises the t-value by 1 or more.

    sill (89 rings): CHECK THE COUNT. A ring may have been overlooked near ring 69.
      If so, the last ring is 1753: felled in 1753 or the winter after.
      If not, the last ring is 1752: felled in 1752 or the winter after.

Go back to the wood and look on both sides of that ring, counting the oldest as 1. A real slip is within
five rings of it 9 times in 10. If you find a very narrow ring that you passed over, or a false one that
you counted, correct the widths and date the beam again. If the count holds, the "If not" year goes with
it, but the report will go on asking.

**The check for setbacks** comes last, for a match that would still be clear. A *setback* is several narrow
rings in a row, as after pollarding. Unrelated wood can line up a few of them, so a match has to beat luck
between them too.

1. At the best position, the two series are added, without their trends. A *jump* is a change in that sum,
   from one year to the next, of over 2.4 times the mean change.
2. The two rings on either side of each jump are left out. So are the oldest two that were compared,
   since growth can fall as steeply from the pith.
3. The correlation of the rest needs a chance of luck of at most 1%, in a single try. Otherwise the report
   says NO CONVINCING MATCH and gives the chance as "high", with the same scores and years. The check is
   also passed if fewer than 12 rings are left, or if the chronology is flat in all of them.

## Dating a barn's beams together

The mean of several beams has less of each tree's own luck in it, so it dates better than they do. In
made-up barns where about half of the beams are clearly dated alone, groups raise that to 63% with two
beams, 79% with four and 90% with eight or more. `date --together` prints the usual report, and then each
group, followed by the usual lead, chance of luck and table for the group's last ring.

    Group 1 (2 beams, 104 rings): CLEAR MATCH.
      sill, rings 21 to 104. Last ring 1753: felled in 1753 or the winter after.
      post, rings 1 to 92. Last ring 1741: outer rings missing, so felled in 1750 at the earliest.
      Left out: brace. Its count and the group's may differ near its ring 69.

A beam is *free* unless it's too short, has no pattern, or was sent for a recount. It *fits* another
beam, or a mean, if it would be a CLEAR MATCH with that as the only chronology, when the tries in its
chance of luck are multiplied by the number of beams in the files.

1. Each free beam is tried against each that was given before it. The fit with the highest t-value
   starts a group.
2. Of the free beams that fit the group's mean, the one with the highest t-value joins, until none fits.
3. The beams that are still free start again, until no pair fits. Ties go to the beam given first.

The mean is taken ring by ring, without the beams' trends, and is dated just as a beam is. Only a group
that's a CLEAR MATCH can settle its beams' years, and no group changes a beam's own report.

- **BEYOND THE CHRONOLOGY** marks a beam in a clear group that has no clear date of its own, and shares
  fewer than `--min-overlap` rings with the best row's chronology. Its year is usually right, but it isn't
  settled, since a slip in the beams that link it to the chronology would move it and never show.
- **BEAMS DISAGREE** means that the group would be clear, but a beam in it has another clear date of its
  own. A count, a fit or a chronology is wrong, so the last line doesn't count that beam as clearly dated.
- **CHECK THE COUNT** names one of the group's rings, so look there in each beam that reaches it.
- **Left out** names a beam that would fit the final mean, but for the check of the count. The ring is
  the beam's own, but the slip may be in the group's beams, so recount both. It can still join a later group.

## Listing the felling years

`date --list` prints a line for each beam in place of the report, with the oldest felling first.

    post: felled in 1741 or the winter after.
    plate: outer rings missing, so felled in 1750 at the earliest.
    sill: felled in 1753 or the winter after.
    tie beam: TOO CLOSE TO CALL. Only if the last ring is 1779: felled in 1779 or the winter after.
    peg: no date.
    Latest felling: 1753 at the earliest.

- A year that isn't settled follows its verdict. Read that beam's full report before you use it.
- A beam with missing rings is placed by its earliest felling year, and one that's NOT DATED comes last.
  Ties keep the order in which they were given.
- **Latest felling** is the latest of the settled years, or `not known` if there are none. It says
  `at the earliest` if any settled beam has missing rings, since that beam may have been felled last. A
  beam with no settled year doesn't affect the line, and may really have been felled later.
- With `--together` as well, a beam takes its year and verdict from its group, including BEYOND THE
  CHRONOLOGY. But one that's a clear match on its own keeps its own year, which is marked BEAMS DISAGREE
  if it makes its group disagree. The groups aren't printed, and nor is "Left out".

## What can give a wrong year

Each of these can give a settled year that's wrong, with no warning. All the figures here and in the next
section come from made-up wood, and the scripts in test/ measure many of them.

**Mistakes in a file.** The program can't tell that a file was cut short, that a stray number follows the
last width, such as the 999 that closes a series in a Tucson file, or that a `first-year` is mistyped. Each
usually leaves the date clear and wrong.

**Miscounted rings.** A clear match doesn't show that you counted right, so count the youngest 20 rings
with extra care. An overlooked ring can make the date a year early, and one that's counted twice can make
it a year late, and the earliest felling year too. This is how often a beam with one slip gets such a date.
Each cell gives the share for an overlooked ring, and then for one that's counted twice.

| Where the slip is | A beam like `sample`'s | A weaker beam, alone | That beam, in a barn of 8 with `--together` |
|-|-:|-:|-:|
| In the youngest 5 rings | 93%, 78% | 44%, 40% | 86%, 76% |
| In the 6th to 10th youngest | 55%, 37% | 30%, 22% | 59%, 43% |
| In the 11th to 20th youngest | 16%, 11% | 9%, 8% | 21%, 15% |
| In the next 40 or 50 | under 1% | 2%, under 1% | 3%, 1% |
| Anywhere, at random | 7%, 6% | 9%, 5% | 13%, 9% |

- A slip among the oldest rings usually leaves the date clear and right. One near the middle usually
  leaves no clear date, and isn't pointed out.
- A slip in rings that are younger than the best chronology's end can't be seen, even if another
  chronology covers them, and nearly always gets a wrong clear date.
- With two slips, about 5 beams in 100 get a wrong clear date, and about half of the recounts have the
  wrong "If so" year.
- The check only tries a move of one year, so it can miss several rings that are lost or repeated at one
  place. Losing three rings, or losing or repeating a line of ten, gives about 1 beam in 4 a wrong clear
  date, even 21 to 60 rings from the bark.

**Miscounts in a group.** Groups let more slips through, since a beam can still fit by its older rings.

- A slip in rings that are younger than all the other beams' can't show when the beam joins. Only the
  check of the mean against the chronology can find it.
- Nor does a slip show between beams that all have it, as when a ring is missing throughout a barn. If
  all 8 have it, over 10 rings from their ends, 5% or 6% of them get a wrong clear date.
- One beam's slip can move the year of another that matches the chronology too poorly to be dated alone,
  if the rings on the far side of the slip date the group. So count with extra care any long beam that
  links two phases of building. A slip there misdated another beam in under 1 barn in 100, but it's far
  likelier if the chronology is poor in one phase.

**Luck.** In a barn, about 1 sound beam in 1,000 gets a wrong clear date, with groups or without. Wood that
belongs to none of your chronologies can be dated too.

- In twenty climates, most with droughts, cycles, absent rings or coarse measurements, under 1 unrelated
  beam in 100 was called clear. In ordinary barns, at most 2 in 1,000 gained a date from a group.
- Sharp setbacks raise both of those to as much as 2 in 100, and sharp cycles do that in groups.
- The worst that was found is about 3 in 100. That takes sharp outbreaks in a loose cycle, such as every
  7 to 11 years, or a chronology of 100 years and setbacks that are too faint to make a jump, as when
  they're to 0.6 of the usual width or the other years differ by 20%.
- In wood with setbacks, up to 3 unrelated beams in 100 are sent for a recount, and up to a third are TOO
  CLOSE TO CALL. Neither settles a year, but don't take their low chance of luck as a sign that the beam
  belongs to the chronology.
- A beam may overhang a chronology's end, and the program doesn't know today's date, so even a clear year
  can lie in the future. One such year is enough to set "Latest felling".

**A steep growth trend.** Widths can't tell weather from a steep trend, as when a tree adds the same area
of wood each year from the pith on. If years differ by only 2%, about 2 in 1,000 clean copies of 100 rings
then get a wrong clear date, and only 3 in 10 get the right one. So leave off the oldest 10 rings of any
calm beam that reaches the pith.

## What can cost a sound beam its clear date

A long, clean copy of a chronology gets its true date back, with a gentle growth trend or none, apart from
the cases below.

- **A steep trend** from the pith spares a copy of 60 rings or more if its years differ by 10% or more, or
  if they differ by about 0.5% or more and you leave off its oldest 10 rings. At 10%, up to 7 copies in
  100,000 aren't clear, as when their years happen to look like a cycle, but none got a wrong clear date.
- **A low `--min-overlap`** lets short overlaps compete. At 7, a sample of 100 beams has 42 clear dates,
  where the usual 50 gives it 65.
- **A strong cycle** leaves up to a quarter of sound beams without a clear date, or more in calm wood. Even
  an exact copy of sharply cyclic wood can be TOO CLOSE TO CALL, since other years match nearly as well.
  The allowance for cycles also costs wood that has none. The owner measured 5 to 8 clear dates in 100
  against a chronology of 100 to 300 years.
- **An absent ring** that the chronology doesn't show can cost a beam its date, above all in calm wood,
  since extreme years keep their full weight in the scores.
- **The check of the count** sends about 1 sound beam in 100 for a recount. It's 3 in 100 with such an
  absent ring, and up to 4 in calm wood with droughts. Of clean copies, it sends 1 in 100 if years differ
  by about 2% and the trend falls to a tenth in the youngest rings.
- **The check for setbacks** costs about 1 clear date in 100 against a chronology of 100 years, and 2 in
  1,000 against three of 600. Beams with setbacks, and more noise than weather between them, lose 8 in
  100 against the short chronology.

## Speed

Against twenty chronologies of 2,000 years, on four cores with AVX-512, a hundred beams take about 5 ms,
and 30,000 take 0.2 s and 15 MB. A list takes about as long. Without AVX-512, they take about three times
as long, or more on a processor with no 8-bit dot product. To try it, give `sample` the options
`--beams 100 --chronologies 20 --years 2000`. `--together` compares every pair of beams, so 200 of
`sample`'s take about 0.1 s, but 200 of 1,000 rings take 3 s, and 200 of 5,000 take 30 s.

Positions are first scored roughly, in 8 bits, 64 neighboring years at a time in vector instructions. A
rough score is raised by the most that rounding could have taken from it, and any position that could
then be listed is scored in full. So the report is the one that scoring them all in full gives. That
slower way is still used for a beam of over 2,052 rings, for one that's over twice as long as the average
chronology, and where the rough scores rule out too few.

## What's proved, and what's only tested

Each proof covers one stage of the program, and holds whenever that stage gives an answer. The code that
connects the stages is only tested, and so is the wording of what's printed. Indexes and arithmetic that
aren't proved safe are checked at run time. `stet prove` checks the proofs, and
`stet test --thorough --scripts` runs the tests.

**Verdicts.** It's proved that a scored beam's verdict follows the table above, given its t-values, its
chance of luck and the results of the two checks. A clear match has that lead over every listed runner-up,
and no move of a stretch gains 1 in its best chronology. A recount names the move that gains most. If the
last ring's year is right, and at least as many rings are lost as you said, the earliest felling year is
after the last ring and never after the real felling.

The chance of luck, the formula for a t-value, the arithmetic of the check for setbacks and the choice of
rings that both checks are given are only tested, mostly against plain versions. So are a recount's two
years, and that neither is given as settled.

**Scores.** It's proved that each row's overlap is right for its year and chronology, and is at least
`--min-overlap`, and that the number of tries counts the positions with that much overlap. A piece that's
cut from a series loses its trend just as it did in the whole, and the formula for a correlation gives 1,
within rounding, for an exact copy that isn't flat.

It's only tested that a beam which can be scored is scored, and that a listed score is the right one for
its year. Correlations agree to 1e-12 with a plain version that tries one year at a time, and the built
program is also compared with one in Python. It's only tested that a clean copy of 50 rings or more gets
its true date back, even with droughts or absent rings.

**The search.** It's proved that the sums behind the rough scores are exact for the rounded values, and
never overflow. Every position with enough overlap has a place among the rough scores, and the slower way
visits each one once. The rough search never passes a position over for a worse one, so long as it has
allowed enough for rounding. The best years are in order, each is listed once, and none that's found is
dropped for a worse one.

It's only tested that the allowance for rounding is enough, and so that the report lists exactly what full
scores would. So is the order of equal scores.

**Groups.** It's proved that no beam is in two groups, or twice in one. None gets two different settled
years, and none that was sent for a recount gets one. A group settles a beam's year just when it's a clear
match, none of its beams has another clear date, and that beam has at least `--min-overlap` rings in the
best row's chronology. Each year follows from the group's best year, the beam's place in the group and its
own outer rings.

Which beams are grouped, their places, the mean and who's left out are only tested, against a plain
version. So are a group's year, verdict and heading, and the last line's count.

**The list.** It's proved that each beam gets just one line, with its own name, in the order that's
described above, and that the latest felling follows its rule. A beam's date alone is its best year, and is
settled just when it's a clear match. With groups, a year is settled only if the beam's own match or a
clear group settles it, and a beam's own clear year is never replaced.

It's only tested that each beam is paired with its own date, that a grouped beam gets its group's year and
verdict, and that a beam which makes its group disagree isn't settled. The whole list is compared with one
that's copied out of the report.

**Reading.** It's proved that a file is read in pieces with no byte lost and no line split, and that their
beams and chronologies are joined in order. A mistake in any piece stops the run, and its line number
allows for the pieces before it. The fast reader, for lines of short whole numbers, gives each number once,
in order, with its value, and takes no other line. Beams that have been read keep their order, names, outer
rings and exact widths.

Headings, decimals, other lines of widths and finding the mistakes are only tested, against a plain version.

**Printing.** It's proved that the beams are shared among the cores in batches, with none missed or
repeated. A batch's report has each of its beams once, in order, with its own name, outer rings and result,
and isn't handed over for printing before its turn. Every run checks that each batch was the next, and
that none is missing at the end.

The printing itself, the speed, and that the report is the same on any number of cores are only tested.
