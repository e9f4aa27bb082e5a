# Notes

## Rules that must always hold
1. Every listed score is, within rounding, the one that I'd get by trying one year at a time. Every
   position with enough overlap is tried, and none that deserves a place in the list is passed over.
2. A long, clean sample copied from a chronology is a clear match, with its true date, under a gentle
   growth trend or none. Under a steep trend from the pith, that holds for a copy of 60 rings or more
   whose years differ by 10% or more, or whose oldest 10 rings are left off. A copy with a sudden jump
   in growth isn't a clean one. Rules 3, 4 and 7 outrank this one. So it's acceptable that a few copies
   in 100,000 seem to share a cycle with their chronology, and are NO CONVINCING MATCH with their true year.
3. When the top years are too close to call, the report says so, and gives no felling year as settled.
   A beam and its group are each judged by their own top years.
4. An unrelated beam hardly ever gets a settled year, whether from chronologies that it doesn't belong
   to or from a group of other beams. In wood with sharp setbacks, that's about 2 in 100 at most.
5. A beam that has lost its outer rings gets only an earliest felling year, and "Latest felling" is never
   exact while such a beam is settled. An earliest year is never later than the tree could have been
   cut, apart from the causes of a wrong year that README.md lists.
6. A mistake in my file is pointed out by its line. It's never skipped, since one lost ring would
   shift the date.
7. A beam is never called a clear match when moving a stretch by a year raises its t-value by 1 or more.
   One that's sent for a recount has no felling year given as settled.
8. No beam is ever given two different settled dates.
9. A group settles felling years only if it's a clear match, and each goes by that beam's own last
   ring and outer rings. It never settles the year of a beam that shares too few rings with the
   chronology in its best row.
10. Every beam is in the list exactly once, and the years are in order.

## Other rules
- A wrong date costs more than a missing one. So a few extreme years aren't enough for a clear date,
  even for a copy whose other widths are nearly all equal.
- The check for setbacks may cost ordinary wood about 2 clear dates in 100 at most.
- The two rings at each end of an overlap count toward it, but aren't compared themselves.
- A position at which either series is flat has a correlation of 0.
- A t-value is worked out as if at least 2% of the variance were unexplained, so an exact copy has a
  finite score.
- In the correlation of ranks, tied years are no evidence. Years can tie if their differences from
  their neighbors are within an eighth of each other.
- In the check of the count, a ring that moves past the chronology's last comparable year is left out
  of that correlation and of its t-value's count. Rings that weren't compared stay out, even if a move
  would bring them in. Among equal t-values the shorter stretch wins, and then the move later.
- Among equal scores, the chronology that was given first is listed first, and then the earlier year.
- If only one year has enough overlap, there's no lead, and the chance of luck alone decides.
- There's no year 0: 1 BC is followed by 1. A first year, or a count of lost rings, has to fit in 32 bits.
- The first mistake in any file stops the run with no report. So does having no beam or no chronology.
- A lone CR, or any other odd line ending, is a mistake inside a comment, a heading, or an `outer` or
  `first-year` line. Between widths, a lone CR or a form feed counts as a space.
- The report has the beams in the order that they were given. Names needn't be unique, and a beam that's
  given twice counts as two, in a mean and toward the limit of 200.
- A group's mean is rounded as a beam's detrended values are, to 1 part in 32,768 of their full scale.
- "Left out" goes by the beams that were free when the group was finished, and is printed even if the
  group is NOT DATED.
- The list settles a year for just the beams that the report's last line counts as clearly dated. Every
  beam whose own date makes its group disagree is left out of both, though only the first is named. A
  group that wouldn't be clear anyway takes no beam out.
- A group whose beams disagree doesn't say BEYOND THE CHRONOLOGY. Rings that a beam shares with any
  chronology but the best row's don't count, even if that one gives the group the same year.
- In the list, a beam that's sent for a recount has its "If not" year, and a beam whose group is NOT DATED
  has whatever it got alone.
