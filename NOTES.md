# Notes

## Open questions
- **Should the earliest felling year allow for sapwood?** How much sapwood a tree had depends on its
  species and region, and a guess could put the "earliest" year after the true one. So the program
  adds only the rings that the beam's record says are lost, and one if it gives no number.

## Rules that must always hold
1. Every score is, within rounding, the one that I'd get by trying one year at a time, and every
   position with enough overlap gets one.
2. A long, clean sample copied from a chronology gets its true date back, whatever its growth trend.
3. When the top years are too close to call, the report says so, and gives no felling year as settled.
4. A beam that belongs to none of my chronologies is hardly ever given a clear date.
5. A beam that has lost its outer rings gets only an earliest felling year, and that is never later
   than the tree could have been cut.
6. A mistake in my file is pointed out by its line. It's never skipped, since one lost ring would
   shift the date.
