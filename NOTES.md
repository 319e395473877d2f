# Notes

## Open questions
- **How few stems are too few?** The spec doesn't say. It's fewer than 30, unless `--min-stems`
  says otherwise.
- **Is a circle that touches the edge wholly inside the plot?** It's taken to be, since a stem on
  the edge is in the plot too.
- **What does it take to stand out?** The real curve has to leave a band that holds 95% of the
  forests at all distances at once. Each species and pair is judged by itself, so about 1 in 20 of
  those with no pattern will stand out by luck. The report says so, and doesn't correct for it.

## Rules that must always hold
1. My pair counts are exactly what I'd get by measuring every pair of trees in whole centimeters.
2. A tree never counts itself as a neighbor.
3. A tree is a center only for circles that lie wholly inside the plot.
4. A species with too few stems gets no verdict, alone or in a pair.
5. A pattern that's only luck stands out at most 1 time in 20, however many distances I look at.
6. A shuffle changes only which stem has which label, and the same census and seed always give me
   the same answer.
7. No stem of mine is silently dropped or moved into the plot. A bad row stops the run, by its line.
