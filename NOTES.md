# Notes

## Open questions
- **How few stems are too few?** The spec doesn't say. It's fewer than 30, unless `--min-stems`
  says otherwise.
- **Is a circle that touches the edge wholly inside the plot?** It's taken to be, since a stem on
  the edge is in the plot too.
- **What does it take to stand out?** The real curve has to leave a band that holds 95% of the
  forests at all distances at once. Each species and pair is judged by itself, so about 1 in 20 of
  those with no pattern will stand out by luck. The report says so, and doesn't correct for it.
- **Should a species that hugs the edge be judged in pairs?** It is, and then seems to avoid even a
  species that's scattered at random, since few circles reach the edge. The alternative is to count
  only its centers toward `--min-stems`, at each distance.
- **Should repeated rows be refused?** They're kept, as stems of one tree. So in a census that was
  pasted in twice, scattered species cluster, with no warning.
- **Should a plot that's far larger than its stems cover be refused?** It's accepted, as after a
  mistyped `--width` or with UTM coordinates. Circles then cover unmapped ground, and K is too high.
- **Should too few shuffles give no verdict?** There's only a caution. With 19 shuffles and one
  distance, even two species in separate halves of the plot are "like the shuffles".
- **Should the CSV be made for Excel?** It has no byte-order mark, which suits scripts, and names
  aren't marked as text. Excel may garble accents, and codes such as 007 or MAR12.

## Rules that must always hold
1. My pair counts are exactly what I'd get by measuring every pair of trees in whole centimeters.
2. A tree never counts itself as a neighbor.
3. A tree is a center only for circles that lie wholly inside the plot.
4. A species with too few stems gets no verdict, alone or in a pair.
5. A pattern that's only luck stands out at most 1 time in 20, however many distances I look at.
6. A shuffle changes only which stem has which label, and the same census and seed always give me
   the same answer.
7. No stem of mine is silently dropped or moved into the plot. A bad row stops the run, by its line.

## Other rules
- Coordinates are rounded to the nearest centimeter, with halves away from 0, before they're checked
  against the plot. Lengths in options must be whole centimeters, and at most 10,000 km.
- A neighbor exactly on a circle is inside it. Two stems at the same place count each other, so a
  tree that's mapped as several stems looks like a clump.
- The census is UTF-8, with commas, semicolons, tabs or bars between cells, and decimal points.
  The header names species, x and y once each, in any case, and other columns are ignored.
- A quoted cell may run over several lines, unless it may have swallowed a row. So a row or the
  header is refused if such a cell has a separator and opens like a ditto mark ("), or if two of the
  lines each have a full row's cells or numbers for x and y.
- Spaces around a cell are dropped. Otherwise species names match exactly, so Oak isn't oak.
- A census of more than 65,535 species is refused.
- Species that are too rare for a verdict still take part in the shuffles.
- A species or pair is judged only at distances where the real forest and every shuffle have a
  center. If there are none, it gets no verdict.
- Distances are the multiples of `--step` up to `--up-to`, which is refused if it's more than half
  the shorter side.
- With fewer than 40 forests for each distance, a pattern at only a few distances may be missed, and
  the report says so. The default shuffles are enough for the default distances.
- If forests tie for the most extreme K, a p-value may be 0.05 or less with no distance standing
  out. The verdict goes by the band.
- K is kept to about 7 significant digits. Counts are exact.
- `--chart` refuses a species that's unknown or has too few stems.
- `--csv` refuses to overwrite the census. A census from a pipe could have come from any file, so
  then it overwrites only an empty file or its own earlier results.
- `--csv` puts a ' before a name that a spreadsheet would run.
