# Notes

## Open questions
None.

## Rules that must always hold
1. My pair counts are exactly what I'd get by measuring every pair of trees in whole centimeters.
   So are those of every shuffle, scatter and shift.
2. A tree never counts itself as a neighbor.
3. A tree is a center only for circles that lie wholly inside the plot.
4. A species with too few stems gets no verdict, alone or in a pair.
5. A pattern that's only luck stands out at most 1 time in 20, however many distances I look at.
   Against independence, luck means a species that's scattered at random, or a pair in which either
   map was as likely to lie at any shift, however clumped both are. Those odds are approximate if
   each species could slide wholly into the plot's rim.
6. A shuffle changes only which stem has which label. A scatter or a shift keeps all of the species'
   stems, inside the plot.
7. The same census and seed always give me the same answer.
8. Against independence, the bands, p-value and verdict of a species or pair depend only on its own
   stems, the plot, the distances, `--shuffles` and the seed. Adding, removing or renaming other
   species, or reordering rows, never changes them.
9. No stem of mine is silently dropped or moved into the plot. A bad row stops the run, by its line.
10. With `--min-dbh`, my counts, K, bands and verdicts are exactly those of a census that holds only
    the stems whose diameter is at least that. The report says how many others were left out.
11. A warning never changes a count, a K, a verdict, a chart, the CSV or the exit code, and never
    drops a stem.
12. A pair is counted as not standing out only if it was judged at every distance.
13. If a run exits with 0, I have the whole report and the whole CSV that I asked for. That doesn't
    reach past a pipe, as in `--csv out | tee out`.
14. A refused run writes nothing to my CSV file, and no run replaces a file that, when it began,
    held anything but the program's own earlier results.

## Other rules

### The census
- The census is UTF-8, with commas, semicolons, tabs or bars between cells, and decimal points.
- The header names species, x and y once each, in any case, and with `--min-dbh` it names dbh once
  too. Other columns are ignored.
- Spaces around a cell are dropped. Otherwise species names match exactly, so Oak isn't oak.
- Coordinates and diameters are rounded to two decimals, with halves away from 0, before they're
  checked. A diameter that's then 0 is under any `--min-dbh`.
- A quoted cell of several lines seems to have swallowed a row if it has a separator and opens like
  a ditto mark ("), or if two of its row's lines each have a full row's cells or numbers for x and
  y. That goes for the header too.
- A census of more than 65,535 species is refused.
- A species whose stems are all left out isn't in the census, even for `--chart` or that limit.
- A census with no rows is told that it has no stems, even with `--min-dbh`.

### The options
- If an option for one value is given twice, the last wins.
- Lengths in options must be whole centimeters, and at most 10,000 km.
- Distances are the multiples of `--step` up to `--up-to`, which is refused if it's more than half
  the shorter side.
- Fewer than 39 shuffles are refused.
- `--chart` refuses a species that's unknown or has too few stems.

### Counting and judging
- A circle that touches the edge is wholly inside the plot.
- A neighbor exactly on a circle is inside it. Two stems at the same place count each other, so a
  tree that's mapped as several stems looks like a clump.
- K is kept to about 7 significant digits.
- Each species and pair is judged by itself, with no correction for how many there are.
- A species or pair is judged only at distances where the real forest and all of its shuffles,
  scatters or shifts have a center. If there are none, it gets no verdict.
- For a pair to be judged at a distance, a center of either species will do.
- Species that are too rare for a verdict still take part in the shuffles.
- A scatter may put a stem on any edge, or on another stem.
- A shift is from 0 to the whole width, and from 0 to the whole height. Both edges are part of the
  plot, so a stem that goes 1 cm past one comes back exactly on the other.
- Every species and pair gets the same random numbers, in both turns, so names play no part.

### The report
- With fewer than 40 forests for each distance, a pattern at only a few distances may be missed, and
  the report says so. The default shuffles are enough for the default distances.
- Only a report against shuffles has the cautions about only one species and about a strong pattern.
  The second is followed by a pointer to `--against independence`.
- The warning of shared places compares whole centimeters, and counts every stem that shares one.
  The stems' span is the largest x less the smallest, and likewise for y.
- Warnings take in every stem, but appear only if some species has enough stems for a verdict. Each
  is one line, in the order: shared places, width, height, coarse mapping. They stand together, with
  one blank line before them and one after.
- Names that look alike get no warning, and nor does a run's memory.

### The CSV
- Earlier results are the CSV's header, with or without the column `against`, and then only rows of
  its form.
- A run with `--csv` is refused for the first of these that applies: the file may be the census; the
  census or `--chart` is bad; the CSV would have too many rows below its header; the report goes to
  that file, by any name, even /dev/stderr; the file holds other data.
- A census from a pipe could have come from any file, so then a file may be the census unless it's
  empty or begins with the CSV's header.
- Through standard output or standard error, `--csv` adds to a file, which may hold other data.
  Standard output itself (/dev/stdout, /dev/fd/1, /proc/self/fd/1 or a link straight to one) gets
  the CSV and then the report. So does a pipe or a device, such as /dev/null.
- What `--csv` would overwrite is checked only before the counting. A path that can't be written is
  found only when saving, and a killed run may leave its unfinished file beside the CSV.
- The CSV has a ' before a name that a spreadsheet would run. It has no byte-order mark, and doesn't
  mark other names, such as 007, as text.
