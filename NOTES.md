# Notes

## Open questions
- **Are results that were edited by hand still `--csv`'s own?** It knows them only by their form. So
  it replaces a file whose rows were only deleted, whose numbers were changed, or that has a pair
  renamed in all its rows. Sparing those too would take a checksum, which would change the CSV.

## Rules that must always hold
1. My pair counts are exactly what I'd get by measuring every pair of trees in whole centimeters.
2. A tree never counts itself as a neighbor.
3. A tree is a center only for circles that lie wholly inside the plot.
4. A species with too few stems gets no verdict, alone or in a pair.
5. A pattern that's only luck stands out at most 1 time in 20, however many distances I look at.
6. A shuffle changes only which stem has which label, and the same census and seed always give me
   the same answer.
7. No stem of mine is silently dropped or moved into the plot. A bad row stops the run, by its line.
8. A warning never changes a count, a K, a verdict, a chart or the CSV, and never drops a stem.
9. If a run exits with 0, I have the whole report and the whole CSV that I asked for. That doesn't
   reach past a pipe, as in `--csv out | tee out`.
10. A refused run writes nothing to my CSV file.
11. Against independence, the bands, p-value and verdict of a species or pair depend only on its own
    stems, the plot, the distances, N and the seed. Adding, removing or renaming other species, or
    reordering rows, never changes them.
12. Against independence, luck stands out at most 1 time in 20: for a species that's scattered at
    random, and for a pair in which either map was as likely to lie at any shift, however clumped
    both are. Those odds are approximate if each species could slide wholly into the plot's rim.
13. Every scatter and shift keeps all of the species' stems, inside the plot, and its counts are
    exactly what I'd get by measuring every pair.
14. With `--min-dbh`, my counts, K, bands and verdicts are exactly those of a census that holds only
    the stems whose diameter is at least that. The report says how many others were left out.
15. Without `--min-dbh`, a column named dbh is ignored like any other, and costs no more time.
16. `--csv` never replaces a file that, when my run began, held anything but its own earlier results.
17. A pair is counted as not standing out only if it was judged at every distance.

## Other rules
- Coordinates are rounded to the nearest centimeter, with halves away from 0, before they're checked
  against the plot. Lengths in options must be whole centimeters, and at most 10,000 km.
- A circle that touches the edge is wholly inside the plot.
- A neighbor exactly on a circle is inside it. Two stems at the same place count each other, so a
  tree that's mapped as several stems looks like a clump.
- The census is UTF-8, with commas, semicolons, tabs or bars between cells, and decimal points.
  The header names species, x and y once each, in any case, and other columns are ignored.
- With `--min-dbh`, the header names dbh once too. Diameters are rounded to two decimals, as
  coordinates are, before they're compared. One that's then 0 is under any `--min-dbh`. One that's
  below 0, blank or `NA` stops the run by its line, and so does a small stem's bad row.
- `--min-dbh` must be above 0, with at most two decimals. A census whose stems are all under it is
  refused as a bad census. One with no rows is still told that it has no stems.
- A species whose stems are all left out isn't in the census, even for `--chart` or the limit on
  species.
- A quoted cell may run over several lines, unless it may have swallowed a row. So a row or the
  header is refused if such a cell has a separator and opens like a ditto mark ("), or if two of the
  lines each have a full row's cells or numbers for x and y.
- Spaces around a cell are dropped. Otherwise species names match exactly, so Oak isn't oak.
  Names that look alike get no warning, and nor does a run's memory.
- If an option for one value is given twice, the last wins.
- A census of more than 65,535 species is refused.
- Fewer than 30 stems is too few for a verdict, unless `--min-stems` says otherwise.
- Each species and pair is judged by itself, with no correction for how many there are.
- A species that hugs the edge is still judged, alone and in pairs.
- Species that are too rare for a verdict still take part in the shuffles.
- A species or pair is judged only at distances where the real forest and all of its shuffles,
  scatters or shifts have a center. If there are none, it gets no verdict. For a pair, a center of
  either species will do, and both turns are ranked on the same distances.
- A scatter may put a stem on any edge, or on another stem.
- A shift is from 0 to the whole width, and from 0 to the whole height. Both edges are part of the
  plot, so a stem that goes 1 cm past one comes back exactly on the other.
- Every species and pair gets the same random numbers, in both turns, so names play no part.
- Against independence, the report has no caution about only one species or about a strong pattern.
  With shuffles, the one about a strong pattern is followed by a pointer to `--against independence`.
- Distances are the multiples of `--step` up to `--up-to`, which is refused if it's more than half
  the shorter side.
- Fewer than 39 shuffles are refused.
- With fewer than 40 forests for each distance, a pattern at only a few distances may be missed, and
  the report says so. The default shuffles are enough for the default distances.
- K is kept to about 7 significant digits. Counts are exact.
- The report warns of the stems that have the same species and place as another, in whole
  centimeters, and counts them all. It also warns if the largest x less the smallest is under three
  quarters of the width, and likewise for y and the height. The exit code stays 0.
- Warnings take in every stem, but appear only if some species has enough stems for a verdict. Each
  is one line, in the order: shared places, width, height, coarse mapping. They stand together just
  above the table of species, with one blank line before them and one after.
- `--chart` refuses a species that's unknown or has too few stems.
- Earlier results are the CSV's header, with or without the column `against`, and then only rows of
  its form. So a file is spared if a census, a note or the report was added to it. Only a run
  against independence writes `against`.
- `--csv` may add to a file through standard output or standard error, unless that's the census. A
  census from a pipe could have come from any file, so then the file has to be empty or begin with
  the CSV's header.
- `--csv` refuses the file that the report goes to, by any name, even /dev/stderr. Standard output
  itself (/dev/stdout, /dev/fd/1, /proc/self/fd/1 or a link straight to one) gets the CSV and then
  the report. So does a pipe or a device, such as /dev/null.
- `--csv` is refused, before any counting, if it would have more than 50,000,000 rows below its
  header. A bad census is reported before that, and before a clash with the report. A file that
  holds other data is reported after all of those, unless it may be the census.
- A `--csv` path that can't be written is found only when saving. What it would overwrite is checked
  only before the counting.
- `--csv` puts a ' before a name that a spreadsheet would run.
- The CSV has no byte-order mark, and doesn't mark other names, such as 007, as text.
- A killed run may leave its unfinished file beside the CSV.
