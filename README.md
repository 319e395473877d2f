# Do These Trees Cluster

This command is for students who have mapped every stem in a rectangular plot. It answers two
questions. Do the trees of a species grow in clumps, or keep their distance? And do two species grow
together, or avoid each other? It counts each tree's neighbors within a range of distances, and says
at which distances there are more or fewer of them than chance would give.

## Run it

Your map, or *census*, is a CSV file with a row for each stem. It needs the columns `species`, `x`
and `y`, with x and y in meters from the plot's corner. example/woodlot.csv is a made-up one:

    tag,species,x,y,dbh
    1,oak,1.31,17.34,47.9
    2,oak,14.57,5.21,37.8

Build the program in this folder, and then give it the census and the plot's sides in meters:

    stet build -o tmp/trees
    tmp/trees example/woodlot.csv --width 100 --height 80

To see what chance would give, it *shuffles* the species' labels among the stems 999 times. Here's
part of its report:

    Species  Stems  1 m             20 m  Verdict
    maple      260  ....................  like the shuffles
    pawpaw     130  ++++++++++++++++++++  clusters at 1-20 m (p = 0.001)
    oak        110  .-------............  avoids itself at 2-8 m (p = 0.002)
    yew          8                        no verdict: fewer than 30 stems

    oak & dogwood     +++.................  cluster together at 1-3 m (p = 0.003)

    oak: avoids itself at 2-8 m (p = 0.002)
           2 ┤         ░░░                           ░░░░░░░░░░░░░░░░░░░░░
           1 ┤░░░░░░░░░░░░░░░░░░░░░░░░░░░░░░░░░░░░░░░░░░░░░░░░░░░░░░░░░░░░
           0 ┤░░░░░░░░░░░░░░░░░░░░░░░░░░░░░░░░░░░░░░░░░░░o░░o░░░░░o░░o░░o░
          -1 ┤░o░░░░░░░░░░░░░░░░░░░░-░░o░░o░░o░░o░░o░░o░░░░░░░░o░░░░░░░░░░
          -2 ┤    -           -  -             ░░░░░░░░░░░░░░░░░░░░░░░░░░░
          -3 ┤       -
          -4 ┤          -
          -5 ┤             -
             └─────────────┬──────────────┬──────────────┬──────────────┬─
                           5              10             15             20 m

Each mark in the table is one distance. A `+` means that there are more neighbors within it than in
the shuffles, a `-` fewer, and a `.` about as many. So these oaks have unusually few other oaks
within 2 to 8 m. A `?` means that too few trees are that far from the plot's edge to say. A species
with fewer than 30 stems gets no verdict, unless you set another number with `--min-stems`.

In a chart, the shaded *band* shows what the shuffles gave. The real plot is an `o` where it's
within the band, and a `+` or a `-` where it stands out.

The three commonest species are charted unless you name others. This command looks closer at two,
and saves the numbers behind the report as a CSV file. `--help` lists all the options.

    tmp/trees example/woodlot.csv --width 100 --height 80 --up-to 10 --step 0.5 \
      --chart oak --chart dogwood --csv tmp/k.csv

`--csv` replaces only an empty file or its own earlier results, with nothing else added to them. It
refuses any other file before counting, and also the file that the report goes to, as in
`--csv out > out`. It can't see past a pipe, so don't write `--csv out | tee out`. To keep both in
one file, give `--csv /dev/stdout`.

`--csv` knows its own results only by their form. So it still replaces results whose rows were
deleted, whose numbers were changed, or in which a pair was renamed throughout.

The program exits with 1 for a bad census, 2 for a bad option or an unreadable file, and 3 if it
couldn't write the results. A quoted cell in a census may run over several lines, and is refused if
it seems to have swallowed a row. But an open quote can still swallow a line that lacks both cells
and readable coordinates, since that looks like part of a note.

## What it measures

For each distance, the program draws a circle of that radius around a tree, and counts the other
trees in it. That tree is the circle's *center*. Nobody mapped the ground outside the plot, so a
tree is a center only for circles that lie wholly inside it.

The counts are summed up as *Ripley's K*. That's the plot's area, times the share of a center's
possible neighbors that are within the distance. For two species, each takes a turn as the centers,
and the counts are pooled.

K is worked out in the same way for the real plot, and for each version of it that chance made, such
as a shuffle. Each of those, the real one included, is called a *forest*.

## Which comparison to use

**`--against shuffles`,** the default, asks: given where the stems are, is it only luck which has
which label? It can't say whether two species have a tie. Species that grow in their own clumps
stand out as a pair even if they're unrelated.

**`--against independence`** asks two other questions. `--shuffles N` and `--seed` serve it too.
- Is a species more clumped, or more evenly spaced, than if it were scattered at random? It's
  compared with N *scatters*, which each put as many stems anywhere in the plot.
- Do two species have a tie, given the clumps that each has? They're compared with *shifts*, which
  each slide one species' whole map while the other stays. A stem that leaves by one edge comes back
  at the opposite one. Each species takes a turn to slide, N times. The pair's band covers both
  turns' bands, and its p-value is the larger of theirs.

No other species can change those answers. On the example, 6 of the 10 pairs stand out against
shuffles, and just one against independence:

    tmp/trees example/woodlot.csv --width 100 --height 80 --against independence

    Species  Stems  1 m             20 m  Verdict
    maple      260  ....................  like random scatter
    pawpaw     130  ++++++++++++++++++++  clusters at 1-20 m (p = 0.001)
    oak        110  .------.............  avoids itself at 2-7 m (p = 0.002)
    yew          8                        no verdict: fewer than 30 stems

    oak & dogwood  ++++................  cluster together at 1-4 m (p = 0.001)
    Pairs that don't stand out: 9 of 10.

Shifts have their limits:
- A shift cuts clumps at the edges, so its odds are approximate.
- A pair's two turns are ranked on the distances that they share. So the odds are also approximate
  if each species could slide wholly into the plot's rim, so near the edge that none of its stems is
  a center.
- Two species that each fill one large patch may not stand out.
- A shared liking for wet ground looks like a tie.

## Reading the results

- **The charts** show K as L - r, in meters. That's the radius of a circle whose area is K, less the
  distance, and it's near 0 for trees that are scattered at random.
- **A circle holds all the smaller ones,** so tight clumps still show at longer distances.
- **A shuffle moves labels and not stems.** So "clusters" means more than the stems as a whole do,
  and an evenly scattered species "avoids itself" in a forest that's otherwise clumped.
- **A species that hugs the edge** is still judged, but few circles reach it. So against shuffles it
  seems to avoid the others. It can also make scattered species seem to cluster, since the shuffles
  move some of their labels out to its places, where they're seldom counted. Scatters don't.
- **The table of pairs** lists those that stand out or have a `?`. "Pairs that don't stand out"
  counts the others, out of all the pairs, and is left out if there are none.
- **A warning** above the table of species points to a likely slip, and changes no result. Stems
  that share a place with another of their species look like clumps, as when a census is pasted in
  twice. If the stems span under three quarters of the width or the height, as after `--width 1000`
  for 100, the unmapped ground inflates K.
- **Coarse mapping** can look like a pattern against independence, since scatters and shifts use
  every centimeter. So there's a warning if every x and y is a multiple of a length that's over
  1 cm, and at least a quarter of the step. One finely mapped stem hides it, however rare its
  species.
- **The band** holds at least 95% of the forests at all distances at once. It's a global envelope,
  by extreme rank length. The verdict goes by the band, and the p-value is for the whole curve. So a
  p-value can be 0.05 or less with no distance standing out, through ties or because a pair's two
  turns stand out at different distances.
- **The CSV** has a row for each pair and distance, even for rare species. `b_around_a` counts the
  stems of `species_b` in the circles of the `centers_a` centers of `species_a`. `side` says whether
  K is below, within or above the band, and is blank where there's no verdict. Against independence,
  a last column, `against`, says `scatter` or `shifts`, and is blank wherever `side` is.

## Studying only the larger trees

Saplings can hide the canopy's pattern. With `--min-dbh CM`, only the stems whose diameter is at
least CM take part. The census then needs a column `dbh`, for the diameter at breast height in
centimeters, which is rounded to two decimals. CM must be above 0, with at most two decimals.

    tmp/trees example/woodlot.csv --width 100 --height 80 --min-dbh 12.7

With either comparison, the report, its warnings and charts, and the CSV are those of a census that
holds only those stems. The report gains a second line:

    Left out: 225 stems with a dbh under 12.7 cm.

Every row is still checked. A dbh that's blank, `NA` or below 0, such as -999, stops the run by its
line, since that stem may be a large one. So does a sapling that's outside the plot. The run exits
with 1 for those, for a missing `dbh` column, and if no stem is large enough.

## Speed

These times are for plots made up by bench/census.py, with the default options and `--csv`, on four
cores with AVX-512. The middle one's shuffles take 4.7 s with only AVX2.

| Stems | Species | Plot | Shuffles | Memory | Independence | Memory |
|-:|-:|-:|-:|-:|-:|-:|
| 20,000 | 25 | 16 ha | 0.25 s | 80 MB | 4 s | 120 MB |
| 120,000 | 100 | 35 ha | 3.3 s | 285 MB | 85 s | 480 MB |
| 250,000 | 300 | 50 ha | 18 s | 1.4 GB | 6 min | 600 MB |

Time grows with the square of `--up-to`. Memory grows with the shuffles, and with the square of the
number of species that get a verdict, so raise `--min-stems` if it runs short. But `--csv` counts
every pair of species, however rare, so it's refused if it would have more than 50,000,000 rows.
Just under that, it takes 1.6 GB with 25 distances and 2.4 GB with one. Millions of distances take
far more, and can still exhaust the memory.

Independence is slower, since its stems move and every forest is counted afresh. It judges the pairs
in batches of about 500 MB, so more species cost time rather than memory.

## What's proved

The compiler proves these statements for every input.
- **Each forest's pair counts and K are what measuring every pair of trees would give,** in whole
  centimeters. So a tree never counts itself, and is a center for just the circles that are wholly
  inside the plot.
- **The band and the p-value follow their definition,** which ranks the real forest like any other.
  At most 1 forest in 20 leaves a band, however many distances there are.
- **A species with too few stems is never judged,** alone or in a pair. Every other species and pair
  is judged at just the distances where all of its forests have a center, which may be none. A
  species' number of stems is exact.
- **A shuffle changes only which stem has which label.** It treats the species that are too rare for
  a verdict as one.
- **Every scatter and shift keeps all of the species' stems, inside the plot,** and a shift never
  brings two separate stems to one place.
- **Against independence, a band and a p-value come from just their own species' maps.** A pair gets
  a band that covers both of its turns' bands, and the larger p-value.
- **Each row of a census that's accepted becomes one stem,** inside the plot, with the species and
  place that were read from it. With `--min-dbh`, just the rows whose diameter is at least CM do.
  The others are in the plot too, have a diameter of 0 or more, and are counted as left out.
- **A refused run changes no file,** and a run doesn't succeed unless its writes of the report and
  of any CSV did.
- **A CSV isn't begun if its predicted number of rows is over the limit.**
- **The warnings' arithmetic is exact.** That covers how many stems share a place with another of
  their species, whether a span is under three quarters of a length, and the greatest length that
  divides some coordinates.

The proofs are about the answers that are given. They don't show that a run finishes. Indexes, sizes
and arithmetic that doesn't wrap are checked at run time where they aren't proved, so a count that
didn't fit would stop the run.

## What's only tested

These statements are tried on examples or generated inputs, and aren't proved.
- **The options are read and passed on correctly,** and the right distances are chosen.
- **A census's text is read correctly.** That covers finding the separator and the columns, reading
  and rounding a number, noticing that a stray quote has made one row of several, and which censuses
  are refused.
- **Shuffles, scatters and shifts are fair,** and a shift slides the map as a whole, along both
  sides. The promise that luck stands out at most 1 time in 20 rests on that. For shifts, those odds
  are approximate, as their limits above say.
- **The same census and seed give the same answer,** whatever the order of the rows or the number of
  cores. Against independence, it doesn't matter which of a pair's species comes first.
- **`--min-dbh` gives the same report and CSV as a census of just the larger stems,** but for its
  one line. That's compared on generated censuses with both comparisons, and on 250,000 rows with
  shuffles.
- **The proved numbers reach the report, the charts and the CSV intact.** That includes telling
  "clusters" from "avoids", which pairs are listed, and the numbers in the warnings and the "Left
  out" line.
- **The report shows the right warnings.** That covers which coordinates their arithmetic is given,
  and comparing the length that divides them with the step.
- **The report and the CSV are complete, and neither replaces the other.** The CSV replaces only an
  empty file or earlier results.
- **The CSV's predicted number of rows is right,** its limit is 50,000,000, and a smaller CSV is
  accepted.
- **Sides in centimeters and map coordinates take about as long as true sides**
  (test/long_sides.py).
- **The built program finishes at full size.** It's compared with a count in Python, with a lattice
  of 115,000 stems, and with the untuned program's results for 119,000 stems of 100 species
  (test/full_size.py). That also judges 20,000 stems in unrelated clumps against independence.
  test/past_32_bits.sh counts a species that has over 8 billion pairs, and judges one that has over
  4 billion. slow/past_32_bits.sh judges the larger one too.

## For programmers

These commands check the proofs, run the tests, and run the one slow test that `stet test` leaves
out:

    stet prove --thorough
    stet test --thorough --scripts
    PROGRAM=tmp/trees slow/past_32_bits.sh

Start reading at src/main.stet. It reads the census (src/census.stet), checks what `--csv` would
replace (src/overwrite.stet), and has src/study.stet run one of the two comparisons
(src/shuffles.stet or src/independence.stet). Their findings become the report (src/report.stet) and
the CSV (src/sheet.stet). The tests of the whole command are in src/main.tests and src/command/.

src/model.stet says what the counts and K mean, by measuring every pair of trees. The claims stand
at the top of their functions, and most of their lemmas are in src/proofs/. To print a file without
them, run a command such as `stet doc src/pairs.stet --code`. The counters are also compared with a
second plain version (src/plain.tests), on generated plots of up to 300 stems and 30 distances, and
on woodlots of over 1,000 stems and 25 distances.

The counting is fast for these reasons:
- Empty ground is closed up before the search, so sides that are far too long cost little
  (src/ground.stet).
- Vectors compare tiles of stems with the distance thresholds (src/tiles.stet).
- Pairs with one of the 16 commonest species are counted for 32 forests at once, in bit vectors
  (src/common.stet), from lists of neighbors that the forests share (src/neighbors.stet).
- The other pairs are counted a forest at a time, as are the CSV's counts (src/pairs.stet).
- Each shuffle's counts are kept in about 9 bits apiece until they're ranked (src/packed.stet).
- Scatters and shifts are counted a forest at a time too. One count serves for all the pairs of a
  batch (src/independence.stet, src/overlay.stet).
