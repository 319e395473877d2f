# Reviews

## 2027-01-08, at 89dd880

**No bug found.**

### What was tried
All of it ran on the built program.
- The 22 given cases, and 9,800 generated censuses against a count of every pair in Python. They had
  up to 400 stems and 40 species, sides from 2 cm to 10,000 km, and stems on edges, on circles and at
  one place. Each count and K agreed. With either comparison, `--min-dbh` gave the report and CSV of
  the smaller census, whatever the order of its rows.
- Luck, in 2,000 plots each with 199 other forests. It stood out in 3.0% against shuffles, 4.9%
  against scatters and 1.7% against shifts, or 4.9% if both species could slide into the rim.
  Renaming or adding species changed nothing against independence, and nor did using one core.
- Odd text: ditto marks, open quotes, line endings, a repeated header, control characters, formulas,
  halves of a centimeter, and many spellings of a coordinate, a dbh and `--min-dbh`.
- Files: links, named pipes, a full or closed output, other names for the census and the report, a
  census cut short, and the program piped into itself.
- Size: 3,000,000 rows with `--min-dbh`, 800 species, 20,000 stems at one place, 2,500 distances and
  999,999 shuffles. Nothing panicked. No run was pushed until the memory ran out.

### For the owner to decide
Each of these was seen. None breaks a rule, but each could hurt a student. The worst come first.

1. **Should a dbh of 0 or less be refused, as a blank one is?** With `--min-dbh 12.7`, the row
   `oak,1,1,-999` gives "Left out: 1 stem with a dbh under 12.7 cm". But -999 usually means "not
   measured", so a large tree can pass for a sapling. A blank dbh stops the run for just that reason,
   which is the open question in NOTES.md.
2. **Should coarse coordinates get a warning against independence?** Scatters use whole centimeters,
   however the census was mapped. Put 1,000 oaks at different random whole-meter places in a 100 m
   square. They cluster at 1 m in 59 of 100 such plots, with no warning. Rounding to 10 cm did no
   such harm at the default distances.
3. **Should a pair that's judged at only a few distances be listed?** In a 100 m square with 300
   scattered maples, put sumacs at x = 0.2 and privets at x = 1.9, for each y from 30 to 69. The pair
   is judged only at 1 m, but it's counted in "Pairs that don't stand out", and its 24 marks of `?`
   aren't shown. Moved 49 m into the plot, they "cluster together at 2-25 m (p = 0.001)".
4. **Should `--csv` overwrite a file that isn't its own results?** `trees a.csv … --csv b.csv`
   replaces b.csv even if it's another census, and exits with 0. With a census from a pipe, that's
   refused.
5. **Should a bad `--csv` path be refused before the counting?** `--csv nodir/k.csv` does the whole
   study, then exits with 3 and prints no report. By README.md's times, that can lose 6 minutes.
6. **Should names that look alike get a warning?** `Oak` and `oak` are two species, as NOTES.md says.
   So are `érable` with its é as one character and as two, which print the same.
7. **Should README.md say that the CSV's p-value can disagree with the verdict?** Only NOTES.md does.
   With four scattered species of 30 stems in 1 ha and `--up-to 3 --step 1`, 16 of the 211 p-values
   of 0.05 or less came with no distance standing out.
8. **Should a run warn of the memory that it needs?** `bench/census.py 335000 800 1000 500`, the size
   of a large tropical plot, takes 8.2 GB and 2 minutes with the default options.

The gaps that the owner has already settled are as README.md says. An open quote swallows the line
`ash,NA,NA` in a census of four columns. Species on the edge make a scattered one cluster against
shuffles. Against shifts, two species that each fill half of the plot don't stand out, and two that
share one patch do.

## 2027-01-08, a second review, at 6f4942d

**One bug found, and it's one of speed.** No count, verdict or report was wrong.

### Bug: a plot's size given in centimeters turns seconds into ten minutes
**Input.** A student gives the sides of a 400 m square in centimeters.

    bench/census.py 20000 25 400 400 > tmp/a.csv
    tmp/main tmp/a.csv --width 40000 --height 40000 --against independence

**The right answer** is the report, in seconds, with its warnings that the stems span only 399.99 m.
README.md says that too large a plot is a likely slip, which is accepted and warned of, and that
20,000 stems take 4 s. The ticket for independence allowed them a minute. The distances are still
1-25 m, and the real plot has only 6% more pairs to count: 4,929,024 against 4,642,589.

**What the program did.** It printed nothing for 11 minutes, and then gave the report and the
warnings. The default comparison does the same on the 120,000 stems of plain `bench/census.py`.
These times are on four cores.

| Census | Against | True sides | 10 times as long | 100 times as long |
|-|-|-:|-:|-:|
| 20,000 stems in 400 m by 400 m | independence | 5-9 s | 8 s | 676 s |
| 120,000 stems in 700 m by 500 m | shuffles | 5-10 s | 17 s | 582 s |

To see it sooner, add `--shuffles 39` to the command above. That takes 18 s, or 0.3 s with the true
sides. Map coordinates do it too: with 731,000 added to each x and the width, and 4,713,000 to each y
and the height, the 0.3 s becomes 25 s.

### What was tried
This review looked where the first one didn't.
- The report and charts against the CSV, on 3,000 generated censuses: 15,476 verdicts and 13,664
  charts, with up to 2,100 shuffles and the least and greatest seeds. The marks, ranges, words,
  points, shading and axes agreed, but for a few charts of plots 10,000 km wide, where the labels
  outgrow their margin.
- P-values against every possible labeling and every possible shift, worked out in Python for 20
  small plots. With 199,999 forests, each was within 0.003 of the range that near ties allow. Over
  200 seeds in a row, one seed's p-value said nothing of the next one's.
- Time, with one thing changed: plots of 8 km by 20 m either way around, `--up-to` from 0.25 m to
  500 m, 250 distances, and sides that are too long. Only the last was out of proportion.
- Changes during a run: the census replaced, the CSV's folder removed, three runs saving 100 MB to
  one name, four signals during the save, and a limit on file size. No CSV was left mixed or cut
  short, and no run that lost an output exited with 0.
- Streams: a socket, slow and nonblocking pipes, a reader that waits 65 s, input that's already
  partly read, and `--csv /dev/stdout >> log`. Nothing was lost.
- Names: files with 255 bytes or no UTF-8, and species with wide letters, a comma, ` & `, a leading
  dash or a right-to-left mark.

### For the owner to decide
Each of these was seen. The first review's eight questions are still open.

9. **Should NOTES.md give the second way that a p-value can disagree with a verdict?** It names only
   ties. But against independence, a pair's two turns can each stand out at different distances. One
   clumped pair in 1 ha was "like the shifts" with p = 0.046 in the CSV. Scratch builds showed that
   one turn stood out at 1 m, and the other at 9-11 m. That follows the ticket's rule, and it's rare:
   of 160 clumped pairs with p of 0.05 or less, 4 stood out nowhere. This belongs with question 7.
10. **Should an option that's given twice be refused?** The last one wins. So
    `--csv a1.csv --csv a2.csv` exits with 0 and writes only a2.csv, though rule 9 in NOTES.md
    promises the CSV that was asked for.
11. **Should `--csv` be checked again just before it's saved?** If its name is made a link to the
    census while the counting goes on, the census is overwritten, and the run exits with 0. That's
    unlikely to happen by accident.
