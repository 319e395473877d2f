# Reviews

## 2027-01-08, at 89dd880

**No bug found.**

### What was tried
All of it ran on the built program.
- The 22 given cases, and 9,800 generated censuses against a count of every pair in Python. They had
  up to 400 stems and 40 species, sides from 2 cm to 10,000 km, and stems on edges, on circles and at
  one place. Each count and K agreed. With either comparison, `--min-dbh` gave the report and CSV of
  the smaller census, whatever the order of its rows.
- Luck, in 2,000 plots each with 199 other forests. It stood out in 3.0% against shuffles, 4.9%
  against scatters and 1.7% against shifts, or 4.9% if both species could slide into the rim.
  Renaming or adding species changed nothing against independence, and nor did using one core.
- Odd text: ditto marks, open quotes, line endings, a repeated header, control characters, formulas,
  halves of a centimeter, and many spellings of a coordinate, a dbh and `--min-dbh`.
- Files: links, named pipes, a full or closed output, other names for the census and the report, a
  census cut short, and the program piped into itself.
- Size: 3,000,000 rows with `--min-dbh`, 800 species, 20,000 stems at one place, 2,500 distances and
  999,999 shuffles. Nothing panicked. No run was pushed until the memory ran out.

### For the owner to decide
Each of these was seen. None breaks a rule, but each could hurt a student. The worst come first.

1. **Should a dbh of 0 or less be refused, as a blank one is?** With `--min-dbh 12.7`, the row
   `oak,1,1,-999` gives "Left out: 1 stem with a dbh under 12.7 cm". But -999 usually means "not
   measured", so a large tree can pass for a sapling. A blank dbh stops the run for just that reason,
   which is the open question in NOTES.md.
2. **Should coarse coordinates get a warning against independence?** Scatters use whole centimeters,
   however the census was mapped. Put 1,000 oaks at different random whole-meter places in a 100 m
   square. They cluster at 1 m in 59 of 100 such plots, with no warning. Rounding to 10 cm did no
   such harm at the default distances.
3. **Should a pair that's judged at only a few distances be listed?** In a 100 m square with 300
   scattered maples, put sumacs at x = 0.2 and privets at x = 1.9, for each y from 30 to 69. The pair
   is judged only at 1 m, but it's counted in "Pairs that don't stand out", and its 24 marks of `?`
   aren't shown. Moved 49 m into the plot, they "cluster together at 2-25 m (p = 0.001)".
4. **Should `--csv` overwrite a file that isn't its own results?** `trees a.csv … --csv b.csv`
   replaces b.csv even if it's another census, and exits with 0. With a census from a pipe, that's
   refused.
5. **Should a bad `--csv` path be refused before the counting?** `--csv nodir/k.csv` does the whole
   study, then exits with 3 and prints no report. By README.md's times, that can lose 6 minutes.
6. **Should names that look alike get a warning?** `Oak` and `oak` are two species, as NOTES.md says.
   So are `érable` with its é as one character and as two, which print the same.
7. **Should README.md say that the CSV's p-value can disagree with the verdict?** Only NOTES.md does.
   With four scattered species of 30 stems in 1 ha and `--up-to 3 --step 1`, 16 of the 211 p-values
   of 0.05 or less came with no distance standing out.
8. **Should a run warn of the memory that it needs?** `bench/census.py 335000 800 1000 500`, the size
   of a large tropical plot, takes 8.2 GB and 2 minutes with the default options.

The gaps that the owner has already settled are as README.md says. An open quote swallows the line
`ash,NA,NA` in a census of four columns. Species on the edge make a scattered one cluster against
shuffles. Against shifts, two species that each fill half of the plot don't stand out, and two that
share one patch do.
