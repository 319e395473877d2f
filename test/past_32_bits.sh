#!/bin/sh
# Puts so many stems at one spot that their pairs don't fit in 32 bits, and then reads the counts
# that the verdicts come from. $PROGRAM is the built program. This takes about 30 s on four cores.
set -eu

# A verdict takes most of the time, so by default it's on the fewest stems with over 2^32 pairs.
judged=${1:-65537}

folder=$(mktemp -d)
trap 'wait; rm -r "$folder"' EXIT

# Prints the rows of this many stems of a species.
stems() { yes "$1,2,2" | head -n "$2"; }

study() {
  { echo species,x,y; cat; } |
    "$PROGRAM" - --width 4 --height 4 --step 1 --shuffles 39 "$@" > /dev/null
}

# Every stem has all its possible neighbors, so K is the plot's area in each forest. The counts and
# K come from pairs.count. The band comes from the other counters, and is just that value too.
expect_whole_area() {
  pairs=$(($2 * ($2 - 1)))
  grep -qx "$1,$1,1,$2,$2,$pairs,$pairs,16,16,16,within,1" "$folder/k.csv"
}

# pairs.count tallies each pair once for both of its centers, so it takes 93,000 stems to fill its
# tally. With no verdict, that uses one core, and so it runs beside the next study.
stems oak 93000 | study --min-stems 93001 --csv "$folder/counts.csv" &
counting=$!

# The commonest species goes to common.count.
stems oak "$judged" | study --csv "$folder/k.csv"
expect_whole_area oak "$judged"

wait "$counting"
grep -qx "oak,oak,1,93000,93000,8648907000,8648907000,16,,,," "$folder/counts.csv"

# A 17th species goes to pairs.count_pooled. It has pairs.count's tally, and here it goes far past
# the 16 bits of its totals.
{ for n in $(seq 16); do stems "s$n" 3000; done; stems yew 2999; } | study --csv "$folder/k.csv"
expect_whole_area yew 2999
grep -qx "s1,yew,1,3000,2999,8997000,8997000,16,16,16,within,1" "$folder/k.csv"
