#!/bin/sh
# Puts 93,000 stems at one spot, so that their pairs fill a 32-bit tally, and then reads the counts
# that the verdicts come from. $PROGRAM is the built program. This takes 20 to 90 s on four cores.
set -eu

folder=$(mktemp -d)
trap 'rm -r "$folder"' EXIT

# Prints the rows of this many stems of a species.
stems() { yes "$1,2,2" | head -n "$2"; }

study() {
  { echo species,x,y; cat; } |
    "$PROGRAM" - --width 4 --height 4 --step 1 --shuffles 39 --csv "$folder/k.csv" > /dev/null
}

# Every stem has all its possible neighbors, so K is the plot's area in each forest. The counts and
# K come from pairs.count. The band comes from the other counters, and is just that value too.
expect_whole_area() {
  pairs=$(($2 * ($2 - 1)))
  grep -qx "$1,$1,1,$2,$2,$pairs,$pairs,16,16,16,within,1" "$folder/k.csv"
}

# The commonest species goes to common.count.
stems oak 93000 | study
expect_whole_area oak 93000

# A 17th species goes to pairs.count_pooled. It has pairs.count's tally, and here it goes far past
# the 16 bits of its totals.
{ for n in $(seq 16); do stems "s$n" 3000; done; stems yew 2999; } | study
expect_whole_area yew 2999
grep -qx "s1,yew,1,3000,2999,8997000,8997000,16,16,16,within,1" "$folder/k.csv"
