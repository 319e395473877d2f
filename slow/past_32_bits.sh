#!/bin/sh
# Puts 93,000 stems at one spot, so that their pairs fill a 32-bit tally. $PROGRAM is the built
# program. This keeps one core busy for up to a minute.
set -eu

folder=$(mktemp -d)
trap 'rm -r "$folder"' EXIT

{ echo species,x,y; yes oak,2,2 | head -n 93000; } |
  "$PROGRAM" - --width 4 --height 4 --step 1 --min-stems 99999 --csv "$folder/k.csv" > /dev/null

pairs=$((93000 * 92999))
grep -qx "oak,oak,1,93000,93000,$pairs,$pairs,16,,,," "$folder/k.csv"
