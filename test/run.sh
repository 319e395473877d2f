#!/bin/sh
# Tests the output and exit codes of the built program, $PROGRAM. It runs in an empty folder.
set -eu

# Runs a command, saves what it prints in the files out and err, and checks its exit code.
expect_exit() {
  expected_code=$1
  shift
  code=0
  "$@" > out 2> err || code=$?
  if [ "$code" != "$expected_code" ]; then
    echo "$*: expected exit code $expected_code, but got $code: $(cat err)"
    exit 1
  fi
}

expect_text() {
  grep -qF -- "$2" "$1" || { echo "expected '$2' in $1, but got: $(cat "$1")"; exit 1; }
}

printf 'species,x,y\noak,5,5\noak,5,6\npine,1,5\n' > plot.csv
expect_exit 0 "$PROGRAM" plot.csv --width 10 --height 10
expect_text out '3 stems of 2 species'

expect_exit 2 "$PROGRAM" - --width 10 --height 10 --csv plot.csv < plot.csv
expect_text err 'would overwrite the census'

expect_exit 0 "$PROGRAM" - --width 10 --height 10 --step 1 --csv k.csv < plot.csv
expect_text k.csv 'oak,oak,1,2,2,2,2,100,,,,'

# However the census arrives, --csv spares it and any other census, by any name. But it replaces empty
# files and old results.
cp plot.csv original.csv
cp plot.csv north.csv
ln -s north.csv soft-north.csv
ln plot.csv hard.csv
ln -s plot.csv soft.csv
trees() { "$PROGRAM" "$1" --width 10 --height 10 --step 1 --csv "$output"; }
for route in \
  'trees plot.csv' \
  'trees soft.csv' \
  'trees - < plot.csv' \
  'trees /dev/stdin < plot.csv' \
  'trees - <> plot.csv' \
  'grep -v pine plot.csv | trees -' \
  'cat plot.csv | trees /dev/stdin'
do
  for output in plot.csv hard.csv soft.csv north.csv soft-north.csv; do
    expect_exit 2 eval "$route"
    cmp "$output" original.csv
  done

  : > empty.csv
  for output in empty.csv k.csv; do
    expect_exit 0 eval "$route"
    expect_text "$output" 'oak,oak,1,2,2,2,2,100,,,,'
  done
done

# --csv spares the report too, which expect_exit sends to the file out.
expect_exit 2 "$PROGRAM" plot.csv --width 10 --height 10 --csv out
expect_text err 'would overwrite the report'
cmp out /dev/null

# Whatever the file is called and however it's opened, it gets both outputs whole, or is untouched.
output=k.csv
trees plot.csv > report.txt
: > both
ln both hard-both
ln -s both soft-both
ln -s soft-both softer-both
ln -s . here
ln -s /dev/stdout to-stdout
expect_both_or_refusal() {
  echo 'earlier results' > both
  eval ": $2"
  cp both expected
  expect_exit "$1" eval "trees plot.csv $2"
  if [ "$1" = 0 ]; then cat k.csv report.txt >> expected; fi
  cmp both expected
}

for redirect in '> both' '>> both'; do
  for output in /dev/stdout /dev/fd/1 /proc/self/fd/1 /dev/../dev/stdout to-stdout; do
    expect_both_or_refusal 0 "$redirect"
    expect_both_or_refusal 0 "| cat $redirect"
  done

  for output in both ./both "$PWD/both" here/both hard-both soft-both softer-both /dev/fd/3; do
    expect_both_or_refusal 2 "$redirect 3$redirect"
  done
done

# Each stream has its own position in the file, so the report would be written over the CSV.
output=/dev/stderr
expect_exit 2 eval 'trees plot.csv > both 2> both'
expect_exit 0 trees plot.csv
cmp err k.csv
cmp out report.txt

# Standard error is added to and not replaced, so it may hold anything.
ln -s /dev/stderr to-stderr
for output in /dev/stderr /dev/fd/2 /proc/self/fd/2 to-stderr; do
  echo 'a note' > log
  expect_exit 0 eval 'trees plot.csv 2>> log'
  { echo 'a note'; cat k.csv; } | cmp - log
done

# But with a census from a pipe, a stream's file may be that census, unless it begins as a CSV does.
output=/dev/stdout
expect_exit 2 eval 'cat plot.csv | trees - >> plot.csv'
expect_text err 'may be the census'
cmp plot.csv original.csv
cat k.csv report.txt > log
expect_exit 0 eval 'cat plot.csv | trees - >> log'
cat k.csv report.txt k.csv report.txt | cmp - log

output=/dev/null
expect_exit 0 eval 'trees plot.csv > /dev/null'
expect_exit 0 trees plot.csv
cmp out report.txt

# With tags in the species column, each stem is a species of its own.
tags() { echo species,x,y; seq "$1" | sed 's/$/,5,5/'; }
tags 65535 | expect_exit 0 "$PROGRAM" - --width 10 --height 10
tags 65536 | expect_exit 1 "$PROGRAM" - --width 10 --height 10 --csv k.csv
expect_text err 'more than 65,535 species'
tags 2500 | expect_exit 2 "$PROGRAM" - --width 100 --height 100 --csv /dev/null
expect_text err '78,156,250 rows'

# With the default 25 distances, this is the largest CSV that's allowed.
rows=$(tags 1999 | "$PROGRAM" - --width 100 --height 100 --csv /dev/stdout | grep -c ',$')
expect_exit 0 test "$rows" = 49975000
tags 2000 | expect_exit 2 "$PROGRAM" - --width 100 --height 100 --csv /dev/stdout
cmp out /dev/null

expect_exit 2 "$PROGRAM" missing --width 10 --height 10
expect_text err 'no such file or folder'

expect_exit 0 "$PROGRAM" --help
expect_text out usage
