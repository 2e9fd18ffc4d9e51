#!/bin/sh
# Scans records in which tremors are lost, and checks that the user is told.
set -eu

# If the noise rises during a tremor, that one hides the rest of the day's 106.
"$PROGRAM" make --samples 8640000 > day
awk '{ print (NR > 100000 ? int($1 * 1.6) : $1) }' day > noisy
for command in single scan; do
  "$PROGRAM" $command noisy > out 2> err
  [ "$(tail -n +2 out)" = 41372,,4858864,-11080,unfinished ]
  [ "$(grep 'long tremor' err)" = 'long tremor at 41372: it may hide others' ]
done

"$PROGRAM" single noisy --release 200 > out 2> err
[ "$(grep -c ,finished out)" = 106 ]
[ ! -s err ]

# An offset hides all three of these.
head -n 300000 day | awk '{ print $1 + 2000 }' > raised
for command in single scan; do
  "$PROGRAM" $command raised > out 2> err
  [ "$(wc -l < out)" = 1 ]
  grep -qx 'the record is far off zero: use --center' err
done

"$PROGRAM" single raised --center 1000 > out 2> err
[ "$(grep -c ,finished out)" = 3 ]
[ ! -s err ]
