#!/bin/sh
# Scans a day of samples with one slow worker, which mustn't hold up the rest however slow it is.
set -eu

"$PROGRAM" make --samples 8640000 > record
"$PROGRAM" single record > expected

finishes_by() {
  deadline=$1
  shift
  "$PROGRAM" scan record --deadline "$deadline" "$@" > out
  cmp expected out
}

for slowdown in 1 10 50 90 100 110 150 300 1000 10000 100000 1000000000; do
  finishes_by 24000 --crashes 0 --slowdown $slowdown
done

# With the default faults it takes 15,275 ticks, and may take a tenth more.
finishes_by 16802
