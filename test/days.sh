#!/bin/sh
# Scans three days of samples, at 100 a second, and compares each run with a single pass.
set -eu

"$PROGRAM" make --samples 25920000 > record
"$PROGRAM" single record > expected
[ "$(grep -c ,finished expected)" -gt 200 ]

matches_single_pass() {
  "$PROGRAM" scan record "$@" > out
  cmp expected out
}

matches_single_pass
matches_single_pass --chunk 777 --block 300
matches_single_pass --chunk 25920000
matches_single_pass --workers 30 --slow 10 --dead 10
matches_single_pass --loss 60 --duplicate 50 --delay 30 --crashes 100
