#!/bin/sh
# Scans records as a station gives them: far off zero, drifting, and with gaps.
set -eu

# The day has 106 tremors, which the offset hides. A minute that's missing hides none.
"$PROGRAM" make --samples 25920000 > made
head -n 8640000 made |
  awk '{ print (NR > 500000 && NR <= 506000) ? "NaN" : $1 + 5000 + int(NR / 10000) }' > day
"$PROGRAM" scan day > out
[ "$(wc -l < out)" = 1 ]
"$PROGRAM" scan day --center 1000 --blind > out 2> err
[ "$(grep -c '^[0-9]' out)" = 106 ]
[ "$(grep '^#' out)" = "$(printf '# blind: %s\n' 0..3099 500000..509099)" ]
grep -qx 'missing samples: 6000' err

# Three days, with thousands of short gaps, dozens of a minute, and one that fills 133 chunks.
awk '{
  is_missing = NR % 7777 < 20 || NR % 500000 >= 494000 || (NR > 9000000 && NR <= 17000000)
  print is_missing ? "NaN" : $1 + 20000 + int(NR / 3000)
}' made > record

matches_single_pass() {
  timeout 60 "$PROGRAM" scan record "$@" > out
  cmp expected out
}

options='--bridge 500 --center 1000 --blind'
"$PROGRAM" single record $options > expected
[ "$(grep -c ,finished expected)" -gt 100 ]
grep -q ,interrupted expected
matches_single_pass $options
matches_single_pass $options --loss 60 --duplicate 50 --delay 30 --crashes 100

# Neither the long gap nor the centering window may be worked through again for each small chunk.
options='--bridge 1000000000 --center 1000000000 --blind'
"$PROGRAM" single record $options > expected
matches_single_pass $options --chunk 777 --block 300
