#!/bin/sh
# Scans records from a sensor that died or stuck for a while.
set -eu

"$PROGRAM" make --samples 300000 > made

# Adds an offset to every sample, and holds 40 seconds of them at one value.
hold() {
  awk -v offset="$1" -v value="$2" '{
    print (NR > 10000 && NR <= 14000) ? value : $1 + offset
  }' made
}

finds_all_three() {
  "$PROGRAM" "$@" --blind > out 2> err
  [ "$(grep -c ,finished out)" = 3 ]
  [ "$(grep '^#' out)" = "$(printf '# blind: %s\n' 0..3099 10000..17099)" ]
  grep -qx 'missing samples: 4000' err
  grep -qx 'flat samples: 4000' err
}

hold 0 0 > dead
hold 5000 5050 > stuck
for command in single scan; do
  finds_all_three $command dead
  finds_all_three $command stuck --center 1000
done

# Three days, with hundreds of flat stretches and one that fills 133 chunks. The noise has none.
"$PROGRAM" make --samples 25920000 > made
replace_with() {
  awk -v value="$1" '{
    is_flat = NR % 50000 > 49000 || (NR > 9000000 && NR <= 17000000)
    print is_flat ? value : $1
  }' made
}

replace_with NaN | "$PROGRAM" single - --blind > expected
[ "$(grep -c ,finished expected)" -gt 50 ]
replace_with 20000 > record
for command in single scan; do
  "$PROGRAM" $command record --blind > out 2> err
  cmp expected out
  grep -qx 'flat samples: 8357642' err
done
