#!/bin/sh
# Scans records from a sensor that died or stuck for a while.
set -eu

"$PROGRAM" make --samples 300000 > made

# Adds an offset to every sample, and holds 40 seconds of them at one value.
hold() {
  awk -v offset="$1" -v value="$2" '{ print (NR > 10000 && NR <= 14000) ? value : $1 + offset }' made
}

finds_all_three() {
  "$PROGRAM" "$@" --blind > out 2> err
  [ "$(grep -c ,finished out)" = 3 ]
  [ "$(grep '^#' out)" = "$(printf '# blind: %s\n' 0..3099 10000..17099)" ]
  grep -qx 'missing samples: 4000' err
  grep -qx 'flat samples: 4000' err
}

hold 0 0 > dead
hold 5000 5017 > stuck
for command in single scan; do
  finds_all_three $command dead
  finds_all_three $command stuck --center 1000
done
