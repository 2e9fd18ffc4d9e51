#!/bin/sh
# Scans three days with a one-sample glitch in every 100,000, as README.md suggests.
set -eu

"$PROGRAM" make --samples 25920000 | awk '{ print NR % 100000 == 0 ? 1000000 : $1 }' > record

# Each false row lasts one short window. The option does what striking them out by hand would.
"$PROGRAM" single record > all
awk -F, '!($5 == "finished" && $2 - $1 + 1 == 100)' all > expected
false_rows=$(($(wc -l < all) - $(wc -l < expected)))
[ "$false_rows" -gt 100 ]
[ "$(grep -c ,finished expected)" -gt 200 ]

strikes_them_out() {
  "$PROGRAM" "$@" --min-length 200 > out 2> err
  cmp expected out
  grep -qx "short tremors left out: $false_rows" err
}

strikes_them_out single record
strikes_them_out scan record --chunk 777 --block 300
strikes_them_out scan record --loss 60 --duplicate 50 --delay 30 --crashes 100

# Centered, a glitch shifts the mean for 1,000 samples more, and so it stays.
head -n 210000 record | "$PROGRAM" single - --center 1000 --min-length 200 > out
grep -qx 199999,201098,199999,1000000,finished out
