#!/bin/sh
# Tries the built program, $PROGRAM, on a small record.
set -eu

printf '%s\n' 2 -2 7 -9 4 3 3 1 1 20 -30 > record
printf '%s\n' start,end,peak_at,peak,status 2,4,3,-9,finished 9,,10,-30,unfinished > expected
rule='--short 1 --long 2 --quiet 2'

"$PROGRAM" single record $rule > out
diff expected out
"$PROGRAM" scan - $rule --chunk 3 < record > out
diff expected out

# Lost output is an error.
if [ -w /dev/full ]; then
  for command in 'single record' 'scan record' 'make --samples 10'; do
    code=0
    "$PROGRAM" $command > /dev/full 2> err || code=$?
    [ "$code" = 3 ]
  done
fi
