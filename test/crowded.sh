#!/bin/sh
# Half a million tremors begin two samples apart, each with a short window of a million. Searching
# each window sample by sample would take several minutes.
set -eu

awk 'BEGIN { for (i = 0; i < 1000000; i++) print "0\n100" }' > record
rule='--short 999999 --long 2 --trigger 100 --release 100 --quiet 1'

timeout 60 "$PROGRAM" single record $rule > expected
[ "$(grep -c finished expected)" = 500000 ]
[ "$(tail -n 1 expected)" = 1999999,,1000001,100,unfinished ]
timeout 60 "$PROGRAM" scan record $rule > out
cmp expected out
