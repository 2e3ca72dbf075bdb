#!/bin/sh
# Runs the built program, $PROGRAM, on the example, and then on the accounts that it prints.
set -eu
example="$(dirname "$0")/../example"

"$PROGRAM" "$example/tariff.json" "$example/settled.json" "$example/late.csv" --print json > first
grep -qF '"rider":"ann","adjustment":-475' first

"$PROGRAM" "$example/tariff.json" "$example/settled.json" "$example/late.csv" --print accounts > next
"$PROGRAM" "$example/tariff.json" next "$example/late.csv" --print json > second
echo '[]' | diff - second

# A full disk mustn't pass for a finished run.
status=0
"$PROGRAM" "$example/tariff.json" "$example/settled.json" "$example/late.csv" \
  > /dev/full 2> message || status=$?
test "$status" = 3
grep -qF 'the output is incomplete' message
