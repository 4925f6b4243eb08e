#!/bin/sh
# Tries the built program, $PROGRAM, with its Go half. It runs in an empty folder.
set -eu
examples=$(dirname "$0")/../examples

# The machine's own time zone makes no difference.
for zone in UTC America/New_York Asia/Kolkata; do
  TZ=$zone "$PROGRAM" --airports "$examples/airports.json" "$examples/offers.json" > out
  diff "$examples/report.txt" out
done

code=0
"$PROGRAM" --airports "$examples/airports.json" "$examples/offers.json" > /dev/full 2> err || code=$?
test "$code" = 3
grep -qF 'the output is incomplete' err
