#!/bin/sh
# Tries the built program, $PROGRAM, with its Go half. It runs in an empty folder.
set -eu
examples=$(dirname "$0")/../examples

echo '[{"price": 1, "currency": "USD", "flights": [{"number": "BA1",
  "from": "JFK", "departs": "2027-03-10 18:30 XYZ", "to": "LHR", "arrives": "2027-03-11 06:30"}]}]' |
  "$PROGRAM" --airports "$examples/airports.json" > out
grep -qF "doesn't match the zone at JFK" out
