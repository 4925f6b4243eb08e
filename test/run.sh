#!/bin/sh
# Tries the built program, $PROGRAM, with its Go half. It runs in an empty folder.
set -eu
examples=$(dirname "$0")/../examples

# The machine's own time zone makes no difference.
for zone in UTC America/New_York Asia/Kolkata; do
  TZ=$zone "$PROGRAM" --airports "$examples/airports.json" "$examples/offers.json" > out
  diff "$examples/report.txt" out
done

code=0
"$PROGRAM" --airports "$examples/airports.json" "$examples/offers.json" > /dev/full 2> err || code=$?
test "$code" = 3
grep -qF 'the output is incomplete' err

# README.md's example runs as it's shown.
fenced() { sed -n "/^\`\`\`$1\$/,/^\`\`\`\$/p" "$examples/../README.md" | sed '1d;$d'; }
ln -s "$examples" examples
fenced sh | sed 's|^tmp/main|"$PROGRAM"|' | sh > out
grep -q 'offers: ' out
fenced text | diff - out
