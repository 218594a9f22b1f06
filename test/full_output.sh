#!/bin/sh
# A fit or a check whose report can't be printed exits with 2, and leaves --out as it was.
set -eu

spectra="$(dirname "$0")/../examples/calibration.csv"
results="$(dirname "$0")/../examples/results.csv"
"$PROGRAM" fit "$spectra" --out model.json > report
echo "an earlier model" > old.json

for out in old.json new.json; do
  code=0
  "$PROGRAM" fit "$spectra" --out "$out" > /dev/full 2> message || code=$?
  [ "$code" -eq 2 ]

  code=0
  "$PROGRAM" check model.json "$results" --out "$out" > /dev/full 2> message || code=$?
  [ "$code" -eq 2 ]
done

[ "$(cat old.json)" = "an earlier model" ]
[ ! -e new.json ]
