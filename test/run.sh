#!/bin/sh
# Runs the built program, $PROGRAM, on the example. It starts in an empty folder.
set -eu
example=$(dirname "$0")/../example

"$PROGRAM" "$example/london.txt" --scenes "$example/scenes.csv" --dates 2027-06-14..2027-06-18 \
  --out cards > out
grep -q '4 Mara arrives .* 5 windows' out
grep -q "Mara arrives" cards/mill-yard.html

"$PROGRAM" --help | grep -q usage
