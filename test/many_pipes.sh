#!/bin/sh
# Plays a column of 250,000 squares with a pipe on all but its two cisterns. That takes a second or
# two, and would take minutes if each square were compared with every pipe.
set -eu

{
  printf 'nets 2\nwind W 100 heights 0 to 250000\n'
  printf 'cistern Well a1 needs 60\ncistern Goats a2 needs 60\n'
  seq 250000
  seq -f 'pipe a%.0f to Well' 3 2 250000
  seq -f 'pipe a%.0f to Goats' 4 2 250000
} > column

printf 'a249999 w\na250000 w\nwind 1\n' | timeout 60 "$PROGRAM" column > out
grep -qF 'The village drinks!' out
grep -qxF 'a249999 meets 100 drops head-on, and catches 60: a249999, piped to Well.' out
grep -qxF 'a250000 meets 100 drops head-on, and catches 60: a250000, piped to Goats.' out
