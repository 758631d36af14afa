#!/bin/sh
# Opens a 500 by 500 mountain whose one gully winds across all of it. That should take a second.
set -eu

{
  echo 'nets 1'
  echo 'cistern Well a1 needs 60'
  echo 'wind W 100 heights 0 to 250000'
  awk 'BEGIN {
    n = 500
    for (y = 0; y < n; y++) {
      for (x = 0; x < n; x++) {
        along = y % 4 < 2 ? x : n - 1 - x
        printf "%d ", y % 2 == 0 || along == n - 1 ? y * n + along : n * n
      }
      print ""
    }
  }'
} > gully

echo 'a499 w' | timeout 30 "$PROGRAM" gully > out
grep -qF 'The village drinks!' out
