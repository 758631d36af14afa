#!/bin/sh
# Plays mountains of 250,000 squares on which water runs as far as it can, with each command that
# follows water. Each sitting takes a few seconds, and would take minutes if any command's work grew
# with the square of the map's area.
set -eu

# Reads the heights from standard input. The Well is at $1, and $2 and $3 are far above it.
play() {
  { printf 'nets 2\nwind W 100 heights 0 to 250000\ncistern Well %s needs 60\n' "$1"; cat; } > mountain
  printf '%s w\n%s w\nwind 1\nhint\nmountains\n' "$2" "$3" | timeout 60 "$PROGRAM" mountain > out
  grep -qF 'The village drinks!' out
  grep -qF "> $1, Well." out
  grep -qF '1. Untitled (won)' out
}

# One gully winds across the whole map.
awk 'BEGIN {
  n = 500
  for (y = 0; y < n; y++) {
    for (x = 0; x < n; x++) {
      along = y % 4 < 2 ? x : n - 1 - x
      printf "%d ", y % 2 == 0 || along == n - 1 ? y * n + along : n * n
    }
    print ""
  }
}' | play a1 a499 b499

# A single column falls to the south, and a single row to the west.
seq 250000 -1 1 | play a250000 a1 a2
seq -s ' ' 250000 | play a1 naaa1 naab1
