#!/bin/sh
# Asks for a survey and a hint where they take longest. Each should take a second or two, and the
# time limit is loose only because the scripts run side by side.
set -eu

# Writes a slope of $1 by $2 squares with $3 nets, whose Well needs $4. The rest are its winds.
slope() {
  awk -v width="$1" -v depth="$2" 'BEGIN {
    for (y = 0; y < depth; y++) { for (x = 0; x < width; x++) printf "%d ", x + y; print "" }
  }' > mountain
  printf 'nets %s\ncistern Well a1 needs %s\n' "$3" "$4" >> mountain
  shift 4
  for from in "$@"; do echo "wind $from 1000 heights 0 to 999999" >> mountain; done
}

expect() {
  echo "$1" | timeout 20 "$PROGRAM" mountain > out
  grep -qxF "$2" out || { echo "$1 should say: $2"; tail -n 3 out; exit 1; }
}

too_big() {
  expect survey 'This mountain is too big to survey.'
  expect hint \
    'This mountain is too big to work out a hint from this layout, and it came with no answer.'
}

# The largest that's never given up on. First nearly every layout wins, and then many nearly do.
slope 6 6 4 1 N E NE NW
expect hint "You're 2 changes from a win. Try a net at b1."
slope 6 6 4 1000 N E NE NW
expect survey 'This mountain can be won with 4 nets and no fewer, in more than 100 ways.'
expect hint "You're 4 changes from a win. Try a net at b1."
slope 36 1 4 1000 N E NE W
expect survey 'No layout gives Well its share in every wind.'
expect hint "This mountain can't be won with 4 nets."

# Too many wins to look at them all, but one is near.
slope 8 7 6 1100 N W
expect hint "You're 3 changes from a win. Try a net at b1."

# Many nets, many winds and many squares.
slope 8 8 30 7990 N
too_big
slope 10 10 12 3000 $(for round in $(seq 25); do echo N NE E SE S SW W NW; done)
too_big
slope 1000 1000 20 5000 N NE E SE S SW W NW
too_big

# Thousands of nets deep, which mustn't run out of stack. Each net can catch just one drop.
slope 1 13000 13000 12999
echo 'wind W 2 heights 0 to 999999' >> mountain
too_big
