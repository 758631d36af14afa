#!/bin/sh
# Plays a 200 by 200 slope in all eight winds, with the thickest mist that a file may ask for.
set -eu

{
  echo 'nets 20'
  echo 'cistern Well a1 needs 400000000'
  for from in N NE E SE S SW W NW; do echo "wind $from 1000000000 heights 0 to 400"; done
  awk 'BEGIN { for (y = 0; y < 200; y++) { for (x = 0; x < 200; x++) printf "%d ", x + y; print "" } }'
} > slope

{
  for row in $(seq 182 200); do echo "gr$row n"; done
  echo 'b2 w'
  echo 'wind 2'
} > moves

"$PROGRAM" slope < moves > out
grep -qF 'gr200 meets 1000000000 drops at a slant, and catches 400000000: gr200 > gr199' out
grep -qxF '8000000000 caught + 391000000000 drifted away = 399000000000 that came in.' out
grep -qF 'In wind 1, gr182 robs gr183 of 360000000 drops, but Well has enough.' out
grep -qF 'The village drinks!' out
