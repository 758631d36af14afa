#!/bin/sh
# Hangs 400 nets in one lane, far above their cistern. That takes a few seconds, and would take
# minutes if a net's course were followed each time that a line of blame names it.
set -eu

{
  printf 'nets 400\nwind N 1000000000 heights 0 to 2000\ncistern Well a2000 needs 1000000000\n'
  seq 2000 -1 1
} > column

{ seq -f 'a%g n' 400; echo 'wind 1'; } | timeout 60 "$PROGRAM" column > all
tail -n 8000 all > out
ending='a400 of 600000000 drops, but all fill Well, which is 1 short.'
blame="$(seq -s ', ' -f 'a%g' 398) and a399 together rob $ending"
grep -qxF "* In wind 1, $blame" out
grep -qxF "* $blame" out
