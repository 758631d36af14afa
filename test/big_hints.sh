#!/bin/sh
# Asks for hints on mountains that are too big to work out. Each takes a second or two here, and
# would take ten in src/main.tests.
set -eu

# Plays the lines on standard input. The arguments are all that its hints should say.
expect_hints() {
  timeout 120 "$PROGRAM" mountain > out
  printf '%s\n' "$@" > expected
  grep -E "^(Try|You're|This|Hints) " out | diff expected -
}

slope() {
  for y in $(seq 0 7); do seq -s ' ' "$y" $((y + 7)); done
  printf 'cistern Well a1 needs 480\nwind W 100 heights 0 to 14\nnets 8\n'
}

# The net that's moved is the first by rows, whenever it was hung.
{ slope; seq -f 'answer h%g W' 8; } > mountain
printf 'b3 n\nc2 n\nhint\nmove c2 d2\nmove d2 c2\nhint\nb2 n\nhint\n' | expect_hints \
  'Try moving the net at c2 to h1.' \
  'Try moving the net at c2 to h1.' \
  'Try moving the net at b2 to h1.'

# So is the one that's taken down. Here the whole answer is up, behind a ridge of nets that rob it.
{
  for y in $(seq 8); do echo "0 20 $(seq -s ' ' "$y" $((y + 7)))"; done
  printf 'cistern Well c1 needs 480\nwind W 100 heights 0 to 20\nnets 16\n'
  seq -f 'answer j%g W' 8
} > mountain
{ seq -f 'j%g w' 8; seq -f 'b%g w' 8 -1 1; echo hint; } | expect_hints \
  'Try taking down the net at b1.'

# With no answer, a hint says why it gave up, and that asking later may help, as it does.
slope > mountain
{ echo hint; seq -f 'h%g w' 3; echo hint; seq -f 'h%g w' 4 7; echo hint; } | expect_hints \
  'This mountain is too big to work out a hint from this layout, and it came with no answer.' \
  'Hints may start once you get nearer to a win.' \
  "You're 5 changes from a win. Try a net at a4." \
  "You're 1 change from a win. Try a net at a8."
