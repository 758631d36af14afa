#!/bin/sh
# Plays the built program, $PROGRAM, as a person would: it waits for each answer before it types on.
set -eu

cat > ridge <<'END'
nets 1
wind W 100 heights 5 to 9
cistern Well a1 needs 60
1 7
END

mkfifo typed printed
timeout 30 "$PROGRAM" ridge < typed > printed &
game=$!
exec 3> typed 4< printed

wait_for() {
  while IFS= read -r line <&4; do
    case $line in *"$1"*) return ;; esac
  done
  echo "the game ended before it said: $1"
  exit 1
}

wait_for 'You have 1 net left to hang.'
echo 'b1 n' >&3
wait_for 'Well goes short in wind 1.'
echo 'b1 w' >&3
wait_for 'The village drinks!'
echo quit >&3
wait "$game"
