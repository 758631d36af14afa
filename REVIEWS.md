# Reviews

## 2027-01-06, after pipes (8224325)
One small bug. I saw no wrong yield, blame, verdict, survey or count of changes, and no crash.

### Bug: on a big mountain, one layout gets two different hints
Input:

    { for y in 0 1 2 3 4 5 6 7; do seq -s ' ' $y $((y + 7)); echo "answer h$((y + 1)) W"; done
      printf 'cistern Well a1 needs 480\nwind W 100 heights 0 to 14\nnets 8\n'; } > slope.txt
    printf 'b2 n\nc3 n\nhint\n' | tmp/main slope.txt | tail -n 2
    printf 'c3 n\nb2 n\nhint\n' | tmp/main slope.txt | tail -n 2

Right answer: the same hint both times, since the same two nets are up. NOTES.md's rule 13 says that
"the same mountain and layout always get the same reply", and so does README.md, under "When they
give up". The survey's ticket asked for that, and also for the old hints when the search gives up.
Either reply below would meet both, if it were always the one given.

What it did: the first run says "Try moving the net at b2 to h1.", and the second "Try moving the net
at c3 to h1." In the first, `move b2 b3` and then `move b3 b2` changes the hint to the second's too.

### For the owner to decide
These are documented, so they aren't bugs, but each could hurt a player.
- A hollow that's lower than a cistern can't be piped to it, though hollows are why pipes were asked
  for. With the row `9 1 9 2` and Well at d1, `pipe b1 to Well` is refused. It's NOTES.md's open
  question.
- A net that catches nothing can still make a line say "starve". Take the row `0 9 8 7 0`, Well at a1,
  Goats at e1 needing 2, and `wind W 2 heights 7 to 9`, and hang b1 NW, c1 W and d1 W. The table says
  "b1 and c1 together starve d1 of 1 drop", though c1 took that drop, and it went to Goats. `wind 1`
  says "both fill Goats". This only happens when a lane is down to its last two drops.
- `hint` can give up where `survey` finds wins. Without its `answer` lines, slope.txt gets "This
  mountain came with no answer to take hints from." on an empty layout, though it has more than 100
  ways to win. That reply doesn't say that the mountain is too big, or that hanging a few nets may
  bring hints back.

### What I tried
- 1,200 random tiny mountains with pipes, ties, and from 3 to a billion drops, with six layouts each,
  against a separate model written for this review. The water map, the cisterns' rows, routes, both
  views' blame, surveys and hints all agreed.
- 336 piped mountains of up to 5,200 squares, 60 nets and 40 winds. On the 159 where `hint` gave a
  count, following it with random facings won within 2N. No command took over 2 s.
- 32 mountains at the limit of 36 squares, four nets and four winds: none was given up on, and the
  slowest took 2.1 s. A survey and a first hint on each of the game's seven take a few milliseconds.
- Each kind of bad pipe, pipes inside stories and comments, an answer that a pipe spoils, the largest
  numbers, control characters, CR LF, a byte-order mark and text that isn't UTF-8.
- A file that's cut at each byte, doubled, linked or replaced during play, a command of 50 MB, doing
  things twice and undoing them, and piping the game into itself.
