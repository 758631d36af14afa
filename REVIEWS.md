# Reviews

## 2027-01-06, a second look (c3b8805)
No new bug. The code hasn't changed since the review below, and its bug is still there: slope.txt
gets the same two hints. Its three questions for the owner are still open too.

### For the owner to decide
No rule forbids this, but it could puzzle a new player.
- A command that lacks its space is taken for a square, and gets advice that leads nowhere. `wind1` is
  answered with "Write it like this: wind1 nw", and typing that gets "wind1 is off the map."
  `mountain3` gets the same advice. Neither reply mentions `wind 1`, `mountain 3` or `help`.

### What I tried
- Whether hints are exact beyond tiny mountains, against a separate search that tries every layout
  within three changes. I used 1,552 layouts on the game's seven, and 2,144 on 536 random mountains of
  36 to 72 squares, with five to eight nets and up to five pipes. Every count and step agreed. For the
  214 layouts that were farther from a win, I only checked that the count was above three.
- That a mountain with no pipes plays as before, against a build from before pipes (eb65260). 150
  sittings of 200 random commands printed the same bytes. A 500 by 500 slope took the same time.
- The five seconds, on other shapes: up to 50,000 winds, a million squares in one row or one column,
  1,000 nets already up with many wins tied, and 20,000 nets shared by 26 cisterns. No survey or hint
  took over 1.5 s.
- 58 mountains of 36 squares and four winds, with all four nets up. The slowest hint took 3.05 s, which
  is more than the review below saw, and leaves less to spare on a slower machine. That was a 6 by 6
  slope like slope.txt, with Well needing 1, `1000 heights 0 to 8` from N, E, NE and NW, and the nets
  f6 N, f5 N, e6 N and e5 W.
- Mountain 4 from 1,500 random starts. The hints always led to one of the survey's two wins, and in
  both, the robber in wind 1 is the victim in wind 2, as its story says.
- Playing at a terminal and through two pipes: a line that comes in pieces, an arrow key and Ctrl-D.
  Also closed input, a full output, and as the file a folder, a pipe, `-` and a name that isn't UTF-8.
- Maps with no open ground, the largest share and number of nets in a survey, wide and accented
  initials, near misses of commands and of a file's lines, and 500,000 changes that were all undone.

I didn't go through README.md's "What's proved" again, as the issue said to skip that.

## 2027-01-06, after pipes (8224325)
One small bug. I saw no wrong yield, blame, verdict, survey or count of changes, and no crash.

### Bug: on a big mountain, one layout gets two different hints
Input:

    { for y in 0 1 2 3 4 5 6 7; do seq -s ' ' $y $((y + 7)); echo "answer h$((y + 1)) W"; done
      printf 'cistern Well a1 needs 480\nwind W 100 heights 0 to 14\nnets 8\n'; } > slope.txt
    printf 'b2 n\nc3 n\nhint\n' | tmp/main slope.txt | tail -n 2
    printf 'c3 n\nb2 n\nhint\n' | tmp/main slope.txt | tail -n 2

Right answer: the same hint both times, since the same two nets are up. NOTES.md's rule 13 says that
"the same mountain and layout always get the same reply", and so does README.md, under "When they
give up". The survey's ticket asked for that, and also for the old hints when the search gives up.
Either reply below would meet both, if it were always the one given.

What it did: the first run says "Try moving the net at b2 to h1.", and the second "Try moving the net
at c3 to h1." In the first, `move b2 b3` and then `move b3 b2` changes the hint to the second's too.

### For the owner to decide
These are documented, so they aren't bugs, but each could hurt a player.
- A hollow that's lower than a cistern can't be piped to it, though hollows are why pipes were asked
  for. With the row `9 1 9 2` and Well at d1, `pipe b1 to Well` is refused. It's NOTES.md's open
  question.
- A net that catches nothing can still make a line say "starve". Take the row `0 9 8 7 0`, Well at a1,
  Goats at e1 needing 2, and `wind W 2 heights 7 to 9`, and hang b1 NW, c1 W and d1 W. The table says
  "b1 and c1 together starve d1 of 1 drop", though c1 took that drop, and it went to Goats. `wind 1`
  says "both fill Goats". This only happens when a lane is down to its last two drops.
- `hint` can give up where `survey` finds wins. Without its `answer` lines, slope.txt gets "This
  mountain came with no answer to take hints from." on an empty layout, though it has more than 100
  ways to win. That reply doesn't say that the mountain is too big, or that hanging a few nets may
  bring hints back.

### What I tried
- 1,200 random tiny mountains with pipes, ties, and from 3 to a billion drops, with six layouts each,
  against a separate model written for this review. The water map, the cisterns' rows, routes, both
  views' blame, surveys and hints all agreed.
- 336 piped mountains of up to 5,200 squares, 60 nets and 40 winds. On the 159 where `hint` gave a
  count, following it with random facings won within 2N. No command took over 2 s.
- 32 mountains at the limit of 36 squares, four nets and four winds: none was given up on, and the
  slowest took 2.1 s. A survey and a first hint on each of the game's seven take a few milliseconds.
- Each kind of bad pipe, pipes inside stories and comments, an answer that a pipe spoils, the largest
  numbers, control characters, CR LF, a byte-order mark and text that isn't UTF-8.
- A file that's cut at each byte, doubled, linked or replaced during play, a command of 50 MB, doing
  things twice and undoing them, and piping the game into itself.
