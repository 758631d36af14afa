# Notes

## Rules that must always hold
1. In every wind, the drops caught plus the drops that drift away equal the drops that came in.
2. Water never runs uphill, even through a pipe: no cistern is filled from ground that's below it.
   A pipe never lifts water, so an uphill one is refused, and a level one is allowed.
3. I win when every cistern gets its share under every listed wind, and never otherwise.
4. Every drop that my nets catch is counted once, in one place: the cistern that it runs or is piped
   to, or the ground. A drop that enters a pipe counts for that pipe's cistern and no other.
5. Blame is exact. A net only robs nets that are downwind of it, and one that would catch nothing alone
   in a wind is never named as a robber in that wind. A net that catches less than it would alone is
   always shown as robbed, with a robber named. Under the table, its starred catch has exactly one line
   of blame, whose drops plus that catch are what it would catch alone, and no other catch has a line.
   In `wind N`, a single robber is blamed for just what the victim would gain if I took that robber down.
6. I'm never told that a net is starved when it and all the robbers named fill one cistern.
7. I can't hang more nets than I was given, or hang one off the map, on a cistern or on another net.
8. Every mountain that comes with the game can be won, and what its story promises is true. Mountain
   4 can't be won without a robbery, and only one layout wins mountain 7. A net that's turned right
   round works the same, so that doesn't count as another layout.
9. What `survey` and `hint` tell me is exact. I'm never told that a mountain can't be won when some
   layout wins it.
10. Neither `survey` nor `hint` changes my nets, my undo, or which mountains are won.
11. Both take at most five seconds longer than `look`, and under a second on the game's seven mountains.
    The same mountain and layout always get the same reply, on any machine, and however I came to that
    layout.
12. Neither gives up on the game's seven mountains, whatever my layout, or on one with at most 36
    squares, four nets and four winds. Nor does `hint` give up partway: once I'm told that I'm N changes
    from a win, following the hints wins within 2N of them, however I face the nets that I move or hang.
13. The advice for a lone word never tells me to type a square that's off the map.

## Other rules that a player would notice
- No water is kept between winds, and a cistern's share is the same in each.
- A catch that soaks away still counts as caught, and still robs those behind.
- A ridge shelters nothing. Mist that misses a square goes on undiminished.
- A pipe draws no water toward it, and only the water map shows it. One that changes nothing, as its
  square drains to that cistern anyway, is allowed.
- A layout may win with nets to spare, and needn't match the mountain's answer.
- A line of blame names its robbers farthest upwind first. Under the table, the lines are ordered by
  wind, and then as their victims are in the table.
- A net may be called starved even if the stolen drops wouldn't be enough to fill its cistern. If that
  cistern goes short and several robbers all drain to it, the line ends as in "but all fill Well, which
  is 16 short".
- `survey` and `hint` write a number of nets or changes as the table's last line does, as in
  "1,000 nets".
- A line of one word that's no command gets the first of these that fits, in small letters. A square on
  the current map, even a cistern's, is told to add "nw". `wind` or `mountain` with digits after it is
  given its space, with the digits as typed. Any other word that reads as a square, such as z9 or
  removeb2, "isn't a command or a square on this map".
- Fixed examples, such as "b2 w" and "move c2 d3", show a command's form, and are the same on every map.
- Any mountain can be played at any time. Each keeps its own nets and undo, and counts as won only
  while its layout wins. Nothing is saved when the game ends.
- `quit` or the end of input ends the game with exit code 0, whether or not it was won.
- A second `nets`, a second `title`, or a second `answer` or `pipe` for one square is refused at that
  line, even if it agrees with the first.
- Cisterns may have initials that only look alike, such as a Latin A and a Greek one.
- Each tab inside a title or a story is shown as one space, and any other control character as �.
