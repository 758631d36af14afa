# Notes

## Open questions
- Should the fixed examples fit the map? The welcome's "b2 w", `help`, "such as c2" and replies like
  "Write it like this: move c2 d3" name the same squares on every mountain. Those are on all of the
  game's seven, but may be off a small map of your own. They're taken to show a command's form, and
  not to be advice under rule 18, since the ticket behind that rule keeps all other lines as they
  were, and its cases print "b2 w" for a map of one row.

## Rules that must always hold
1. In every wind, the drops caught plus the drops that drift away equal the drops that came in.
2. Water never runs uphill, even through a pipe: no cistern is filled from ground that's below it.
   A pipe never lifts water, so an uphill one is refused, and a level one is allowed.
3. I win when every cistern gets its share under every listed wind, and never otherwise.
4. Every drop that my nets catch ends up in one place: the cistern that it runs or is piped to, or
   the ground.
5. A net only robs nets that are downwind of it. In `wind N`, a single robber is blamed for just the
   drops that the victim would gain if I took that robber down. A net that catches less than it would
   alone is always shown as robbed.
6. I can't hang more nets than I was given, or hang one off the map, on a cistern or on another net.
7. Every mountain that comes with the game can be won, and what its story promises is true. Mountain
   4 can't be won without a robbery, and only one layout wins mountain 7. A net that's turned right
   round works the same, so that doesn't count as another layout.
8. Under the table, every starred catch has exactly one line of blame, and its drops plus that catch
   are what the net would catch alone. No other catch has a line.
9. I'm never told that a net is starved when it and all the robbers named fill one cistern.
10. What `survey` and `hint` tell me is exact. I'm never told that a mountain can't be won when some
    layout wins it.
11. Once I'm told that I'm N changes from a win, following the hints wins within 2N of them, however I
    face the nets that I move or hang. So `hint` never gives up partway.
12. Neither `survey` nor `hint` changes my nets, my undo, or which mountains are won.
13. Both take at most five seconds longer than `look`, and the same mountain and layout always get the
    same reply, on any machine, and however I came to that layout.
14. Neither gives up on a mountain with at most 36 squares, four nets and four winds. Nor do they on
    the game's seven, whatever my layout, and there they take under a second.
15. Every drop that enters a pipe is counted once, for that pipe's cistern and no other.
16. A mountain with no pipes plays just as it would if the game had none, and as fast.
17. A net that would catch nothing alone in a wind is never named as a robber in that wind, and every
    robbed net has a robber named.
18. I'm never advised to type a square that's off the map.

## Other rules that a player would notice
- A net's shadow is one square wide, and never refills.
- No water is kept between winds, and a cistern's share is the same in each.
- A catch that meets no cistern or pipe soaks away. It still counts as caught, and still robs those
  behind.
- A ridge shelters nothing. Mist that misses a square goes on undiminished.
- Under the table, a line of blame names all the nets in front of its victim, farthest upwind first.
  The lines are ordered by wind, and then as their victims are in the table.
- Rounding can leave a robbed net with nothing to gain from any one net's going. Then `wind N` too
  blames all the nets in front of it together, for all that it has lost.
- A robbery is called "starves" when the victim's cistern goes short in that wind, and a robber that
  the line names drains elsewhere or to no cistern. That's so even if the stolen drops wouldn't be
  enough to fill it. If it goes short and they all drain to it, the line says "robs", and ends as in
  "but both fill Well, which is 16 short", or with "all" for several robbers.
- Hanging a net where one already stands turns that net.
- A line of one word that's no command gets the first of these that fits, in small letters. A square on
  the current map, even a cistern's, is told to add "nw". `wind` or `mountain` with digits after it is
  given its space, with the digits as typed. Any other word that reads as a square, such as z9 or
  removeb2, "isn't a command or a square on this map".
- A layout may win with nets to spare, and needn't match the mountain's answer.
- `survey` and `hint` write a number of nets or changes as the table's last line does, as in
  "1,000 nets".
- Any mountain can be played at any time. Each keeps its own nets and undo, and counts as won only
  while its layout wins. Nothing is saved when the game ends.
- A second `nets`, a second `title`, or a second `answer` or `pipe` for one square is refused at that
  line, even if it agrees with the first.
- A pipe draws no water toward it, and only the water map shows it. One that changes nothing, as its
  square drains to that cistern anyway, is allowed.
- Cisterns may have initials that only look alike, such as a Latin A and a Greek one.
- Each tab inside a title or a story is shown as one space, and any other control character as �.
- `quit` or the end of input ends the game with exit code 0, whether or not it was won.
