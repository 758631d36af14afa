# Notes

## Open questions
SPEC.md is a short brief, so these were decided here. The owner may want them otherwise.
- **How wide is a net's shadow?** One square. Mist crosses the map in straight lanes, and a lane
  never fills up again, so a player can work out every number by hand.
- **Does a cistern keep water from one wind to the next?** No. Each wind is judged by itself, and a
  cistern's share is the same in every wind.
- **What if no cistern lies below a net?** Its catch soaks into the ground. Those drops still count
  as caught, and the net still robs those behind it.
- **Does a net "starve" one that fills the same cistern?** Yes, if that cistern goes short, although
  taking the robber down may leave it shorter still. The game could say that they share a cistern.
- **Should the blame add up to all that a net has lost?** It needn't. Each robber is blamed as if it
  alone were taken down, so a net that loses 59 drops to four others may be told of 3 by each. The
  game could share out the whole loss, but an amount would no longer be what one removal gains.
- **Does a ridge shelter the ground behind it?** No. Mist that misses a square, because the ground is
  too high or too low, goes on undiminished.
- **Is a repeated line in a mountain's file a mistake?** A second `nets` is refused, but a second
  `title`, or a second `answer` for one square, replaces the first.

## Rules that must always hold
1. In every wind, the drops caught plus the drops that drift away equal the drops that came in.
2. Water never runs uphill.
3. I win when every cistern gets its share under every listed wind, and never otherwise.
4. Every drop that my nets catch ends up in one place: the cistern below the net, or the ground.
5. A net only robs nets that are downwind of it, and it's blamed for just the drops that they'd gain
   if I took it down. A net that catches less than it would alone is always shown as robbed.
6. I can't hang more nets than I was given, or hang one off the map, on a cistern or on another net.
7. Every mountain that comes with the game can be won, and what its story promises is true. Mountain
   4 can't be won without a robbery, and only one layout wins mountain 7. A net that's turned right
   round works the same, so that doesn't count as another layout.

## Other rules that a player would notice
- A robbery is called "starves" when the victim's cistern goes short in that wind, even if the stolen
  drops wouldn't be enough to fill it. Otherwise it's "robs".
- Rounding can leave a robbed net with nothing to gain from any one net's going. Then all the nets
  in front of it that aren't edge-on or out of the mist are blamed together, for all that it has lost.
- Hanging a net where one already stands turns that net.
- A layout may win with nets to spare, and needn't match the mountain's answer.
- Any mountain can be played at any time. Each keeps its own nets and undo, and counts as won only
  while its layout wins. Nothing is saved when the game ends.
- A control character in a title or a story, even a tab, is shown as �.
- `quit` or the end of input ends the game with exit code 0, whether or not it was won.
