# Notes

## Open questions
SPEC.md is a short brief, so these were decided here. The owner may want them otherwise.
- **How wide is a net's shadow?** One square. Mist crosses the map in straight lanes, and a lane
  never fills up again, so a player can work out every number by hand.
- **Does a cistern keep water from one wind to the next?** No. Each wind is judged by itself, and a
  cistern's share is the same in every wind.
- **What if no cistern lies below a net?** Its catch soaks into the ground. Those drops still count
  as caught, and the net still robs those behind it.

## Rules that must always hold
1. In every wind, the drops caught plus the drops that drift away equal the drops that came in.
2. Water never runs uphill.
3. I win when every cistern gets its share under every listed wind, and never otherwise.
4. Every drop that my nets catch ends up in one place: the cistern below the net, or the ground.
5. A net only robs nets that are downwind of it, and it's blamed for just the drops that they'd gain
   if I took it down.
6. I can't hang more nets than I was given, or hang one off the map, on a cistern or on another net.
7. Every mountain that comes with the game can be won.
