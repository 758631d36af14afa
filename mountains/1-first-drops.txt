title First Drops
story It hasn't rained in nine years, but each morning the mist comes in from
story the sea and brushes the summit. Hang one net for the well and one for the
story goats, and don't let either stand in the other's shadow.

3 5 6 5 3
4 8 9 8 4
2 6 6 7 2
0 3 4 3 1

cistern Well a4 needs 60
cistern Goats e4 needs 60
wind W 100 heights 7 to 9
nets 2

answer b2 W
answer d3 W
