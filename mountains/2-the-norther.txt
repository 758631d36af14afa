title The Norther
story In winter the wind swings round to the north. A net that faces one wind is
story edge-on to the other, but a net at a slant takes a little from both.

0 2 4 4 4 3
2 3 4 7 6 4
4 6 6 6 7 5
5 9 7 5 6 3
5 7 7 4 3 2

cistern Goats f5 needs 30
cistern Well a1 needs 80
wind W 100 heights 4 to 9
wind N 100 heights 5 to 9
nets 3

answer c5 NW
answer b3 NW
answer a4 NW
