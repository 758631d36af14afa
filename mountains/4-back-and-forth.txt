title Back and Forth
story The sea wind blows by day and the desert wind by night, so whoever is
story robbed at noon is the robber at midnight. There's no room here to keep
story everyone apart. Decide who can spare it.

1 2 4 5 4 2
1 4 6 8 5 4
2 4 7 9 7 6
2 4 5 6 9 7
0 2 3 5 6 6

cistern Kitchen a2 needs 30
cistern Well a5 needs 50
cistern Goats f1 needs 40
wind W 100 heights 5 to 9
wind E 100 heights 6 to 9
wind SW 100 heights 4 to 9
nets 4

answer d3 NE
answer c3 W
answer f4 W
answer e5 NW
