title The Whole Village
story Word has spread, and everyone has come up the mountain with a bucket. You
story have six nets, and only one layout will do.

2 3 5 6 5 4 3 1
1 4 6 7 8 5 4 2
3 4 7 9 9 7 5 3
4 5 7 8 9 6 5 3
6 6 7 7 6 6 4 1
5 7 9 7 4 3 3 0
5 6 7 6 4 3 2 0

cistern Kitchen g1 needs 60
cistern Well f6 needs 60
cistern Goats a2 needs 30
cistern Orchard h4 needs 40
wind W 100 heights 6 to 9
wind S 100 heights 4 to 7
wind SW 100 heights 5 to 9
wind E 120 heights 4 to 7
nets 6

answer f3 W
answer d5 N
answer f5 W
answer c2 NE
answer f4 NE
answer e1 N
