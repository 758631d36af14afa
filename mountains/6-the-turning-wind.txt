title The Turning Wind
story Over the year the wind walks from west to north-east. However you turn a
story net, one of the four will slip past it.

0 1 3 4 5 5 4
2 3 4 5 8 6 5
3 5 5 6 9 8 6
4 5 6 7 7 6 5
4 4 6 7 5 4 3
2 4 4 4 4 3 2

cistern Orchard b1 needs 100
cistern Laundry g6 needs 40
wind W 100 heights 6 to 9
wind NW 150 heights 4 to 7
wind N 150 heights 4 to 9
wind NE 80 heights 4 to 7
nets 5

answer d4 NE
answer e4 NE
answer d3 W
answer f4 W
answer b3 N
