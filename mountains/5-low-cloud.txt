title Low Cloud
story The thickest mist creeps along the slopes, and leaves the peaks in the
story sun. The highest ground isn't always the best.

1 2 3 5 7 8 7
0 1 3 5 8 9 7
1 4 4 5 6 6 6
3 6 8 7 5 5 4
4 6 9 8 4 3 3
2 4 6 5 4 1 2

cistern Orchard b2 needs 70
cistern Well f6 needs 70
wind W 100 heights 4 to 9
wind NW 150 heights 3 to 5
wind S 100 heights 5 to 9
nets 4

answer e2 NW
answer g3 NW
answer d1 NW
answer f4 NW
