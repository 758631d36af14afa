title Three Thirsts
story Three cisterns, and only one net for each. The third wind runs corner to
story corner, and so do its shadows.

2 3 3 2 1 0
4 5 4 4 4 3
6 7 7 6 6 4
7 9 8 6 7 4
6 8 6 5 4 2

cistern Kitchen f1 needs 30
cistern Well a1 needs 40
cistern Goats f5 needs 40
wind W 100 heights 4 to 9
wind N 100 heights 6 to 9
wind NW 100 heights 6 to 9
nets 3

answer a4 NW
answer d3 NW
answer c5 NW
