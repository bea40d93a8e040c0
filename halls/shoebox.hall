# A made-up shoebox hall of 160 x 96 x 68 = 1,044,480 cells. Lengths are in meters.
size 40 24 17
cell 0.25

wall front   0.05
wall back    0.30
wall left    0.10
wall right   0.10
wall floor   0.20
wall ceiling 0.10

# Two opposite corners, and then the absorption.
block  0  0    0    9  24    1    0.10   # stage
block  2  5   11   10  19   11.5  0.05   # canopy
block 13  2    0   22  22    0.5  0.60   # stalls, in three tiers
block 22  2    0   30  22    1    0.60
block 30  2    0   38  22    1.5  0.60
block 33  0    6   40  24    7    0.50   # rear balcony
block 14  0    6   33   2.5  7    0.40   # side balconies
block 14 21.5  6   33  24    7    0.40

source 5 11 2.5

seat front-row     14 12   1.7
seat mid-stalls    24 10   2.2
seat side-stalls   24  3   2.2
seat under-balcony 36 14   2.7
seat rear-balcony  35 12   8.2
seat side-balcony  20 22.5 8.2
