Cave: 3 x 1 x 7 cells, with 18 blocks of ore
Plan: 3 points, 2 loaders, cutoff 30.00% over 1 bucket, time limit 0.20 h, seed 1

Totals                   Even  Richest
Recovery                66.7%    66.7%
Dilution                 0.0%     0.0%
Grade drawn             50.0%    50.8%
Ore blocks recovered       12       12
Ore blocks stranded         6        6
Waste blocks drawn          0        0
Buckets                    12       12
Time                  0:12:30  0:12:00
Loaders idle             4.0%     0.0%

So far   Even: recovery  dilution  Richest: recovery  dilution
0:03:07           22.2%      0.0%              22.2%      0.0%
0:06:15           33.3%      0.0%              33.3%      0.0%
0:09:22           55.6%      0.0%              55.6%      0.0%
0:12:30           66.7%      0.0%              66.7%      0.0%

Even, by point  Buckets  Ore  Waste  Grade  Status
A                     4    4      0  50.0%  still open
B                     4    4      0  40.0%  still open
C                     4    4      0  60.0%  still open

Richest, by point  Buckets  Ore  Waste  Grade  Status
A                        3    3      0  50.0%  still open
B                        4    4      0  40.0%  still open
C                        5    5      0  60.0%  still open

Cross section at y=1
z  Even: 6 stranded  Richest: 6 stranded
7  ···               ···
6  ···               ···
5  ···               ···
4  ···               ···
3  ···               █··
2  ███               ██·
1  ▲▲▲               ▲▲▲
x  1                 1

█ stranded ore   · waste   # solid rock   ▲ loading point   (a blank is a void)
