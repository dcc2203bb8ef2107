Cave: 2 x 1 x 7 cells, with 12 blocks of ore
Plan: 2 points, 1 loader, cutoff 30.00% over 1 bucket, time limit 0.20 h, seed 1

Totals                   Even  Richest
Recovery                50.0%    50.0%
Dilution                 0.0%     0.0%
Grade drawn             50.0%    53.3%
Ore blocks recovered        6        6
Ore blocks stranded         6        6
Waste blocks drawn          0        0
Buckets                     6        6
Time                  0:12:00  0:12:00
Loaders idle             0.0%     0.0%

So far   Even: recovery  dilution  Richest: recovery  dilution
0:03:00           16.7%      0.0%              16.7%      0.0%
0:06:00           25.0%      0.0%              25.0%      0.0%
0:09:00           41.7%      0.0%              41.7%      0.0%
0:12:00           50.0%      0.0%              50.0%      0.0%

Even, by point  Buckets  Ore  Waste  Grade  Status
A                     3    3      0  60.0%  still open
B                     3    3      0  40.0%  still open

Richest, by point  Buckets  Ore  Waste  Grade  Status
A                        4    4      0  60.0%  still open
B                        2    2      0  40.0%  still open

Cross section at y=1
z  Even: 6 stranded  Richest: 6 stranded
7  ··                ··
6  ··                ··
5  ··                ··
4  ··                ·█
3  ██                ·█
2  ██                ██
1  ▲▲                ▲▲
x  1                 1

█ stranded ore   · waste   # solid rock   ▲ loading point   (a blank is a void)
