Cave: 3 x 1 x 7 cells, with 18 blocks of ore
Plan: 3 points, 2 loaders, cutoff 30.00% over 1 bucket, time limit 0.10 h, seed 1

Totals                   Even  Richest
Recovery                33.3%    33.3%
Dilution                 0.0%     0.0%
Grade drawn             50.0%    50.0%
Ore blocks recovered        6        6
Ore blocks stranded        12       12
Waste blocks drawn          0        0
Buckets                     6        6
Time                  0:06:30  0:06:00
Loaders idle             7.7%     0.0%

So far   Even: recovery  dilution  Richest: recovery  dilution
0:01:37           11.1%      0.0%              11.1%      0.0%
0:03:15           22.2%      0.0%              22.2%      0.0%
0:04:52           27.8%      0.0%              33.3%      0.0%
0:06:30           33.3%      0.0%              33.3%      0.0%

Even, by point  Buckets  Ore  Waste  Grade  Status
A                     2    2      0  60.0%  still open
B                     2    2      0  40.0%  still open
C                     2    2      0  50.0%  still open

Richest, by point  Buckets  Ore  Waste  Grade  Status
A                        2    2      0  60.0%  still open
B                        2    2      0  40.0%  still open
C                        2    2      0  50.0%  still open

Cross section at y=1
z  Even: 12 stranded  Richest: 12 stranded
7  ···                ···
6  ···                ···
5  ···                ···
4  ███                ███
3  ███                ███
2  ███                ███
1  ▲▲▲                ▲▲▲
x  1                  1

█ stranded ore   · waste   # solid rock   ▲ loading point   (a blank is a void)
