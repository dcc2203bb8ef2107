Cave: 2 x 1 x 4 cells, with 5 blocks of ore
Plan: 2 points, 1 loader, cutoff 30.00% over 1 bucket, time limit 0.10 h, seed 7

Totals                   Even  Richest
Recovery                40.0%    60.0%
Dilution                33.3%     0.0%
Grade drawn             36.7%    53.3%
Ore blocks recovered        2        3
Ore blocks stranded         3        2
Waste blocks drawn          1        0
Buckets                     3        3
Time                  0:06:00  0:06:00
Loaders idle             0.0%     0.0%

Over 3 seeds                  Even         Richest
Recovery, overall            40.0%           60.0%
Recovery, range     40.0% to 40.0%  60.0% to 60.0%
Recovery, runs won               0               3
Dilution, overall            33.3%            0.0%
Dilution, range     33.3% to 33.3%    0.0% to 0.0%
Dilution, runs won               0               3

So far   Even: recovery  dilution  Richest: recovery  dilution
0:01:30           20.0%      0.0%              20.0%      0.0%
0:03:00           40.0%      0.0%              40.0%      0.0%
0:04:30           40.0%     33.3%              60.0%      0.0%
0:06:00           40.0%     33.3%              60.0%      0.0%

Even, by point  Buckets  Ore  Waste  Grade  Status
A                     2    1      1  25.0%  closed: below cutoff
B                     1    1      0  60.0%  still open

Richest, by point  Buckets  Ore  Waste  Grade  Status
A                        1    1      0  40.0%  still open
B                        2    2      0  60.0%  still open

Cross section at y=1
z  Even: 3 stranded  Richest: 2 stranded
4  ··                ··
3  ··                ··
2  ·█                █·
1  ▲▲                ▲▲
x  1                 1

█ stranded ore   · waste   # solid rock   ▲ loading point   (a blank is a void)
