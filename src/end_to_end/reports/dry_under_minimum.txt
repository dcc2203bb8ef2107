Cave: 2 x 1 x 4 cells, with 5 blocks of ore
Plan: 2 points, 1 loader, cutoff 30.00% over 1 bucket, seed 1

Totals                   Even  Richest
Recovery               100.0%   100.0%
Dilution                16.7%    16.7%
Grade drawn             43.3%    43.3%
Ore blocks recovered        5        5
Ore blocks stranded         0        0
Waste blocks drawn          1        1
Buckets                     7        7
Time                  0:14:00  0:14:00
Loaders idle             0.0%     0.0%

So far   Even: recovery  dilution  Richest: recovery  dilution
0:03:30           40.0%      0.0%              40.0%      0.0%
0:07:00           80.0%      0.0%              60.0%      0.0%
0:10:30          100.0%      0.0%             100.0%      0.0%
0:14:00          100.0%     16.7%             100.0%     16.7%

Even, by point  Buckets  Ore  Waste  Grade  Status
A                     3    2      0  40.0%  closed: ran dry, 1 short
B                     4    3      1  45.0%  closed: below cutoff

Richest, by point  Buckets  Ore  Waste  Grade  Status
A                        3    2      0  40.0%  closed: ran dry, 1 short
B                        4    3      1  45.0%  closed: below cutoff

Cross section at y=1
z  Even: 0 stranded  Richest: 0 stranded
4  ··                ··
3  #·                #·
2   ·                 ·
1  ▲▲                ▲▲
x  1                 1

█ stranded ore   · waste   # solid rock   ▲ loading point   (a blank is a void)
