Cave: 2 x 1 x 3 cells, with 4 blocks of ore
Plan: 2 points, 1 loader, cutoff 30.00% over 1 bucket, seed 1

Totals                   Even  Richest
Recovery               100.0%   100.0%
Dilution                20.0%    20.0%
Grade drawn             34.0%    34.0%
Ore blocks recovered        4        4
Ore blocks stranded         0        0
Waste blocks drawn          1        1
Buckets                     5        5
Time                  0:10:00  0:10:00
Loaders idle             0.0%     0.0%

So far   Even: recovery  dilution  Richest: recovery  dilution
0:02:30           50.0%      0.0%              50.0%      0.0%
0:05:00           75.0%      0.0%              75.0%      0.0%
0:07:30          100.0%      0.0%             100.0%      0.0%
0:10:00          100.0%     20.0%             100.0%     20.0%

Even, by point  Buckets  Ore  Waste  Grade  Status
A                     3    2      1  36.7%  closed: below cutoff
a                     2    2      0  30.0%  closed: below cutoff

Richest, by point  Buckets  Ore  Waste  Grade  Status
A                        3    2      1  36.7%  closed: below cutoff
a                        2    2      0  30.0%  closed: below cutoff

Cross section at y=1
z  Even: 0 stranded  Richest: 0 stranded
3  ··                ··
2  ··                ··
1  ▲▲                ▲▲
x  1                 1

█ stranded ore   · waste   # solid rock   ▲ loading point   (a blank is a void)
