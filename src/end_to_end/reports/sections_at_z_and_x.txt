Cave: 2 x 2 x 3 cells, with 7 blocks of ore
Plan: 2 points, 1 loader, cutoff 30.00% over 1 bucket, seed 1

Totals                   Even  Richest
Recovery                42.9%    42.9%
Dilution                40.0%    40.0%
Grade drawn             34.0%    34.0%
Ore blocks recovered        3        3
Ore blocks stranded         4        4
Waste blocks drawn          2        2
Buckets                     5        5
Time                  0:10:00  0:10:00
Loaders idle             0.0%     0.0%

So far   Even: recovery  dilution  Richest: recovery  dilution
0:02:30           28.6%      0.0%              28.6%      0.0%
0:05:00           42.9%      0.0%              42.9%      0.0%
0:07:30           42.9%     25.0%              42.9%     25.0%
0:10:00           42.9%     40.0%              42.9%     40.0%

Even, by point  Buckets  Ore  Waste  Grade  Status
A                     3    2      1  36.7%  closed: below cutoff
B                     2    1      1  30.0%  closed: below cutoff

Richest, by point  Buckets  Ore  Waste  Grade  Status
A                        3    2      1  36.7%  closed: below cutoff
B                        2    1      1  30.0%  closed: below cutoff

Cross section at z=2
y  Even: 1 stranded  Richest: 1 stranded
1  ·#                ·#
2  █·                █·
x  1                 1

Cross section at x=2
z  Even: 2 stranded  Richest: 2 stranded
3  ··                ··
2  #·                #·
1  █▲                █▲
y  1                 1

█ stranded ore   · waste   # solid rock   ▲ loading point   (a blank is a void)
