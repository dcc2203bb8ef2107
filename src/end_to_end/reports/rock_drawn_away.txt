Cave: 2 x 1 x 3 cells, with 3 blocks of ore
Plan: 3 points, 1 loader, cutoff 30.00% over 1 bucket, seed 1

Totals                   Even  Richest
Recovery               100.0%   100.0%
Dilution                25.0%    25.0%
Grade drawn             37.5%    37.5%
Ore blocks recovered        3        3
Ore blocks stranded         0        0
Waste blocks drawn          1        1
Buckets                     6        6
Time                  0:12:00  0:12:00
Loaders idle             5.6%     5.6%

So far   Even: recovery  dilution  Richest: recovery  dilution
0:03:00           66.7%      0.0%              66.7%      0.0%
0:06:00           66.7%      0.0%              66.7%      0.0%
0:09:00          100.0%      0.0%             100.0%      0.0%
0:12:00          100.0%     25.0%             100.0%     25.0%

Even, by point  Buckets  Ore  Waste  Grade   Opened  Finished  Status
Low                   3    2      0  55.0%  0:00:00   0:06:00  closed: ran dry
High                  1    0      0      -  0:06:00   0:07:20  closed: ran dry
Next                  2    1      1  20.0%  0:08:00   0:12:00  closed: below cutoff

Richest, by point  Buckets  Ore  Waste  Grade   Opened  Finished  Status
Low                      3    2      0  55.0%  0:00:00   0:06:00  closed: ran dry
High                     1    0      0      -  0:06:00   0:07:20  closed: ran dry
Next                     2    1      1  20.0%  0:08:00   0:12:00  closed: below cutoff

Cross section at y=1
z  Even: 0 stranded  Richest: 0 stranded
3  #·                #·
2  ▲·                ▲·
1  ▲▲                ▲▲
x  1                 1

█ stranded ore   · waste   # solid rock   ▲ loading point   (a blank is a void)
