Cave: 2 x 1 x 3 cells, with 4 blocks of ore
Plan: 2 points, 2 loaders, cutoff 30.00% over 1 bucket, seed 1

Totals                   Even  Richest
Recovery               100.0%   100.0%
Dilution                33.3%    33.3%
Grade drawn             35.0%    35.0%
Ore blocks recovered        4        4
Ore blocks stranded         0        0
Waste blocks drawn          2        2
Buckets                     6        6
Time                  0:21:00  0:21:00
Loaders idle            73.8%    73.8%

So far   Even: recovery  dilution  Richest: recovery  dilution
0:05:15           50.0%     33.3%              50.0%     33.3%
0:10:30           50.0%     33.3%              50.0%     33.3%
0:15:45           50.0%     33.3%              50.0%     33.3%
0:21:00          100.0%     33.3%             100.0%     33.3%

Even, by point  Buckets  Ore  Waste  Grade   Opened  Finished  Status
R1                    3    2      1  36.7%  0:00:00   0:06:00  closed: below cutoff
R2                    3    2      1  33.3%  0:16:00   0:21:00  closed: below cutoff

Richest, by point  Buckets  Ore  Waste  Grade   Opened  Finished  Status
R1                       3    2      1  36.7%  0:00:00   0:06:00  closed: below cutoff
R2                       3    2      1  33.3%  0:16:00   0:21:00  closed: below cutoff

Cross section at y=1
z  Even: 0 stranded  Richest: 0 stranded
3  ··                ··
2  ··                ··
1  ▲▲                ▲▲
x  1                 1

█ stranded ore   · waste   # solid rock   ▲ loading point   (a blank is a void)
