Cave: 4 x 1 x 3 cells, with 6 blocks of ore
Plan: 1 point, 1 loader, cutoff 30.00% over 1 bucket, seed 1

Totals                   Even  Richest
Recovery                33.3%    33.3%
Dilution                 0.0%     0.0%
Grade drawn             56.0%    56.0%
Ore blocks recovered        2        2
Ore blocks stranded         4        4
Waste blocks drawn          0        0
Buckets                     1        1
Time                  0:02:00  0:02:00
Loaders idle             0.0%     0.0%

So far   Even: recovery  dilution  Richest: recovery  dilution
0:00:30           33.3%      0.0%              33.3%      0.0%
0:01:00           33.3%      0.0%              33.3%      0.0%
0:01:30           33.3%      0.0%              33.3%      0.0%
0:02:00           33.3%      0.0%              33.3%      0.0%

Even, by point  Buckets  Ore  Waste  Grade  Status
A                     1    2      0  56.0%  closed: ran dry

Richest, by point  Buckets  Ore  Waste  Grade  Status
A                        1    2      0  56.0%  closed: ran dry

Cross section at y=1
z  Even: 4 stranded  Richest: 4 stranded
3  ####              ####
2  █# █              █# █
1  #▲██              #▲██
x  1                 1

█ stranded ore   · waste   # solid rock   ▲ loading point   (a blank is a void)
