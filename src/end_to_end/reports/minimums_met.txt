Cave: 3 x 1 x 3 cells, with 5 blocks of ore
Plan: 3 points, 1 loader, cutoff 30.00% over 1 bucket, seed 1

Totals                   Even  Richest
Recovery               100.0%   100.0%
Dilution                44.4%    44.4%
Grade drawn             30.6%    30.6%
Ore blocks recovered        5        5
Ore blocks stranded         0        0
Waste blocks drawn          4        4
Buckets                     9        9
Time                  0:18:00  0:18:00
Loaders idle             0.0%     0.0%

So far   Even: recovery  dilution  Richest: recovery  dilution
0:04:30           60.0%      0.0%              60.0%      0.0%
0:09:00           80.0%     20.0%              80.0%     20.0%
0:13:30          100.0%     28.6%             100.0%     28.6%
0:18:00          100.0%     44.4%             100.0%     44.4%

Even, by point  Buckets  Ore  Waste  Grade  Status
A                     3    2      1  26.7%  closed: below cutoff
B                     3    1      2  31.7%  closed: below cutoff
C                     3    2      1  33.3%  closed: below cutoff

Richest, by point  Buckets  Ore  Waste  Grade  Status
A                        3    2      1  26.7%  closed: below cutoff
B                        3    1      2  31.7%  closed: below cutoff
C                        3    2      1  33.3%  closed: below cutoff

Cross section at y=1
z  Even: 0 stranded  Richest: 0 stranded
3  ···               ···
2  ···               ···
1  ▲▲▲               ▲▲▲
x  1                 1

█ stranded ore   · waste   # solid rock   ▲ loading point   (a blank is a void)
