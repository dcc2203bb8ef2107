Cave: 3 x 1 x 3 cells, with 7 blocks of ore
Plan: 2 points, 1 loader, cutoff 30.00% over 1 bucket, seed 1

Totals                   Even  Richest
Recovery                42.9%    42.9%
Dilution                25.0%    25.0%
Grade drawn             42.5%    42.5%
Ore blocks recovered        3        3
Ore blocks stranded         4        4
Waste blocks drawn          1        1
Buckets                     5        5
Time                  0:13:00  0:13:00
Loaders idle             0.0%     0.0%

So far   Even: recovery  dilution  Richest: recovery  dilution
0:03:15           28.6%      0.0%              28.6%      0.0%
0:06:30           28.6%     33.3%              42.9%      0.0%
0:09:45           42.9%     25.0%              42.9%      0.0%
0:13:00           42.9%     25.0%              42.9%     25.0%

Even, by point  Buckets  Ore  Waste  Grade  Status
A                     2    1      1  25.0%  closed: below cutoff
B                     3    2      0  60.0%  closed: ran dry

Richest, by point  Buckets  Ore  Waste  Grade  Status
A                        2    1      1  25.0%  closed: below cutoff
B                        3    2      0  60.0%  closed: ran dry

Cross section at y=1
z  Even: 4 stranded  Richest: 4 stranded
3  ·#█               ·#█
2  · █               · █
1  ▲▲█               ▲▲█
x  1                 1

Cross section at x=1
z  Even: 1 stranded  Richest: 1 stranded
3  ·                 ·
2  ·                 ·
1  ▲                 ▲
y  1                 1

█ stranded ore   · waste   # solid rock   ▲ loading point   (a blank is a void)
