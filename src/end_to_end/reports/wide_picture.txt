Cave: 46 x 1 x 1 cells, with 46 blocks of ore
Plan: 1 point, 1 loader, cutoff 30.00% over 1 bucket, seed 1

Totals                   Even  Richest
Recovery                 2.2%     2.2%
Dilution                50.0%    50.0%
Grade drawn             30.0%    30.0%
Ore blocks recovered        1        1
Ore blocks stranded        45       45
Waste blocks drawn          1        1
Buckets                     2        2
Time                  0:04:00  0:04:00
Loaders idle             0.0%     0.0%

So far   Even: recovery  dilution  Richest: recovery  dilution
0:01:00            2.2%      0.0%               2.2%      0.0%
0:02:00            2.2%      0.0%               2.2%      0.0%
0:03:00            2.2%     50.0%               2.2%     50.0%
0:04:00            2.2%     50.0%               2.2%     50.0%

Even, by point  Buckets  Ore  Waste  Grade  Status
A                     2    1      1  30.0%  closed: below cutoff

Richest, by point  Buckets  Ore  Waste  Grade  Status
A                        2    1      1  30.0%  closed: below cutoff

Cross section at y=1
z  Even: 45 stranded
1  ████▲█████████████████████████████████████████
x  1   5    10   15   20   25   30   35   40   45
z  Richest: 45 stranded
1  ████▲█████████████████████████████████████████
x  1   5    10   15   20   25   30   35   40   45

█ stranded ore   · waste   # solid rock   ▲ loading point   (a blank is a void)
