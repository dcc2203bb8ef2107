Cave: 3 x 1 x 2 cells, with 3 blocks of ore
Plan: 3 points, 1 loader, cutoff 30.00% over 1 bucket, time limit 0.10 h, seed 1

Totals                   Even  Richest
Recovery                33.3%    33.3%
Dilution                50.0%    50.0%
Grade drawn             30.0%    30.0%
Ore blocks recovered        1        1
Ore blocks stranded         2        2
Waste blocks drawn          1        1
Buckets                     2        2
Time                  0:04:00  0:04:00
Loaders idle             0.0%     0.0%

So far   Even: recovery  dilution  Richest: recovery  dilution
0:01:00           33.3%      0.0%              33.3%      0.0%
0:02:00           33.3%      0.0%              33.3%      0.0%
0:03:00           33.3%     50.0%              33.3%     50.0%
0:04:00           33.3%     50.0%              33.3%     50.0%

Even, by point  Buckets  Ore  Waste  Grade   Opened  Finished  Status
A                     2    1      1  30.0%  0:00:00   0:04:00  closed: below cutoff
B                     0    0      0      -        -         -  never opened
C                     0    0      0      -        -         -  never opened

Richest, by point  Buckets  Ore  Waste  Grade   Opened  Finished  Status
A                        2    1      1  30.0%  0:00:00   0:04:00  closed: below cutoff
B                        0    0      0      -        -         -  never opened
C                        0    0      0      -        -         -  never opened

Cross section at y=1
z  Even: 2 stranded  Richest: 2 stranded
2  ···               ···
1  ▲▲▲               ▲▲▲
x  1                 1

█ stranded ore   · waste   # solid rock   ▲ loading point   (a blank is a void)
