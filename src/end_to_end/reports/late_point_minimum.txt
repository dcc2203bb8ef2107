Cave: 3 x 1 x 9 cells, with 24 blocks of ore
Plan: 3 points, 1 loader, cutoff 30.00% over 1 bucket, time limit 0.30 h, seed 1

Totals                   Even  Richest
Recovery                37.5%    37.5%
Dilution                 0.0%     0.0%
Grade drawn             55.6%    53.3%
Ore blocks recovered        9        9
Ore blocks stranded        15       15
Waste blocks drawn          0        0
Buckets                     9        9
Time                  0:18:00  0:18:00
Loaders idle             0.0%     0.0%

So far   Even: recovery  dilution  Richest: recovery  dilution
0:04:30           12.5%      0.0%              12.5%      0.0%
0:09:00           20.8%      0.0%              20.8%      0.0%
0:13:30           29.2%      0.0%              29.2%      0.0%
0:18:00           37.5%      0.0%              37.5%      0.0%

Even, by point  Buckets  Ore  Waste  Grade   Opened  Finished  Status
A                     7    7      0  60.0%  0:00:00         -  still open
B                     2    2      0  40.0%  0:08:00         -  still open, 1 short
C                     0    0      0      -        -         -  never opened, 1,200 short

Richest, by point  Buckets  Ore  Waste  Grade   Opened  Finished  Status
A                        6    6      0  60.0%  0:00:00         -  still open
B                        3    3      0  40.0%  0:08:00         -  still open
C                        0    0      0      -        -         -  never opened, 1,200 short

Cross section at y=1
z  Even: 15 stranded  Richest: 15 stranded
9  ···                ···
8  ··█                ··█
7  ··█                ··█
6  ·██                ··█
5  ·██                ·██
4  ·██                ·██
3  ·██                ·██
2  ·██                ███
1  ▲▲▲                ▲▲▲
x  1                  1

█ stranded ore   · waste   # solid rock   ▲ loading point   (a blank is a void)
