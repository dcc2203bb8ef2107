Cave: 3 x 1 x 9 cells, with 18 blocks of ore
Plan: 3 points, 1 loader, cutoff 30.00% over 2 buckets, time limit 0.36 h, seed 1

Totals                   Even  Richest
Recovery                55.6%    55.6%
Dilution                 9.1%     9.1%
Grade drawn             46.4%    50.9%
Ore blocks recovered       10       10
Ore blocks stranded         8        8
Waste blocks drawn          1        1
Buckets                    11       11
Time                  0:22:00  0:22:00
Loaders idle             0.0%     0.0%

So far   Even: recovery  dilution  Richest: recovery  dilution
0:05:30           16.7%      0.0%              16.7%      0.0%
0:11:00           27.8%     16.7%              33.3%      0.0%
0:16:30           44.4%     11.1%              50.0%      0.0%
0:22:00           55.6%      9.1%              55.6%      9.1%

Even, by point  Buckets  Ore  Waste  Grade   Opened  Finished  Status
A                     6    6      0  60.0%  0:00:00         -  still open
B                     3    2      1  26.7%  0:00:00   0:12:00  closed: below cutoff
C                     2    2      0  35.0%  0:12:00         -  still open

Richest, by point  Buckets  Ore  Waste  Grade   Opened  Finished  Status
A                        9    8      1  53.3%  0:00:00         -  still open
B                        2    2      0  40.0%  0:00:00         -  still open
C                        0    0      0      -        -         -  never opened

Cross section at y=1
z  Even: 8 stranded  Richest: 8 stranded
9  ···               ···
8  ···               ··█
7  ···               ··█
6  ··█               ··█
5  ··█               ··█
4  ··█               ··█
3  ··█               ··█
2  █·█               ··█
1  ▲▲▲               ▲▲▲
x  1                 1

█ stranded ore   · waste   # solid rock   ▲ loading point   (a blank is a void)
