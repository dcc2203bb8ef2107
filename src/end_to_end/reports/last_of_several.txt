Cave: 2 x 1 x 5 cells, with 7 blocks of ore
Plan: 3 points, 2 loaders, cutoff 30.00% over 1 bucket, seed 1

Totals                   Even  Richest
Recovery                71.4%    71.4%
Dilution                37.5%    37.5%
Grade drawn             36.3%    36.3%
Ore blocks recovered        5        5
Ore blocks stranded         2        2
Waste blocks drawn          3        3
Buckets                     8        8
Time                  0:15:00  0:15:00
Loaders idle            40.0%    40.0%

So far   Even: recovery  dilution  Richest: recovery  dilution
0:03:45           42.9%     25.0%              42.9%     25.0%
0:07:30           57.1%     33.3%              57.1%     33.3%
0:11:15           71.4%     28.6%              71.4%     28.6%
0:15:00           71.4%     37.5%              71.4%     37.5%

Even, by point  Buckets  Ore  Waste  Grade   Opened  Finished  Status
Low                   3    2      1  40.0%  0:06:00   0:15:00  closed: below cutoff
U1                    3    2      1  36.7%  0:00:00   0:06:00  closed: below cutoff
U2                    2    1      1  30.0%  0:00:45   0:04:00  closed: below cutoff

Richest, by point  Buckets  Ore  Waste  Grade   Opened  Finished  Status
Low                      3    2      1  40.0%  0:06:00   0:15:00  closed: below cutoff
U1                       3    2      1  36.7%  0:00:00   0:06:00  closed: below cutoff
U2                       2    1      1  30.0%  0:00:45   0:03:45  closed: below cutoff

Cross section at y=1
z  Even: 2 stranded  Richest: 2 stranded
5  ··                ··
4  ··                ··
3  ▲▲                ▲▲
2  ·█                ·█
1  ▲█                ▲█
x  1                 1

█ stranded ore   · waste   # solid rock   ▲ loading point   (a blank is a void)
