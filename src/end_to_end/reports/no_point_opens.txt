Cave: 1 x 1 x 2 cells, with 1 block of ore
Plan: 1 point, 1 loader, cutoff 30.00% over 1 bucket, time limit 1.00 h, seed 1

Totals                   Even  Richest
Recovery                 0.0%     0.0%
Dilution                    -        -
Grade drawn                 -        -
Ore blocks recovered        0        0
Ore blocks stranded         1        1
Waste blocks drawn          0        0
Buckets                     0        0
Time                  0:00:00  0:00:00
Loaders idle                -        -

So far   Even: recovery  dilution  Richest: recovery  dilution
0:00:00            0.0%         -               0.0%         -
0:00:00            0.0%         -               0.0%         -
0:00:00            0.0%         -               0.0%         -
0:00:00            0.0%         -               0.0%         -

Even, by point  Buckets  Ore  Waste  Grade  Opened  Finished  Status
A                     0    0      0      -       -         -  never opened

Richest, by point  Buckets  Ore  Waste  Grade  Opened  Finished  Status
A                        0    0      0      -       -         -  never opened

Cross section at y=1
z  Even: 1 stranded  Richest: 1 stranded
2  ·                 ·
1  ▲                 ▲
x  1                 1

█ stranded ore   · waste   # solid rock   ▲ loading point   (a blank is a void)
