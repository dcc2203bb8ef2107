Cave: 3 x 2 x 8 cells, with 7 blocks of ore
Plan: 1 point, 1 loader, cutoff 30.00% over 5 buckets, seed 1

Totals                   Even  Richest
Recovery               100.0%   100.0%
Dilution                65.0%    65.0%
Grade drawn             19.7%    19.7%
Ore blocks recovered        7        7
Ore blocks stranded         0        0
Waste blocks drawn         13       13
Buckets                     5        5
Time                  0:10:00  0:10:00
Loaders idle             0.0%     0.0%

So far   Even: recovery  dilution  Richest: recovery  dilution
0:02:30          100.0%     12.5%             100.0%     12.5%
0:05:00          100.0%     41.7%             100.0%     41.7%
0:07:30          100.0%     56.3%             100.0%     56.3%
0:10:00          100.0%     65.0%             100.0%     65.0%

Even, by point  Buckets  Ore  Waste  Grade  Status
A                     5    7     13  19.7%  closed: below cutoff

Richest, by point  Buckets  Ore  Waste  Grade  Status
A                        5    7     13  19.7%  closed: below cutoff

Cross section at y=2
z  Even: 0 stranded  Richest: 0 stranded
8  ##·               ##·
7  ##·               ##·
6  ##·               ##·
5  ##·               ##·
4  ##·               ##·
3  ##·               ##·
2  ##·               ##·
1  ##▲               ##▲
x  1                 1

Cross section at x=3
z  Even: 0 stranded  Richest: 0 stranded
8  #·                #·
7  #·                #·
6  #·                #·
5  #·                #·
4  #·                #·
3  #·                #·
2  #·                #·
1  #▲                #▲
y  1                 1

█ stranded ore   · waste   # solid rock   ▲ loading point   (a blank is a void)
