Recommended: axle A3, seat low
  Warning: it's beyond your strength on 1 stretch.

Weigh-in: you are 64.5 kg, centered 178 mm forward, 6 mm left and 271 mm up
               Axle  Seat  Rear scales  Caster scales  Margin  Peak effort
  Weighed      A2    high      48.3 kg        28.3 kg    8.0°          97%
  Recommended  A3    low       50.8 kg        25.8 kg    6.7°          92%
  Before riding, weigh again in the recommended setup. If a total is over 2 kg off, redo the weigh-in.

Setups that keep a 4.5° tipping margin, best first
                  Least    Peak  Average    Peak    Peak   Too
  #  Axle  Seat  margin  effort   effort    left   right  hard  Slips
  1  A3    low     6.7°     92%    29.4%  59.5 N  48.9 N     1      0
  2  A3    high    6.1°     92%    29.4%  59.5 N  48.8 N     1      0
  3  A2    low     8.7°     97%    30.6%  62.8 N  50.8 N     1      0
  4  A2    high    8.0°     97%    30.6%  62.8 N  50.8 N     1      0
  5  A1    low    10.7°    102%    32.3%  66.0 N  52.7 N     2      0
  6  A1    high    9.9°    102%    32.3%  66.0 N  52.7 N     2      0

Ruled out, for a margin below 4.5°
  Axle  Seat  Margin  Would tip  Where
  A4    high    4.1°  backward   6. Rua de Santo António, on the way out
  A5    high    2.1°  backward   6. Rua de Santo António, on the way out

Stretch by stretch, with axle A3, seat low
                                   Rear load  Caster load     Hand force          Grip
  Stretch                    Way       L / R        L / R          L / R  Effort  used  Margin
  1. Praça do Comércio       out   268 / 271    120 / 121    1.2 /   5.5      8%    3%   11.9°
                             back  281 / 258    126 / 116    5.6 /   1.1      9%    3%   11.9°
  2. Rua da Prata            out   272 / 289    107 / 113   12.6 /  21.3     29%   12%   10.8°
                             back  280 / 246    135 / 119    8.8 /  -0.7     14%    8%   12.5°
  3. Driveway (short)        out   396 / 181    134 /  61   68.6 /  -4.9    106%   43%    9.6°  too hard
                             back  167 / 341     87 / 177  -29.4 /  44.0     59%   54%   13.0°
  4. Rua da Conceição        out   313 / 262    112 /  94   26.4 /  12.3     41%   11%   10.1°
                             back  239 / 267    129 / 144  -13.6 /   0.3     20%   11%   13.5°
  5. Largo da Madalena *     out   287 / 335     72 /  84   31.8 /  48.8     66%   25%    7.6°
                             back  257 / 204    176 / 140  -10.4 / -28.4     36%   31%   15.7°
  6. Rua de Santo António *  out   311 / 330     66 /  70   41.4 /  48.9     66%   17%    6.7°
                             back  233 / 204    182 / 159  -28.6 / -36.6     46%   23%   17.0°
  7. Largo da Sé *           out   357 / 259     94 /  68   59.5 /  29.1     92%   26%    7.9°
                             back  208 / 269    131 / 169  -19.9 /  10.4     29%   28%   14.7°
  8. Cruzes da Sé            out   241 / 256    137 / 146  -11.4 /  -1.8     17%   14%   13.9°
                             back  313 / 275    102 /  89   32.7 /  22.5     51%   16%    9.4°
  Loads and forces are in newtons. A negative force brakes. A * marks the hardest stretches.
  A stretch marked (short) is 2.5 m or less, and is left out of the ranking's efforts.

Hardest stretches
  7. Largo da Sé           out  92%  left pushes 59.5 N, right pushes 29.1 N
  5. Largo da Madalena     out  66%  left pushes 31.8 N, right pushes 48.8 N
  6. Rua de Santo António  out  66%  left pushes 41.4 N, right pushes 48.9 N

Beyond your strength with axle A3, seat low, in route order
  3. Driveway  out  106%  left pushes 68.6 N, right brakes 4.9 N

These are estimates to discuss with a fitter, and no guarantee against tipping. They assume a
steady speed on even pavement, with no curbs, hard pushes or sudden stops.
Turning on a tilt, or changing your bags, can cost several degrees of margin.
