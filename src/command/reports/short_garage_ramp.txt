Recommended: axle A2, seat low
  Warning: it's beyond your strength on 1 stretch.

Weigh-in: you are 64.5 kg, centered 178 mm forward, 6 mm left and 271 mm up
               Axle  Seat  Rear scales  Caster scales  Margin  Peak effort
  Weighed      A2    high      48.3 kg        28.3 kg    4.7°          97%  ruled out
  Recommended  A2    low       48.3 kg        28.3 kg    5.4°          97%
  Before riding, weigh again in the recommended setup. If a total is over 2 kg off, redo the weigh-in.

Setups that keep a 5.0° tipping margin, best first
                  Least    Peak  Average    Peak    Peak   Too
  #  Axle  Seat  margin  effort   effort    left   right  hard  Slips
  1  A2    low     5.4°     97%    30.6%  62.8 N  50.8 N     1      0
  2  A1    low     7.4°    102%    32.3%  66.0 N  52.7 N     2      0
  3  A1    high    6.6°    102%    32.3%  66.0 N  52.7 N     2      0

Ruled out, for a margin below 5.0°
  Axle  Seat  Margin  Would tip  Where
  A2    high    4.7°  backward   8. Garage ramp, on the way out
  A3    low     3.4°  backward   8. Garage ramp, on the way out
  A3    high    2.8°  backward   8. Garage ramp, on the way out
  A4    high    0.8°  backward   8. Garage ramp, on the way out
  A5    high   -1.2°  backward   8. Garage ramp, on the way out

Stretch by stretch, with axle A2, seat low
                                   Rear load  Caster load     Hand force          Grip
  Stretch                    Way       L / R        L / R          L / R  Effort  used  Margin
  1. Praça do Comércio       out   254 / 258    133 / 135    0.9 /   6.0      8%    4%   14.0°
                             back  267 / 245    140 / 129    6.1 /   0.8     10%    4%   14.0°
  2. Rua da Prata            out   258 / 274    120 / 128   12.2 /  22.4     30%   13%   12.8°
                             back  266 / 233    150 / 131   10.0 /  -1.1     16%    8%   14.5°
  3. Rua da Conceição        out   297 / 249    128 / 107   27.8 /  11.4     43%   12%   12.1°
                             back  227 / 254    141 / 158  -14.6 /   1.6     21%   11%   15.6°
  4. Largo da Madalena *     out   272 / 318     87 / 101   30.7 /  50.8     68%   28%    9.7°
                             back  245 / 194    189 / 150   -8.5 / -29.6     37%   34%   17.7°
  5. Rua de Santo António *  out   295 / 313     82 /  87   40.9 /  49.9     67%   18%    8.7°
                             back  221 / 194    193 / 169  -27.6 / -37.1     47%   25%   19.0°
  6. Largo da Sé *           out   339 / 245    112 /  81   62.8 /  27.6     97%   29%    9.9°
                             back  198 / 256    142 / 183  -21.5 /  13.4     31%   30%   16.8°
  7. Cruzes da Sé            out   229 / 243    149 / 159  -11.8 /  -0.8     17%   15%   16.0°
                             back  297 / 261    118 / 103   33.8 /  22.1     52%   18%   11.4°
  8. Garage ramp (short)     out   339 / 328     54 /  52   70.2 /  67.9    108%   23%    5.4°  too hard
                             back  177 / 170    216 / 208  -61.4 / -59.4     88%   40%   16.9°
  Loads and forces are in newtons. A negative force brakes. A * marks the hardest stretches.
  A stretch marked (short) is 2.0 m or less, and is left out of the ranking's efforts.

Hardest stretches
  6. Largo da Sé           out  97%  left pushes 62.8 N, right pushes 27.6 N
  4. Largo da Madalena     out  68%  left pushes 30.7 N, right pushes 50.8 N
  5. Rua de Santo António  out  67%  left pushes 40.9 N, right pushes 49.9 N

Beyond your strength with axle A2, seat low, in route order
  8. Garage ramp  out  108%  left pushes 70.2 N, right pushes 67.9 N

These are estimates to discuss with a fitter, and no guarantee against tipping. They assume a
steady speed on even pavement, with no curbs, hard pushes or sudden stops.
Turning on a tilt, or changing your bags, can cost several degrees of margin.
