Recommended: axle A5, seat high

Weigh-in: you are 64.5 kg, centered 213 mm forward, 6 mm left and 224 mm up
               Axle  Seat  Rear scales  Caster scales  Margin  Peak effort
  Weighed      A4    high      48.3 kg        28.3 kg    7.1°          94%
  Recommended  A5    high      51.2 kg        25.4 kg    5.0°          88%
  Before riding, weigh again in the recommended setup. If a total is over 2 kg off, redo the weigh-in.

Setups that keep a 5.0° tipping margin, best first
                  Least    Peak  Average    Peak    Peak   Too
  #  Axle  Seat  margin  effort   effort    left   right  hard  Slips
  1  A5    high    5.0°     88%    28.2%  57.0 N  48.1 N     0      0
  2  A4    high    7.1°     94%    29.6%  60.5 N  49.3 N     0      0
  3  A3    low     9.9°     99%    31.0%  63.8 N  51.3 N     0      0
  4  A3    high    9.2°     99%    31.0%  63.8 N  51.3 N     0      0
  5  A2    low    12.0°    104%    32.5%  67.0 N  53.2 N     1      0
  6  A2    high   11.2°    104%    32.5%  67.0 N  53.2 N     1      0
  7  A1    low    14.1°    108%    33.9%  70.1 N  55.1 N     1      0
  8  A1    high   13.1°    108%    33.9%  70.1 N  55.1 N     1      0

Stretch by stretch, with axle A5, seat high
                                   Rear load  Caster load     Hand force          Grip
  Stretch                    Way       L / R        L / R          L / R  Effort  used  Margin
  1. Praça do Comércio       out   272 / 275    116 / 117    1.4 /   5.1      7%    3%   10.3°
                             back  285 / 263    121 / 112    5.2 /   1.3      8%    3%   10.3°
  2. Rua da Prata            out   277 / 294    101 / 107   13.1 /  20.5     28%   11%    9.2°
                             back  284 / 249    132 / 116    8.1 /  -0.1     13%    7%   10.9°
  3. Rua da Conceição        out   320 / 268    105 /  88   25.4 /  13.1     40%   10%    8.5°
                             back  242 / 269    127 / 142  -12.7 /  -0.8     19%   10%   11.9°
  4. Largo da Madalena *     out   296 / 345     64 /  74   32.8 /  47.3     64%   24%    6.0°
                             back  257 / 204    177 / 140  -11.6 / -27.2     34%   31%   14.0°
  5. Rua de Santo António *  out   321 / 341     56 /  59   41.9 /  48.1     65%   16%    5.0°
                             back  231 / 202    184 / 161  -29.1 / -35.9     45%   23%   15.3°
  6. Largo da Sé *           out   367 / 267     83 /  61   57.0 /  30.5     88%   24%    6.2°
                             back  209 / 270    131 / 168  -18.0 /   8.4     26%   27%   13.1°
  7. Cruzes da Sé            out   243 / 258    135 / 144  -10.8 /  -2.5     16%   13%   12.3°
                             back  321 / 282     94 /  83   31.8 /  23.0     49%   16%    7.7°
  Loads and forces are in newtons. A negative force brakes. A * marks the hardest stretches.

Hardest stretches
  6. Largo da Sé           out  88%  left pushes 57.0 N, right pushes 30.5 N
  5. Rua de Santo António  out  65%  left pushes 41.9 N, right pushes 48.1 N
  4. Largo da Madalena     out  64%  left pushes 32.8 N, right pushes 47.3 N

No stretch is beyond your strength with axle A5, seat high.

These are estimates to discuss with a fitter, and no guarantee against tipping. They assume a
steady speed on even pavement, with no curbs, hard pushes or sudden stops.
Turning on a tilt, or changing your bags, can cost several degrees of margin.
