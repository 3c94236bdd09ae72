Recommended: axle A5, seat high
  Warning: this rests on a typical adult's center of mass. If yours is further back, it may tip.

Setups that keep a 5.0° tipping margin, best first
                  Least    Peak  Average    Peak    Peak   Too
  #  Axle  Seat  margin  effort   effort    left   right  hard  Slips
  1  A5    high    5.4°     89%    25.8%  57.6 N  33.0 N     0      0
  2  A4    high    7.5°     94%    27.2%  61.0 N  31.7 N     0      0
  3  A3    low    10.1°     99%    29.4%  64.3 N  30.5 N     0      0
  4  A3    high    9.5°     99%    29.4%  64.3 N  30.3 N     0      0
  5  A2    low    12.2°    104%    31.2%  67.5 N  29.0 N     1      0
  6  A2    high   11.4°    104%    31.2%  67.5 N  28.8 N     1      0
  7  A1    low    14.2°    109%    33.0%  70.5 N  27.4 N     1      0
  8  A1    high   13.3°    109%    33.0%  70.6 N  27.2 N     1      0

Stretch by stretch, with axle A5, seat high
                           Rear load  Caster load     Hand force          Grip
  Stretch            Way       L / R        L / R          L / R  Effort  used  Margin
  1. Rua da Prata *  out   273 / 301     96 / 106   12.7 /  20.5     28%   11%    8.6°
                     back  280 / 254    127 / 115    7.9 /  -0.1     13%    7%   10.4°
  2. Largo da Sé *   out   368 / 276     74 /  55   57.6 /  33.0     89%   24%    5.4°
                     back  200 / 271    128 / 173  -19.8 /   6.1     29%   28%   12.9°
  Loads and forces are in newtons. A negative force brakes. A * marks the hardest stretches.

Hardest stretches
  2. Largo da Sé   out  89%  left pushes 57.6 N, right pushes 33.0 N
  1. Rua da Prata  out  28%  left pushes 12.7 N, right pushes 20.5 N

No stretch is beyond your strength with axle A5, seat high.

These are estimates to discuss with a fitter, and no guarantee against tipping. They assume a
steady speed on even pavement, with no curbs, hard pushes or sudden stops.
Turning on a tilt, or changing your bags, can cost several degrees of margin.
Your profile gives no center of mass, so a typical adult's was used. Yours may differ.
