Recommended: axle A5, seat high
  Warning: this rests on a typical adult's center of mass. If yours is further back, it may tip.

Setups that keep a 6.5° tipping margin, best first
                  Least    Peak  Average    Peak    Peak   Too
  #  Axle  Seat  margin  effort   effort    left   right  hard  Slips
  1  A5    high    7.8°     99%    29.2%  64.1 N  33.2 N     0      0
  2  A4    high    9.8°    104%    31.1%  67.5 N  31.7 N     1      0
  3  A3    low    12.6°    109%    32.9%  70.8 N  30.4 N     1      0
  4  A3    high   11.8°    109%    32.9%  70.8 N  30.1 N     1      0
  5  A2    low    14.6°    114%    35.1%  74.0 N  28.7 N     1      0
  6  A2    high   13.7°    114%    35.1%  74.1 N  28.5 N     1      0
  7  A1    low    16.6°    119%    36.5%  77.2 N  27.4 N     1      0
  8  A1    high   15.6°    119%    36.5%  77.2 N  27.5 N     1      0

Stretch by stretch, with axle A5, seat high
                           Rear load  Caster load     Hand force          Grip
  Stretch            Way       L / R        L / R          L / R  Effort  used  Margin
  1. Rua da Prata *  out   257 / 283    126 / 139   13.0 /  22.9     31%   13%   11.0°
                     back  262 / 238    160 / 145    9.8 /  -0.2     16%    8%   12.7°
  2. Largo da Sé *   out   350 / 262    109 /  81   64.1 /  33.2     99%   28%    7.8°
                     back  185 / 250    156 / 211  -21.7 /  10.6     31%   32%   15.2°
  Loads and forces are in newtons. A negative force brakes. A * marks the hardest stretches.

Hardest stretches
  2. Largo da Sé   out  99%  left pushes 64.1 N, right pushes 33.2 N
  1. Rua da Prata  out  31%  left pushes 13.0 N, right pushes 22.9 N

No stretch is beyond your strength with axle A5, seat high.

These are estimates to discuss with a fitter, and no guarantee against tipping. They assume a
steady speed on even pavement, with no curbs, hard pushes or sudden stops.
Turning on a tilt, or changing your bags, can cost several degrees of margin.
Your profile gives no center of mass, so a typical adult's was used. Yours may differ.
