Recommended: axle A2, seat low

Setups that keep a 5.0° tipping margin, best first
                  Least    Peak  Average    Peak    Peak   Too
  #  Axle  Seat  margin  effort   effort    left   right  hard  Slips
  1  A2    low    10.8°     34%    22.4%  30.5 N  25.5 N     0      0
  2  A2    high   10.1°     34%    22.4%  30.4 N  25.4 N     0      0
  3  A3    low     8.7°     34%    22.9%  29.8 N  25.6 N     0      0
  4  A3    high    8.1°     34%    22.9%  29.8 N  25.6 N     0      0
  5  A1    low    12.9°     35%    22.4%  31.1 N  25.3 N     0      0
  6  A1    high   12.1°     35%    22.4%  31.0 N  25.3 N     0      0

Stretch by stretch, with axle A2, seat low
                              Rear load  Caster load     Hand force          Grip
  Stretch               Way       L / R        L / R          L / R  Effort  used  Margin
  1. Rua Augusta *      out   277 / 277    110 / 110   23.4 /  23.4     26%   12%   11.8°
                        back  246 / 246    142 / 142   -2.2 /  -2.2      6%    5%   15.2°
  2. Driveway (short)   out   318 / 252    114 /  91   50.0 /  23.1     56%   24%   10.8°
                        back  214 / 271    128 / 161   -9.9 /  17.5     18%   20%   15.4°
  3. Rua da Madalena *  out   293 / 280    103 /  99   30.5 /  25.5     34%   12%   10.8°
                        back  229 / 240    149 / 157  -17.7 / -12.6     32%   11%   16.5°
  Loads and forces are in newtons. A negative force brakes. A * marks the hardest stretches.
  A stretch marked (short) is 3.0 m or less, and is left out of the ranking's efforts.

Hardest stretches
  3. Rua da Madalena  out  34%  left pushes 30.5 N, right pushes 25.5 N
  1. Rua Augusta      out  26%  left pushes 23.4 N, right pushes 23.4 N

No stretch is beyond your strength with axle A2, seat low.

These are estimates to discuss with a fitter, and no guarantee against tipping. They assume a
steady speed on even pavement, with no curbs, hard pushes or sudden stops.
Turning on a tilt, or changing your bags, can cost several degrees of margin.
