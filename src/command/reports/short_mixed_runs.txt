Recommended: axle A4, seat high
  Warning: this rests on a typical adult's center of mass. If yours is further back, it may tip.

Setups that keep a 5.0° tipping margin, best first
                  Least    Peak  Average    Peak    Peak   Too
  #  Axle  Seat  margin  effort   effort    left   right  hard  Slips
  1  A4    high    6.7°     61%    17.6%  39.1 N  36.8 N     0      0
  2  A3    high    8.7°     66%    18.1%  42.3 N  37.3 N     0      0

Stretch by stretch, with axle A4, seat high
                            Rear load  Caster load     Hand force          Grip
  Stretch             Way       L / R        L / R          L / R  Effort  used  Margin
  1. Sill (short)     out   313 / 313     73 /  73   42.2 /  42.2     65%   18%    6.7°
                      back  203 / 203    184 / 184  -35.6 / -35.6     51%   25%   17.0°
  2. Mat (short)      out   260 / 287    108 / 119   31.1 /  41.8     56%   21%   10.1°
                      back  274 / 248    133 / 120   34.2 /  23.4     53%   17%   11.2°
  3. Coast road       out   268 / 282    110 / 115   14.9 /  19.5     26%    8%   10.3°
                      back  250 / 238    147 / 140   -2.1 /  -6.6      9%    6%   13.1°
  4. Lip *            out   294 / 309     83 /  88   32.3 /  36.8     50%   13%    7.8°
                      back  221 / 210    176 / 167  -23.7 / -28.2     36%   16%   15.8°
  5. Drain *          out   309 / 230    135 / 100   39.1 /   9.4     61%   22%   10.6°
                      back  219 / 295    111 / 149    1.2 /  31.2     42%   21%   11.8°
  6. Largo *          out   293 / 266    113 / 103   28.1 /  18.7     44%   15%    9.8°
                      back  230 / 254    138 / 152   -6.8 /   2.7     10%   11%   13.2°
  7. Doorway (short)  out   300 / 314     78 /  82   35.7 /  40.2     55%   17%    7.2°
                      back  214 / 204    182 / 173  -29.1 / -33.5     42%   24%   16.4°
  Loads and forces are in newtons. A negative force brakes. A * marks the hardest stretches.
  A stretch marked (short) is 0.3 m or less, and is left out of the ranking's efforts.

Hardest stretches
  5. Drain  out  61%  left pushes 39.1 N, right pushes 9.4 N
  4. Lip    out  50%  left pushes 32.3 N, right pushes 36.8 N
  6. Largo  out  44%  left pushes 28.1 N, right pushes 18.7 N

No stretch is beyond your strength with axle A4, seat high.

These are estimates to discuss with a fitter, and no guarantee against tipping. They assume a
steady speed on even pavement, with no curbs, hard pushes or sudden stops.
Turning on a tilt, or changing your bags, can cost several degrees of margin.
Your profile gives no center of mass, so a typical adult's was used. Yours may differ.
