Recommended: axle A4, seat high

Setups that keep a 5.0° tipping margin, best first
                  Least    Peak  Average    Peak    Peak   Too
  #  Axle  Seat  margin  effort   effort    left   right  hard  Slips
  1  A4    high    8.1°     55%    30.8%  31.4 N  40.7 N     0      0
  2  A2    high   12.0°     58%    32.4%  30.6 N  43.0 N     0      0

Stretch by stretch, with axle A4, seat high
                             Rear load  Caster load     Hand force          Grip
  Stretch              Way       L / R        L / R          L / R  Effort  used  Margin
  1. Rua da Sé, top *  out   283 / 312     85 /  94   31.4 /  40.7     55%   21%    8.1°
                       back  235 / 212    172 / 155  -10.0 / -19.5     25%   21%   15.0°
  2. Largo *           out   241 / 254    137 / 144   -4.5 /   0.2      7%    5%   12.8°
                       back  279 / 265    119 / 113   17.3 /  12.8     27%    7%   10.5°
  Loads and forces are in newtons. A negative force brakes. A * marks the hardest stretches.

Hardest stretches
  1. Rua da Sé, top  out   55%  left pushes 31.4 N, right pushes 40.7 N
  2. Largo           back  27%  left pushes 17.3 N, right pushes 12.8 N

No stretch is beyond your strength with axle A4, seat high.

These are estimates to discuss with a fitter, and no guarantee against tipping. They assume a
steady speed on even pavement, with no curbs, hard pushes or sudden stops.
Turning on a tilt, or changing your bags, can cost several degrees of margin.
