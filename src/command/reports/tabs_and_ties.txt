Recommended: axle z, seat y
  Warning: this rests on a typical adult's center of mass. If yours is further back, it may tip.

Setups that keep a 5.0° tipping margin, best first
                  Least    Peak  Average    Peak    Peak   Too
  #  Axle  Seat  margin  effort   effort    left   right  hard  Slips
  1  z     y       9.6°     75%    47.1%  48.2 N  37.4 N     0      0
  2  z     b       9.6°     75%    47.1%  48.2 N  37.4 N     0      0
  3  a     y       9.6°     75%    47.1%  48.2 N  37.4 N     0      0
  4  a     b       9.6°     75%    47.1%  48.2 N  37.4 N     0      0

Stretch by stretch, with axle z, seat y
                       Rear load  Caster load     Hand force          Grip
  Stretch        Way       L / R        L / R          L / R  Effort  used  Margin
  1. Rua, top *  out   194 / 214    174 / 192  -26.2 / -15.3     41%   29%   18.1°
                 back  303 / 275    102 /  93   48.2 /  37.4     75%   26%    9.6°
  2. Rua, top *  out   194 / 214    174 / 192  -26.2 / -15.3     41%   29%   18.1°
                 back  303 / 275    102 /  93   48.2 /  37.4     75%   26%    9.6°
  3. Sé *        out   245 / 257    134 / 140    5.2 /  10.5     14%    6%   13.6°
                 back  245 / 234    152 / 145    1.8 /  -3.5      5%    4%   14.7°
  Loads and forces are in newtons. A negative force brakes. A * marks the hardest stretches.

Hardest stretches
  1. Rua, top  back  75%  left pushes 48.2 N, right pushes 37.4 N
  2. Rua, top  back  75%  left pushes 48.2 N, right pushes 37.4 N
  3. Sé        out   14%  left pushes 5.2 N, right pushes 10.5 N

No stretch is beyond your strength with axle z, seat y.

These are estimates to discuss with a fitter, and no guarantee against tipping. They assume a
steady speed on even pavement, with no curbs, hard pushes or sudden stops.
Turning on a tilt, or changing your bags, can cost several degrees of margin.
Your profile gives no center of mass, so a typical adult's was used. Yours may differ.
