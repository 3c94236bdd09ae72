Recommended: axle A2, seat high
  Warning: it's beyond your strength on 1 stretch.
  Warning: its tires slip on 1 stretch.
  Warning: this rests on a typical adult's center of mass. If yours is further back, it may tip.

Setups that keep a 5.0° tipping margin, best first
                  Least    Peak  Average    Peak    Peak   Too
  #  Axle  Seat  margin  effort   effort    left   right  hard  Slips
  1  A2    high    7.5°    159%    78.6%  61.0 N  79.3 N     1      1

Ruled out, for a margin below 5.0°
  Axle  Seat  Margin  Would tip  Where
  A4    high    3.5°  backward   2. Bica, on the way out

Stretch by stretch, with axle A2, seat high
                    Rear load  Caster load     Hand force           Grip
  Stretch     Way       L / R        L / R          L / R  Effort   used  Margin
  1. Largo *  out   232 / 244    146 / 153    5.0 /  10.9     22%     6%   15.2°
              back  233 / 222    164 / 156    2.3 /  -3.8      6%     5%   16.3°
  2. Bica *   out   286 / 331     70 /  81   61.0 /  79.3    159%    67%    7.5°  too hard
              back  168 / 144    246 / 211  -38.2 / -57.1     72%  >100%   15.0°  slips
  Loads and forces are in newtons. A negative force brakes. A * marks the hardest stretches.

Hardest stretches
  2. Bica   out  159%  left pushes 61.0 N, right pushes 79.3 N
  1. Largo  out   22%  left pushes 5.0 N, right pushes 10.9 N

Beyond your strength with axle A2, seat high, in route order
  2. Bica  out  159%  left pushes 61.0 N, right pushes 79.3 N

These are estimates to discuss with a fitter, and no guarantee against tipping. They assume a
steady speed on even pavement, with no curbs, hard pushes or sudden stops.
Turning on a tilt, or changing your bags, can cost several degrees of margin.
Your profile gives no center of mass, so a typical adult's was used. Yours may differ.
