Recommended: axle A2, seat high
  Warning: this rests on a typical adult's center of mass. If yours is further back, it may tip.

Setups that keep a 5.0° tipping margin, best first
                  Least    Peak  Average    Peak    Peak   Too
  #  Axle  Seat  margin  effort   effort    left   right  hard  Slips
  1  A2    high    8.8°     86%    75.0%  52.1 N  64.1 N     0      0

Ruled out, for a margin below 5.0°
  Axle  Seat  Margin  Would tip  Where
  A4    high    4.8°  backward   1. Rua da Prata, on the way out

Stretch by stretch, with axle A4, seat high (ruled out)
                           Rear load  Caster load     Hand force          Grip
  Stretch            Way       L / R        L / R          L / R  Effort  used  Margin
  1. Rua da Prata *  out   315 / 347     51 /  56   53.1 /  62.1     83%   20%    4.8°  may tip backward
                     back  194 / 175    211 / 190  -40.2 / -49.4     62%   36%   16.0°
  Loads and forces are in newtons. A negative force brakes. A * marks the hardest stretches.

Hardest stretches
  1. Rua da Prata  out  83%  left pushes 53.1 N, right pushes 62.1 N

No stretch is beyond your strength with axle A4, seat high (ruled out).

These are estimates to discuss with a fitter, and no guarantee against tipping. They assume a
steady speed on even pavement, with no curbs, hard pushes or sudden stops.
Turning on a tilt, or changing your bags, can cost several degrees of margin.
Your profile gives no center of mass, so a typical adult's was used. Yours may differ.
