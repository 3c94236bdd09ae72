Recommended: axle A5, seat high
  Warning: this rests on a typical adult's center of mass. If yours is further back, it may tip.

Setups that keep a 5.0° tipping margin, best first
                  Least    Peak  Average    Peak    Peak   Too
  #  Axle  Seat  margin  effort   effort    left   right  hard  Slips
  1  A5    high    8.0°     87%    43.3%  56.1 N  40.5 N     0      0
  2  A4    high   10.0°     97%    48.8%  62.5 N  46.8 N     0      0
  3  A3    low    12.7°    106%    53.6%  68.5 N  52.6 N     1      0
  4  A3    high   12.0°    106%    53.6%  68.8 N  53.0 N     1      0
  5  A2    low    14.8°    115%    58.7%  74.7 N  58.6 N     1      0
  6  A2    high   13.8°    116%    59.0%  75.0 N  59.1 N     1      0
  7  A1    low    14.8°    125%    63.6%  80.7 N  64.6 N     1      0
  8  A1    high   13.7°    125%    63.6%  81.0 N  65.0 N     1      0

Stretch by stretch, with axle A5, seat high
                       Rear load  Caster load     Hand force          Grip
  Stretch        Way       L / R        L / R          L / R  Effort  used  Margin
  1. Driveway *  out   389 / 192    125 /  62   56.1 /  -1.8     87%   39%    8.0°
                 back  173 / 354     79 / 162  -18.3 /  40.5     54%   44%   10.3°
  2. Doorway *   out   281 / 281    107 / 107    7.6 /   7.6     12%    3%    9.2°
                 back  268 / 268    120 / 120   -1.2 /  -1.2      2%    2%   10.4°
  Loads and forces are in newtons. A negative force brakes. A * marks the hardest stretches.

Hardest stretches
  1. Driveway  out  87%  left pushes 56.1 N, right brakes 1.8 N
  2. Doorway   out  12%  left pushes 7.6 N, right pushes 7.6 N

No stretch is beyond your strength with axle A5, seat high.

These are estimates to discuss with a fitter, and no guarantee against tipping. They assume a
steady speed on even pavement, with no curbs, hard pushes or sudden stops.
Turning on a tilt, or changing your bags, can cost several degrees of margin.
Your profile gives no center of mass, so a typical adult's was used. Yours may differ.
