Recommended: axle A3, seat low

Setups that keep a 5.0° tipping margin, best first
                  Least    Peak  Average   Peak   Peak   Too
  #  Axle  Seat  margin  effort   effort   left  right  hard  Slips
  1  A3    low    12.3°      1%     1.0%  3.5 N  3.5 N     0      0
  2  A2    high   11.1°      1%     1.0%  3.6 N  3.6 N     0      0

Stretch by stretch, with axle A3, seat low
                           Rear load  Caster load     Hand force          Grip
  Stretch            Way       L / R        L / R          L / R  Effort  used  Margin
  1. Rossio *        out   245 / 245    143 / 143    3.5 /   3.5      1%    2%   14.5°
                     back  245 / 245    143 / 143    3.5 /   3.5      1%    2%   14.5°
  2. Gutter (short)  out   134 / 348     78 / 202  -44.6 /  53.3      4%   54%   12.3°
                     back  348 / 134    202 /  78   53.3 / -44.6      4%   54%   12.3°
  Loads and forces are in newtons. A negative force brakes. A * marks the hardest stretches.
  A stretch marked (short) is 1.0 m or less, and is left out of the ranking's efforts.

Hardest stretches
  1. Rossio  out  1%  left pushes 3.5 N, right pushes 3.5 N

No stretch is beyond your strength with axle A3, seat low.

These are estimates to discuss with a fitter, and no guarantee against tipping. They assume a
steady speed on even pavement, with no curbs, hard pushes or sudden stops.
Turning on a tilt, or changing your bags, can cost several degrees of margin.
