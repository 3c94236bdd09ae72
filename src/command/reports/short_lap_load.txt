Recommended: axle A4, seat high
  Warning: it's beyond your strength on 2 stretches.
  Warning: its tires slip on 1 stretch.
  Warning: without your bags, its least margin is 3.7°, and it may tip.
  Warning: this rests on a typical adult's center of mass. If yours is further back, it may tip.

Setups that keep a 5.0° tipping margin, best first
                  Least    Peak  Average    Peak    Peak   Too
  #  Axle  Seat  margin  effort   effort    left   right  hard  Slips
  1  A4    high    6.7°     38%    28.8%  19.6 N  27.9 N     2      1
  2  A3    low     9.6°     39%    30.1%  19.4 N  29.2 N     2      1
  3  A3    high    8.7°     39%    30.1%  19.4 N  29.2 N     2      1
  4  A2    low    10.8°     41%    32.0%  19.2 N  30.4 N     2      1
  5  A2    high    9.7°     41%    32.0%  19.2 N  30.4 N     2      1
  6  A1    low    10.8°     42%    32.8%  18.9 N  31.5 N     2      1
  7  A1    high    9.6°     43%    33.2%  18.9 N  31.6 N     2      1

Ruled out, for a margin below 5.0°
  Axle  Seat  Margin  Would tip  Where
  A5    high    4.7°  backward   3. Ramp, on the way back

Stretch by stretch, with axle A1, seat low
                           Rear load  Caster load     Hand force           Grip
  Stretch            Way       L / R        L / R          L / R  Effort   used  Margin
  1. Rua da Prata *  out   214 / 235    212 / 232   12.3 /  31.5     42%    22%   21.6°
                     back  218 / 198    250 / 227   16.8 /  -2.6     26%    14%   20.4°
  2. Gutter (short)  out   320 / 103    340 / 110  117.7 / -89.4    182%  >100%   10.8°  slips, too hard
                     back  103 / 320    110 / 340  -89.4 / 117.7    157%  >100%   10.8°  slips, too hard
  3. Ramp (short)    out   125 / 125    316 / 316  -73.3 / -73.3    105%    66%   12.1°  too hard
                     back  300 / 300    141 / 141   84.8 /  84.8    131%    31%   13.6°  too hard
  4. Largo *         out   227 / 237    209 / 219   18.9 /  28.4     38%    13%   20.9°
                     back  204 / 194    253 / 242   -1.5 / -11.0     14%     9%   19.5°
  Loads and forces are in newtons. A negative force brakes. A * marks the hardest stretches.
  A stretch marked (short) is 2.0 m or less, and is left out of the ranking's efforts.

Hardest stretches
  1. Rua da Prata  out  42%  left pushes 12.3 N, right pushes 31.5 N
  4. Largo         out  38%  left pushes 18.9 N, right pushes 28.4 N

Beyond your strength with axle A1, seat low, in route order
  2. Gutter  out   182%  left pushes 117.7 N, right brakes 89.4 N
  2. Gutter  back  157%  left brakes 89.4 N, right pushes 117.7 N
  3. Ramp    out   105%  left brakes 73.3 N, right brakes 73.3 N
  3. Ramp    back  131%  left pushes 84.8 N, right pushes 84.8 N

These are estimates to discuss with a fitter, and no guarantee against tipping. They assume a
steady speed on even pavement, with no curbs, hard pushes or sudden stops.
Turning on a tilt, or changing your bags, can cost several degrees of margin.
Your profile gives no center of mass, so a typical adult's was used. Yours may differ.
