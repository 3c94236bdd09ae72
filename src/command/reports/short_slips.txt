Recommended: axle A4, seat high
  Warning: its tires slip on 1 stretch.

Setups that keep a 3.0° tipping margin, best first
                  Least    Peak  Average    Peak    Peak   Too
  #  Axle  Seat  margin  effort   effort    left   right  hard  Slips
  1  A4    high    3.6°     66%    59.0%  72.5 N  67.8 N     0      1
  2  A3    low     6.3°     67%    59.6%  73.2 N  67.8 N     0      1
  3  A3    high    5.6°     67%    59.6%  73.1 N  67.8 N     0      1
  4  A1    low    10.4°     68%    60.1%  74.5 N  67.6 N     0      1
  5  A1    high    9.4°     68%    60.1%  74.4 N  67.5 N     0      1
  6  A2    low     8.4°     68%    60.1%  73.8 N  67.7 N     0      1
  7  A2    high    7.5°     68%    60.1%  73.8 N  67.6 N     0      1

Ruled out, for a margin below 3.0°
  Axle  Seat  Margin  Would tip  Where
  A5    high    1.5°  backward   2. Rua do Carmo, on the way back

Stretch by stretch, with axle A2, seat low
                               Rear load  Caster load     Hand force           Grip
  Stretch                Way       L / R        L / R          L / R  Effort   used  Margin
  1. Wet gutter (short)  out   333 / 121    225 /  82   73.2 / -50.7     67%  >100%   11.8°  slips
                         back  121 / 333     82 / 225  -50.7 /  73.2     61%  >100%   11.8°  slips
  2. Rua do Carmo *      out   147 / 154    227 / 238  -60.3 / -54.0     55%    50%   15.4°
                         back  311 / 297     81 /  77   73.8 /  67.7     68%    27%    8.4°
  3. Doorway (short)     out   234 / 245    145 / 151    9.3 /  15.4     13%     9%   15.9°
                         back  224 / 214    173 / 165   -2.1 /  -8.2      7%     7%   18.2°
  4. Rossio *            out   225 / 247    144 / 158    9.4 /  22.1     19%    15%   16.1°
                         back  237 / 215    169 / 154   13.6 /   0.9     13%    10%   17.3°
  Loads and forces are in newtons. A negative force brakes. A * marks the hardest stretches.
  A stretch marked (short) is 5.0 m or less, and is left out of the ranking's efforts.

Hardest stretches
  2. Rua do Carmo  back  68%  left pushes 73.8 N, right pushes 67.7 N
  4. Rossio        out   19%  left pushes 9.4 N, right pushes 22.1 N

No stretch is beyond your strength with axle A2, seat low.

These are estimates to discuss with a fitter, and no guarantee against tipping. They assume a
steady speed on even pavement, with no curbs, hard pushes or sudden stops.
Turning on a tilt, or changing your bags, can cost several degrees of margin.
