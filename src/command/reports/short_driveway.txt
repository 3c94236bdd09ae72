Recommended: axle A4, seat high
  Warning: this rests on a typical adult's center of mass. If yours is further back, it may tip.

Setups that keep a 5.0° tipping margin, best first
                  Least    Peak  Average    Peak    Peak   Too
  #  Axle  Seat  margin  effort   effort    left   right  hard  Slips
  1  A4    high    6.5°     91%    29.2%  59.0 N  49.5 N     0      0
  2  A3    low     9.2°     96%    30.9%  62.3 N  51.4 N     1      0
  3  A3    high    8.5°     96%    30.9%  62.3 N  51.4 N     1      0
  4  A2    low    11.3°    101%    32.2%  65.5 N  53.4 N     2      0
  5  A2    high   10.5°    101%    32.2%  65.5 N  53.4 N     2      0
  6  A1    low    13.3°    106%    33.5%  68.5 N  55.2 N     2      0
  7  A1    high   12.4°    106%    33.5%  68.6 N  55.2 N     2      0

Ruled out, for a margin below 5.0°
  Axle  Seat  Margin  Would tip  Where
  A5    high    4.5°  backward   6. Rua de Santo António, on the way out

Stretch by stretch, with axle A4, seat high
                                   Rear load  Caster load     Hand force          Grip
  Stretch                    Way       L / R        L / R          L / R  Effort  used  Margin
  1. Praça do Comércio       out   252 / 265    126 / 132    1.2 /   5.6      8%    4%   11.8°
                             back  265 / 252    132 / 126    5.6 /   1.2      9%    4%   11.8°
  2. Rua da Prata            out   257 / 283    112 / 123   12.4 /  21.7     29%   12%   10.7°
                             back  264 / 239    143 / 129    9.1 /  -0.4     14%    8%   12.4°
  3. Driveway (short)        out   367 / 180    148 /  73   62.5 /  -6.3     97%   42%   10.0°
                             back  163 / 334     89 / 182  -22.9 /  46.8     63%   49%   12.3°
  4. Rua da Conceição        out   298 / 258    117 / 101   26.2 /  12.5     41%   11%   10.0°
                             back  223 / 259    136 / 157  -13.4 /   0.4     20%   11%   13.4°
  5. Largo da Madalena *     out   274 / 333     75 /  91   30.9 /  49.5     66%   26%    7.5°
                             back  239 / 195    187 / 153   -9.5 / -28.4     36%   33%   15.5°
  6. Rua de Santo António *  out   299 / 329     69 /  76   40.4 /  49.4     66%   17%    6.5°
                             back  214 / 193    192 / 174  -27.5 / -36.7     46%   25%   16.8°
  7. Largo da Sé *           out   344 / 257     99 /  74   59.0 /  29.7     91%   27%    7.7°
                             back  192 / 259    137 / 185  -19.3 /  11.2     28%   29%   14.6°
  8. Cruzes da Sé            out   224 / 248    144 / 159  -11.0 /  -1.6     16%   14%   13.8°
                             back  299 / 272    107 /  97   32.3 /  22.9     50%   17%    9.2°
  Loads and forces are in newtons. A negative force brakes. A * marks the hardest stretches.
  A stretch marked (short) is 2.0 m or less, and is left out of the ranking's efforts.

Hardest stretches
  7. Largo da Sé           out  91%  left pushes 59.0 N, right pushes 29.7 N
  5. Largo da Madalena     out  66%  left pushes 30.9 N, right pushes 49.5 N
  6. Rua de Santo António  out  66%  left pushes 40.4 N, right pushes 49.4 N

No stretch is beyond your strength with axle A4, seat high.

These are estimates to discuss with a fitter, and no guarantee against tipping. They assume a
steady speed on even pavement, with no curbs, hard pushes or sudden stops.
Turning on a tilt, or changing your bags, can cost several degrees of margin.
Your profile gives no center of mass, so a typical adult's was used. Yours may differ.
