Recommended: axle A4, seat high

Setups that keep a 5.0° tipping margin, best first
                  Least    Peak  Average    Peak    Peak   Too
  #  Axle  Seat  margin  effort   effort    left   right  hard  Slips
  1  A4    high    6.5°     91%    29.2%  59.0 N  49.5 N     0      0
  2  A3    low     9.2°     96%    30.9%  62.3 N  51.4 N     0      0
  3  A3    high    8.5°     96%    30.9%  62.3 N  51.4 N     0      0
  4  A2    low    11.3°    101%    32.2%  65.5 N  53.4 N     1      0
  5  A2    high   10.5°    101%    32.2%  65.5 N  53.4 N     1      0
  6  A1    low    13.3°    106%    33.5%  68.5 N  55.2 N     1      0
  7  A1    high   12.4°    106%    33.5%  68.6 N  55.2 N     1      0

Ruled out, for a margin below 5.0°
  Axle  Seat  Margin  Would tip  Where
  A5    high    4.5°  backward   5. Rua de Santo António, on the way out

These are estimates to discuss with a fitter, and no guarantee against tipping. They assume a
steady speed on even pavement, with no curbs, hard pushes or sudden stops.
Your profile gives no center of mass, so a typical adult's was used. Yours may differ.
