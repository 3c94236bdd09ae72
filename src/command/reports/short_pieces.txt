Recommended: axle A4, seat high
  Warning: this rests on a typical adult's center of mass. If yours is further back, it may tip.

Setups that keep a 5.0° tipping margin, best first
                  Least    Peak  Average    Peak    Peak   Too
  #  Axle  Seat  margin  effort   effort    left   right  hard  Slips
  1  A4    high    5.5°     93%    35.8%  60.3 N  60.3 N     0      0
  2  A3    high    7.5°     95%    36.0%  61.3 N  61.3 N     0      0
  3  A3    low     8.2°     95%    36.3%  61.5 N  61.5 N     0      0
  4  A2    low    10.2°     96%    36.5%  62.4 N  62.4 N     0      0
  5  A2    high    9.4°     96%    36.5%  62.2 N  62.2 N     0      0
  6  A1    high   11.4°     97%    36.8%  63.0 N  63.0 N     0      0
  7  A1    low    12.2°     98%    37.0%  63.2 N  63.2 N     0      0

Ruled out, for a margin below 5.0°
  Axle  Seat  Margin  Would tip  Where
  A5    high    3.5°  backward   2. Hill, on the way out

Stretch by stretch, with axle A4, seat high
                   Rear load  Caster load     Hand force          Grip
  Stretch    Way       L / R        L / R          L / R  Effort  used  Margin
  1. Flat    out   266 / 266    122 / 122   10.8 /  10.8     17%    4%   11.1°
             back  254 / 254    134 / 134    2.2 /   2.2      4%    1%   12.3°
  2. Hill *  out   325 / 325     61 /  61   60.3 /  60.3     93%   25%    5.5°
             back  200 / 200    186 / 186  -20.1 / -20.1     29%   22%   16.9°
  3. Hill *  out   325 / 325     61 /  61   60.3 /  60.3     93%   25%    5.5°
             back  200 / 200    186 / 186  -20.1 / -20.1     29%   22%   16.9°
  4. Hill *  out   325 / 325     61 /  61   60.3 /  60.3     93%   25%    5.5°
             back  200 / 200    186 / 186  -20.1 / -20.1     29%   22%   16.9°
  5. Hill    out   325 / 325     61 /  61   60.3 /  60.3     93%   25%    5.5°
             back  200 / 200    186 / 186  -20.1 / -20.1     29%   22%   16.9°
  6. Hill    out   325 / 325     61 /  61   60.3 /  60.3     93%   25%    5.5°
             back  200 / 200    186 / 186  -20.1 / -20.1     29%   22%   16.9°
  7. Hill    out   325 / 325     61 /  61   60.3 /  60.3     93%   25%    5.5°
             back  200 / 200    186 / 186  -20.1 / -20.1     29%   22%   16.9°
  8. Hill    out   325 / 325     61 /  61   60.3 /  60.3     93%   25%    5.5°
             back  200 / 200    186 / 186  -20.1 / -20.1     29%   22%   16.9°
  9. Hill    out   325 / 325     61 /  61   60.3 /  60.3     93%   25%    5.5°
             back  200 / 200    186 / 186  -20.1 / -20.1     29%   22%   16.9°
  10. Hill   out   325 / 325     61 /  61   60.3 /  60.3     93%   25%    5.5°
             back  200 / 200    186 / 186  -20.1 / -20.1     29%   22%   16.9°
  11. Hill   out   325 / 325     61 /  61   60.3 /  60.3     93%   25%    5.5°
             back  200 / 200    186 / 186  -20.1 / -20.1     29%   22%   16.9°
  12. Hill   out   325 / 325     61 /  61   60.3 /  60.3     93%   25%    5.5°
             back  200 / 200    186 / 186  -20.1 / -20.1     29%   22%   16.9°
  13. Hill   out   325 / 325     61 /  61   60.3 /  60.3     93%   25%    5.5°
             back  200 / 200    186 / 186  -20.1 / -20.1     29%   22%   16.9°
  14. Hill   out   325 / 325     61 /  61   60.3 /  60.3     93%   25%    5.5°
             back  200 / 200    186 / 186  -20.1 / -20.1     29%   22%   16.9°
  15. Hill   out   325 / 325     61 /  61   60.3 /  60.3     93%   25%    5.5°
             back  200 / 200    186 / 186  -20.1 / -20.1     29%   22%   16.9°
  16. Hill   out   325 / 325     61 /  61   60.3 /  60.3     93%   25%    5.5°
             back  200 / 200    186 / 186  -20.1 / -20.1     29%   22%   16.9°
  17. Hill   out   325 / 325     61 /  61   60.3 /  60.3     93%   25%    5.5°
             back  200 / 200    186 / 186  -20.1 / -20.1     29%   22%   16.9°
  18. Hill   out   325 / 325     61 /  61   60.3 /  60.3     93%   25%    5.5°
             back  200 / 200    186 / 186  -20.1 / -20.1     29%   22%   16.9°
  19. Hill   out   325 / 325     61 /  61   60.3 /  60.3     93%   25%    5.5°
             back  200 / 200    186 / 186  -20.1 / -20.1     29%   22%   16.9°
  20. Hill   out   325 / 325     61 /  61   60.3 /  60.3     93%   25%    5.5°
             back  200 / 200    186 / 186  -20.1 / -20.1     29%   22%   16.9°
  21. Hill   out   325 / 325     61 /  61   60.3 /  60.3     93%   25%    5.5°
             back  200 / 200    186 / 186  -20.1 / -20.1     29%   22%   16.9°
  Loads and forces are in newtons. A negative force brakes. A * marks the hardest stretches.

Hardest stretches
  2. Hill  out  93%  left pushes 60.3 N, right pushes 60.3 N
  3. Hill  out  93%  left pushes 60.3 N, right pushes 60.3 N
  4. Hill  out  93%  left pushes 60.3 N, right pushes 60.3 N

No stretch is beyond your strength with axle A4, seat high.

These are estimates to discuss with a fitter, and no guarantee against tipping. They assume a
steady speed on even pavement, with no curbs, hard pushes or sudden stops.
Turning on a tilt, or changing your bags, can cost several degrees of margin.
Your profile gives no center of mass, so a typical adult's was used. Yours may differ.
