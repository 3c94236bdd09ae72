Recommended: axle A2, seat high
  Warning: it's beyond your strength on 1 stretch.
  Warning: your center's height is a typical adult's. If yours is higher, it may tip.

Weigh-in: you are 66.0 kg, centered 174 mm forward, 0 mm left and 250 mm up (typical)
               Axle  Seat  Rear scales  Caster scales  Margin  Peak effort
  Weighed      A4    high      55.4 kg        22.7 kg    2.8°         127%  ruled out
  Recommended  A2    high      49.8 kg        28.3 kg    6.8°         134%
  Before riding, weigh again in the recommended setup. If a total is over 2 kg off, redo the weigh-in.

Setups that keep a 5.0° tipping margin, best first
                  Least    Peak  Average    Peak    Peak   Too
  #  Axle  Seat  margin  effort   effort    left   right  hard  Slips
  1  A2    high    6.8°    134%    65.5%  50.5 N  66.6 N     1      0

Ruled out, for a margin below 5.0°
  Axle  Seat  Margin  Would tip  Where
  A4    high    2.8°  backward   2. Bica, on the way out

Stretch by stretch, with axle A2, seat high
                    Rear load  Caster load     Hand force          Grip
  Stretch     Way       L / R        L / R          L / R  Effort  used  Margin
  1. Largo *  out   262 / 276    125 / 132    5.3 /  10.5     21%    5%   12.8°
              back  264 / 252    143 / 136    1.6 /  -3.7      5%    4%   13.9°
  2. Bica *   out   302 / 350     64 /  74   50.5 /  66.6    134%   32%    6.8°  too hard
              back  217 / 187    208 / 179  -28.4 / -45.0     57%   48%   18.8°
  Loads and forces are in newtons. A negative force brakes. A * marks the hardest stretches.

Hardest stretches
  2. Bica   out  134%  left pushes 50.5 N, right pushes 66.6 N
  1. Largo  out   21%  left pushes 5.3 N, right pushes 10.5 N

Beyond your strength with axle A2, seat high, in route order
  2. Bica  out  134%  left pushes 50.5 N, right pushes 66.6 N

These are estimates to discuss with a fitter, and no guarantee against tipping. They assume a
steady speed on even pavement, with no curbs, hard pushes or sudden stops.
Turning on a tilt, or changing your bags, can cost several degrees of margin.
