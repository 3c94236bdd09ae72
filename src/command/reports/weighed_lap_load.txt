Recommended: axle A5, seat high
  Warning: without your bags, its least margin is -1.0°, and it may tip.

Weigh-in: you are 64.0 kg, centered 56 mm forward, 0 mm left and 275 mm up
               Axle  Seat  Rear scales  Caster scales  Margin  Peak effort
  Weighed      A1    high      61.6 kg        14.5 kg   14.2°          22%
  Recommended  A5    high      76.5 kg        -0.4 kg    6.0°          20%
  Before riding, weigh again in the recommended setup. If a total is over 2 kg off, redo the weigh-in.

Setups that keep a 5.0° tipping margin, best first
                  Least    Peak  Average    Peak    Peak   Too
  #  Axle  Seat  margin  effort   effort    left   right  hard  Slips
  1  A5    high    6.0°     20%    11.5%  12.7 N  12.6 N     0      0
  2  A4    high    8.1°     20%    12.0%  13.0 N  13.0 N     0      0
  3  A3    low    10.8°     21%    12.5%  13.4 N  13.4 N     0      0
  4  A3    high   10.1°     21%    12.5%  13.4 N  13.4 N     0      0
  5  A1    low    15.0°     22%    13.5%  13.9 N  13.9 N     0      0
  6  A1    high   14.2°     22%    13.5%  13.9 N  13.9 N     0      0
  7  A2    low    12.9°     22%    13.5%  13.7 N  13.7 N     0      0
  8  A2    high   12.2°     22%    13.5%  13.7 N  13.7 N     0      0

Stretch by stretch, with axle A5, seat high
                   Rear load  Caster load    Hand force          Grip
  Stretch    Way       L / R        L / R         L / R  Effort  used  Margin
  1. Flat *  out   409 / 408     87 /  87  12.7 /  12.6     20%    3%    6.0°
             back  392 / 391    104 / 104   1.7 /   1.7      3%    1%    7.1°
  Loads and forces are in newtons. A negative force brakes. A * marks the hardest stretches.

Hardest stretches
  1. Flat  out  20%  left pushes 12.7 N, right pushes 12.6 N

No stretch is beyond your strength with axle A5, seat high.

These are estimates to discuss with a fitter, and no guarantee against tipping. They assume a
steady speed on even pavement, with no curbs, hard pushes or sudden stops.
Turning on a tilt, or changing your bags, can cost several degrees of margin.
