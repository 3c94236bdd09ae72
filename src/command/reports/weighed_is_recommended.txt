Recommended: axle A4, seat high

Weigh-in: you are 63.7 kg, centered 194 mm forward, 0 mm left and 216 mm up
               Axle  Seat  Rear scales  Caster scales  Margin  Peak effort
  Weighed      A4    high      50.6 kg        25.2 kg    7.6°          64%
  Recommended  A4    high      50.6 kg        25.2 kg    7.6°          64%
  Before riding, weigh again in the recommended setup. If a total is over 2 kg off, redo the weigh-in.

Setups that keep a 5.0° tipping margin, best first
                  Least    Peak  Average    Peak    Peak   Too
  #  Axle  Seat  margin  effort   effort    left   right  hard  Slips
  1  A4    high    7.6°     64%    56.0%  41.5 N  33.0 N     0      0
  2  A2    high   11.7°     67%    58.5%  43.2 N  31.8 N     0      0

Stretch by stretch, with axle A4, seat high
                        Rear load  Caster load     Hand force          Grip
  Stretch         Way       L / R        L / R          L / R  Effort  used  Margin
  1. Rua da Sé *  out   307 / 280     81 /  74   41.5 /  33.0     64%   15%    7.6°
                  back  194 / 213    159 / 175  -33.3 / -24.8     48%   21%   16.8°
  Loads and forces are in newtons. A negative force brakes. A * marks the hardest stretches.

Hardest stretches
  1. Rua da Sé  out  64%  left pushes 41.5 N, right pushes 33.0 N

No stretch is beyond your strength with axle A4, seat high.

These are estimates to discuss with a fitter, and no guarantee against tipping. They assume a
steady speed on even pavement, with no curbs, hard pushes or sudden stops.
Turning on a tilt, or changing your bags, can cost several degrees of margin.
