Recommended: axle A5, seat high
  Warning: without your bags, its least margin is 3.3°, and it may tip.
  Warning: your center's height is a typical adult's. If yours is higher, it may tip.

Weigh-in: you are 64.5 kg, centered 178 mm forward, 6 mm left and 250 mm up (typical)
               Axle  Seat  Rear scales  Caster scales  Margin  Peak effort
  Weighed      A2    high      48.3 kg        28.3 kg   13.5°          94%
  Recommended  A5    high      56.9 kg        19.7 kg    7.5°          91%
  Before riding, weigh again in the recommended setup. If a total is over 2 kg off, redo the weigh-in.

Setups that keep a 5.0° tipping margin, best first
                  Least    Peak  Average    Peak    Peak   Too
  #  Axle  Seat  margin  effort   effort    left   right  hard  Slips
  1  A5    high    7.5°     91%    47.2%  58.8 N  51.5 N     0      0
  2  A4    high    9.5°     92%    48.6%  59.6 N  51.3 N     0      0
  3  A3    low    12.5°     93%    50.2%  60.4 N  51.2 N     0      0
  4  A3    high   11.6°     93%    50.2%  60.3 N  51.2 N     0      0
  5  A2    low    14.5°     94%    51.6%  61.1 N  51.0 N     0      0
  6  A2    high   13.5°     94%    51.6%  61.1 N  51.0 N     0      0
  7  A1    low    16.5°     96%    53.4%  61.8 N  50.8 N     0      0
  8  A1    high   15.4°     96%    53.4%  61.8 N  50.7 N     0      0

Stretch by stretch, with axle A5, seat high
                           Rear load  Caster load     Hand force          Grip
  Stretch            Way       L / R        L / R          L / R  Effort  used  Margin
  1. Rua da Prata *  out   302 / 322    156 / 167   15.6 /  27.0     36%   13%   11.6°
                     back  307 / 271    196 / 173   11.9 /  -0.3     19%    8%   13.3°
  2. Rua do Carmo *  out   226 / 230    241 / 246  -42.4 / -35.4     61%   24%   15.9°
                     back  381 / 353    108 / 101   58.8 /  51.5     91%   17%    7.5°
  Loads and forces are in newtons. A negative force brakes. A * marks the hardest stretches.

Hardest stretches
  2. Rua do Carmo  back  91%  left pushes 58.8 N, right pushes 51.5 N
  1. Rua da Prata  out   36%  left pushes 15.6 N, right pushes 27.0 N

No stretch is beyond your strength with axle A5, seat high.

These are estimates to discuss with a fitter, and no guarantee against tipping. They assume a
steady speed on even pavement, with no curbs, hard pushes or sudden stops.
Turning on a tilt, or changing your bags, can cost several degrees of margin.
