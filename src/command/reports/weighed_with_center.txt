Recommended: axle A1, seat front

Weigh-in: you are 62.0 kg, centered 141 mm forward, -15 mm left and 300 mm up
               Axle  Seat   Rear scales  Caster scales  Margin  Peak effort
  Weighed      A5    front      57.8 kg        16.3 kg    0.0°          77%  ruled out
  Recommended  A1    front      46.7 kg        27.4 kg    7.6°          84%
  Before riding, weigh again in the recommended setup. If a total is over 2 kg off, redo the weigh-in.

Setups that keep a 6.0° tipping margin, best first
                   Least    Peak  Average    Peak    Peak   Too
  #  Axle  Seat   margin  effort   effort    left   right  hard  Slips
  1  A1    front    7.6°     84%    72.0%  54.3 N  46.8 N     0      0

Ruled out, for a margin below 6.0°
  Axle  Seat   Margin  Would tip  Where
  A1    back     5.8°  backward   1. Rua da Prata, on the way back
  A3    front    3.9°  backward   1. Rua da Prata, on the way back
  A3    back     1.8°  backward   1. Rua da Prata, on the way back
  A5    front    0.0°  backward   1. Rua da Prata, on the way back
  A5    back    -2.3°  backward   1. Rua da Prata, on the way back

Stretch by stretch, with axle A1, seat back (ruled out)
                           Rear load  Caster load     Hand force          Grip
  Stretch            Way       L / R        L / R          L / R  Effort  used  Margin
  1. Rua da Prata *  out   211 / 252    150 / 179  -41.1 / -34.4     59%   25%   17.3°
                     back  343 / 335     57 /  56   53.0 /  47.4     82%   18%    5.8°  may tip backward
  Loads and forces are in newtons. A negative force brakes. A * marks the hardest stretches.

Hardest stretches
  1. Rua da Prata  back  82%  left pushes 53.0 N, right pushes 47.4 N

No stretch is beyond your strength with axle A1, seat back (ruled out).

These are estimates to discuss with a fitter, and no guarantee against tipping. They assume a
steady speed on even pavement, with no curbs, hard pushes or sudden stops.
Turning on a tilt, or changing your bags, can cost several degrees of margin.
