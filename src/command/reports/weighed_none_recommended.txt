No setup is recommended: each one misses the 5.0° tipping margin.

Weigh-in: you are 63.9 kg, centered 177 mm forward, 0 mm left and 250 mm up (typical)
           Axle  Seat  Rear scales  Caster scales  Margin  Peak effort
  Weighed  A2    high      48.1 kg        27.9 kg    0.8°         153%  ruled out

Ruled out, for a margin below 5.0°
  Axle  Seat  Margin  Would tip  Where
  A2    high    0.8°  backward   1. Beco, on the way out
  A4    high   -3.2°  backward   1. Beco, on the way out

Stretch by stretch, with axle A2, seat high (ruled out)
                   Rear load  Caster load     Hand force           Grip
  Stretch    Way       L / R        L / R          L / R  Effort   used  Margin
  1. Beco *  out   360 / 378      9 /   9   99.0 / 104.3    153%    46%    0.8°  may tip backward, too hard
             back  136 / 129    252 / 239  -77.9 / -83.4    112%  >100%   12.5°  slips, too hard
  Loads and forces are in newtons. A negative force brakes. A * marks the hardest stretches.

Hardest stretches
  1. Beco  out  153%  left pushes 99.0 N, right pushes 104.3 N

Beyond your strength with axle A2, seat high (ruled out), in route order
  1. Beco  out   153%  left pushes 99.0 N, right pushes 104.3 N
  1. Beco  back  112%  left brakes 77.9 N, right brakes 83.4 N

These are estimates to discuss with a fitter, and no guarantee against tipping. They assume a
steady speed on even pavement, with no curbs, hard pushes or sudden stops.
Turning on a tilt, or changing your bags, can cost several degrees of margin.
