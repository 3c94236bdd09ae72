No setup is recommended: each one misses the 5.0° tipping margin.

Ruled out, for a margin below 5.0°
  Axle  Seat  Margin  Would tip  Where
  A2    high   -1.2°  backward   1. Beco, on the way out
  A4    high   -5.2°  backward   1. Beco, on the way out

Stretch by stretch, with axle A2, seat high (ruled out)
                   Rear load  Caster load       Hand force           Grip
  Stretch    Way       L / R        L / R            L / R  Effort   used  Margin
  1. Beco *  out           -            -    130.2 / 136.2    201%      -   -1.2°  tips backward, too hard
             back   68 /  64    314 / 297  -107.9 / -114.4    155%  >100%    6.3°  slips, too hard
  Loads and forces are in newtons. A negative force brakes. A * marks the hardest stretches.

Hardest stretches
  1. Beco  out  201%  left pushes 130.2 N, right pushes 136.2 N

Beyond your strength with axle A2, seat high (ruled out), in route order
  1. Beco  out   201%  left pushes 130.2 N, right pushes 136.2 N
  1. Beco  back  155%  left brakes 107.9 N, right brakes 114.4 N

These are estimates to discuss with a fitter, and no guarantee against tipping. They assume a
steady speed on even pavement, with no curbs, hard pushes or sudden stops.
Turning on a tilt, or changing your bags, can cost several degrees of margin.
Your profile gives no center of mass, so a typical adult's was used. Yours may differ.
