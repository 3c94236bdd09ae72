# Notes

## Open questions
- What should happen to a file that's a correct route with either of two separators? That takes a
  whole second route, header and all, in an unused column, and the file can't show which was meant.
  An unused column mustn't get a route refused, so it's read with the separator that the CSV library
  guesses from its counts of cells.

## Rules that must always hold
1. I'm only offered mounting holes that my chair really has, and every setup that it has is tried.
2. A setup that misses my tipping margin on any stretch, however short, out or back, is never
   recommended.
3. Every stretch that's beyond my strength, however short, is listed, in route order.
4. If any setup keeps my margin, I'm recommended one, and no other that keeps it ranks better.
5. The wheel loads and hand forces really would hold my chair steady on that pavement.
6. Rounding never makes a setup look safer or easier than it is.
7. A mistake in my files is pointed out, and never turned into advice.
8. I'm never recommended a setup on a guessed center of mass, or a guessed height for it, without a
   warning right under it.
9. If I get a report, every row that I wrote in my route is in it as a stretch of its own, apart
   from the header and blank rows.
10. The rider that's worked out from a weigh-in, seated as weighed, would really give my rear and
    caster totals, side-to-side balance and angle.
11. After a weigh-in, every margin, force and rank is for the weighed me.
12. A short stretch never changes a setup's peak or average effort.
13. When no stretch is short, my report is exactly what it is without `--short`.
14. I'm never recommended a setup that misses my margin without my bags, unless a warning under it
    says so.
15. No setup's least margin is ever shown as wider than it is on some stretch of my route, however
    short.
16. No unbroken part of my route that's longer than `--short`'s limit is left out of the efforts.

## Other rules
- "Either direction" is out and back, for all four ways of tipping. The default margin is 5 degrees.
- Slipping, or a stretch beyond the rider's strength, lowers a setup's rank and is warned of, but
  doesn't rule the setup out.
- The margin is for rolling straight, with the bags as listed. Every report says that turning on a
  tilt, or changing the bags, can cost several degrees of it.
- The warning about bags follows the strength and slip warnings. It's for the recommended setup, even
  with `--axle` and `--seat`, and its figure is rounded down and compared like any margin.
- The center of mass is optional. With neither a center nor a weigh-in, a recommendation's last
  warning says that it rests on a typical adult's, even with `--axle` and `--seat`. After a weigh-in
  with neither an angle nor a center, it says that of the height alone. There's no such warning if
  nothing is recommended, or if a center is given, even the typical one.
- A margin that's met exactly is kept, and a force that equals the hand's strength is within it.
  Both are compared after rounding, to a tenth of a degree and a tenth of a newton.
- Setups that tie on everything stay in the profile's order, and so do equally hard stretches in the
  route's.
- When no setup is recommended, the report follows the nearest miss, and labels it as ruled out.
- Where a chair would tip, no loads or grip are shown. The hand forces are those at the tipping
  point, so that the stretch is still listed if it's too hard.
- A number outside any plausible range is refused, with its range, to catch a wrong unit. Slopes and
  tilts go up to 70% either way. A strength or a margin has at most one decimal place.
- A profile is refused if it has an unknown field, two holes of a kind with one name, an axle less
  than 100 mm behind the casters, a handrim larger than its wheel, or a bag below the floor.
- A route needs at least one stretch. Columns that it doesn't use are ignored, but no two columns may
  have one name.
- A route is accepted if it's correct with commas, semicolons, tabs or bars between its cells. If it's
  correct with none, the mistake is given for the one that finds most of its columns in the header.
- No cell of a route may hold a line break (LF, CRLF or a bare CR), even at its start or end, in the
  header or in a column that isn't used. The refusal gives the file's line where the first such cell
  begins, counting the header and blank lines. A file with another mistake too may be refused for
  either. Outside quotes, a bare CR is refused as a wrong line ending.
- A weigh-in's figures are worked out to nine decimal places, and held to their plausible ranges
  before any further rounding. A range includes its ends. A height that comes from the profile isn't
  worked out, so it only has the profile's range.
- A weigh-in's weights and millimeters are printed to the nearest, with a half going away from zero,
  and zero has no sign. Weights round the same way for the 2.0 kg check. An implausible figure is
  shown to a tenth, rounded away from its range.
- The weigh-in's section has a Recommended row exactly when a setup is recommended, even the weighed
  one, and the line that asks to weigh again is always right under it. `--axle` and `--seat` don't
  change the section.
- The peak forces at each hand leave out short stretches, as the efforts do.
- Lengths aren't rounded to see if they're short, alone or added up, so 2.01 m isn't short with
  `--short 2`. Like any number in a route, a length is only read to 15 to 17 significant digits.
