# Notes

## Rules that must always hold
1. I'm only offered mounting holes that my chair really has, and every setup that it has is tried.
2. A setup's margin is its least on my whole route, out and back, however short the stretch. It's
   never shown as wider, and a setup that misses my tipping margin is never recommended.
3. If any setup keeps my margin, I'm recommended one, and no other that keeps it ranks better.
4. I'm never recommended a setup without a warning under it, if it misses my margin without my bags,
   or rests on a guessed center of mass or a guessed height for it.
5. Every stretch that's beyond my strength, however short, is listed, in route order.
6. A short stretch never changes a setup's peak or average effort, but no unbroken part of my route
   that's longer than `--short`'s limit is left out of them.
7. The wheel loads and hand forces really would hold my chair steady on that pavement.
8. Rounding never makes a setup look safer or easier than it is.
9. A mistake in my files is pointed out, and never turned into advice.
10. If I get a report, every row that I wrote in my route is in it as a stretch of its own, apart
    from the header and blank rows.
11. After a weigh-in, every margin, force and rank is for a rider who, seated as weighed, would really
    give my rear and caster totals, side-to-side balance and angle.

## Other rules
The report:
- A margin that's met exactly is kept, and a force that equals the hand's strength is within it.
  Margins are first rounded down to a tenth of a degree, even the one without bags, and forces are
  rounded up to a tenth of a newton.
- Setups that tie on everything stay in the profile's order, and so do equally hard stretches in the
  route's.
- A recommendation's warnings come in this order: strength, slipping, bags, and the center of mass or
  its height. A center that's given is never warned of, even if it's the typical one.
- The warnings and the weigh-in's section don't depend on `--axle` and `--seat`. With nothing
  recommended, there are no warnings.
- Where a chair would tip, no loads or grip are shown. The hand forces are those at the tipping
  point, so that the stretch is still listed if it's too hard.

The files:
- A number outside any plausible range is refused, with its range, to catch a wrong unit. Slopes and
  tilts go up to 70% either way. A strength or a margin has at most one decimal place.
- A route needs at least one stretch, and no two of its columns may have one name.
- A file that's a correct route with two separators is read with the guessed one.
- If a route is correct with no separator, the mistake is given for the one that finds most of its
  columns in the header.
- A line break in a route's cell may be an LF, a CRLF or a bare CR, and is refused even at the cell's
  start or end, or in the header. The refusal gives the file's line where the first such cell begins,
  counting the header and blank lines. A file with another mistake too may be refused for either.
  Outside quotes, a bare CR is refused as a wrong line ending.
- Lengths aren't rounded to see if they're short, alone or added up, so 2.01 m isn't short with
  `--short 2`. Like any number in a route, a length is only read to 15 to 17 significant digits.

A weigh-in:
- Its figures are worked out to nine decimal places, and held to their plausible ranges before any
  further rounding. A range includes its ends. A height that comes from the profile isn't worked out,
  so it only has the profile's range.
- Its weights and millimeters are printed to the nearest, with a half going away from zero, and zero
  has no sign. Weights round the same way for the 2.0 kg check. An implausible figure is shown to a
  tenth, rounded away from its range.
- Its section has a Recommended row exactly when a setup is recommended, even the weighed one, and
  the line that asks to weigh again is always right under it.
