# Reviews

## 2027-01-09, a second look after `--short`: one small bug

What was tried, on the built program, where the review below didn't look:
- 600 random cases, each changed in eight ways with a known effect: the route reversed, doubled or
  given another stretch, left and right mirrored, the frame's mark moved, bags split in two, holes
  shuffled, and a wider margin. Every ranking changed just as it should, or not at all.
- 4,000 weigh-ins against exact fractions, including halves in the rounding and the 2.0 kg check.
  Every refusal, center and scale total agreed.
- What spreadsheets and maps save: thousands marks, `16%`, `1:6`, `#DIV/0!`, ragged rows, 2 MB cells,
  200,000 columns, a million blank rows, and other separators inside headings. The last found the bug.
- Nulls, wrong types and odd numbers in the JSON files. Options that come first, repeat or are empty,
  and odd file names.
- A route replaced during 300 runs. Output to a terminal, a slow nonblocking pipe, a closed stream and
  a file that fills up, and a signal halfway. No partial report exited with 0.

### Bug: a correct route is refused because of the heading of a column that isn't used
Run `tmp/main examples/profile.json route.csv`, with this route:

    name;length_m;slope_pct;tilt_pct;surface;notes (holes, curbs, cars, works, cafes, steps, poles)
    Rua da Prata;220;1,5;2;calcada;
    Largo da Sé;35;6,5;-6;cobbles;

**The right answer** is the report that recommends A5 high, which it prints if that heading is just
`notes`. README.md says that semicolons and decimal commas work, and NOTES.md that unused columns are
ignored.

**What it did:** exit 2, no report, and a message that denies a column that's there:

    wheelfit: route.csv: name: there's no column with this name (no field matches 'name;length_m;slope_pct;tilt_pct;surface' or ' curbs' or ' cars' or some more), on line 1

With the heading in quotes, which README.md says lets a cell hold separators, it's refused too, as
"an unquoted cell contains a quote, on line 1". This route, with commas, is refused like the first:

    name,length_m,slope_pct,tilt_pct,surface,notes (holes; curbs; cars; works; cafes; steps)
    Rua da Prata,220,1.5,2,calcada,holes; cars
    Largo da Sé,35,6.5,-6,cobbles,curbs; steps

It's rare, and gave no wrong advice. Each route is accepted with one item fewer in that heading, and
so is the first with `6` in place of `6,5`.

### For the owner to decide
Both are gaps that README.md or NOTES.md names. The list in the review below is still open too.

1. **A setup that would tip on a level floor without the bags is recommended with no warning.** Give
   the example profile only a 25 kg load on the lap (400 mm forward, 100 mm up), and the route
   `Flat,100,1,0,asphalt`. Weigh in at A1 high, with rear 30.8 and 30.8, casters 7.3 and 7.2, and 14.0°.
   That's a rider who's centered far back, at 56 mm. A5 high is recommended at 6.0°, and has -1.0° once
   the load is put down. The only signs are `-0.4 kg` under Caster scales, which just README.md
   explains, and the closing line that every report has. Should a negative caster total get a warning?
2. **The lists can point away from a descent where the tires can't hold.** On
   `Wet,40,-15,0,wet_calcada`, A3 low is recommended, and slips while braking on the way out. The
   warning says "its tires slip on 1 stretch". The hardest stretches and those beyond strength name
   only the climb back, and the descent shows only in its row of the table. Should the warning say
   where it slips, and that it's downhill?

Harmless: when an option is given twice, the last one wins. An unused column may be named `Slope_pct`
beside `slope_pct`.

## 2027-01-09, after `--short`: no bug found

What was tried, on the built program:
- 3,000 random chairs, riders and routes, with mixes of all the options, against a model written for
  this review with its own statics. Every table row and exit code agreed.
- 6,000 correct routes with four separators, quotes, blank rows, extra and shuffled columns, and names
  that look like cells. Each was accepted with every row in place.
- Broken files: stray quotes, wrong decimal marks, other encodings, repeated headers and fields, and a
  file cut short or given twice. Also control characters in names, links, pipes, and a report fed back in.
- The edges of `--margin`, `--short`, the weigh-in's angle and its 2.0 kg check. 2,000 profiles at the
  ends of their ranges gave no panic. 200,000 stretches took 1.8 s, and 90,000 setups took 0.5 s.

### For the owner to decide
None of these breaks a rule, but each could mislead a rider. They use the example files unless they
say otherwise, and the worst comes first.

1. **A slip in a weigh-in can recommend a setup that's close to tipping, with no warning.** Swap the
   left rear and left caster readings (24.6 and 14.4), and A5 high is recommended at 5.1°. Write `A4`
   for the axle that was `A2`, and it's recommended at 5.0°. For the real rider it has 2.1°. README.md
   warns of swapped readings, but not of a wrong hole, and the report warns of neither. Should the
   report ask the fitter to check its scale totals before the chair is ridden?
2. **With `--short`, "Least margin" can be well above the setup's least margin.** This is the open
   question in NOTES.md. On a route of `Flat,100,1,0,asphalt` and `Ramp,2,11,0,asphalt`, with
   `--short 2`, A4 high is shown at 11.1°, but has 5.4° on the ramp. That figure is nowhere in the report
   unless you follow that setup. The report's line says that short stretches are left out of the
   "efforts", and doesn't mention margins. The weigh-in's rows do the same. Should the margin count
   short stretches, or the line say that it doesn't?
3. **A long climb that's written in short pieces drops out of the efforts.** Take the same `Flat`, and
   20 rows of `Hill,5,10,0,cobbles`, as a survey every 5 m would give. With `--short 5`, the best setup
   shows a peak effort of 17% and a margin of 13.8°, and Flat is the hardest stretch. On that 100 m
   hill it needs 95% and has 8.2°. Should short stretches in a row be added together, or warned of?
4. **Gaps that the owner has already accepted,** with what they can cost:
   - Units: a 16% asphalt hill written as `0.16` gets A5 high at 9.6°. It really has 0.6°.
   - Turning: on a 17% asphalt tilt, A5 high is recommended at 9.7°. Facing up that tilt, it has 0.0°.
   - The typical center: A4 high is recommended at 6.5°, with a warning. A rider who's centered 150 mm
     forward and 300 mm up has 2.0°.
   - Bags: with a center 150 mm forward and 250 mm up, and only a 15 kg bag on the lap (400 mm forward,
     100 mm up), A4 high is recommended at 7.0°. Without the bag it has 3.3°.

Harmless: a route's line that holds only spaces, or a row of empty cells above the header, is refused
and not skipped as blank. Unused columns named `n` and ` n` aren't refused as having one name.
