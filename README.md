# wheelfit

Moving a wheelchair's rear axle forward makes pushing easier, but on a hill it invites a backward
tip. wheelfit tries every axle and seat position that your chair has on your own route, out and
back. It solves the wheel loads, the grip and the force at each hand, rules out the setups that come
too close to tipping, and ranks the rest.

**The results are estimates to discuss with a fitter, and no guarantee against tipping.**

## Running it

    stet build
    tmp/main examples/profile.json examples/route.csv
    tmp/main examples/profile.json examples/route.csv --margin 8
    tmp/main examples/profile.json examples/route.csv --axle A1 --seat high
    tmp/main examples/profile.json examples/route.csv --weigh-in examples/weigh-in.json
    tmp/main examples/profile.json examples/route.csv --short 2

The first run prints [examples/report.txt](examples/report.txt). After the ranking, the report follows
the recommended setup stretch by stretch, marks the three hardest stretches, and lists all that are
beyond your strength. `--axle` and `--seat` follow another setup, such as the one you have now.
`--margin` sets how many degrees from tipping the chair must stay, which is otherwise 5.
`--weigh-in` finds your center of mass from [a weigh-in](#a-weigh-in). `--short` keeps
[short stretches](#short-stretches), such as a driveway, from setting your efforts.

It exits with 0 if a setup is recommended, 1 if none keeps the margin, 2 for a mistake in the input,
and 3 if the report couldn't be written. If a pipe's reader stops early, as `head` does, it may be 141.

## Your profile

Copy [examples/profile.json](examples/profile.json), and put in your own measurements. On the chair,
`forward_mm` is measured from one mark on the frame, such as the foot of the backrest, and is
negative behind it. `up_mm` is measured from the floor.

| In `chair` | What it is |
|-|-|
| `wheel_diameter_mm`, `handrim_diameter_mm`, `caster_diameter_mm` | Outside diameters |
| `rear_track_mm`, `caster_track_mm` | From the left wheel to the right one, at the floor |
| `caster_forward_mm` | Where the casters touch the floor as you roll forward |
| `rear_wheels_kg` | Both rear wheels together |
| `frame` | The weight and center of mass of the rest of the chair |
| `axle_holes` | A name and a position for each hole |
| `seat_holes` | Where each hole puts the *seat's corner*, where the cushion's top meets the backrest. If it only works with some axle holes, list them in `only_with_axles` |

You and your bags move with the seat, so measure those from the seat's corner. Add `left_mm` for
anything that's off center, which is negative on the right.

| The rest | What it is |
|-|-|
| `rider.kg` | Your weight |
| `rider.push_n` | The force that each hand can keep up on the rim. 10 N is about the weight of 1 kg |
| `rider.brake_n` | The same for holding back. If you leave it out, it's `push_n` |
| `rider.center` | Your center of mass. If you leave it out, it's a typical adult's: `{ "forward_mm": 210, "up_mm": 250 }` |
| `bags` | Each bag's weight and center. One on the backrest has a negative `forward_mm` |

Your center of mass matters most: 10 mm is worth about 0.7° of margin. It's further back than the
typical one if you lean back, or if your legs are light or amputated, so ask your fitter to measure it.
Until you give one or a weigh-in, every recommendation has a warning under it.

## A weigh-in

With four scales and a level, your fitter can find your weight and center of mass. Sit still in any
of your chair's setups, with no bags, on a level floor and with a scale under each wheel. The casters
must touch where your profile says, as they do after rolling forward. Write the readings in a file
like [examples/weigh-in.json](examples/weigh-in.json), and name it with `--weigh-in`:

    {"axle": "A2", "seat": "high",
     "rear_kg": {"left": 24.6, "right": 23.7},
     "caster_kg": {"left": 14.4, "right": 13.9},
     "balance_deg": 24.8}

| Field | What it is |
|-|-|
| `axle`, `seat` | The holes that the chair was set up with |
| `rear_kg`, `caster_kg` | Each scale's reading, from 0.1 to 500 kg. Left is your left |
| `balance_deg` | Optional. How far the chair leans back when it's balanced, with you in it, on its unbraked rear wheels, from 1 to 60 degrees. Have your fitter hold the chair |

Each number has at most one decimal place. Your weight is the readings' total, less the frame and
the rear wheels. The readings give your center's forward and left, and the angle gives its height.
These replace your profile's weight and center in every setup and figure, and your bags are added as
usual. Without an angle, the height is that of your profile's center, or else the typical one, which
is marked `(typical)` and warned of under a recommendation.

[The report](examples/weighed-report.txt) then has this section below the recommendation:

    Weigh-in: you are 64.5 kg, centered 178 mm forward, 6 mm left and 271 mm up
                   Axle  Seat  Rear scales  Caster scales  Margin  Peak effort
      Weighed      A2    high      48.3 kg        28.3 kg    8.0°          97%
      Recommended  A3    low       50.8 kg        25.8 kg    6.7°          92%
      Before riding, weigh again in the recommended setup. If a total is over 2 kg off, redo the weigh-in.

The center is measured from the seat's corner, and rightward is negative. The scales are what each
pair would total in that setup without bags, so your fitter can check the change against them. **A
negative caster total means that the chair would tip backward on a level floor without your bags.**
Margin and peak effort are for your route, with your bags. The weighed setup is marked `ruled out` if
it misses your margin.

A weigh-in is refused if your chair has no such setup, or if the weight is more than 2.0 kg from your
profile's. It's refused as implausible if what's worked out is outside 5 to 500 kg, 0 to 400 mm
forward, 150 mm to either side, or 100 to 500 mm up.

**Check the holes' names, and which reading is which.** A wrong hole's name isn't caught, if your
chair has that setup and the result is plausible. Nor are swapped readings that stay plausible, whether
left for right or rear for casters. So before you ride, weigh again in the recommended setup, without
bags, and redo the weigh-in if either total is over 2 kg from that row's. **Weighing again won't reveal
every slip.** A wrong angle or a swap of left and right doesn't change those totals, and a small slip
can change them by less than 2 kg.

## Your route

Copy [examples/route.csv](examples/route.csv), whose numbers are made up, and write a row for each
stretch as you meet it on the way out. A file with semicolons and decimal commas works too.
Columns of your own are ignored, and their headings and cells may hold the other separators.

Keep each cell on one line. A route is refused if any cell spans lines, even a note in a column of
your own, because stray quotes could hide a stretch there. On one line, a quoted cell may hold
separators and doubled quotes.

| Column | What it is |
|-|-|
| `name`, `length_m` | The stretch's name and length |
| `slope_pct` | Rise over run along the path, in percent. Uphill is positive |
| `tilt_pct` | The same across the path. It's positive when your left side is higher |
| `surface` | One of those below |

**Check your units,** here and in your profile. A wrong unit that stays in range, such as 0.16 for
16% or a hole's position in centimeters, isn't caught.

Grip is a rubber tire's coefficient of friction. Rolling resistance is how far ahead of its axle a
wheel meets the ground.

| Surface | Grip | Rear wheel's resistance | Caster's resistance |
|-|-|-|-|
| `smooth` | 0.65 | 1.5 mm | 0.8 mm |
| `concrete` | 0.8 | 2 mm | 1 mm |
| `asphalt` | 0.75 | 3 mm | 1.5 mm |
| `calcada` | 0.5 | 5 mm | 2.5 mm |
| `wet_calcada` | 0.3 | 5 mm | 2.5 mm |
| `cobbles` | 0.55 | 9 mm | 5 mm |
| `gravel` | 0.4 | 15 mm | 8 mm |

## Short stretches

A driveway that you clear with one push can set every setup's peak effort, and hide the climbs that
tire you. With `--short METERS`, from 0.1 to 5 with at most one decimal place, a stretch of that
length or less is short. It works with all the other options.

Such stretches count together when they follow one another, so a hill that's written in small pieces
still counts. If the whole unbroken run of them totals METERS or less, they're all short, and
otherwise none is. Lengths add as decimals, so 0.1 and 0.2 make exactly 0.3. The route's last stretch
doesn't adjoin its first.

Short stretches are left out of the ranking's efforts and peak forces, and so of the order and the
recommendation that go by those. They're also left out of a weigh-in's peak efforts, and of the
hardest stretches, even if that leaves fewer than three. The average effort is over the other
stretches' length. Each keeps its number and its two rows in the stretch-by-stretch table, marked
`(short)`. A route with only short stretches is refused.

A short stretch still counts in Too hard and Slips, with the same effect on the order and the
warnings, and is still listed if it's beyond your strength.

**A short stretch can still tip you, so it counts in every margin.** A setup that misses your margin
on one is still ruled out. The margin that a setup is shown with, in a weigh-in's rows too, and that
breaks a tie, is its least on the whole route.

## Reading the report

- **Margin** is how many more degrees the chair could lean before it tips, whether backward, forward
  or to a side.
- **Effort** is the share of its strength that your harder-worked hand needs. Over 100% is too hard.
- **Grip used** is the share of its grip that the worse rear tire needs. Past 100%, it slips.
- **Too hard** and **Slips** count stretches. Setups rank by the fewest that slip, then the fewest
  that are too hard, the lowest peak effort, the lowest average effort and the widest margin.

The model is a rigid chair and rider, rolling straight at a steady speed with the same bags both
ways. The margin has to cover what that leaves out, such as hard pushes and bumps. It knows nothing
of curbs, anti-tip wheels or how well you can reach the rims. The surfaces' grip and rolling
resistance are rough figures, and nothing here has been compared with a real chair.

The ranking and the exit code go by your bags as listed. A load on your lap can be all that holds the
chair down, so if the recommended setup would miss your margin with no bags at all, a warning under it
gives its least margin without them, on the whole route, out and back:

    Warning: without your bags, its least margin is -1.0°, and it may tip.

**Putting down only some of your bags isn't checked,** and can be worse, as when you keep the one on
your backrest. That, or turning round on a tilt, can cost several degrees, as every report says. To
check those, run it again with only the bags that you'd keep, and add a stretch whose slope is that
tilt.

## What's proved, and what's tested

The proofs cover what wheelfit does with the margins, forces and grip that it calculates. **The
calculation itself is only tested,** including where it puts you and your bags. So is reading your
numbers from your files.

### Proved, for every input that gets an answer

Setups:
- Every setup that's ranked or ruled out uses holes from your profile that fit together, and no such
  pair of holes is overlooked.
- A setup is ranked exactly when it keeps your margin on every stretch, even a short one, out and
  back, for all four ways of tipping.
- A stretch's effort is the least whole percentage of your strength that's enough for both hands.
- The ranking is in the order that's given above. Setups that are ruled out are in order of margin,
  with the nearest miss first. Setups that tie stay in the order they were tried.
- The margin in a setup's row of the ranking or of a weigh-in, and the one that breaks a tie, is its
  least on any stretch, even a short one.
- A stretch is short exactly when its whole run totals METERS or less, so no unbroken part of your
  route that's longer is all short. Without `--short`, none is.
- Short stretches never change a setup's peak effort, average effort or peak hand forces. Too hard
  and Slips count every stretch.
- A route with only short stretches gets no advice.

The report:
- Its first line recommends the best setup in the ranking, or says that there is none.
- A recommendation has a warning exactly when the setup slips or is too hard somewhere, with the
  number of such stretches.
- It has another exactly when the setup would miss your margin with no bags, on any stretch, out or
  back. That gives its least margin without them.
- It also has a warning, which comes last, exactly when it rests on a typical adult's center of mass,
  or on a typical height after a weigh-in.
- The report follows the setup that you asked for, or else the recommended one, or else the nearest
  miss.
- The list of what's beyond your strength has each stretch and direction where a hand must push or
  brake harder than you said it can. It has no others, and is in route order. Its heading says
  "(ruled out)" exactly when the setup misses your margin.
- Once the report is printed, the exit code is 0 if any setup keeps your margin, and 1 if none does.
  If a file is refused, it's 2, and no report is printed.

Your files:
- A profile is refused if it has two holes of a kind with one name, a seat hole that lists an axle
  hole you don't have, an axle less than 100 mm behind the casters, a handrim larger than its wheel,
  or a bag below the floor.
- A route is never refused for a wrong guess at its separator. If it would be accepted with commas,
  semicolons, tabs or bars, it is.
- A route is refused if a cell spans lines. Otherwise, it has at least as many stretches as it has
  rows below the header that aren't blank.
- A weigh-in is refused if your chair has no such setup, if what's worked out is implausible, or if
  the weight is more than 2.0 kg from your profile's.

A weigh-in:
- The rider that's worked out, seated as weighed, would give your scales' total, caster total,
  side-to-side balance and angle, far more closely than a scale or a level can show. Without an
  angle, the height is your profile's or else the typical one.
- All that's said above of setups and the report then holds for that weight and center. Nothing else
  in your profile changes.
- The weigh-in's section comes second. It marks the weighed setup as ruled out exactly when that
  misses your margin, and names the recommended setup, and asks you to weigh again, exactly when there
  is one.

### Checked on every run

Each number is checked against its range as it's read. The program also stops, before it prints
anything, if a figure that it has to round isn't finite. That this never happens is only tested, at
the ends of the ranges.

### Only tested

- The physics, against cases worked out by hand, by checking that all forces and moments cancel in
  over a thousand cases, and by checking each margin against the wheels' geometry. The surfaces'
  figures are only compared with the table above.
- That rounding never flatters a margin, a hand force, the grip that's used or the average effort.
- How the average effort and the peak hand forces are worked out, and that setups are tried in the
  profile's order.
- That the lengths which are added up in a run are just those that you wrote, the `(short)` mark and
  its line, and that the whole report is unchanged when no stretch is short.
- The rest of what's printed: how names, numbers and tables are written, the other figures in tables,
  the closing lines, and which rows are in the ranking, the ruled-out setups, the stretch-by-stretch
  table and the hardest stretches. Whole reports are compared with a plain model's, on generated
  chairs and routes. That model shares the program's physics.
- How a weigh-in's angle is turned from degrees into a slope, and how its figures are rounded. The
  rider that's worked out is also put back in the calculated chair, to see that it gives the
  readings, and the plain model finds the rider by search.
- The rest of reading the files and the command line, such as what an unused column may hold, giving
  each stretch its own row's values, and refusing a misspelled field, so that `"bag"` can't hide
  your bags.
- The messages about mistakes, and that files and options without mistakes are accepted.
