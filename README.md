# wheelfit

wheelfit is a command that helps a wheelchair rider choose axle and seat positions for a hilly route.
Moving the rear axle forward makes pushing easier, but on a hill it invites a backward tip. wheelfit
tries every setup that your chair has on your own route, out and back. It works out the wheel loads,
the grip and the force at each hand, rules out the setups that come too close to tipping, and ranks
the rest.

**The results are estimates to discuss with a fitter, and no guarantee against tipping.**

## Running it

wheelfit needs two files. [Your profile](#your-profile) describes your chair, you and your bags, and
[your route](#your-route) lists the stretches that you ride. To try it on the example files, run these
commands in this folder:

    stet build
    tmp/main examples/profile.json examples/route.csv

The report starts like this:

    Recommended: axle A4, seat high
      Warning: this rests on a typical adult's center of mass. If yours is further back, it may tip.

    Setups that keep a 5.0° tipping margin, best first
                      Least    Peak  Average    Peak    Peak   Too
      #  Axle  Seat  margin  effort   effort    left   right  hard  Slips
      1  A4    high    6.5°     91%    29.2%  59.0 N  49.5 N     0      0
      2  A3    low     9.2°     96%    30.9%  62.3 N  51.4 N     0      0
      3  A3    high    8.5°     96%    30.9%  62.3 N  51.4 N     0      0

[The whole report](examples/report.txt) goes on to list the setups that are ruled out. Then it follows
the recommended setup stretch by stretch, marks the three hardest stretches, and lists all that are
beyond your strength. If no setup can be recommended, it follows the nearest miss, and labels that as
ruled out. [Reading the report](#reading-the-report) explains the figures.

You can add any of these options:

| Option | What it does |
|-|-|
| `--margin 8` | It sets how many degrees from tipping the chair must stay, from 0.1 to 90. Without it, the margin is 5. |
| `--axle A1 --seat high` | The report follows that setup, which might be the one that you have now. |
| `--weigh-in examples/weigh-in.json` | It finds your center of mass from [a weigh-in](#a-weigh-in). |
| `--short METERS` | It keeps [short stretches](#short-stretches), such as a driveway, from setting your efforts. |

wheelfit exits with 0 if a setup is recommended, 1 if none keeps the margin, 2 for a mistake in the
input, and 3 if the report couldn't be written. If a pipe's reader stops early, as `head` does, the
code may be 141.

## Your profile

Copy [examples/profile.json](examples/profile.json), and put in your own measurements. On the chair,
`forward_mm` is measured from one mark on the frame, such as the foot of the backrest, and is
negative behind it. `up_mm` is measured from the floor.

| In `chair` | What it is |
|-|-|
| `wheel_diameter_mm`, `handrim_diameter_mm`, `caster_diameter_mm` | Outside diameters |
| `rear_track_mm`, `caster_track_mm` | From the left wheel to the right one, at the floor |
| `caster_forward_mm` | Where the casters touch the floor as you roll forward |
| `rear_wheels_kg` | Both rear wheels together |
| `frame` | The weight and center of mass of the rest of the chair |
| `axle_holes` | A name and a position for each hole |
| `seat_holes` | Where each hole puts the *seat's corner*, where the cushion's top meets the backrest. If it only works with some axle holes, list them in `only_with_axles` |

You and your bags move with the seat, so measure those from the seat's corner. Add `left_mm` for
anything that's off center, which is negative on the right.

| The rest | What it is |
|-|-|
| `rider.kg` | Your weight |
| `rider.push_n` | The force that each hand can keep up on the rim. 10 N is about the weight of 1 kg |
| `rider.brake_n` | The same for holding back. If you leave it out, it's `push_n` |
| `rider.center` | Your center of mass. If you leave it out, it's a typical adult's: `{ "forward_mm": 210, "up_mm": 250 }` |
| `bags` | Each bag's weight and center. One on the backrest has a negative `forward_mm` |

Your center of mass matters most: 10 mm is worth about 0.7° of margin. It's further back than the
typical one if you lean back, or if your legs are light or amputated, so ask your fitter to measure it.
Until you give one or a weigh-in, every recommendation has a warning under it.

A profile is refused if it has an unknown field, two holes of a kind with one name, a seat hole that
lists an axle hole you don't have, an axle less than 100 mm behind the casters, a handrim larger than
its wheel, or a bag below the floor.

## A weigh-in

With four scales and a level, your fitter can find your weight and center of mass. Sit still in any
of your chair's setups, with no bags, on a level floor and with a scale under each wheel. The casters
must touch where your profile says, as they do after rolling forward. Write the readings in a file
like [examples/weigh-in.json](examples/weigh-in.json), and name it with `--weigh-in`:

    {"axle": "A2", "seat": "high",
     "rear_kg": {"left": 24.6, "right": 23.7},
     "caster_kg": {"left": 14.4, "right": 13.9},
     "balance_deg": 24.8}

| Field | What it is |
|-|-|
| `axle`, `seat` | The holes that the chair was set up with |
| `rear_kg`, `caster_kg` | Each scale's reading, from 0.1 to 500 kg. Left is your left |
| `balance_deg` | Optional. How far the chair leans back when it's balanced, with you in it, on its unbraked rear wheels, from 1 to 60 degrees. Have your fitter hold the chair |

Each number has at most one decimal place. Your weight is the readings' total, less the frame and
the rear wheels. The readings give your center's forward and left, and the angle gives its height.
These replace your profile's weight and center in every setup and figure, and your bags are added as
usual. Without an angle, the height is that of your profile's center, or else the typical one, which
is marked `(typical)` and warned of under a recommendation.

[The report](examples/weighed-report.txt) then has this section below the recommendation:

    Weigh-in: you are 64.5 kg, centered 178 mm forward, 6 mm left and 271 mm up
                   Axle  Seat  Rear scales  Caster scales  Margin  Peak effort
      Weighed      A2    high      48.3 kg        28.3 kg    8.0°          97%
      Recommended  A3    low       50.8 kg        25.8 kg    6.7°          92%
      Before riding, weigh again in the recommended setup. If a total is over 2 kg off, redo the weigh-in.

The center is measured from the seat's corner, and rightward is negative. The scales are what each
pair would total in that setup without bags, so your fitter can check the change against them. **A
negative caster total means that the chair would tip backward on a level floor without your bags.**
Margin and peak effort are for your route, with your bags. The weighed setup is marked `ruled out` if
it misses your margin.

A weigh-in is refused if your chair has no such setup, or if the weight is more than 2.0 kg from your
profile's. It's refused as implausible if what's worked out is outside 5 to 500 kg, 0 to 400 mm
forward, 150 mm to either side, or 100 to 500 mm up.

**Check the holes' names, and which reading is which.** A wrong hole's name isn't caught, if your
chair has that setup and the result is plausible. Nor are swapped readings that stay plausible, whether
left for right or rear for casters. So before you ride, weigh again in the recommended setup, without
bags, and redo the weigh-in if either total is over 2 kg from that row's. **Weighing again won't reveal
every slip.** A wrong angle or a swap of left and right doesn't change those totals, and a small slip
can change them by less than 2 kg.

## Your route

Copy [examples/route.csv](examples/route.csv), whose numbers are made up, and write a row for each
stretch as you meet it on the way out. The cells may be separated by commas, tabs or bars, or by
semicolons in a file with decimal commas. Columns of your own are ignored, and their headings and cells
may hold the other separators.

Keep each cell on one line. A route is refused if any cell spans lines, even a note in a column of
your own, because stray quotes could hide a stretch there. On one line, a quoted cell may hold
separators and doubled quotes.

| Column | What it is |
|-|-|
| `name`, `length_m` | The stretch's name and length |
| `slope_pct` | Rise over run along the path, in percent. Uphill is positive |
| `tilt_pct` | The same across the path. It's positive when your left side is higher |
| `surface` | One of those below |

**Check your units,** here and in your profile. A wrong unit that stays in range, such as 0.16 for
16% or a hole's position in centimeters, isn't caught.

Grip is a rubber tire's coefficient of friction. Rolling resistance is how far ahead of its axle a
wheel meets the ground.

| Surface | Grip | Rear wheel's resistance | Caster's resistance |
|-|-|-|-|
| `smooth` | 0.65 | 1.5 mm | 0.8 mm |
| `concrete` | 0.8 | 2 mm | 1 mm |
| `asphalt` | 0.75 | 3 mm | 1.5 mm |
| `calcada` | 0.5 | 5 mm | 2.5 mm |
| `wet_calcada` | 0.3 | 5 mm | 2.5 mm |
| `cobbles` | 0.55 | 9 mm | 5 mm |
| `gravel` | 0.4 | 15 mm | 8 mm |

## Short stretches

A driveway that you clear with one push can set every setup's peak effort, and hide the climbs that
tire you. With `--short METERS`, from 0.1 to 5 with at most one decimal place, a stretch of that
length or less is short. It works with all the other options. This example adds a 2 m driveway to the
route:

    tmp/main examples/profile.json examples/route-with-driveway.csv --short 2

The driveway takes an effort of 97%, which would otherwise be the recommended setup's peak. With
`--short 2`, the ranking shows a peak of 91%, and the driveway is marked in the stretch-by-stretch table:

      3. Driveway (short)        out   367 / 180    148 /  73   62.5 /  -6.3     97%   42%   10.0°

Stretches within the limit count together when they follow one another, so a hill that's written in
small pieces still counts. If the whole unbroken run of them totals METERS or less, they're all short,
and otherwise none is. Lengths add as decimals, so 0.1 and 0.2 make exactly 0.3. The route's last
stretch doesn't adjoin its first.

Short stretches are left out of the ranking's efforts and peak forces, and so of the order and the
recommendation that go by those. They're also left out of a weigh-in's peak efforts, and of the
hardest stretches, even if that leaves fewer than three. The average effort is over the other
stretches' length. Each keeps its number and its two rows in the stretch-by-stretch table, marked
`(short)`. A route with only short stretches is refused.

A short stretch still counts in Too hard and Slips, with the same effect on the order and the
warnings, and is still listed if it's beyond your strength.

**A short stretch can still tip you, so it counts in every margin.** A setup that misses your margin
on one is still ruled out. The margin that a setup is shown with, in a weigh-in's rows too, and that
breaks a tie, is its least on the whole route.

## Reading the report

- **Margin** is how many more degrees the chair could lean before it tips, whether backward, forward
  or to a side.
- **Effort** is the share of its strength that your harder-worked hand needs. Over 100% is too hard.
- **Grip used** is the share of its grip that the worse rear tire needs. Past 100%, it slips.
- **Too hard** and **Slips** count stretches. Setups rank by the fewest that slip, then the fewest
  that are too hard, the lowest peak effort, the lowest average effort and the widest margin.

**A setup that slips or is too hard somewhere can still be recommended,** since only the margin rules
a setup out. A warning under the recommendation then says on how many stretches that happens.

The model is a rigid chair and rider, rolling straight at a steady speed with the same bags both
ways. The margin has to cover what that leaves out, such as hard pushes and bumps. It knows nothing
of curbs, anti-tip wheels or how well you can reach the rims. The surfaces' grip and rolling
resistance are rough figures, and nothing here has been compared with a real chair.

The ranking and the exit code go by your bags as listed. A load on your lap can be all that holds the
chair down, so if the recommended setup would miss your margin with no bags at all, a warning under it
gives its least margin without them, on the whole route, out and back:

    Warning: without your bags, its least margin is -1.0°, and it may tip.

**Putting down only some of your bags isn't checked,** and can be worse, as when you keep the one on
your backrest. That, or turning round on a tilt, can cost several degrees, as every report says. To
check those, run it again with only the bags that you'd keep, and add a stretch whose slope is that
tilt.

## What's proved, and what's tested

**The calculation of margins, forces and grip is only tested,** including where it puts you and your
bags. So is reading the numbers in your files. The proofs cover what wheelfit does with those figures.
For every input that gets an answer, it's proved that:

- Every setup that your chair has is tried, and no other.
- A setup is ranked exactly when it keeps your margin on every stretch, however short, out and back.
  Its row gives its least margin, and the order is the one that's given above.
- The first in the ranking is recommended. It has a warning if it slips, is too hard somewhere, misses
  your margin with no bags, or rests on a typical center of mass or height.
- Every stretch that's beyond your strength in the setup that's followed is listed, in route order.
- Short stretches never change a setup's peak or average effort, and no unbroken part of your route
  that's longer than the limit is all short.
- A route has at least as many stretches as it has filled rows below its header, and is never refused
  for a wrong guess at its separator.
- The rider that's worked out from a weigh-in, seated as weighed, would give your scales' totals,
  side-to-side balance and angle. The report goes by that rider, and a recommendation asks you to weigh
  again.
- A printed report exits with 0 exactly when a setup keeps your margin. A refused file gets no report.

These things are only tested:

- The physics is compared with cases that were worked out by hand, and its forces are checked to
  cancel in over a thousand more.
- Tests check that rounding never flatters a setup, how the average effort and the peak forces are
  worked out, and how lengths and a weigh-in's angle are converted for the sums.
- The rest of the report, such as which rows the ranking and the other tables have and how they're
  written, is compared with a plain model's, on generated chairs and routes. That model shares
  the program's physics.
- Tests cover the rest of reading your files and options, and the messages about mistakes.

On every run, each number is checked against its range as it's read. wheelfit also stops, before it
prints anything, if a figure that it has to round isn't finite. That this never happens is only tested.

Programmers can list every claim with `stet prove --list-claims`.
