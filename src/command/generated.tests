// Whole reports for generated chairs, riders and routes, compared with the plain model's.

import server/scenarios { run_command }
import ../main { refusal, run_weighed, weigh_in_json, with_tool, write_profile, write_route }
import ../model
import ../pavement { Surface }
import ../profile { AxleHole, Bag, Center, HandStrength, Profile, SeatHole }
import ../route { Stretch }
import ../samples
import ../setups

// These have few values, so that setups and stretches often tie.
type Step = Int where 0 <= it <= 3
type Slope = Int where -30 <= it <= 30
type Tilt = Int where -15 <= it <= 15
type Force = Int where 20 <= it <= 150

data Street { length: Step, slope: Slope, tilt: Tilt, surface: Surface }
data Seat { forward: Step, up: Step, only_with_axle: Step? }
type Streets = List<Street> where 1 <= it.size <= 6
type Axles = List<Step> where 1 <= it.size <= 4
type Seats = List<Seat> where 1 <= it.size <= 3

data Outing {
  axles: Axles,
  seats: Seats,
  push: (Force, Force),
  brake: (Force, Force)?,
  center: Step?,
  bag: (Step, Step),
  lap_load: Step,
  streets: Streets,
  margin_of_setup: u8,     // The margin is what this setup has,
  is_margin_missed: Bool,  // or a tenth more.
  follow: u8?,
}

fn strength(forces: (Force, Force)) -> HandStrength {
  HandStrength { left: profile.Newtons(forces.0), right: profile.Newtons(forces.1) }
}

// The holes' names count down, so that the profile's order isn't the alphabet's.
fn Outing.profile(self) -> Profile {
  var me = samples.example_profile()
  me.chair.axle_holes = List.filled_by(@axles.size, at => {
    AxleHole { name: "A{9 - at}", forward_mm: 40.0 * F64(@axles[at]) - 20.0 }
  })

  me.chair.seat_holes = List.filled_by(@seats.size, at => SeatHole {
    name: "S{9 - at}",
    forward_mm: 40.0 * F64(@seats[at].forward),
    up_mm: 400.0 + 40.0 * F64(@seats[at].up),
    only_with_axles: if @seats[at].only_with_axle is some(n) {
      ["A{9 - n % @axles.size}"]
    } else {
      none
    },
  })

  me.rider.push_n = strength(@push)
  me.rider.brake_n = @brake.map(forces => strength(forces))
  me.rider.center =
    @center.map(back => Center { forward_mm: 210.0 - 30.0 * F64(back), up_mm: 250.0 })
  me.bags = [
    Bag {
      kg: 4.0 * F64(@bag.0),
      forward_mm: -110.0,
      up_mm: 220.0,
      left_mm: 150.0 * F64(@bag.1) - 150.0,
    },
    Bag { kg: 8.0 * F64(@lap_load), forward_mm: 400.0, up_mm: 100.0 },
  ]
  me
}

type BodyForward = Int where 140 <= it <= 300
type BodyLeft = Int where -40 <= it <= 40
type BodyUp = Int where 150 <= it <= 450
type TenthsGained = Int where -17 <= it <= 17

// The rider as they really are. With no `up`, the fitter doesn't measure the angle.
data Sitting { setup: u8, gained: TenthsGained, forward: BodyForward, left: BodyLeft, up: BodyUp? }

fn to_tenth(number: F64) -> F64 { (10.0 * number).round() / 10.0 }

// What a fitter would write down. The rear scales take all of the difference between the sides,
// apart from a kilogram at the casters.
fn Sitting.weigh(self, given: Profile) -> model.WeighIn {
  choices = setups.available(given.chair)
  setup = choices[Int(@setup) % choices.size]
  var me = copy given
  me.rider.kg += F64(@gained) / 10.0
  me.rider.center = Center {
    forward_mm: F64(@forward),
    left_mm: F64(@left),
    up_mm: F64(@up else 250),
  }

  (casters, moment, angle) = model.measure(me, setup)
  rear = me.rider.kg + me.chair.frame.kg + me.chair.rear_wheels_kg - casters
  shift = (moment - 0.5 * me.chair.caster_track_mm) / me.chair.rear_track_mm
  kg = [rear / 2.0 + shift, rear / 2.0 - shift, casters / 2.0 + 0.5, casters / 2.0 - 0.5]
  model.WeighIn { setup, kg: kg.map(to_tenth), angle: @up.map(_ => to_tenth(angle)) }
}

type ShortTenths = Int where 10 <= it <= 50
type FewMeters = Int where 1 <= it <= 5

// Streets of a few meters, each with the place where it joins the route, and a limit for --short.
data Driveway { street: Street, meters: FewMeters, place: u8 }
type Driveways = List<Driveway> where 1 <= it.size <= 3
data Shortening { driveways: Driveways, tenths: ShortTenths }

fn expect_report_as_modeled(
  outing: Outing,
  sitting: Sitting? = none,
  shortening: Shortening? = none,
) {
  me = outing.profile()
  var stretches = outing.streets.map(street => Stretch {
    ..samples.stretch(F64(street.slope), F64(street.tilt), street.surface),
    length_m: 10.0 + 45.0 * F64(street.length),
  })

  if shortening is some(added) {
    for Driveway { street, meters, place } in added.driveways {
      stretch = samples.driveway(F64(street.slope), F64(street.tilt), street.surface)
      stretches.insert(Int(place) % (stretches.size + 1), Stretch {
        ..stretch,
        length_m: F64(meters),
      })
    }
  }

  taken = sitting.map(it => it.weigh(me))
  margins = model.margins(model.weighed_profile(me, taken), stretches)
  met = margins[Int(outing.margin_of_setup) % margins.size]
  margin = max(if outing.is_margin_missed { met + 1 } else { met }, 1)
  expected = model.expected(me, taken, stretches, margin, outing.follow, shortening?.tenths else 0)

  rows =
    stretches.map(it => "{it.name},{it.length_m},{it.slope_pct},{it.tilt_pct},{it.surface.name}\n")
  write_profile(me)
  write_route(rows.join(""))
  ran = if taken is some(model.WeighIn { setup, kg, angle }) {
    (readings, degrees) = (kg.map(it => "{it}").join(" "), angle.map(it => "{it}") else "")
    run_weighed(
      weigh_in_json(setup.axle.name, readings, degrees, setup.seat.name),
      expected.options,
    )
  } else {
    run_command("me.json route.csv {expected.options}")
  }

  // With the seat far ahead of the axle, a real rider can balance past the angle's range.
  if taken?.angle is some(degrees) and degrees > 60.0 {
    expect ran == refusal(`weigh-in.json: "balance_deg": must be from 1 to 60 degrees`)
    return
  }

  expect ran.stderr == ""
  expect model.essentials(ran.stdout) == expected.lines
  expect ran.exit_code == expected.exit_code
}

test "the report and the exit code are those of a plain model" (outing: Outing) with scenarios {
  with_tool(() => expect_report_as_modeled(outing))
}

test "after a weigh-in, they're still those of the plain model" (outing: Outing, sitting: Sitting)
    with scenarios {
  with_tool(() => expect_report_as_modeled(outing, sitting))
}

test "with short stretches, they're still those of the plain model" (
  outing: Outing,
  sitting: Sitting?,
  shortening: Shortening,
) with scenarios {
  with_tool(() => expect_report_as_modeled(outing, sitting, shortening))
}
