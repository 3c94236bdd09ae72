// The rider's weight and center of mass, as a fitter's four scales and a level find them.

import json { Json }
import ./json_file
import ./mistake { Mistake }
import ./passage { Degrees }
import ./profile { BodyKilograms, Center, Chair, Name, Profile, Rider }
import ./setups { Setup, is_real }

pub type RoundedKilograms = Decimal(1)
pub type Reading = RoundedKilograms where 0.1 <= it <= 500, "must be from 0.1 to 500 kg"
pub type BalanceAngle = Degrees where 1 <= it <= 60, "must be from 1 to 60 degrees"

pub data ScalePair { left: Reading, right: Reading }

// What the fitter wrote down, while the rider sat still on a level floor with no bags.
pub data Readings {
  axle: Name,
  seat: Name,
  rear_kg: ScalePair,
  caster_kg: ScalePair,
  balance_deg: BalanceAngle? = none,  // How far back the chair leans to balance on its rear wheels.
}

Readings is Json

pub fn parse(source: [u8]) -> Readings { json_file.decode<Readings>(source) }

// The rider, as a weigh-in in this setup found them.
pub data Weighed { setup: Setup, kg: BodyKilograms, center: Center, is_height_typical: Bool }

type Tenths = Decimal(1)

const max_disagreement_kg: RoundedKilograms = 2

// The chair and a rider of this weight come to what the scales total, to within a milligram.
spec fn Readings.fit_weight(self, chair: Chair, kg: F64) -> Bool {
  total = F64(@rear_kg.left + @rear_kg.right) + F64(@caster_kg.left + @caster_kg.right)
  (kg + chair.frame.kg + chair.rear_wheels_kg - total).abs() <= 1e-6
}

// About the rear axle, the casters hold up the frame and this rider. Moments are in kilograms times
// millimeters, and all three of these laws hold to within a gram times a millimeter.
spec fn Readings.fit_forward(self, chair: Chair, setup: Setup, kg: F64, forward_mm: F64) -> Bool {
  axle = setup.axle.forward_mm
  rider = kg * (setup.seat.forward_mm + forward_mm - axle)
  frame = chair.frame.kg * (chair.frame.forward_mm - axle)
  casters = F64(@caster_kg.left + @caster_kg.right) * (chair.caster_forward_mm - axle)
  (rider + frame - casters).abs() <= 1e-3
}

// About the chair's middle, the left wheels' extra load holds up this rider.
spec fn Readings.fit_left(self, chair: Chair, kg: F64, left_mm: F64) -> Bool {
  rear = F64(@rear_kg.left - @rear_kg.right) * chair.rear_track_mm / 2.0
  casters = F64(@caster_kg.left - @caster_kg.right) * chair.caster_track_mm / 2.0
  (kg * left_mm - rear - casters).abs() <= 1e-3
}

// Leaning back by an angle with this tangent cancels the moment that the casters held up.
spec fn Readings.fit_up(self, chair: Chair, setup: Setup, kg: F64, up_mm: F64, lean: F64) -> Bool {
  axle = chair.wheel_diameter_mm / 2.0
  rider = kg * (setup.seat.up_mm + up_mm - axle)
  frame = chair.frame.kg * (chair.frame.up_mm - axle)
  wheelbase = chair.caster_forward_mm - setup.axle.forward_mm
  ((rider + frame) * lean - F64(@caster_kg.left + @caster_kg.right) * wheelbase).abs() <= 1e-3
}

pub fn work_out(readings: Readings, given: Profile) -> Weighed {
  claim if succeeds {
    is_real(given.chair, result.setup.axle, result.setup.seat)
      and result.setup.axle.name == readings.axle
      and result.setup.seat.name == readings.seat
  }

  // Seated as weighed, this rider would give the same readings.
  claim if succeeds { readings.fit_weight(given.chair, result.kg) }
  claim if succeeds {
    readings.fit_forward(given.chair, result.setup, result.kg, result.center.forward_mm)
  }

  claim if succeeds {
    readings.fit_left(given.chair, result.kg, result.center.left_mm)
  }

  claim if succeeds and readings.balance_deg is some(angle) {
    readings.fit_up(given.chair, result.setup, result.kg, result.center.up_mm, tangent(angle))
  }

  // A height that isn't measured is the profile's, and is marked if that's only a guess.
  claim if succeeds {
    result.is_height_typical == (readings.balance_deg is none and given.rider.center is none)
  }

  claim if succeeds and readings.balance_deg is none {
    result.center.up_mm == if given.rider.center is some(center) { center.up_mm } else { 250.0 }
  }

  // Nothing implausible is accepted.
  claim if succeeds {
    (round_kg(result.kg) - round_kg(given.rider.kg)).abs() <= 2
      and 0.0 <= result.center.forward_mm <= 400.0
      and -150.0 <= result.center.left_mm <= 150.0
      and (readings.balance_deg is none or 100.0 <= result.center.up_mm <= 500.0)
  }

  chair = given.chair
  setup = setups.named(chair, readings.axle, readings.seat)
  kg = plausible(:weight, readings.total_kg() - chair.frame.kg - chair.rear_wheels_kg)
  (measured, stated) = (round_kg(kg), round_kg(given.rider.kg))
  if (measured - stated).abs() > max_disagreement_kg {
    fail Mistake { message: "the scales make you {measured} kg, but your profile says {stated} kg" }
  }

  center = Center {
    forward_mm: readings.forward_mm(chair, setup, kg),
    left_mm: readings.left_mm(chair, kg),
    up_mm: if readings.balance_deg is some(angle) {
      readings.up_mm(chair, setup, kg, tangent(angle))
    } else {
      given.rider.center_or_typical().up_mm
    },
  }

  is_height_typical = readings.balance_deg is none and given.rider.center is none
  Weighed { setup, kg, center, is_height_typical }
}

fn ScalePair.total_kg(self) -> F64 { F64(@left + @right) }
fn Readings.total_kg(self) -> F64 { @rear_kg.total_kg() + @caster_kg.total_kg() }

// About the rear axle, the casters hold up the whole moment of the chair and its rider. A wheel
// that's still has no rolling resistance to shift it.
fn Readings.forward_moment(self, chair: Chair, setup: Setup) -> F64 {
  @caster_kg.total_kg() * (chair.caster_forward_mm - setup.axle.forward_mm)
}

fn Readings.forward_mm(self, chair: Chair, setup: Setup, kg: BodyKilograms) -> F64 {
  claim if succeeds { @fit_forward(chair, setup, kg, result) }

  frame_moment = chair.frame.kg * (chair.frame.forward_mm - setup.axle.forward_mm)
  ahead_of_axle = (@forward_moment(chair, setup) - frame_moment) / kg
  plausible(:forward, ahead_of_axle + setup.axle.forward_mm - setup.seat.forward_mm)
}

// The chair itself is symmetric, so any difference between its sides is the rider's.
fn Readings.left_mm(self, chair: Chair, kg: BodyKilograms) -> F64 {
  claim if succeeds { @fit_left(chair, kg, result) }

  rear_moment = F64(@rear_kg.left - @rear_kg.right) * chair.rear_track_mm / 2.0
  caster_moment = F64(@caster_kg.left - @caster_kg.right) * chair.caster_track_mm / 2.0
  plausible(:left, (rear_moment + caster_moment) / kg)
}

// From 1 to 60 degrees, a tangent goes from 0.0175 to 1.733.
type Tangent = F64 where 0.017 <= it <= 1.74

fn tangent(angle: BalanceAngle) -> Tangent { F64(angle).to_radians().tan() }

// The chair leans about its axle, so heights are taken from there, where the rear wheels have no
// moment. It balances when the angle's tangent is the center's distance ahead over its height.
fn Readings.up_mm(self, chair: Chair, setup: Setup, kg: BodyKilograms, lean: Tangent) -> F64 {
  claim if succeeds { @fit_up(chair, setup, kg, result, lean) }

  axle_up_mm = chair.wheel_diameter_mm / 2.0
  moment = @forward_moment(chair, setup) / lean
  above_axle = (moment - chair.frame.kg * (chair.frame.up_mm - axle_up_mm)) / kg
  plausible(:up, above_axle + axle_up_mm - setup.seat.up_mm)
}

table Figure | low: F64 | high: F64 | subject: Str           | unit: Str {
  weight     | 5.0      | 500.0     | "your weight"          | "kg"
  forward    | 0.0      | 400.0     | "your center"          | "mm forward"
  left       | -150.0   | 150.0     | "your center"          | "mm left"
  up         | 100.0    | 500.0     | "your center's height" | "mm up"
}

fn plausible(figure: Figure, calculated: F64) -> F64 {
  value = without_float_error(calculated)
  if figure.low <= value <= figure.high { return value }

  // Rounding away from the range keeps a near miss from looking as if it were inside.
  shown = Tenths.from_float(value, if value < figure.low { :floor } else { :ceiling })
    else panic("the inputs' ranges keep a figure finite")
  range = "{figure.low} to {figure.high}"
  fail Mistake {
    message: "{figure.subject} comes to an implausible {shown} {figure.unit}, outside {range}",
  }
}

// Keeps nine decimal places, so that a float's least error can't decide a figure that's exactly at
// the end of its range, or exactly between two tenths.
pub fn without_float_error(number: F64) -> F64 { (number * 1e9).round() / 1e9 }

pub fn round_kg(kg: F64) -> RoundedKilograms {
  RoundedKilograms.from_float(kg, :half_up) else panic("the inputs' ranges keep a weight finite")
}

// The profile that the whole report goes by.
pub fn applied(given: Profile, weighed: Weighed?) -> Profile {
  claim if weighed is none { identical(result, given) }
  claim if weighed is some(measured) {
    identical(result.rider.kg, measured.kg)
      and result.rider.center is some(center)
      and identical(center, measured.center)
  }

  // Nothing else changes.
  claim identical(result.chair, given.chair)
    and identical(result.bags, given.bags)
    and result.rider.push_n == given.rider.push_n
    and result.rider.brake_n == given.rider.brake_n

  measured = weighed else return given
  Profile { ..given, rider: Rider { ..given.rider, kg: measured.kg, center: measured.center } }
}
