// The rider's weight and center of mass, as a fitter's four scales and a level find them.

import json { Json }
import ./passage { Degrees }
import ./profile { BodyKilograms, Center, Chair, Name, Profile, Rider }
import ./setups { Setup }

pub type RoundedKilograms = Decimal(1)
pub type Reading = RoundedKilograms where 0.1 <= it <= 500, "must be from 0.1 to 500 kg"
pub type BalanceAngle = Degrees where 1 <= it <= 60, "must be from 1 to 60 degrees"

pub data ScalePair { left: Reading, right: Reading }

// What the fitter wrote down, while the rider sat still on a level floor with no bags.
pub data Readings {
  axle: Name,
  seat: Name,
  rear_kg: ScalePair,
  caster_kg: ScalePair,
  balance_deg: BalanceAngle? = none,  // How far back the chair leans to balance on its rear wheels.
}

Readings is Json

pub data InvalidWeighIn { message: Text }

// Unknown names are refused, since a misspelled "balance_deg" would otherwise be ignored.
pub fn parse(source: [u8]) -> Readings {
  json.decode_strict<Readings>(source) catch e {
    fail InvalidWeighIn { message: profile.describe(e, source) }
  }
}

// The rider, as a weigh-in in this setup found them.
pub data Weighed { setup: Setup, kg: BodyKilograms, center: Center, is_height_typical: Bool }

type Tenths = Decimal(1)

const max_disagreement_kg: RoundedKilograms = 2

pub fn work_out(readings: Readings, given: Profile) -> Weighed {
  (chair, axle, seat) = (given.chair, readings.axle, readings.seat)
  setup = setups.available(chair).first_where(it => it.axle.name == axle and it.seat.name == seat)
    else fail InvalidWeighIn { message: "the chair has no setup with axle {axle} and seat {seat}" }

  kg = plausible(:weight, readings.total_kg() - chair.frame.kg - chair.rear_wheels_kg)
  (found, stated) = (round_kg(kg), round_kg(given.rider.kg))
  if (found - stated).abs() > max_disagreement_kg {
    fail InvalidWeighIn {
      message: "the scales make you {found} kg, but your profile says {stated} kg",
    }
  }

  center = Center {
    forward_mm: plausible(:forward, readings.forward_mm(chair, setup, kg)),
    left_mm: plausible(:left, readings.left_mm(chair, kg)),
    up_mm: if readings.balance_deg is some(angle) {
      plausible(:up, readings.up_mm(chair, setup, kg, angle))
    } else {
      given.rider.center_or_typical().up_mm
    },
  }

  is_height_typical = readings.balance_deg is none and given.rider.center is none
  Weighed { setup, kg, center, is_height_typical }
}

fn ScalePair.total_kg(self) -> F64 { F64(@left + @right) }
fn Readings.total_kg(self) -> F64 { @rear_kg.total_kg() + @caster_kg.total_kg() }

// Moments are in kilograms times millimeters. About the rear axle, the casters hold up the whole
// moment of the chair and its rider. A wheel that's still has no rolling resistance to shift it.
fn Readings.forward_moment(self, chair: Chair, setup: Setup) -> F64 {
  @caster_kg.total_kg() * (chair.caster_forward_mm - setup.axle.forward_mm)
}

fn Readings.forward_mm(self, chair: Chair, setup: Setup, kg: BodyKilograms) -> F64 {
  frame_moment = chair.frame.kg * (chair.frame.forward_mm - setup.axle.forward_mm)
  ahead_of_axle = (@forward_moment(chair, setup) - frame_moment) / kg
  ahead_of_axle + setup.axle.forward_mm - setup.seat.forward_mm
}

// The chair itself is symmetric, so any difference between its sides is the rider's.
fn Readings.left_mm(self, chair: Chair, kg: BodyKilograms) -> F64 {
  rear_moment = F64(@rear_kg.left - @rear_kg.right) * chair.rear_track_mm / 2.0
  caster_moment = F64(@caster_kg.left - @caster_kg.right) * chair.caster_track_mm / 2.0
  (rear_moment + caster_moment) / kg
}

// The chair leans about its axle, so heights are taken from there, where the rear wheels have no
// moment. It balances when the angle's tangent is the center's distance ahead over its height.
fn Readings.up_mm(self, chair: Chair, setup: Setup, kg: BodyKilograms, angle: BalanceAngle) -> F64 {
  axle_up_mm = chair.wheel_diameter_mm / 2.0
  moment = @forward_moment(chair, setup) / F64(angle).to_radians().tan()
  above_axle = (moment - chair.frame.kg * (chair.frame.up_mm - axle_up_mm)) / kg
  above_axle + axle_up_mm - setup.seat.up_mm
}

table Figure | low: F64 | high: F64 | subject: Str           | unit: Str {
  weight     | 5.0      | 500.0     | "your weight"          | "kg"
  forward    | 0.0      | 400.0     | "your center"          | "mm forward"
  left       | -150.0   | 150.0     | "your center"          | "mm left"
  up         | 100.0    | 500.0     | "your center's height" | "mm up"
}

fn plausible(figure: Figure, calculated: F64) -> F64 {
  value = without_float_error(calculated)
  if figure.low <= value <= figure.high { return value }

  // Rounding away from the range keeps a near miss from looking as if it were inside.
  shown = Tenths.from_float(value, if value < figure.low { :floor } else { :ceiling })
    else panic("the inputs' ranges keep a figure finite")
  range = "{figure.low} to {figure.high}"
  fail InvalidWeighIn {
    message: "{figure.subject} comes to an implausible {shown} {figure.unit}, outside {range}",
  }
}

// Keeps nine decimal places, so that a float's least error can't decide a figure that's exactly at
// the end of its range, or exactly between two tenths.
pub fn without_float_error(number: F64) -> F64 { (number * 1e9).round() / 1e9 }

pub fn round_kg(kg: F64) -> RoundedKilograms {
  RoundedKilograms.from_float(kg, :half_up) else panic("the inputs' ranges keep a weight finite")
}

// The profile that the whole report goes by.
pub fn applied(given: Profile, weighed: Weighed?) -> Profile {
  found = weighed else return given
  Profile { ..given, rider: Rider { ..given.rider, kg: found.kg, center: found.center } }
}
