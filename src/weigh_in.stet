// The rider's weight and center of mass, as a fitter's four scales and a level find them.

import json { Json }
import ./passage { Degrees }
import ./profile { Name }

pub type RoundedKilograms = Decimal(1)
pub type Reading = RoundedKilograms where 0.1 <= it <= 500, "must be from 0.1 to 500 kg"
pub type BalanceAngle = Degrees where 1 <= it <= 60, "must be from 1 to 60 degrees"

pub data ScalePair { left: Reading, right: Reading }

// What the fitter wrote down, while the rider sat still on a level floor with no bags.
pub data Readings {
  axle: Name,
  seat: Name,
  rear_kg: ScalePair,
  caster_kg: ScalePair,
  balance_deg: BalanceAngle? = none,  // How far back the chair leans to balance on its rear wheels.
}

Readings is Json

pub data InvalidWeighIn { message: Text }

// Unknown names are refused, since a misspelled "balance_deg" would otherwise be ignored.
pub fn parse(source: [u8]) -> Readings {
  json.decode_strict<Readings>(source) catch e {
    fail InvalidWeighIn { message: profile.describe(e, source) }
  }
}
