// The chair, the rider and the bags, as the rider's JSON file describes them.
//
// The ranges are far wider than any real chair needs. They catch a number in the wrong unit, and
// keep the physics finite.

import json { Json }
import ./json_file
import ./mistake { Mistake }

pub type Offset = F64 where -2000.0 <= it <= 2000.0, "must be from -2000 to 2000 mm"
pub type Height = F64 where 100.0 <= it <= 2000.0, "must be from 100 to 2000 mm"
pub type Span = F64 where 200.0 <= it <= 2000.0, "must be from 200 to 2000 mm"
pub type CasterSize = F64 where 40.0 <= it <= 1000.0, "must be from 40 to 1000 mm"
pub type Kilograms = F64 where 0.0 <= it <= 500.0, "must be from 0 to 500 kg"
pub type BodyKilograms = F64 where 5.0 <= it <= 500.0, "must be from 5 to 500 kg"
pub type Name = Text where not it.is_blank(), "can't be blank"

pub type Newtons = Decimal(1)
pub type Strength = Newtons where 1 <= it <= 2000, "must be from 1 to 2000 N"

// On the chair, `forward_mm` is measured from one mark on the frame, and `up_mm` from the floor.
pub data AxleHole { name: Name, forward_mm: Offset }

// Says where a hole puts the seat's corner, which is where the cushion's top meets the backrest.
pub data SeatHole {
  name: Name,
  forward_mm: Offset,
  up_mm: Height,
  only_with_axles: List<Name>? = none,  // With none, it fits every axle hole.
}

// The weight and the center of mass of the chair without its rear wheels.
pub data Frame { kg: Kilograms, forward_mm: Offset, up_mm: Height }

pub data Chair {
  wheel_diameter_mm: Span,
  handrim_diameter_mm: Span,
  caster_diameter_mm: CasterSize,
  rear_track_mm: Span,
  caster_track_mm: Span,
  caster_forward_mm: Offset,
  rear_wheels_kg: Kilograms,
  frame: Frame,
  axle_holes: List<AxleHole>,
  seat_holes: List<SeatHole>,
}

// A body and its bags move with the seat, so they're measured from the seat's corner.
pub data Center { forward_mm: Offset, up_mm: Height, left_mm: Offset = 0.0 }
pub data Bag { kg: Kilograms, forward_mm: Offset, up_mm: Offset, left_mm: Offset = 0.0 }

pub data HandStrength { left: Strength, right: Strength }

pub data Rider {
  kg: BodyKilograms,
  center: Center? = none,
  push_n: HandStrength,
  brake_n: HandStrength? = none,
}

pub data Profile { chair: Chair, rider: Rider, bags: List<Bag> = [] }
Profile is Json

pub fn Profile.without_bags(self) -> Profile { Profile { ..self, bags: [] } }

// The center of mass of an adult who sits upright, for a rider who doesn't give their own.
const typical_center = Center { forward_mm: 210.0, up_mm: 250.0 }

pub fn Rider.center_or_typical(self) -> Center {
  // The report only warns of a guess if no center was given.
  claim if @center is some(given) { identical(result, given) }

  @center else typical_center
}

const min_wheelbase_mm = 100.0

// The measurements can all be true of one chair, and each name means one hole.
pub spec fn is_consistent(profile: Profile) -> Bool {
  profile.chair.handrim_diameter_mm <= profile.chair.wheel_diameter_mm
    and has_sound_axles(profile.chair)
    and has_sound_seats(profile.chair)
    and has_bags_off_the_floor(profile)
}

spec fn has_sound_axles(chair: Chair) -> Bool {
  chair.axle_holes.size > 0
    and chair.axle_holes.all_distinct(axle => axle.name)
    and every axle in chair.axle_holes { chair.caster_forward_mm - axle.forward_mm >= 100.0 }
}

spec fn has_sound_seats(chair: Chair) -> Bool {
  chair.seat_holes.size > 0
    and chair.seat_holes.all_distinct(seat => seat.name)
    and every seat in chair.seat_holes {
      if seat.only_with_axles is some(names) {
        names.size > 0 and every name in names {
          any axle in chair.axle_holes { axle.name == name }
        }
      }
    }
}

spec fn has_bags_off_the_floor(profile: Profile) -> Bool {
  every bag in profile.bags {
    every seat in profile.chair.seat_holes { seat.up_mm + bag.up_mm >= 0.0 }
  }
}

pub fn parse(source: [u8]) -> Profile {
  claim if succeeds { is_consistent(result) }

  profile = json_file.decode<Profile>(source)
  if profile.first_mistake() is some(message) { fail Mistake { message } }
  profile
}

// Finds measurements that are each in range, but can't all be true of one chair.
fn Profile.first_mistake(self) -> Text? {
  claim (result is none) == is_consistent(self)

  if @chair.handrim_diameter_mm > @chair.wheel_diameter_mm {
    return "the handrim is larger than its wheel"
  }

  @chair.axle_mistake() else @chair.seat_mistake() else @bag_mistake()
}

fn Chair.axle_mistake(self) -> Text? {
  claim (result is none) == has_sound_axles(self)

  if @axle_holes.is_empty() { return "the chair needs at least one axle hole" }

  var names = Set<Text>()
  for axle in @axle_holes {
    if not names.add(axle.name) { return "two axle holes are named {axle.name}" }
    if @caster_forward_mm - axle.forward_mm < min_wheelbase_mm {
      return "axle hole {axle.name} must be at least {min_wheelbase_mm} mm behind the casters"
    }
  }

  none
}

fn Chair.seat_mistake(self) -> Text? {
  claim (result is none) == has_sound_seats(self)

  if @seat_holes.is_empty() { return "the chair needs at least one seat hole" }

  var names = Set<Text>()
  for seat in @seat_holes {
    if not names.add(seat.name) { return "two seat holes are named {seat.name}" }

    listed = seat.only_with_axles else continue
    if listed.is_empty() { return "seat hole {seat.name} fits no axle hole" }
    for name in listed {
      if not @axle_holes.any(axle => axle.name == name) {
        return "seat hole {seat.name} lists axle hole {name}, which the chair doesn't have"
      }
    }
  }

  none
}

fn Profile.bag_mistake(self) -> Text? {
  claim (result is none) == has_bags_off_the_floor(self)

  for index, bag in @bags {
    if @chair.seat_holes.first_where(seat => seat.up_mm + bag.up_mm < 0.0) is some(seat) {
      return "bag {index + 1} would be below the floor with seat hole {seat.name}"
    }
  }

  none
}
