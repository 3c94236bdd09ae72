// A chair in one setup, with its rider and bags, reduced to one rigid body.

import ./profile { Profile }
import ./setups { Setup }

// A position in millimeters, from the point on the ground below the middle of the rear axle.
pub data Point { forward: F64, left: F64, up: F64 }

// Lengths are in millimeters.
pub data Rig {
  kg: F64,
  center: Point,
  wheelbase: F64,
  rear_track: F64,
  caster_track: F64,
  wheel_radius: F64,
  handrim_radius: F64,
  caster_radius: F64,
}

data Part { kg: F64, center: Point }

pub fn Rig.new(profile: Profile, setup: Setup) -> Rig {
  chair = profile.chair
  parts = parts_of(profile, setup)
  kg = parts.sum(part => part.kg)
  Rig {
    kg,
    center: Point {
      forward: parts.sum(part => part.kg * part.center.forward) / kg,
      left: parts.sum(part => part.kg * part.center.left) / kg,
      up: parts.sum(part => part.kg * part.center.up) / kg,
    },
    wheelbase: chair.caster_forward_mm - setup.axle.forward_mm,
    rear_track: chair.rear_track_mm,
    caster_track: chair.caster_track_mm,
    wheel_radius: chair.wheel_diameter_mm / 2.0,
    handrim_radius: chair.handrim_diameter_mm / 2.0,
    caster_radius: chair.caster_diameter_mm / 2.0,
  }
}

fn parts_of(profile: Profile, setup: Setup) -> List<Part> {
  chair = profile.chair
  wheels = Point { forward: 0.0, left: 0.0, up: chair.wheel_diameter_mm / 2.0 }
  frame = Point {
    forward: chair.frame.forward_mm - setup.axle.forward_mm,
    left: 0.0,
    up: chair.frame.up_mm,
  }

  body = profile.rider.center_or_typical()
  var parts: List<Part> = [
    Part { kg: chair.rear_wheels_kg, center: wheels },
    Part { kg: chair.frame.kg, center: frame },
    Part {
      kg: profile.rider.kg,
      center: on_seat(setup, body.forward_mm, body.left_mm, body.up_mm),
    },
  ]

  for bag in profile.bags {
    parts.push(Part { kg: bag.kg, center: on_seat(setup, bag.forward_mm, bag.left_mm, bag.up_mm) })
  }

  parts
}

// Places something that's measured from the seat's corner.
fn on_seat(setup: Setup, forward: F64, left: F64, up: F64) -> Point {
  Point {
    forward: setup.seat.forward_mm + forward - setup.axle.forward_mm,
    left,
    up: setup.seat.up_mm + up,
  }
}
