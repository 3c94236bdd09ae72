// The statics of a rigid chair that rolls straight ahead, at a steady speed, on one plane.
//
// The axes are the chair's own: forward, left, and up from the pavement. Lengths are in
// millimeters, forces in newtons, and nothing is rounded.

import ./pavement { Ground }
import ./rig { Point, Rig }

const newtons_per_kg = 9.80665

pub data Sides { left: F64, right: F64 }

// How many more degrees the chair could lean each way before it tips. Below 0, it already does.
pub data Margins { backward: F64, forward: F64, left: F64, right: F64 }

pub data Balance {
  margins: Margins,
  rear_loads: Sides,
  caster_loads: Sides,
  hands: Sides,  // The force along each handrim, which is negative when the hand brakes.
  grip_needed: Sides,
  grip_available: Sides,
}

// The rig's weight, split along the chair's axes.
data Weight { forward: F64, left: F64, down: F64 }

// The rig on one surface. Its rear wheels touch the ground a little ahead of their axle, so
// `center.forward` and `length` are measured from there.
data Stance { center: Point, length: F64, rear_track: F64, caster_track: F64 }

pub fn solve(rig: Rig, ground: Ground) -> Balance {
  surface = ground.surface
  weight = weight_on(ground, rig.kg)
  stance = Stance {
    center: Point { ..rig.center, forward: rig.center.forward - surface.wheel_resistance_mm },
    length: rig.wheelbase - surface.wheel_resistance_mm,
    rear_track: rig.rear_track,
    caster_track: rig.caster_track,
  }

  (caster_share, left_share) = stance.load_shares(weight)
  rear_loads = split(weight.down * (1.0 - caster_share), left_share)
  caster_loads = split(weight.down * caster_share, left_share)
  caster_drag = caster_loads.times(surface.caster_resistance_mm / rig.caster_radius)
  traction = stance.traction(weight, caster_drag)

  // Casters swivel, so the rear tires alone stop the chair from sliding sideways.
  sideways = split(weight.left, left_share)

  // A hand turns its wheel against both the traction and the wheel's own rolling resistance.
  torque = traction.times(rig.wheel_radius).plus(rear_loads.times(surface.wheel_resistance_mm))
  Balance {
    margins: stance.margins(weight),
    rear_loads,
    caster_loads,
    hands: torque.times(1.0 / rig.handrim_radius),
    grip_needed: Sides {
      left: traction.left.hypot(sideways.left),
      right: traction.right.hypot(sideways.right),
    },
    grip_available: rear_loads.times(surface.grip),
  }
}

// The slope and the tilt are what a level reads when it's laid along the path, and then across it.
fn weight_on(ground: Ground, kg: F64) -> Weight {
  total = kg * newtons_per_kg
  along = ground.slope_pct / ground.slope_pct.hypot(100.0)
  across = ground.tilt_pct / ground.tilt_pct.hypot(100.0)
  Weight {
    forward: -total * along,
    left: -total * across,
    down: total * (1.0 - along * along - across * across).sqrt(),
  }
}

// Returns the share of the load that's on the casters, and the share that's on the left wheels.
//
// Statics alone can't divide a load among four wheels. Giving both axles the same left share makes
// a wheel's load reach zero exactly when the chair starts to tip.
//
// A chair that tips has no steady state. Its shares are then held at the tipping point, so that the
// hand forces still say whether the stretch is beyond the rider's strength as well.
fn Stance.load_shares(self, weight: Weight) -> (F64, F64) {
  plumb_forward = @center.forward + @center.up * weight.forward / weight.down
  plumb_left = @center.left + @center.up * weight.left / weight.down
  caster_share = (plumb_forward / @length).clamp(0.0, 1.0)
  width = @rear_track + (@caster_track - @rear_track) * caster_share
  (caster_share, (0.5 + plumb_left / width).clamp(0.0, 1.0))
}

// Returns the ground's forward push on each rear tire. The two add up to the force that holds the
// chair back, and differ by enough to stop it from turning down the tilt.
fn Stance.traction(self, weight: Weight, caster_drag: Sides) -> Sides {
  total = caster_drag.left + caster_drag.right - weight.forward
  turning_left = @center.forward * weight.left
    - @center.left * weight.forward
    + (caster_drag.left - caster_drag.right) * @caster_track / 2.0
  steering = turning_left / @rear_track
  Sides { left: total / 2.0 + steering, right: total / 2.0 - steering }
}

// The chair tips over an edge of the trapezoid that its four wheels stand on.
fn Stance.margins(self, weight: Weight) -> Margins {
  taper = (@rear_track - @caster_track) / 2.0
  side_length = taper.hypot(@length)
  (out_forward, out_sideways) = (taper / side_length, @length / side_length)
  side_reach = out_sideways * @rear_track / 2.0
  Margins {
    backward: @margin_over(Edge { forward: -1.0, left: 0.0, reach: 0.0 }, weight),
    forward: @margin_over(Edge { forward: 1.0, left: 0.0, reach: @length }, weight),
    left: @margin_over(
      Edge { forward: out_forward, left: out_sideways, reach: side_reach },
      weight,
    ),
    right: @margin_over(
      Edge { forward: out_forward, left: -out_sideways, reach: side_reach },
      weight,
    ),
  }
}

// A line on the ground, given by its outward unit normal and how far it lies along that normal.
data Edge { forward: F64, left: F64, reach: F64 }

fn Stance.margin_over(self, edge: Edge, weight: Weight) -> F64 {
  inside = edge.reach - @center.forward * edge.forward - @center.left * edge.left
  outward_pull = weight.forward * edge.forward + weight.left * edge.left
  (inside.atan2(@center.up) - outward_pull.atan2(weight.down)).to_degrees()
}

fn split(total: F64, left_share: F64) -> Sides {
  Sides { left: total * left_share, right: total * (1.0 - left_share) }
}

fn Sides.times(self, factor: F64) -> Sides {
  Sides { left: @left * factor, right: @right * factor }
}

fn Sides.plus(self, other: Sides) -> Sides {
  Sides { left: @left + other.left, right: @right + other.right }
}
