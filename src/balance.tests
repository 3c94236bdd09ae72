import ./pavement { Surface }

const plain_rig = Rig {
  kg: 100.0,
  center: Point { forward: 153.0, left: 0.0, up: 600.0 },
  wheelbase: 453.0,
  rear_track: 500.0,
  caster_track: 500.0,
  wheel_radius: 300.0,
  handrim_radius: 250.0,
  caster_radius: 50.0,
}

fn on_asphalt(slope_pct: F64, tilt_pct: F64) -> Balance {
  solve(plain_rig, Ground { slope_pct, tilt_pct, surface: :asphalt })
}

fn near(a: F64, b: F64, within: F64 = 0.01) -> Bool { (a - b).abs() <= within }

// The tires touch 3 mm ahead of the axle, so the center is 150 mm along a base of 450.
test "level ground matches figures worked out by hand" {
  level = on_asphalt(0.0, 0.0)
  expect near(level.rear_loads.left, 326.89)      // 980.665 * 2/3 / 2
  expect near(level.caster_loads.right, 163.44)   // 980.665 * 1/3 / 2
  expect near(level.hands.left, 9.81)             // (163.44 * 1.5/50 * 300 + 326.89 * 3) / 250
  expect near(level.grip_available.left, 245.17)  // 326.89 * 0.75
  expect near(level.margins.backward, 14.04)      // atan(150/600)
  expect near(level.margins.forward, 26.57)       // atan(300/600)
  expect near(level.margins.left, 22.62)          // atan(250/600)
}

// Here they touch 15 mm ahead, so the center is 138 mm along a base of 438.
test "level gravel matches figures worked out by hand" {
  level = solve(plain_rig, Ground { slope_pct: 0.0, tilt_pct: 0.0, surface: :gravel })
  expect near(level.rear_loads.right, 335.84)      // 980.665 * 300/438 / 2
  expect near(level.hands.right, 49.81)            // (154.49 * 8/50 * 300 + 335.84 * 15) / 250
  expect near(level.grip_needed.right, 24.72)      // 154.49 * 8/50
  expect near(level.grip_available.right, 134.34)  // 335.84 * 0.4
}

test "a 10% hill matches figures worked out by hand" {
  up = on_asphalt(10.0, 0.0)
  expect near(up.margins.backward, 8.33)    // 14.04 - atan(0.1)
  expect near(up.caster_loads.left, 97.58)  // 975.80 * (150 - 60)/450 / 2
  expect near(up.hands.right, 66.74)        // ((97.58/2 + 97.58 * 0.03) * 300 + 390.32 * 3) / 250

  down = on_asphalt(-10.0, 0.0)
  expect near(down.hands.right, -47.23)  // ((-97.58/2 + 227.69 * 0.03) * 300 + 260.21 * 3) / 250
}

test "on a tilt, the lower hand pushes and the upper hand brakes" {
  left_is_higher = on_asphalt(0.0, 8.0)
  expect left_is_higher.hands.left < 0.0 < left_is_higher.hands.right
  expect left_is_higher.rear_loads.left < left_is_higher.rear_loads.right
  expect left_is_higher.margins.right < left_is_higher.margins.left
}

test "casters that are close together cost sideways margin" {
  level = Ground { slope_pct: 0.0, tilt_pct: 0.0, surface: :asphalt }
  margins = solve(Rig { ..plain_rig, caster_track: 300.0 }, level).margins

  // The center is (450 * 250 - 150 * 100) / hypot(450, 100) = 211.51 mm inside each side.
  expect near(margins.left, 19.42) and near(margins.right, 19.42)
}

test "the casters lift on the slope where the backward margin runs out" {
  expect near(on_asphalt(25.0, 0.0).margins.backward, 0.0, 1e-9)
  expect on_asphalt(24.9, 0.0).caster_loads.left > 0.0
  expect on_asphalt(25.1, 0.0).caster_loads.left == 0.0
  expect on_asphalt(26.0, 0.0).hands.left > on_asphalt(25.0, 0.0).hands.left
}

// Runs `check` on lopsided and tapered rigs, on every surface, from level ground to a cliff.
fn for_many_cases(check: fn(Rig, Ground, Balance)) {
  grades = [-70.0, -31.0, -12.0, -3.0, 0.0, 5.0, 17.0, 28.0, 44.0]
  for forward in [-20.0, 90.0, 210.0, 400.0] {
    for (left, caster_track) in [(0.0, 500.0), (35.0, 300.0), (-60.0, 620.0)] {
      rig = Rig { ..plain_rig, center: Point { forward, left, up: 640.0 }, caster_track }
      for slope_pct in grades {
        for tilt_pct in grades {
          for surface in Surface.all {
            ground = Ground { slope_pct, tilt_pct, surface }
            check(rig, ground, solve(rig, ground))
          }
        }
      }
    }
  }
}

fn Margins.least(self) -> F64 { min(min(@backward, @forward), min(@left, @right)) }

test "a margin is positive exactly when all four wheels carry weight" {
  for_many_cases((_, _, found) => {
    loads = [found.rear_loads, found.caster_loads]
    expect (found.margins.least() > 0.0) == loads.all(pair => pair.left > 0.0 and pair.right > 0.0)
  })
}

test "past the tipping point, the wheels that lift carry nothing, and the rest carry it all" {
  for_many_cases((rig, ground, found) => {
    (rear, casters) = (found.rear_loads, found.caster_loads)
    loads = [rear.left, rear.right, casters.left, casters.right]
    expect loads.all(load => load >= 0.0)
    expect near(loads.sum(load => load), -gravity(rig, ground).push.z, 1e-6)
  })
}

// Tips gravity about one edge of the wheelbase by that edge's margin. The weight must then point
// straight at the edge, which is where the chair balances.
test "each margin is the angle that brings the weight onto the line between two wheels" {
  for_many_cases((rig, ground, found) => {
    ahead = ground.surface.wheel_resistance_mm
    rear_left = (ahead, rig.rear_track / 2.0)
    rear_right = (ahead, -rig.rear_track / 2.0)
    front_left = (rig.wheelbase, rig.caster_track / 2.0)
    front_right = (rig.wheelbase, -rig.caster_track / 2.0)
    weight = gravity(rig, ground)

    // The edges go counterclockwise, seen from above, so the outside is on each one's right.
    for (from, to, margin) in [
      (rear_left, rear_right, found.margins.backward),
      (rear_right, front_right, found.margins.right),
      (front_right, front_left, found.margins.forward),
      (front_left, rear_left, found.margins.left),
    ] {
      heading = (to.1 - from.1).atan2(to.0 - from.0)
      (out_x, out_y) = (heading.sin(), -heading.cos())
      (outward, down) = (weight.push.x * out_x + weight.push.y * out_y, -weight.push.z)
      (sine, cosine) = (margin.to_radians().sin(), margin.to_radians().cos())
      (tipped_out, tipped_down) = (outward * cosine + down * sine, down * cosine - outward * sine)
      to_edge = (from.0 - weight.at.x) * out_x + (from.1 - weight.at.y) * out_y
      expect tipped_down > 0.0 and near(weight.at.z * tipped_out / tipped_down, to_edge, 1e-6)
    }
  })
}

// Newton's laws, written as vectors with none of the solver's code.
data Vector { x: F64, y: F64, z: F64 }
data Force { at: Vector, push: Vector }

fn vector(x: F64, y: F64, z: F64) -> Vector { Vector { x, y, z } }

fn gravity(rig: Rig, ground: Ground) -> Force {
  (x, y) = ((ground.slope_pct / 100.0).atan().sin(), (ground.tilt_pct / 100.0).atan().sin())
  pull = -9.80665 * rig.kg
  Force {
    at: vector(rig.center.forward, rig.center.left, rig.center.up),
    push: vector(pull * x, pull * y, pull * x.hypot(y).asin().cos()),
  }
}

fn expect_no_net_force_or_moment(forces: [Force]) {
  expect near(forces.sum(f => f.push.x), 0.0, 1e-6)
  expect near(forces.sum(f => f.push.y), 0.0, 1e-6)
  expect near(forces.sum(f => f.push.z), 0.0, 1e-6)
  expect near(forces.sum(f => f.at.y * f.push.z - f.at.z * f.push.y), 0.0, 1e-6)
  expect near(forces.sum(f => f.at.z * f.push.x - f.at.x * f.push.z), 0.0, 1e-6)
  expect near(forces.sum(f => f.at.x * f.push.y - f.at.y * f.push.x), 0.0, 1e-6)
}

test "the loads and hand forces hold the chair steady, with the grip that's reported" {
  var upright = 0
  for_many_cases((rig, ground, found) => {
    if found.margins.least() <= 0.0 { return }
    upright += 1

    weight = gravity(rig, ground)
    ahead = ground.surface.wheel_resistance_mm
    var forces: List<Force> = [weight]
    for side in [0.5, -0.5] {
      (load, hand, caster, grip) = if side > 0.0 {
        (found.rear_loads.left, found.hands.left, found.caster_loads.left, found.grip_needed.left)
      } else {
        (
          found.rear_loads.right,
          found.hands.right,
          found.caster_loads.right,
          found.grip_needed.right,
        )
      }

      available = if side > 0.0 { found.grip_available.left } else { found.grip_available.right }
      along = (hand * rig.handrim_radius - load * ahead) / rig.wheel_radius
      across = -weight.push.y * load / (found.rear_loads.left + found.rear_loads.right)
      drag = caster * ground.surface.caster_resistance_mm / rig.caster_radius
      expect near(available, load * ground.surface.grip, 1e-6)
      expect near(grip, (along * along + across * across).sqrt(), 1e-6)
      forces += [
        Force { at: vector(ahead, side * rig.rear_track, 0.0), push: vector(along, across, load) },
        Force {
          at: vector(rig.wheelbase, side * rig.caster_track, 0.0),
          push: vector(-drag, 0.0, caster),
        },
      ]
    }

    expect_no_net_force_or_moment(forces)
  })

  expect upright > 1000
}
