import ./pavement { Surface }
import ./profile { HandStrength }
import ./samples

fn example_rig() -> Rig { Rig(samples.example_profile(), samples.first_setup()) }

fn ride(slope_pct: F64, tilt_pct: F64, surface: Surface = :asphalt) -> Passage {
  Passage(example_rig(), samples.example_profile().rider, Ground { slope_pct, tilt_pct, surface })
}

test "a force that equals the hand's strength is within it, and a tenth more isn't" {
  expect hand_effort(60.0, 60, 40) == 100
  expect hand_effort(60.1, 60, 40) == 101
  expect hand_effort(-40.0, 60, 40) == 100
  expect hand_effort(-40.1, 60, 40) == 101
  expect hand_effort(0, 60, 40) == 0
}

test "each hand is held to its own strength, and brakes as hard as it pushes unless told" {
  var rider = samples.example_profile().rider
  rider.push_n = HandStrength { left: 20, right: 200 }
  rider.brake_n = none
  ground = Ground { slope_pct: each(8.0, -8.0), tilt_pct: 0.0, surface: :asphalt }
  found = Passage(example_rig(), rider, ground)
  expect found.is_beyond_strength()
  expect found.effort == (found.hands.left.units.abs() * 100).ceil_div(200)
}

test "the closest way of tipping is named" {
  expect ride(20.0, 0.0).tipping.lean == :backward
  expect ride(-20.0, 0.0).tipping.lean == :forward
  expect ride(0.0, 20.0).tipping.lean == :right
  expect ride(0.0, -20.0).tipping.lean == :left
}

test "a chair tips once its margin is below zero, by however little" {
  for (exact, shown) in [(0.0, 0), (0.09, 0), (-0.001, -1)] {
    margins = Margins { backward: 9.0, forward: 9.0, left: 9.0, right: exact }
    going = Passage { ..ride(0.0, 0.0), tipping: closest_tipping(margins) }
    expect going.tipping.margin.units == shown
    expect going.tips() == (exact < 0.0)
  }
}

test "going down wet calçada slips where dry calçada holds" {
  expect ride(-15.0, 0.0, :calcada).grip is :holds(_)
  expect ride(-15.0, 0.0, :wet_calcada).grip == :slips
}

type Tenths = Int where -700 <= it <= 700

test "rounding never flatters, and moves a figure by less than its last digit" (
  slope: Tenths,
  tilt: Tenths,
  surface: Surface,
) {
  ground = Ground { slope_pct: F64(slope) / 10.0, tilt_pct: F64(tilt) / 10.0, surface }
  exact = balance.solve(example_rig(), ground)
  shown = ride(ground.slope_pct, ground.tilt_pct, surface)

  margins = exact.margins
  least = min(min(margins.backward, margins.forward), min(margins.left, margins.right))
  expect 0.0 <= least - F64(shown.tipping.margin) <= 0.1

  for (rounded, force) in [
    (shown.hands.left, exact.hands.left),
    (shown.hands.right, exact.hands.right),
  ] {
    expect 0.0 <= F64(rounded).abs() - force.abs() <= 0.1
    expect F64(rounded).sign() == force.sign()
  }

  for (rounded, load) in [
    (shown.loads.rear_left, exact.rear_loads.left),
    (shown.loads.rear_right, exact.rear_loads.right),
    (shown.loads.caster_left, exact.caster_loads.left),
    (shown.loads.caster_right, exact.caster_loads.right),
  ] {
    expect (F64(rounded) - load).abs() <= 0.5
  }

  (needed, available) = (exact.grip_needed, exact.grip_available)
  holds = needed.left < available.left and needed.right < available.right
  expect (shown.grip is :holds(_)) == holds
  if shown.grip is :holds(percent) {
    used = 100.0 * max(needed.left / available.left, needed.right / available.right)
    expect 0.0 <= F64(percent) - used < 1.0
  }
}
