import ./profile { AxleHole, Frame, SeatHole }
import ./rig { Rig }
import ./samples

fn complaint(from: Str, to: Str) -> Text {
  samples.outcome_of_edit(parse, samples.weigh_in_json, from, to)
}

const example = Readings {
  axle: "A2",
  seat: "high",
  rear_kg: ScalePair { left: 24.6, right: 23.7 },
  caster_kg: ScalePair { left: 14.4, right: 13.9 },
  balance_deg: 24.8,
}

test "the example is read, with or without its angle" {
  expect parse(samples.weigh_in_json) == example
  expect parse(samples.weigh_in_json.replace(",\n  \"balance_deg\": 24.8", ""))
    == Readings { ..example, balance_deg: none }
}

test "every number is refused just outside its range or with two places, and not at its ends" {
  (number, field, ends, outside, range) = each(
    ("24.6", "rear_kg.left", "0.1 500", "0 500.1", "0.1 to 500 kg"),
    ("23.7", "rear_kg.right", "0.1 500", "0 500.1", "0.1 to 500 kg"),
    ("14.4", "caster_kg.left", "0.1 500", "0 500.1", "0.1 to 500 kg"),
    ("13.9", "caster_kg.right", "0.1 500", "0 500.1", "0.1 to 500 kg"),
    ("24.8", "balance_deg", "1 60", "0.9 60.1", "1 to 60 degrees"),
  )

  for end in ends.words() { expect complaint(number, end) == "accepted" }
  for beyond in outside.words() {
    expect complaint(number, beyond) == "\"{field}\": must be from {range}"
  }

  expect complaint(number, "{number}5") == "\"{field}\": must have at most 1 digits after the point"
}

test "bad JSON, or a field that's missing, misspelled or given twice, is pointed out" {
  expect complaint(`"A2",`, `"A2"`) == "line 3: this isn't valid JSON"
  expect complaint(`"seat": "high",`, "") == `"seat": is needed`
  expect complaint(`, "right": 13.9`, "") == `"caster_kg.right": is needed`
  expect complaint("balance_deg", "balance_dg")
    == "line 6: balance_dg isn't allowed here. Did you mean balance_deg?"
  expect complaint(`"A2",`, `"A2", "axle": "A3",`) == `"axle": appears twice`
}

fn near(a: F64, b: F64) -> Bool { (a - b).abs() <= 1e-6 }

// A chair with round numbers, whose casters are 400 mm ahead of its axle.
fn plain_profile(rider_kg: BodyKilograms = 50.0) -> Profile {
  var me = samples.example_profile()
  me.chair.axle_holes = [AxleHole { name: "A2", forward_mm: 70.0 }]
  me.chair.seat_holes = [SeatHole { name: "high", forward_mm: 20.0, up_mm: 400.0 }]
  me.chair.frame = Frame { kg: 10.0, forward_mm: 270.0, up_mm: 400.0 }
  me.chair.rear_wheels_kg = 4.0
  me.chair.rear_track_mm = 600.0
  me.chair.caster_track_mm = 400.0
  me.rider.kg = rider_kg
  me
}

fn readings_of(kg: [Reading], balance_deg: BalanceAngle? = none) -> Readings {
  Readings {
    ..example,
    rear_kg: ScalePair { left: kg[0], right: kg[1] },
    caster_kg: ScalePair { left: kg[2], right: kg[3] },
    balance_deg,
  }
}

fn refusal(readings: Readings, me: Profile) -> Text {
  samples.outcome(() => work_out(readings, me))
}

// forward: (30*400 - 10*200) / 50 + 70 - 20
// left:    (2*300 - 1*200) / 50
// up:      (30*400 / tan(45°) - 10*100) / 50 + 300 - 400
test "the rider matches one worked out by hand, whatever center and bags the profile has" {
  var me = plain_profile(51.0)
  if each(false, true) {
    me.rider.center = Center { forward_mm: 9.0, up_mm: 300.0, left_mm: 9.0 }
  }

  if each(false, true) { me.bags = [] }

  weighed = work_out(readings_of([18, 16, 14.5, 15.5], 45), me)
  expect weighed.kg == 50.0 and not weighed.is_height_typical
  expect weighed.center == Center { forward_mm: 250.0, left_mm: 8.0, up_mm: 120.0 }
}

test "without an angle, the height is the profile's, however high, or else the typical one" {
  readings = readings_of([18, 16, 14.5, 15.5])
  var me = plain_profile()
  guessed = work_out(readings, me)
  expect guessed.center.up_mm == 250.0 and guessed.is_height_typical

  up_mm = each(250.0, 600.0)
  me.rider.center = Center { forward_mm: 9.0, up_mm, left_mm: 9.0 }
  weighed = work_out(readings, me)
  expect weighed.center == Center { forward_mm: 250.0, left_mm: 8.0, up_mm }
  expect not weighed.is_height_typical
}

test "holes that don't exist or don't fit together are refused" {
  (axle, seat) = each(("A4", "low"), ("A9", "high"), ("A2", "A2"), ("a2", "high"))
  expect refusal(Readings { ..example, axle, seat }, samples.example_profile())
    == "the chair has no setup with axle {axle} and seat {seat}"
}

test "the weight may be 2.0 kg from the profile's, once both are rounded" {
  (stated, expected) = each(
    (47.94, "the scales make you 50.0 kg, but your profile says 47.9 kg"),
    (47.95, "accepted"),
    (52.04, "accepted"),
    (52.05, "the scales make you 50.0 kg, but your profile says 52.1 kg"),
  )

  expect refusal(readings_of([17, 17, 15, 15]), plain_profile(stated)) == expected
}

test "a weight that's exactly between two tenths always rounds up" {
  tenths = each(0..40)
  var me = plain_profile(45.0)
  me.chair.frame.kg = 8.55
  me.chair.rear_wheels_kg = 3.6
  extra = RoundedKilograms.units(tenths)
  expect refusal(readings_of([17 + extra, 17.1, 15.2, 15.3]), me)
    == "the scales make you {52.5 + extra} kg, but your profile says 45.0 kg"
}

test "a weight is plausible from 5 to 500 kg" {
  light = plain_profile(5.0)
  expect refusal(readings_of([6.1, 6.1, 3.4, 3.4]), light) == "accepted"
  expect refusal(readings_of([6.1, 6.0, 3.4, 3.4]), light)
    == "your weight comes to an implausible 4.9 kg, outside 5 to 500"
  expect refusal(readings_of([3.5, 3.5, 3.5, 3.5]), light)
    == "your weight comes to an implausible 0.0 kg, outside 5 to 500"

  heavy = plain_profile(500.0)
  expect refusal(readings_of([157, 157, 100, 100]), heavy) == "accepted"
  expect refusal(readings_of([157, 157.1, 100, 100]), heavy)
    == "your weight comes to an implausible 500.1 kg, outside 5 to 500"
}

test "a center is plausible from 0 to 400 mm forward, and 100 to 500 mm up" {
  (forward_mm, up_mm, expected) = each(
    (270.0, 520.0, "accepted"),
    (-130.0, 120.0, "accepted"),
    (270.01, 400.0, "your center comes to an implausible -0.1 mm forward, outside 0 to 400"),
    (-130.01, 400.0, "your center comes to an implausible 400.1 mm forward, outside 0 to 400"),
    (0.0, 520.01, "your center's height comes to an implausible 99.9 mm up, outside 100 to 500"),
    (0.0, 119.99, "your center's height comes to an implausible 500.1 mm up, outside 100 to 500"),
  )

  // The seat moves under a center that's 270 mm ahead of the frame's mark, and 620 mm up.
  var me = plain_profile()
  me.chair.wheel_diameter_mm = 800.0
  me.chair.frame.up_mm = 500.0
  me.chair.seat_holes = [SeatHole { name: "high", forward_mm, up_mm }]
  expect refusal(readings_of([17, 17, 15, 15], 45), me) == expected
}

test "a center is plausible up to 150 mm to either side" {
  me = plain_profile()
  expect work_out(readings_of([29.5, 4.5, 15, 15]), me).center.left_mm == 150.0
  expect work_out(readings_of([4.5, 29.5, 15, 15]), me).center.left_mm == -150.0
  expect refusal(readings_of([29.5, 4.5, 15.1, 14.9]), me)
    == "your center comes to an implausible 150.8 mm left, outside -150 to 150"
  expect refusal(readings_of([4.5, 29.5, 14.9, 15.1]), me)
    == "your center comes to an implausible -150.8 mm left, outside -150 to 150"
}

test "every angle's tangent is within the range that the proofs go by" {
  for tenths in 10..=600 {
    radians = (F64(tenths) / 10.0).to_radians()
    expect near(tangent(Degrees.units(tenths)) * radians.cos(), radians.sin())
  }
}

// The rig is built forward from the rider, and shares none of the weigh-in's arithmetic.
fn expect_same_readings(readings: Readings, given: Profile, weighed: Weighed) {
  rig = Rig(Profile { ..applied(given, weighed), bags: [] }, weighed.setup)
  (rear, casters) = (readings.rear_kg, readings.caster_kg)
  caster_share = rig.center.forward / rig.wheelbase
  expect near(rig.kg * caster_share, F64(casters.left + casters.right))
  expect near(rig.kg * (1.0 - caster_share), F64(rear.left + rear.right))

  // About the line below the center, the four scales' moments cancel.
  sideways = F64(rear.left) * (rig.rear_track / 2.0 - rig.center.left)
    - F64(rear.right) * (rig.rear_track / 2.0 + rig.center.left)
    + F64(casters.left) * (rig.caster_track / 2.0 - rig.center.left)
    - F64(casters.right) * (rig.caster_track / 2.0 + rig.center.left)
  expect near(sideways, 0.0)

  // Leaning back by the angle brings the center straight above the axle.
  lean = F64(readings.balance_deg else return).to_radians()
  expect near(rig.center.forward * lean.cos(), (rig.center.up - rig.wheel_radius) * lean.sin())
}

test "the rider that's worked out would give the same readings, in any setup" {
  var me = samples.example_profile(), accepted = 0
  me.chair.seat_holes[0].forward_mm = each(-35.5, 0.0, 40.0)
  me.chair.frame.kg = each(0.0, 8.537, 25.0)
  for setup in setups.available(me.chair) {
    for rear in [21.3, 33.4, 47.9] {
      for casters in [7.7, 14.1, 26.0] {
        for angle in [0, 12, 19, 27, 38] {
          readings = Readings {
            axle: setup.axle.name,
            seat: setup.seat.name,
            rear_kg: ScalePair { left: round_kg(rear), right: 28.2 },
            caster_kg: ScalePair { left: 13.6, right: round_kg(casters) },
            balance_deg: if angle == 0 { none } else { Degrees(angle) + 0.3 },
          }

          me.rider.kg = rear + casters + 39.0 - me.chair.frame.kg
          weighed = work_out(readings, me) catch e {
            expect e.message.contains("implausible")
            continue
          }

          expect weighed.setup == setup
          expect_same_readings(readings, me, weighed)
          accepted += 1
        }
      }
    }
  }

  expect accepted >= 100
}

test "readings at the ends of their ranges are worked out or refused, and never stop the program" {
  var me = samples.example_profile()
  me.chair.frame.kg = each(0.0, 500.0)
  me.chair.caster_forward_mm = each(180.0, 2000.0)
  readings = readings_of([each(0.1, 500), each(0.1, 5), each(0.1, 500), each(0.1, 5)], each(1, 60))
  me.rider.kg = (readings.total_kg() - me.chair.frame.kg - 3.6).clamp(5.0, 500.0)
  weighed = work_out(readings, me) catch e {
    expect e.message.contains("implausible")
    return
  }

  expect_same_readings(readings, me, weighed)
}
