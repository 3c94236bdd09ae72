import ./samples { profile_json }

fn complaint(from: Str, to: Str, source: Str = profile_json) -> Text {
  samples.outcome_of_edit(parse, source, from, to)
}

test "the example is read" {
  profile = parse(profile_json)
  expect profile.chair.axle_holes.map(axle => axle.forward_mm) == [-20.0, 5.0, 30.0, 55.0, 80.0]
  expect profile.chair.seat_holes[1] == SeatHole { name: "high", forward_mm: 0.0, up_mm: 460.0 }
  expect profile.rider.push_n == HandStrength { left: 65, right: 75 }
  expect profile.bags == [Bag { kg: 3.0, forward_mm: -110.0, up_mm: 220.0 }]
}

test "a center of mass is in the middle unless it has left_mm" {
  center = `"kg": 64, "center": {"forward_mm": 150, "up_mm": 250},`
  expect parse(profile_json.replace(`"kg": 64,`, center)).rider.center
    == Center { forward_mm: 150.0, up_mm: 250.0, left_mm: 0.0 }
}

test "a number that's missing, misspelled or in the wrong unit is pointed out" {
  expect complaint(`: 600`, `: 24`) == `"chair.wheel_diameter_mm": must be from 200 to 2000 mm`
  expect complaint(`"kg": 64`, `"kg": 64000`) == `"rider.kg": must be from 5 to 500 kg`
  expect complaint(`"kg": 64`, `"kg": "NaN"`) == `"rider.kg": must be from 5 to 500 kg`
  expect complaint(`"kg": 64,`, "") == `"rider.kg": is needed`
  expect complaint(`"left": 65`, `"left": 0`) == `"rider.push_n.left": must be from 1 to 2000 N`
  expect complaint(`"bags"`, `"bag"`) == "line 28: bag isn't allowed here. Did you mean bags?"
  expect complaint(`"kg": 64,`, `"kg": 64`) == "line 25: this isn't valid JSON"
}

// This has every field, and no number in it comes up twice.
const full: Str = """
  \{"chair": \{"wheel_diameter_mm": 601, "handrim_diameter_mm": 502, "caster_diameter_mm": 103,
    "rear_track_mm": 504, "caster_track_mm": 405, "caster_forward_mm": 406, "rear_wheels_kg": 107,
    "frame": \{"kg": 108, "forward_mm": 209, "up_mm": 310},
    "axle_holes": [\{"name": "a", "forward_mm": 111}],
    "seat_holes": [\{"name": "s", "forward_mm": 112, "up_mm": 413}]},
  "rider": \{"kg": 114, "center": \{"forward_mm": 215, "up_mm": 216, "left_mm": 117},
    "push_n": \{"left": 118, "right": 119}, "brake_n": \{"left": 120, "right": 121}},
  "bags": [\{"kg": 122, "forward_mm": 123, "up_mm": 124, "left_mm": 125}]}
  """

test "every number is refused just outside its range, and not at its ends" {
  (numbers, low, high, unit) = each(
    ("601 502 504 405", 200, 2000, "mm"),
    ("103", 40, 1000, "mm"),
    ("310 413 216", 100, 2000, "mm"),
    ("406 209 111 112 215 117 123 124 125", -2000, 2000, "mm"),
    ("107 108 122", 0, 500, "kg"),
    ("114", 5, 500, "kg"),
    ("118 119 120 121", 1, 2000, "N"),
  )

  for number in numbers.words() {
    for outside in [F64(low) - 0.1, F64(high) + 0.1] {
      expect complaint(number, outside.to_fixed(1), full)
        .ends_with(": must be from {low} to {high} {unit}")
    }

    // An end may still contradict another measurement.
    for end in [low, high] {
      expect not complaint(number, "{end}", full).contains("must be from")
    }
  }
}

test "a strength with two decimal places is refused, and not rounded" {
  expect complaint(`"left": 65`, `"left": 65.5`) == "accepted"
  expect complaint(`"left": 65`, `"left": 65.55`)
    == `"rider.push_n.left": must have at most 1 digits after the point`
}

test "a field that's misspelled deep inside, or given twice, is pointed out" {
  expect complaint(`"only_with_axles"`, `"only_with_axle"`)
    .ends_with("Did you mean only_with_axles?")
  expect complaint(`"brake_n"`, `"break_n"`)
    == `"rider": line 26: the name at column 5 isn't allowed here`
  expect complaint(`"kg": 64,`, `"kg": 64, "kg": 46,`) == `"rider.kg": appears twice`
  expect complaint(`"A5"`, `" "`) == `"chair.axle_holes[4].name": can't be blank`
}

test "measurements that contradict each other are pointed out" {
  expect complaint(": 530", ": 601") == "the handrim is larger than its wheel"
  expect complaint(`"A5"`, `"A4"`) == "two axle holes are named A4"
  expect complaint(`"high"`, `"low"`) == "two seat holes are named low"
  expect complaint(": 470", ": 179") == "axle hole A5 must be at least 100 mm behind the casters"
  expect complaint(": 470", ": 180") == "accepted"
  expect complaint(`["A1", "A2", "A3"]`, `[]`) == "seat hole low fits no axle hole"
  expect complaint(`"A3"]`, `"A9"]`)
    == "seat hole low lists axle hole A9, which the chair doesn't have"
  expect complaint(": 220", ": -421") == "bag 1 would be below the floor with seat hole low"
}

test "a chair needs both kinds of hole" {
  chair = parse(profile_json).chair
  expect Chair { ..chair, axle_holes: [] }.axle_mistake()
    == "the chair needs at least one axle hole"
  expect Chair { ..chair, seat_holes: [] }.seat_mistake()
    == "the chair needs at least one seat hole"
}
