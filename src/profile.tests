const example: Str = embed "../examples/profile.json"

// Returns the complaint about the example, once `from` has been changed to `to`.
fn complaint(from: Str, to: Str) -> Text {
  expect example.contains(from)
  _ = parse(example.replace(from, to)) catch e { return e.message }
  "accepted"
}

test "the example is read" {
  profile = parse(example)
  expect profile.chair.axle_holes.map(axle => axle.forward_mm) == [-20.0, 5.0, 30.0, 55.0, 80.0]
  expect profile.chair.seat_holes[1] == SeatHole { name: "high", forward_mm: 0.0, up_mm: 460.0 }
  expect profile.rider.push_n == HandStrength { left: 65, right: 75 }
  expect profile.bags == [Bag { kg: 3.0, forward_mm: -110.0, up_mm: 220.0 }]
}

test "a number that's missing, misspelled or in the wrong unit is pointed out" {
  expect complaint(`: 600`, `: 24`) == `"chair.wheel_diameter_mm": must be from 200 to 2000 mm`
  expect complaint(`"kg": 64`, `"kg": 64000`) == `"rider.kg": must be from 5 to 500 kg`
  expect complaint(`"kg": 64`, `"kg": "NaN"`) == `"rider.kg": must be from 5 to 500 kg`
  expect complaint(`"kg": 64,`, "") == `"rider.kg": is needed`
  expect complaint(`"left": 65`, `"left": 0`) == `"rider.push_n.left": must be from 1 to 2000 N`
  expect complaint(`"bags"`, `"bag"`) == "line 28: bag isn't allowed here. Did you mean bags?"
  expect complaint(`"kg": 64,`, `"kg": 64`) == "line 25: this isn't valid JSON"
}

test "measurements that contradict each other are pointed out" {
  expect complaint(": 530", ": 601") == "the handrim is larger than its wheel"
  expect complaint(`"A5"`, `"A4"`) == "two axle holes are named A4"
  expect complaint(`"high"`, `"low"`) == "two seat holes are named low"
  expect complaint(": 470", ": 179") == "axle hole A5 must be at least 100 mm behind the casters"
  expect complaint(": 470", ": 180") == "accepted"
  expect complaint(`["A1", "A2", "A3"]`, `[]`) == "seat hole low fits no axle hole"
  expect complaint(`"A3"]`, `"A9"]`)
    == "seat hole low lists axle hole A9, which the chair doesn't have"
  expect complaint(": 220", ": -421") == "bag 1 would be below the floor with seat hole low"
}

test "a chair needs both kinds of hole" {
  chair = parse(example).chair
  expect Chair { ..chair, axle_holes: [] }.axle_mistake()
    == "the chair needs at least one axle hole"
  expect Chair { ..chair, seat_holes: [] }.seat_mistake()
    == "the chair needs at least one seat hole"
}
