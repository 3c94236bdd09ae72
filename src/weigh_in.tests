import ./samples

// Returns the complaint about the example's file, once `from` has been changed to `to`.
fn complaint(from: Str, to: Str) -> Text {
  expect samples.weigh_in_json.contains(from)
  _ = parse(samples.weigh_in_json.replace(from, to)) catch e { return e.message }
  "accepted"
}

const example = Readings {
  axle: "A2",
  seat: "high",
  rear_kg: ScalePair { left: 24.6, right: 23.7 },
  caster_kg: ScalePair { left: 14.4, right: 13.9 },
  balance_deg: 24.8,
}

test "the example is read, with or without its angle" {
  expect parse(samples.weigh_in_json) == example
  expect parse(samples.weigh_in_json.replace(",\n  \"balance_deg\": 24.8", ""))
    == Readings { ..example, balance_deg: none }
}

test "every number is refused just outside its range or with two places, and not at its ends" {
  (number, field, ends, outside, range) = each(
    ("24.6", "rear_kg.left", "0.1 500", "0 500.1", "0.1 to 500 kg"),
    ("23.7", "rear_kg.right", "0.1 500", "0 500.1", "0.1 to 500 kg"),
    ("14.4", "caster_kg.left", "0.1 500", "0 500.1", "0.1 to 500 kg"),
    ("13.9", "caster_kg.right", "0.1 500", "0 500.1", "0.1 to 500 kg"),
    ("24.8", "balance_deg", "1 60", "0.9 60.1", "1 to 60 degrees"),
  )

  for end in ends.words() { expect complaint(number, end) == "accepted" }
  for beyond in outside.words() {
    expect complaint(number, beyond) == "\"{field}\": must be from {range}"
  }

  expect complaint(number, "{number}5") == "\"{field}\": must have at most 1 digits after the point"
}

test "bad JSON, or a field that's missing, misspelled or given twice, is pointed out" {
  expect complaint(`"A2",`, `"A2"`) == "line 3: this isn't valid JSON"
  expect complaint(`"seat": "high",`, "") == `"seat": is needed`
  expect complaint(`, "right": 13.9`, "") == `"caster_kg.right": is needed`
  expect complaint("balance_deg", "balance_dg")
    == "line 6: balance_dg isn't allowed here. Did you mean balance_deg?"
  expect complaint(`"A2",`, `"A2", "axle": "A3",`) == `"axle": appears twice`
}
