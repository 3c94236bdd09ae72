import ./passage { Degrees }
import ./profile { AxleHole, Bag, Center }
import ./samples

fn weighed_at(center: Center, kg: F64 = 64.0) -> Weighed {
  Weighed { setup: samples.first_setup(), kg, center, is_height_typical: false }
}

fn rows_for(weighed: Weighed, given: Profile, margin: Degrees) -> List<Text> {
  samples.rows_of(section(Findings(given, weighed, [samples.stretch(0.0)], none, margin), weighed))
}

test "a half rounds away from zero, and zero has no sign" {
  expect title(weighed_at(Center { forward_mm: 178.5, left_mm: -2.5, up_mm: 270.49 }, 64.25))
    == "Weigh-in: you are 64.3 kg, centered 179 mm forward, -3 mm left and 270 mm up"
  expect title(weighed_at(Center { forward_mm: -0.0, left_mm: -0.4, up_mm: 250.0 }))
    == "Weigh-in: you are 64.0 kg, centered 0 mm forward, 0 mm left and 250 mm up"
}

// The casters would have (8.5*40 - 64*50) / 270 kg.
test "the casters' scales are negative in a setup that only a bag holds down" {
  var me = samples.example_profile()
  me.chair.axle_holes.push(AxleHole { name: "A6", forward_mm: 200.0 })
  me.bags = [Bag { kg: 40.0, forward_mm: 450.0, up_mm: 0.0 }]
  lines = rows_for(weighed_at(Center { forward_mm: 150.0, up_mm: 250.0 }), me, 1)
  expect lines[2].starts_with("Recommended A6 high 86.7 kg -10.6 kg ")
}

test "the weighed setup is ruled out only if it misses the margin" {
  weighed = weighed_at(Center { forward_mm: 150.0, up_mm: 250.0 })
  me = samples.example_profile()
  has = Score(weigh_in.applied(me, weighed), weighed.setup, [samples.stretch(0.0)]).margin()
  expect rows_for(weighed, me, has)[1].ends_with("%")
  expect rows_for(weighed, me, has + 0.1)[1].ends_with("% ruled out")
}

test "a short stretch sets the weighed setup's margin but not its effort, ruled out or not" {
  weighed = weighed_at(Center { forward_mm: 210.0, up_mm: 250.0 })
  given = samples.example_profile()
  flat = Score(weigh_in.applied(given, weighed), weighed.setup, [samples.stretch(0.0)])
  (margin, ending) = each(
    (Degrees.units(105), "10.5° {flat.peak_effort}%"),
    (Degrees.units(106), "10.5° {flat.peak_effort}% ruled out"),
  )

  findings = Findings(given, weighed, [samples.stretch(0.0), samples.driveway(14.0)], 2, margin)
  expect samples.rows_of(section(findings, weighed))[1].ends_with(" kg {ending}")
}
