import ./samples

fn score_of(stretches: Route) -> Score {
  example = samples.example_profile()
  Score(example, setups.available(example.chair)[0], stretches)
}

fn crossing_of(stretch: Stretch) -> Crossing {
  example = samples.example_profile()
  trip.ride(example, setups.available(example.chair)[0], [stretch])[0]
}

test "the closest call is found on the way back too" {
  found = score_of([samples.stretch(3.0), samples.stretch(-25.0), samples.stretch(9.0)])
  tipping = crossing_of(samples.stretch(25.0)).out.tipping
  expect found.closest_call == ClosestCall { tipping, at: 1, direction: :back }
}

test "a stretch counts once, even if it's trouble both ways" {
  steep = samples.stretch(30.0, surface: :wet_calcada)
  found = score_of([steep, samples.stretch(0.0), samples.stretch(-14.0), steep])
  expect found.slipping_stretches == 2
  expect found.stretches_beyond_strength == 3
}

test "the peaks are the worst of the trip, and the average goes by distance" {
  (flat, hill) = (Stretch { ..samples.stretch(0.0), length_m: 400.0 }, samples.stretch(-8.0, 3.0))
  (easy, hard) = (crossing_of(flat), crossing_of(hill))
  found = score_of([flat, hill])
  expect found.peak_effort == hard.back.effort
  expect found.peak_hands.left == hard.back.hands.left
  expect found.peak_hands.right == max(hard.back.hands.right, -hard.out.hands.right)
  expect found.average_effort.units == 8 * easy.out.effort + hard.out.effort + hard.back.effort
}
