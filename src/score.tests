import ./samples
import ./short_runs { ShortLimit }

fn score_of(stretches: Route, short: ShortLimit? = none) -> Score {
  Score(samples.example_profile(), samples.first_setup(), short_runs.mark(stretches, short))
}

fn crossing_of(stretch: Stretch) -> Crossing {
  trip.ride(samples.example_profile(), samples.first_setup(), [stretch])[0]
}

test "the closest call is found on the way back too" {
  found = score_of([samples.stretch(3.0), samples.stretch(-25.0), samples.stretch(9.0)])
  tipping = crossing_of(samples.stretch(25.0)).out.tipping
  expect found.closest_call == ClosestCall { tipping, at: 1, direction: :back }
}

test "a stretch counts once, even if it's trouble both ways" {
  steep = samples.stretch(30.0, surface: :wet_calcada)
  found = score_of([steep, samples.stretch(0.0), samples.stretch(-14.0), steep])
  expect found.slipping_stretches == 2
  expect found.stretches_beyond_strength == 3
}

test "a stretch that slips only on the way down counts, whether that's out or back" {
  hill = samples.stretch(each(-15.0, 15.0), surface: :wet_calcada)
  crossing = crossing_of(hill)
  expect (crossing.out.grip is :slips) == (hill.slope_pct < 0.0)
  expect (crossing.back.grip is :slips) == (hill.slope_pct > 0.0)
  expect score_of([samples.stretch(0.0), hill]).slipping_stretches == 1
}

test "the peak at each hand may come on either way" {
  tilted = samples.stretch(each(-3.0, 3.0), each(-12.0, 12.0), :smooth)
  crossing = crossing_of(tilted)
  peaks = score_of([tilted, samples.stretch(0.0)]).peak_hands
  expect peaks.left == max(crossing.out.hands.left.abs(), crossing.back.hands.left.abs())
  expect peaks.right == max(crossing.out.hands.right.abs(), crossing.back.hands.right.abs())
}

test "the average effort rounds up" {
  (flat, hill) = (samples.stretch(0.0), Stretch { ..samples.stretch(5.0), length_m: 0.01 })
  expect score_of([flat, hill]).average_effort == score_of([flat]).average_effort + 0.1
}

test "on a level street, the average effort is the peak effort" {
  street = Stretch { ..samples.stretch(0.0, surface: :cobbles), length_m: 171.7 }
  example = samples.example_profile()
  found = Score(example, each(setups.available(example.chair)), [street])
  expect found.average_effort == Percent(found.peak_effort)
}

// There are few slopes, so that the true average often falls exactly on a tenth.
type Millimeters = Int where 10 <= it <= 1_000_000_000
type Slope = Int where 0 <= it <= 2
type Streets = List<(Millimeters, Slope)> where it.size > 0

test "the average effort is the least tenth that covers the true one, for any lengths" (
  streets: Streets,
) {
  stretches = streets.map(((mm, slope)) => {
    Stretch { ..samples.stretch(4.0 * F64(slope)), length_m: F64(mm) / 1000.0 }
  })

  var distance = 0, weighted = 0
  for at, (mm, _) in streets {
    crossing = crossing_of(stretches[at])
    distance += 2 * mm
    weighted += mm * (crossing.out.effort + crossing.back.effort)
  }

  tenths = score_of(stretches).average_effort.units
  expect (tenths - 1) * distance < 10 * weighted <= tenths * distance
}

test "the peaks are the worst of the trip, and the average goes by distance" {
  (flat, hill) = (Stretch { ..samples.stretch(0.0), length_m: 400.0 }, samples.stretch(-8.0, 3.0))
  (easy, hard) = (crossing_of(flat), crossing_of(hill))
  found = score_of([flat, hill])
  expect found.peak_effort == hard.back.effort
  expect found.peak_hands.left == hard.back.hands.left
  expect found.peak_hands.right == max(hard.back.hands.right, -hard.out.hands.right)
  expect found.average_effort.units == 8 * easy.out.effort + hard.out.effort + hard.back.effort
}

test "a short stretch only adds to the counts and the closest call" {
  (flat, hill) = (samples.stretch(0.0), samples.stretch(-8.0, 3.0))
  ramp = samples.driveway(each(-30.0, 30.0), surface: :wet_calcada)
  found = score_of([flat, ramp, hill], 2)
  expect found.closest_call.at == 1 and found.margin() < score_of([flat, hill]).margin()
  expect found == Score {
    ..score_of([flat, hill]),
    closest_call: score_of([flat, ramp, hill]).closest_call,
    slipping_stretches: 1,
    stretches_beyond_strength: 1,
  }

  expect score_of([flat, ramp, hill], 1.9) == score_of([flat, ramp, hill])
}
