import ./samples

fn ride_slopes(slopes: [F64]) -> List<Crossing> {
  ride(
    samples.example_profile(),
    samples.first_setup(),
    slopes.map(slope => samples.stretch(slope)),
  )
}

test "a descent is a climb on the way back" {
  crossings = ride_slopes([8.0, -8.0])
  expect crossings[0].going(:out) == crossings[1].going(:back)
  expect crossings[1].out.hands.left < 0 < crossings[1].back.hands.left
}

test "stretches beyond the rider's strength are all listed in route order, whichever way they climb" {
  expect beyond_strength(ride_slopes([15.0, 2.0, -20.0, 16.0, 0.0, -40.0, 18.0])) == [0, 2, 3, 5, 6]
  expect beyond_strength(ride_slopes([1.0, -2.0])) == []
}

test "the three hardest stretches come hardest first, and a tie goes to the earlier one" {
  expect hardest(ride_slopes([1.0, 6.0, -9.0, 2.0, -6.0, 6.0])) == [2, 1, 4]
  expect hardest(ride_slopes([1.0, 6.0])) == [1, 0]
}

test "the hardest stretches are picked from those that aren't short, even if that leaves two" {
  var crossings = ride_slopes([9.0, 1.0, -12.0, 6.0])
  crossings[2].is_short = true
  expect hardest(crossings) == [0, 3, 1]

  crossings[0].is_short = true
  expect hardest(crossings) == [3, 1]
}
