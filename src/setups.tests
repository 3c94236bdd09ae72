import ./samples

test "a seat hole is only paired with the axle holes that it fits" {
  names = available(samples.example_profile().chair).map(it => "{it.axle.name} {it.seat.name}")
  expect names.join(", ") == "A1 low, A1 high, A2 low, A2 high, A3 low, A3 high, A4 high, A5 high"
}
