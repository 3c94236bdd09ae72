import ./samples

test "on the way back, uphill is downhill and left is right" {
  hill = samples.stretch(6.5, -2.0, :cobbles)
  expect hill.ground(:back) == Ground { slope_pct: -6.5, tilt_pct: 2.0, surface: :cobbles }
}
