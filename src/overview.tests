import ./samples

test "a setup that's ruled out says where and how it would tip, out or back" {
  (slope, tilt, expected) = each(
    (14.0, 0.0, "A1 low 10.5° backward 2. Rua, on the way out"),
    (-14.0, 0.0, "A1 low 10.5° backward 2. Rua, on the way back"),
    (-1.0, 25.0, "A3 low 9.0° right 2. Rua, on the way out"),
    (1.0, 25.0, "A3 low 9.0° left 2. Rua, on the way back"),
  )

  stretches = [samples.stretch(0.0), samples.stretch(slope, tilt)]
  parts = sections(Findings(samples.example_profile(), none, stretches, none, 20))
  expect parts.size == 1 and parts[0].starts_with("Ruled out, for a margin below 20.0°\n")
  expect samples.rows_of(parts[0])[1] == expected
}
