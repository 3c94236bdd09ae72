import ./passage { Degrees }
import ./route { Route }
import ./samples

fn sections_for(stretches: Route, margin: Degrees) -> List<Text> {
  me = samples.example_profile()
  sections(ranking.rank(me, stretches, margin), me, none, stretches)
}

test "a setup that's ruled out says where and how it would tip, out or back" {
  (slope, tilt, expected) = each(
    (14.0, 0.0, "A1 low 10.5° backward 2. Rua, on the way out"),
    (-14.0, 0.0, "A1 low 10.5° backward 2. Rua, on the way back"),
    (-1.0, 25.0, "A3 low 9.0° right 2. Rua, on the way out"),
    (1.0, 25.0, "A3 low 9.0° left 2. Rua, on the way back"),
  )

  parts = sections_for([samples.stretch(0.0), samples.stretch(slope, tilt)], 20)
  expect parts.size == 2 and parts[1].starts_with("Ruled out, for a margin below 20.0°\n")
  expect samples.rows_of(parts[1])[1] == expected
}

test "a slip is warned of, whether it's on the way out or back" {
  hill = samples.stretch(each(-15.0, 15.0), surface: :wet_calcada)
  expect sections_for([hill], 5)[0] == """
    Recommended: axle A3, seat low
      Warning: it's beyond your strength on 1 stretch.
      Warning: its tires slip on 1 stretch.
      Warning: this rests on a typical adult's center of mass. If yours is further back, it may tip.

    """
}
