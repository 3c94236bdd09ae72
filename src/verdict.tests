import ./samples

test "a slip is warned of, whether it's on the way out or back" {
  hill = samples.stretch(each(-15.0, 15.0), surface: :wet_calcada)
  expect section(Findings(samples.example_profile(), none, [hill], none, 5)) == """
    Recommended: axle A3, seat low
      Warning: it's beyond your strength on 1 stretch.
      Warning: its tires slip on 1 stretch.
      Warning: this rests on a typical adult's center of mass. If yours is further back, it may tip.

    """
}
