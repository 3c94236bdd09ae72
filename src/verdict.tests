import ./samples

test "a slip is warned of, whether it's on the way out or back" {
  hill = samples.stretch(each(-15.0, 15.0), surface: :wet_calcada)
  me = samples.example_profile()
  expect section(ranking.rank(me, [hill], 5), me, none, [hill]) == """
    Recommended: axle A3, seat low
      Warning: it's beyond your strength on 1 stretch.
      Warning: its tires slip on 1 stretch.
      Warning: this rests on a typical adult's center of mass. If yours is further back, it may tip.

    """
}
