import ./pavement { Surface }
import ./profile { HandStrength }
import ./route { Route }
import ./samples { rows_of }

fn details_of(stretches: [Stretch], short: ShortLimit? = none) -> Details {
  Details(samples.example_profile(), samples.first_setup(), stretches, 5, short)
}

test "each danger is named beside its stretch, and a tipping chair shows no loads" {
  rows = rows_of(details_of([samples.stretch(-35.0)]).stretch_table([]))
  expect rows[2]
    == "1. Rua out 47 / 47 319 / 319 -135.9 / -135.9 195% >100% 4.9° "
      + "may tip forward, slips, too hard"
  expect rows[3] == "back - - 149.2 / 149.2 230% - -0.8° tips backward, too hard"
}

test "a setup is labeled exactly when it misses the margin, out or back" {
  example = samples.example_profile()
  setup = samples.first_setup()
  slope = each(14.0, -14.0)
  hill = [samples.stretch(slope)]

  // Climbing this hill leaves 10.5°, and going down it leaves more.
  met = Details(example, setup, hill, 10.5, none)
  expect met.title() == "axle A1, seat low"
  expect met.sections().all(text => not text.contains("tip") and not text.contains("ruled out"))

  missed = Details(example, setup, hill, 10.6, none)
  expect missed.title() == "axle A1, seat low (ruled out)"
  expect rows_of(missed.stretch_table([]))[2..4].map(row => row.contains("10.5° may tip backward"))
    == [slope > 0.0, slope < 0.0]
}

// This rider pushes well and brakes badly. A gentle stretch is easy, a hill is only too hard to
// brake on, and a cliff is too hard to climb as well. A rough hill is only too hard to climb.
const weak_brake = HandStrength { left: 30, right: 30 }

table Kind      | slope_pct: F64 | surface: Surface | too_hard: [Str] {
  gentle        | 3.0            | :asphalt         | []
  climb         | 10.0           | :asphalt         | ["back brakes"]
  descent       | -10.0          | :asphalt         | ["out brakes"]
  rough_climb   | 11.0           | :gravel          | ["out pushes"]
  rough_descent | -11.0          | :gravel          | ["back pushes"]
  cliff         | 30.0           | :asphalt         | ["out pushes", "back brakes"]
}

fn expect_listed(kinds: [Kind]) {
  var expected = List<Text>()
  for at, kind in kinds {
    for way in kind.too_hard { expected.push("{at + 1}. Rua {way}") }
  }

  var example = samples.example_profile()
  example.rider.brake_n = weak_brake
  stretches = kinds.map(kind => samples.stretch(kind.slope_pct, surface: kind.surface))
  followed = Details(example, samples.first_setup(), stretches, 5, none)
  listed = rows_of(followed.beyond_strength_table()).map(row => {
    words = row.words().list()
    "{words[..3].join(" ")} {words[5]}"
  })

  expect listed == expected
}

test "the printed list has every passage that's beyond the rider, in route order" (
  kinds: List<Kind>,
) {
  expect_listed(kinds)
}

test "a stretch that's too hard is listed each time that it's repeated" {
  (kind, between) = (each(Kind.all), each(Kind.all))
  expect_listed([kind, kind, between, kind])
}

test "a short stretch is marked in the table alone, and keeps its warnings" {
  parts =
    details_of(short_runs.mark([samples.driveway(-35.0), samples.stretch(1.0)], 2), 2).sections()
  expect parts[0].lines()[0] == "Stretch by stretch, with axle A1, seat low (ruled out)"

  rows = rows_of(parts[0])
  expect rows[2].starts_with("1. Driveway (short) out ") and rows[2].ends_with("slips, too hard")
  expect rows[3].ends_with("tips backward, too hard") and rows[4].starts_with("2. Rua * out ")
  expect rows[7..]
    == ["A stretch marked (short) is 2.0 m or less, and is left out of the ranking's efforts."]

  expect rows_of(parts[1]).map(row => row.starts_with("2. Rua out ")) == [true]
  expect rows_of(parts[2]).map(row => row.starts_with("1. Driveway ") and not row.contains("short"))
    == [true, true]
}

test "a limit that no stretch is within leaves the details as they are" {
  stretches: Route = [samples.driveway(-35.0), samples.stretch(1.0)]
  expect details_of(short_runs.mark(stretches, 1.9), 1.9).sections()
    == details_of(stretches).sections()
}
