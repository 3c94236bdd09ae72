import ./samples

fn details_of(stretches: [Stretch]) -> Details {
  example = samples.example_profile()
  Details(example, setups.available(example.chair)[0], stretches, 5)
}

// Returns the lines of a section below its title, with single spaces between their words.
fn rows_of(text: Str) -> List<Text> { text.lines()[1..].map(line => line.words().list().join(" ")) }

test "each danger is named beside its stretch, and a tipping chair shows no loads" {
  rows = rows_of(details_of([samples.stretch(-35.0)]).stretch_table([]))
  expect rows[2]
    == "1. Rua out 47 / 47 319 / 319 -135.9 / -135.9 195% >100% 4.9° "
      + "may tip forward, slips, too hard"
  expect rows[3] == "back - - 149.2 / 149.2 230% - -0.8° tips backward, too hard"
}

// With the example's rider, a gentle stretch is easy, a hill is too hard to climb, and a cliff is
// too hard to brake on as well.
table Kind | slope_pct: F64 | too_hard: [Str] {
  gentle   | 3.0            | []
  climb    | 16.0           | ["out"]
  descent  | -16.0          | ["back"]
  cliff    | 30.0           | ["out", "back"]
}

test "the printed list has every passage that's beyond the rider, in route order" (
  kinds: List<Kind>,
) {
  var expected = List<Text>()
  for at, kind in kinds {
    for way in kind.too_hard { expected.push("{at + 1}. Rua {way}") }
  }

  stretches = kinds.map(kind => samples.stretch(kind.slope_pct))
  rows = rows_of(details_of(stretches).beyond_strength_table())
  expect rows.map(row => row.words().list()[..3].join(" ")) == expected
}
