// Inputs and helpers that the tests of several modules share.

import ./mistake { Mistake }
import ./pavement { Surface }
import ./profile { Profile }
import ./route { Stretch }
import ./setups { Setup }

pub const profile_json: Str = embed "../examples/profile.json"
pub const weigh_in_json: Str = embed "../examples/weigh-in.json"

pub fn example_profile() -> Profile {
  profile.parse(profile_json) catch e { panic("the example is invalid: {e.message}") }
}

// Axle A1 and seat low, which is the example's steadiest setup.
pub fn first_setup() -> Setup { setups.available(example_profile().chair)[0] }

pub fn stretch(slope_pct: F64, tilt_pct: F64 = 0.0, surface: Surface = :asphalt) -> Stretch {
  Stretch { name: "Rua", length_m: 100.0, slope_pct, tilt_pct, surface }
}

// A stretch that's short at a limit of 2 m.
pub fn driveway(slope_pct: F64, tilt_pct: F64 = 0.0, surface: Surface = :asphalt) -> Stretch {
  Stretch { name: "Driveway", length_m: 2.0, slope_pct, tilt_pct, surface }
}

// Returns the lines of a section below its title, with single spaces between their words.
pub fn rows_of(text: Str) -> List<Text> {
  text.lines()[1..].map(line => line.words().list().join(" "))
}

// Returns the message that `attempt` fails with, or else "accepted".
pub fn outcome<T>(attempt: fn() -> T fails Mistake) -> Text {
  _ = attempt() catch e { return e.message }
  "accepted"
}

// The same for parsing `source`, once `from` has been changed to `to` in it.
pub fn outcome_of_edit<T: Owned>(
  parse: fn([u8]) -> T fails Mistake,
  source: Str,
  from: Str,
  to: Str,
) -> Text {
  expect source.contains(from)
  outcome(() => parse(source.replace(from, to)))
}
