// Inputs that the tests of several modules share.

import ./profile { Profile }

pub const profile_json: Str = embed "../examples/profile.json"

pub fn example_profile() -> Profile {
  profile.parse(profile_json) catch e { panic("the example is invalid: {e.message}") }
}
