// The proof that a short stretch never changes a setup's efforts.

part of score

// A setup's efforts are those of a route that has only the judged stretches.
pub proof fn short_stretches_are_left_out(
  profile: Profile,
  setup: Setup,
  stretches: Route,
  judged: Route,
) {
  require stretches.any(stretch => not stretch.is_short)
  require identical(judged, stretches.filter(stretch => not stretch.is_short))

  claim if Score(profile, setup, stretches) returns scored
      and Score(profile, setup, judged) returns plain {
    scored.peak_effort == plain.peak_effort
      and scored.average_effort == plain.average_effort
      and scored.peak_hands == plain.peak_hands
  }

  // Riding and then leaving out the short stretches gives the same as leaving them out first.
  if trip.ride(profile, setup, stretches) returns whole_trip
      and trip.ride(profile, setup, judged) returns judged_trip {
    rig = Rig(profile, setup)
    judged_line_up(whole_trip, rig, profile.rider, stretches)
    prove identical(whole_trip.filter(crossing => not crossing.is_short), judged_trip)
    filter_all(judged_trip, crossing => not crossing.is_short)
  }
}

// This is what `trip.ride` claims of each crossing. The induction below needs it as a definition,
// since a proof can't assume that a call of `ride` on a shorter route returns.
spec fn is_crossing_of(crossing: Crossing, rig: Rig, rider: Rider, stretch: Stretch) -> Bool {
  identical(crossing.length_m, stretch.length_m)
    and crossing.is_short == stretch.is_short
    and crossing.out == Passage(rig, rider, stretch.ground(:out))
    and crossing.back == Passage(rig, rider, stretch.ground(:back))
}

// Leaving the short stretches out of a trip gives a trip along the judged ones.
proof fn judged_line_up(crossings: [Crossing], rig: Rig, rider: Rider, stretches: [Stretch]) {
  require crossings.size == stretches.size
  require every at, stretch in stretches { is_crossing_of(crossings[at], rig, rider, stretch) }

  spec judged_trip = crossings.filter(crossing => not crossing.is_short)
  spec judged = stretches.filter(stretch => not stretch.is_short)
  claim judged_trip.size == judged.size
    and every at, stretch in judged { is_crossing_of(judged_trip[at], rig, rider, stretch) }

  if stretches.size > 0 {
    judged_line_up(crossings[1..], rig, rider, stretches[1..])
    prove crossings[0].is_short == stretches[0].is_short
  }
}
