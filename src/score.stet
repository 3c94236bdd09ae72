// The few figures that sum up one setup's trip.

import ./balance
import ./lengths { nanometers }
import ./passage {
  Degrees, Hands, Passage, Tipping, all_ways_keep, is_closest, loses_grip, overpowers,
}
import ./profile { Profile, Rider }
import ./rig { Rig }
import ./route { Direction, Route, Stretch }
import ./setups { Setup }
import ./trip { Crossing, is_too_hard }

pub type Percent = Decimal(1)

// Where a trip comes closest to tipping. `at` is the stretch's position in the route.
pub data ClosestCall { tipping: Tipping, at: Size, direction: Direction }

pub data Score {
  setup: Setup,
  closest_call: ClosestCall,
  slipping_stretches: Int,
  stretches_beyond_strength: Int,

  // Those count every stretch, and these leave out the short ones.
  peak_effort: Int,
  average_effort: Percent,  // This is by distance, out and back.
  peak_hands: Hands,        // The largest force at each hand, whether it pushes or brakes.
}

// The setup has at least this margin for each way of tipping, on every stretch, both out and back.
pub spec fn keeps_margin(
  profile: Profile,
  setup: Setup,
  stretches: [Stretch],
  margin: Degrees,
) -> Bool {
  every stretch in stretches {
    all_ways_keep(balance.solve(Rig(profile, setup), stretch.ground(:out)).margins, margin)
      and all_ways_keep(balance.solve(Rig(profile, setup), stretch.ground(:back)).margins, margin)
  }
}

// A tire slips on this stretch, whether out or back.
pub spec fn slips_on(rig: Rig, stretch: Stretch) -> Bool {
  loses_grip(balance.solve(rig, stretch.ground(:out)))
    or loses_grip(balance.solve(rig, stretch.ground(:back)))
}

// This is for the whole route, since a chair can tip on a stretch of any length.
pub fn Score.margin(self) -> Degrees { @closest_call.tipping.margin }

pub fn Score.new(profile: Profile, setup: Setup, stretches: Route) -> Score {
  require stretches.any(stretch => not stretch.is_short)

  claim identical(result.setup, setup)
  claim every margin: Degrees {
    (result.margin() >= margin) == keeps_margin(profile, setup, stretches, margin)
  }

  spec rig = Rig(profile, setup)
  claim result.slipping_stretches == stretches.count(stretch => slips_on(rig, stretch))
  claim result.stretches_beyond_strength == stretches.count(stretch => {
    is_too_hard(rig, profile.rider, stretch, :out)
      or is_too_hard(rig, profile.rider, stretch, :back)
  })

  claim result.closest_call == closest_call(trip.ride(profile, setup, stretches))

  spec others = trip.without_short(trip.ride(profile, setup, stretches))
  claim result.peak_effort == peak_effort(others)
  claim result.average_effort == average_effort(others)
  claim result.peak_hands == peak_hands(others)

  // The closest call names a stretch and a direction where the margin really is that small.
  spec call = result.closest_call
  claim call.at < stretches.size
    and is_closest(
      call.tipping,
      balance.solve(rig, stretches[call.at].ground(call.direction)).margins,
    )

  crossings = trip.ride(profile, setup, stretches)
  prove crossings.map(crossing => crossing.out.effort > 100 or crossing.back.effort > 100)
    == stretches.map(stretch => {
      is_too_hard(rig, profile.rider, stretch, :out)
        or is_too_hard(rig, profile.rider, stretch, :back)
    })

  prove crossings.count(crossing => crossing.out.effort > 100 or crossing.back.effort > 100)
    == stretches.count(stretch => {
      is_too_hard(rig, profile.rider, stretch, :out)
        or is_too_hard(rig, profile.rider, stretch, :back)
    })

  closest = closest_call(crossings)
  slipping_stretches = crossings.count(crossing => crossing.slips())
  stretches_beyond_strength = trip.beyond_strength(crossings).size

  judged = trip.without_short(crossings)
  Score {
    setup,
    closest_call: closest,
    slipping_stretches,
    stretches_beyond_strength,
    peak_effort: peak_effort(judged),
    average_effort: average_effort(judged),
    peak_hands: peak_hands(judged),
  }
}

// A Score's margin, without its other figures.
pub fn least_margin(profile: Profile, setup: Setup, stretches: Route) -> Degrees {
  claim every margin: Degrees {
    (result >= margin) == keeps_margin(profile, setup, stretches, margin)
  }

  closest_call(trip.ride(profile, setup, stretches)).tipping.margin
}

// A setup's efforts are those of a route without the short stretches, so those never change them.
pub proof fn short_stretches_are_left_out(
  profile: Profile,
  setup: Setup,
  stretches: Route,
  others: Route,
) {
  require stretches.any(stretch => not stretch.is_short)
  require identical(others, stretches.filter(stretch => not stretch.is_short))

  claim if Score(profile, setup, stretches) returns scored
      and Score(profile, setup, others) returns plain {
    scored.peak_effort == plain.peak_effort
      and scored.average_effort == plain.average_effort
      and scored.peak_hands == plain.peak_hands
  }

  if trip.ride(profile, setup, stretches) returns whole
      and trip.ride(profile, setup, others) returns rest {
    rig = Rig(profile, setup)
    trip.others_line_up(whole, rig, profile.rider, stretches)
    trip.only_one_trip(
      whole.filter(crossing => not crossing.is_short),
      rest,
      rig,
      profile.rider,
      others,
    )
    filter_all(rest, crossing => not crossing.is_short)
  }
}

fn closest_call(crossings: [Crossing]) -> ClosestCall {
  require crossings.size > 0

  claim result.at < crossings.size
  claim result.tipping == crossings[result.at].going(result.direction).tipping
  claim every crossing in crossings {
    result.tipping.margin <= min(crossing.out.tipping.margin, crossing.back.tipping.margin)
  }

  var closest = ClosestCall { tipping: crossings[0].out.tipping, at: 0, direction: :out }
  for at, crossing in crossings {
    if crossing.out.tipping.margin < closest.tipping.margin {
      closest = ClosestCall { tipping: crossing.out.tipping, at, direction: :out }
    }

    if crossing.back.tipping.margin < closest.tipping.margin {
      closest = ClosestCall { tipping: crossing.back.tipping, at, direction: :back }
    }
  }

  closest
}

fn peak_effort(crossings: [Crossing]) -> Int {
  claim every crossing in crossings { result >= max(crossing.out.effort, crossing.back.effort) }
  claim result == 0 or any crossing in crossings {
    result == crossing.out.effort or result == crossing.back.effort
  }

  var peak = 0
  for crossing in crossings { peak = max(peak, crossing.effort()) }
  peak
}

fn peak_hands(crossings: [Crossing]) -> Hands {
  var peak = Hands { left: 0, right: 0 }
  for crossing in crossings {
    for hands in [crossing.out.hands, crossing.back.hands] {
      peak.left = max(peak.left, hands.left.abs())
      peak.right = max(peak.right, hands.right.abs())
    }
  }

  peak
}

// This is in whole numbers, since rounding up would turn a float's least error into a tenth.
fn average_effort(crossings: [Crossing]) -> Percent {
  var weighted = i128(0), there_and_back = i128(0)
  for crossing in crossings {
    length = nanometers(crossing.length_m)
    weighted += length * (crossing.out.effort + crossing.back.effort)
    there_and_back += 2 * length
  }

  tenths = (10 * weighted).div_round(there_and_back, :ceiling) else panic("a route has some length")
  Percent.units(Int(tenths))
}
