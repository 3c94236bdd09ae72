// The few figures that sum up one setup's trip.

part score_proofs

import ./balance
import ./lengths { nanometers }
import ./passage { Degrees, Hands, Passage, Tipping, all_ways_keep, is_closest }
import ./profile { Profile, Rider }
import ./rig { Rig }
import ./route { Direction, Route, Stretch }
import ./setups { Setup }
import ./trip { Crossing, is_too_hard_on, slips_on }

pub type Percent = Decimal(1)

// Where a trip comes closest to tipping. `at` is the stretch's position in the route.
pub data ClosestCall { tipping: Tipping, at: Size, direction: Direction }

pub data Score {
  setup: Setup,
  closest_call: ClosestCall,
  slipping_stretches: Int,
  stretches_beyond_strength: Int,

  // Those count every stretch, and these only the judged ones, which aren't short.
  peak_effort: Int,
  average_effort: Percent,  // This is by distance, out and back.
  peak_hands: Hands,        // The largest force at each hand, whether it pushes or brakes.
}

// The setup has at least this margin for each way of tipping, on every stretch, both out and back.
pub spec fn keeps_margin(
  profile: Profile,
  setup: Setup,
  stretches: [Stretch],
  margin: Degrees,
) -> Bool {
  every stretch in stretches {
    all_ways_keep(balance.solve(Rig(profile, setup), stretch.ground(:out)).margins, margin)
      and all_ways_keep(balance.solve(Rig(profile, setup), stretch.ground(:back)).margins, margin)
  }
}

// This is for the whole route, since a chair can tip on a stretch of any length.
pub fn Score.margin(self) -> Degrees { @closest_call.tipping.margin }

pub fn Score.new(profile: Profile, setup: Setup, stretches: Route) -> Score {
  require stretches.any(stretch => not stretch.is_short)

  claim identical(result.setup, setup)
  claim every margin: Degrees {
    (result.margin() >= margin) == keeps_margin(profile, setup, stretches, margin)
  }

  spec rig = Rig(profile, setup)
  claim result.slipping_stretches == stretches.count(stretch => slips_on(rig, stretch))
  claim result.stretches_beyond_strength
    == stretches.count(stretch => is_too_hard_on(rig, profile.rider, stretch))

  spec whole_trip = trip.ride(profile, setup, stretches)
  claim result.closest_call == closest_call(whole_trip)
  claim result.peak_effort == peak_effort(trip.judged(whole_trip))
  claim result.average_effort == average_effort(trip.judged(whole_trip))
  claim result.peak_hands == peak_hands(trip.judged(whole_trip))

  // The closest call names a stretch and a direction where the margin really is that small.
  spec call = result.closest_call
  claim call.at < stretches.size
    and is_closest(
      call.tipping,
      balance.solve(rig, stretches[call.at].ground(call.direction)).margins,
    )

  crossings = trip.ride(profile, setup, stretches)
  closest = closest_call(crossings)
  slipping_stretches = crossings.count(crossing => crossing.slips())
  stretches_beyond_strength = trip.beyond_strength(crossings).size

  judged = trip.judged(crossings)
  Score {
    setup,
    closest_call: closest,
    slipping_stretches,
    stretches_beyond_strength,
    peak_effort: peak_effort(judged),
    average_effort: average_effort(judged),
    peak_hands: peak_hands(judged),
  }
}

// A Score's margin, without its other figures.
pub fn least_margin(profile: Profile, setup: Setup, stretches: Route) -> Degrees {
  claim every margin: Degrees {
    (result >= margin) == keeps_margin(profile, setup, stretches, margin)
  }

  closest_call(trip.ride(profile, setup, stretches)).tipping.margin
}

fn closest_call(crossings: [Crossing]) -> ClosestCall {
  require crossings.size > 0

  claim result.at < crossings.size
  claim result.tipping == crossings[result.at].going(result.direction).tipping
  claim every crossing in crossings {
    result.tipping.margin <= min(crossing.out.tipping.margin, crossing.back.tipping.margin)
  }

  var closest = ClosestCall { tipping: crossings[0].out.tipping, at: 0, direction: :out }
  for at, crossing in crossings {
    if crossing.out.tipping.margin < closest.tipping.margin {
      closest = ClosestCall { tipping: crossing.out.tipping, at, direction: :out }
    }

    if crossing.back.tipping.margin < closest.tipping.margin {
      closest = ClosestCall { tipping: crossing.back.tipping, at, direction: :back }
    }
  }

  closest
}

fn peak_effort(crossings: [Crossing]) -> Int {
  claim every crossing in crossings { result >= max(crossing.out.effort, crossing.back.effort) }
  claim result == 0 or any crossing in crossings {
    result == crossing.out.effort or result == crossing.back.effort
  }

  var peak = 0
  for crossing in crossings { peak = max(peak, crossing.effort()) }
  peak
}

fn peak_hands(crossings: [Crossing]) -> Hands {
  var peak = Hands { left: 0, right: 0 }
  for crossing in crossings {
    for hands in [crossing.out.hands, crossing.back.hands] {
      peak.left = max(peak.left, hands.left.abs())
      peak.right = max(peak.right, hands.right.abs())
    }
  }

  peak
}

// This is in whole numbers, since rounding up would turn a float's least error into a tenth.
fn average_effort(crossings: [Crossing]) -> Percent {
  var weighted = i128(0), there_and_back = i128(0)
  for crossing in crossings {
    length = nanometers(crossing.length_m)
    weighted += length * (crossing.out.effort + crossing.back.effort)
    there_and_back += 2 * length
  }

  tenths = (10 * weighted).div_round(there_and_back, :ceiling) else panic("a route has some length")
  Percent.units(Int(tenths))
}
