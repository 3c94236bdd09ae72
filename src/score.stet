// The few figures that sum up one setup's trip.

import ./balance
import ./passage { Degrees, Hands, Tipping, all_ways_keep }
import ./profile { Profile }
import ./rig { Rig }
import ./route { Direction, Route, Stretch }
import ./setups { Setup }
import ./trip { Crossing }

pub type Percent = Decimal(1)

// Where a trip comes closest to tipping. `at` is the stretch's position in the route.
pub data ClosestCall { tipping: Tipping, at: Size, direction: Direction }

pub data Score {
  setup: Setup,
  closest_call: ClosestCall,
  slipping_stretches: Int,
  stretches_beyond_strength: Int,
  peak_effort: Int,
  average_effort: Percent,  // This is by distance, out and back.
  peak_hands: Hands,        // The largest force at each hand, whether it pushes or brakes.
}

// The setup has at least this margin for each way of tipping, on every stretch, both out and back.
pub spec fn keeps_margin(
  profile: Profile,
  setup: Setup,
  stretches: [Stretch],
  margin: Degrees,
) -> Bool {
  every stretch in stretches {
    all_ways_keep(balance.solve(Rig(profile, setup), stretch.ground(:out)).margins, margin)
      and all_ways_keep(balance.solve(Rig(profile, setup), stretch.ground(:back)).margins, margin)
  }
}

pub fn Score.margin(self) -> Degrees { @closest_call.tipping.margin }

pub fn Score.new(profile: Profile, setup: Setup, stretches: Route) -> Score {
  claim identical(result.setup, setup)
  claim every margin: Degrees {
    (result.margin() >= margin) == keeps_margin(profile, setup, stretches, margin)
  }

  crossings = trip.ride(profile, setup, stretches)
  var peak_effort = 0, peak_hands = Hands { left: 0, right: 0 }
  for crossing in crossings {
    peak_effort = max(peak_effort, crossing.effort())
    for hands in [crossing.out.hands, crossing.back.hands] {
      peak_hands.left = max(peak_hands.left, hands.left.abs())
      peak_hands.right = max(peak_hands.right, hands.right.abs())
    }
  }

  Score {
    setup,
    closest_call: closest_call(crossings),
    slipping_stretches: crossings.count(crossing => crossing.slips()),
    stretches_beyond_strength: trip.beyond_strength(crossings).size,
    peak_effort,
    average_effort: average_effort(stretches, crossings),
    peak_hands,
  }
}

fn closest_call(crossings: [Crossing]) -> ClosestCall {
  require crossings.size > 0

  claim result.at < crossings.size
  claim result.tipping == crossings[result.at].going(result.direction).tipping
  claim every crossing in crossings {
    result.tipping.margin <= min(crossing.out.tipping.margin, crossing.back.tipping.margin)
  }

  var closest = ClosestCall { tipping: crossings[0].out.tipping, at: 0, direction: :out }
  for at, crossing in crossings {
    if crossing.out.tipping.margin < closest.tipping.margin {
      closest = ClosestCall { tipping: crossing.out.tipping, at, direction: :out }
    }

    if crossing.back.tipping.margin < closest.tipping.margin {
      closest = ClosestCall { tipping: crossing.back.tipping, at, direction: :back }
    }
  }

  closest
}

fn average_effort(stretches: Route, crossings: [Crossing]) -> Percent {
  var weighted = 0.0
  for at, crossing in crossings {
    weighted += stretches[at].length_m * F64(crossing.out.effort + crossing.back.effort)
  }

  there_and_back = 2.0 * stretches.sum(stretch => stretch.length_m)
  Percent.from_float(weighted / there_and_back, :ceiling) else panic("a route has some length")
}
