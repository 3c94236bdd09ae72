// One setup, taken along the whole route and back.

import ./balance
import ./lengths { Meters }
import ./passage { Passage, is_closest, loses_grip, overpowers }
import ./profile { Profile, Rider }
import ./rig { Rig }
import ./route { Direction, Stretch }
import ./setups { Setup }

// One stretch, both ways. A trip has one of these for each stretch, in route order.
pub data Crossing { length_m: Meters, is_short: Bool, out: Passage, back: Passage }

// One stretch, going one way. `at` is the stretch's position in the route.
pub data Leg { at: Size, direction: Direction }

const hardest_to_mark = 3

pub fn Crossing.going(self, direction: Direction) -> Passage {
  match direction {
    :out => @out
    :back => @back
  }
}

pub fn Crossing.effort(self) -> Int { max(@out.effort, @back.effort) }
pub fn Crossing.slips(self) -> Bool { @out.grip is :slips or @back.grip is :slips }

pub fn Crossing.harder_way(self) -> Direction {
  if @back.effort > @out.effort { :back } else { :out }
}

pub fn Crossing.is_beyond_strength(self) -> Bool {
  @out.is_beyond_strength() or @back.is_beyond_strength()
}

// A hand needs more than its strength on this stretch, going this way.
pub spec fn is_too_hard(rig: Rig, rider: Rider, stretch: Stretch, direction: Direction) -> Bool {
  overpowers(Passage(rig, rider, stretch.ground(direction)).hands, rider)
}

// A hand needs more than its strength on this stretch, whether out or back.
pub spec fn is_too_hard_on(rig: Rig, rider: Rider, stretch: Stretch) -> Bool {
  is_too_hard(rig, rider, stretch, :out) or is_too_hard(rig, rider, stretch, :back)
}

// A tire slips on this stretch, whether out or back.
pub spec fn slips_on(rig: Rig, stretch: Stretch) -> Bool {
  loses_grip(balance.solve(rig, stretch.ground(:out)))
    or loses_grip(balance.solve(rig, stretch.ground(:back)))
}

pub fn ride(profile: Profile, setup: Setup, stretches: [Stretch]) -> List<Crossing> {
  claim result.size == stretches.size
  claim every at, stretch in stretches {
    identical(result[at].length_m, stretch.length_m) and result[at].is_short == stretch.is_short
  }

  claim every at, stretch in stretches {
    result[at].out == Passage(Rig(profile, setup), profile.rider, stretch.ground(:out))
      and result[at].back == Passage(Rig(profile, setup), profile.rider, stretch.ground(:back))
  }

  spec rig = Rig(profile, setup)
  claim every at, stretch in stretches {
    (result[at].out.effort > 100) == is_too_hard(rig, profile.rider, stretch, :out)
      and (result[at].back.effort > 100) == is_too_hard(rig, profile.rider, stretch, :back)
  }

  claim every at, stretch in stretches {
    is_closest(result[at].out.tipping, balance.solve(rig, stretch.ground(:out)).margins)
      and is_closest(result[at].back.tipping, balance.solve(rig, stretch.ground(:back)).margins)
  }

  claim result.count(crossing => crossing.slips())
    == stretches.count(stretch => slips_on(rig, stretch))
  claim result.count(crossing => crossing.out.effort > 100 or crossing.back.effort > 100)
    == stretches.count(stretch => is_too_hard_on(rig, profile.rider, stretch))

  loaded = Rig(profile, setup)
  stretches.map(stretch => Crossing {
    length_m: stretch.length_m,
    is_short: stretch.is_short,
    out: Passage(loaded, profile.rider, stretch.ground(:out)),
    back: Passage(loaded, profile.rider, stretch.ground(:back)),
  })
}

// The judged stretches are those that aren't short. A setup's efforts go by them alone.
pub fn judged(take crossings: List<Crossing>) -> List<Crossing> {
  claim identical(result, (old crossings).filter(crossing => not crossing.is_short))

  crossings.retain(crossing => not crossing.is_short)
  crossings
}

// Returns the position of every stretch that's beyond the rider's strength, in route order.
pub fn beyond_strength(crossings: [Crossing]) -> List<Size> {
  claim every at, crossing in crossings {
    result.has(at) == (crossing.out.effort > 100 or crossing.back.effort > 100)
  }

  claim every at in result { at < crossings.size }
  claim every i in 1..result.size { result[i - 1] < result[i] }
  claim result.size
    == crossings.count(crossing => crossing.out.effort > 100 or crossing.back.effort > 100)

  var found = List<Size>()
  for at, crossing in crossings {
    if crossing.is_beyond_strength() { found.push(at) }
  }

  found
}

// Returns every leg that's beyond the rider's strength, in route order, with out before back.
pub fn legs_beyond_strength(crossings: [Crossing]) -> List<Leg> {
  claim every at, crossing in crossings {
    result.has(Leg { at, direction: :out }) == (crossing.out.effort > 100)
      and result.has(Leg { at, direction: :back }) == (crossing.back.effort > 100)
  }

  claim every leg in result { leg.at < crossings.size }
  claim every i in 1..result.size { comes_before(result[i - 1], result[i]) }

  var legs = List<Leg>()
  for at in beyond_strength(crossings) {
    crossing = crossings[at]
    if crossing.out.is_beyond_strength() { legs.push(Leg { at, direction: :out }) }
    if crossing.back.is_beyond_strength() { legs.push(Leg { at, direction: :back }) }
  }

  legs
}

pub spec fn comes_before(leg: Leg, later: Leg) -> Bool {
  leg.at < later.at or (leg.at == later.at and leg.direction is :out and later.direction is :back)
}

spec fn is_harder(crossings: [Crossing], at: Int, other: Int) -> Bool {
  effort = max(crossings[at].out.effort, crossings[at].back.effort)
  other_effort = max(crossings[other].out.effort, crossings[other].back.effort)
  effort > other_effort or (effort == other_effort and at < other)
}

// Returns the positions of the few stretches that take the most effort, hardest first, leaving out
// the short ones. A tie goes to the earlier stretch.
pub fn hardest(crossings: [Crossing]) -> List<Size> {
  claim result.size == min(crossings.count(crossing => not crossing.is_short), 3)
  claim every at in result { at < crossings.size and not crossings[at].is_short }

  claim every i in 1..result.size { is_harder(crossings, result[i - 1], result[i]) }
  claim every other in 0..crossings.size {
    crossings[other].is_short
      or result.has(other)
      or every at in result { is_harder(crossings, at, other) }
  }

  var positions = List<Size>()
  for at, crossing in crossings {
    invariant every j in 0..positions.size {
      every i in 0..j { positions[i] < positions[j] }
    }

    invariant every earlier in 0..at { crossings[earlier].is_short or positions.has(earlier) }

    if not crossing.is_short { positions.push(at) }
  }

  positions.sort_by(at => -crossings[at].effort())
  prove every j in 0..positions.size {
    every i in 0..j { is_harder(crossings, positions[i], positions[j]) }
  }

  positions.truncate(hardest_to_mark)
  positions
}
