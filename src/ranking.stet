// Which setups may be recommended, and in what order.

import ./passage { Degrees }
import ./profile { Chair, Profile }
import ./route { Route }
import ./score { Score, keeps_margin }
import ./setups { is_real }

pub type Ranking {
  pub readonly margin: Degrees,
  pub readonly ranked: List<Score>,     // The best comes first.
  pub readonly ruled_out: List<Score>,  // The nearest miss comes first.
}
  claim every each in @ranked { each.margin() >= @margin }

pub fn Ranking.recommended(self) -> Score? {
  claim identical(result, @ranked.first())

  @ranked.first()
}

pub spec fn Ranking.has_every_setup(self, chair: Chair) -> Bool {
  every axle in chair.axle_holes {
    every seat in chair.seat_holes {
      if is_real(chair, axle, seat) {
        (any scored in @ranked { scored.setup.uses(axle, seat) })
          or (any scored in @ruled_out { scored.setup.uses(axle, seat) })
      }
    }
  }
}

// The order that README.md gives. Two setups tie if neither is better.
pub spec fn is_better(one: Score, other: Score) -> Bool {
  if one.slipping_stretches != other.slipping_stretches {
    one.slipping_stretches < other.slipping_stretches
  } else if one.stretches_beyond_strength != other.stretches_beyond_strength {
    one.stretches_beyond_strength < other.stretches_beyond_strength
  } else if one.peak_effort != other.peak_effort {
    one.peak_effort < other.peak_effort
  } else if one.average_effort != other.average_effort {
    one.average_effort < other.average_effort
  } else {
    one.margin() > other.margin()
  }
}

spec fn is_listed_before(chair: Chair, one: Score, other: Score) -> Bool {
  appears_before(setups.available(chair), one.setup, other.setup)
}

// Lower is better. Slipping comes first because it's a danger, and not only hard work.
fn rank_key(scored: Score) -> (Int, Int, Int, Int, Int) {
  (
    scored.slipping_stretches,
    scored.stretches_beyond_strength,
    scored.peak_effort,
    scored.average_effort.units,
    -scored.margin().units,
  )
}

pub fn rank(profile: Profile, stretches: Route, margin: Degrees) -> Ranking {
  claim result.margin == margin

  // Whatever is ranked can be bolted together, and keeps the margin everywhere, even on a short
  // stretch.
  claim every scored in result.ranked {
    is_real(profile.chair, scored.setup.axle, scored.setup.seat)
      and keeps_margin(profile, scored.setup, stretches, margin)
  }

  // Nothing is ruled out without cause.
  claim every scored in result.ruled_out {
    is_real(profile.chair, scored.setup.axle, scored.setup.seat)
      and not keeps_margin(profile, scored.setup, stretches, margin)
  }

  // No setup is overlooked.
  claim result.has_every_setup(profile.chair)

  // None is listed twice, and each has its own figures.
  claim result.ranked.size + result.ruled_out.size == setups.available(profile.chair).size
  claim every scored in result.ranked { identical(scored, Score(profile, scored.setup, stretches)) }

  claim every scored in result.ruled_out {
    identical(scored, Score(profile, scored.setup, stretches))
  }

  // The best comes first, and setups that tie on everything stay in the profile's order.
  claim every j, later in result.ranked {
    every i in 0..j {
      not is_better(later, result.ranked[i])
        and (is_better(result.ranked[i], later)
          or is_listed_before(profile.chair, result.ranked[i], later))
    }
  }

  // The nearest miss comes first, and equal misses stay in the profile's order.
  claim every j, later in result.ruled_out {
    every i in 0..j {
      result.ruled_out[i].margin() >= later.margin()
        and (result.ruled_out[i].margin() > later.margin()
          or is_listed_before(profile.chair, result.ruled_out[i], later))
    }
  }

  scores = setups.available(profile.chair).map(setup => Score(profile, setup, stretches))
  prove scores.filter(scored => scored.margin() >= margin).size
      + scores.filter(scored => scored.margin() < margin).size
    == scores.size
  prove every scored in scores { identical(scored, Score(profile, scored.setup, stretches)) }

  Ranking {
    margin,
    ranked: best_first(scores, margin),
    ruled_out: nearest_miss_first(scores, margin),
  }
}

// Returns the scores that keep the margin.
fn best_first(scores: [Score], margin: Degrees) -> List<Score> {
  claim is_permutation(result, scores.filter(scored => scored.margin() >= margin))
  claim every j, later in result {
    every i in 0..j {
      not is_better(later, result[i])
        and (is_better(result[i], later) or appears_before(scores, result[i], later))
    }
  }

  scores.filter(scored => scored.margin() >= margin).sorted_by(rank_key)
}

// Returns the scores that miss the margin.
fn nearest_miss_first(scores: [Score], margin: Degrees) -> List<Score> {
  claim is_permutation(result, scores.filter(scored => scored.margin() < margin))
  claim every j, later in result {
    every i in 0..j {
      result[i].margin() >= later.margin()
        and (result[i].margin() > later.margin() or appears_before(scores, result[i], later))
    }
  }

  scores.filter(scored => scored.margin() < margin).sorted_by(scored => -scored.margin().units)
}
