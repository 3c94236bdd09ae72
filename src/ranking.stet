// Which setups may be recommended, and in what order.

import ./passage { Degrees }
import ./profile { Profile }
import ./route { Route }
import ./score { Score, keeps_margin }
import ./setups { is_real }

pub type Ranking {
  pub readonly margin: Degrees,
  pub readonly ranked: List<Score>,     // The best comes first.
  pub readonly ruled_out: List<Score>,  // The nearest miss comes first.
}
  claim every each in @ranked { each.margin() >= @margin }

pub fn Ranking.recommended(self) -> Score? {
  claim identical(result, @ranked.first())

  @ranked.first()
}

// The ranked setups, and then those that are ruled out.
pub fn Ranking.all(self) -> List<Score> { @ranked + @ruled_out }

// Lower is better. Slipping comes first because it's a danger, and not only hard work.
fn rank_key(scored: Score) -> (Int, Int, Int, Int, Int) {
  (
    scored.slipping_stretches,
    scored.stretches_beyond_strength,
    scored.peak_effort,
    scored.average_effort.units,
    -scored.margin().units,
  )
}

pub fn rank(profile: Profile, stretches: Route, margin: Degrees) -> Ranking {
  claim result.margin == margin

  // Whatever is ranked can be bolted together, and keeps the margin everywhere.
  claim every scored in result.ranked {
    is_real(profile.chair, scored.setup.axle, scored.setup.seat)
      and keeps_margin(profile, scored.setup, stretches, margin)
  }

  // Nothing is ruled out without cause.
  claim every scored in result.ruled_out {
    is_real(profile.chair, scored.setup.axle, scored.setup.seat)
      and not keeps_margin(profile, scored.setup, stretches, margin)
  }

  // No setup is overlooked.
  claim every axle in profile.chair.axle_holes {
    every seat in profile.chair.seat_holes {
      if is_real(profile.chair, axle, seat) {
        (any scored in result.ranked { scored.setup.uses(axle, seat) })
          or (any scored in result.ruled_out { scored.setup.uses(axle, seat) })
      }
    }
  }

  claim every i in 0..result.ranked.size {
    every j in i..result.ranked.size { rank_key(result.ranked[i]) <= rank_key(result.ranked[j]) }
  }

  scores = setups.available(profile.chair).map(setup => Score(profile, setup, stretches))
  Ranking {
    margin,
    ranked: scores.filter(scored => scored.margin() >= margin).sorted_by(rank_key),
    ruled_out: scores
      .filter(scored => scored.margin() < margin)
      .sorted_by(scored => -scored.margin().units),
  }
}
