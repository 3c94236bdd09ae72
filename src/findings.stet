// What's worked out from the rider's files, which every section of the report goes by.

import ./mistake { Mistake }
import ./passage { Degrees }
import ./profile { Profile }
import ./ranking { Ranking, rank }
import ./route { Route }
import ./score { keeps_margin }
import ./setups
import ./short_runs { ShortLimit }
import ./weigh_in { Weighed }

pub type Findings {
  pub readonly profile: Profile,  // After a weigh-in, this has the weighed rider.
  pub readonly weighed: Weighed?,
  pub readonly stretches: Route,  // The short ones are marked.
  pub readonly short: ShortLimit?,
  pub readonly ranking: Ranking,
}
  claim @ranking.has_every_setup(@profile.chair)

// `given` and `written` are the profile and the route as their files have them.
pub fn Findings.new(
  given: Profile,
  weighed: Weighed?,
  written: Route,
  short: ShortLimit?,
  margin: Degrees,
) -> Findings {
  claim fails == every stretch in short_runs.mark(written, short) { stretch.is_short }
  claim if succeeds {
    identical(result.profile, weigh_in.applied(given, weighed))
      and identical(result.weighed, weighed)
      and identical(result.stretches, short_runs.mark(written, short))
      and result.short == short
      and identical(result.ranking, rank(result.profile, result.stretches, margin))
  }

  // Something is recommended exactly when the chair has a setup that keeps the rider's own margin.
  claim if succeeds {
    result.ranking.margin == margin
      and (result.ranking.ranked.size > 0) == any setup in setups.available(result.profile.chair) {
        keeps_margin(result.profile, setup, result.stretches, margin)
      }
  }

  stretches = short_runs.mark(written, short)
  if stretches.all(stretch => stretch.is_short) {
    fail Mistake { message: "every stretch is short, so there's nothing to rank by" }
  }

  profile = weigh_in.applied(given, weighed)
  ranking = rank(profile, stretches, margin)
  prove if ranking.ranked.size > 0 {
    setups.available(profile.chair).any(setup => identical(setup, ranking.ranked[0].setup))
  }

  Findings { profile, weighed, stretches, short, ranking }
}
