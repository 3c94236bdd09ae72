// The report's sections in their order, and its closing lines.

import ./overview
import ./profile { Profile }
import ./ranking { Ranking }
import ./route { Route }
import ./scales
import ./verdict { is_verdict }
import ./weigh_in { Weighed }

// Returns the sections, each of which ends with a newline.
pub fn sections(found: Ranking, me: Profile, weighed: Weighed?, stretches: Route) -> List<Text> {
  claim result.size > 0 and is_verdict(result[0], found, me, weighed, stretches)
  claim if weighed is some(rider) {
    result.size > 1 and result[1] == scales.section(rider, me, found, stretches)
  }

  var parts: List<Text> = [verdict.section(found, me, weighed, stretches)]
  if weighed is some(rider) { parts.push(scales.section(rider, me, found, stretches)) }
  parts + overview.sections(found, stretches)
}

pub fn caveats(rider_profile: Profile) -> Text {
  var text = """
    These are estimates to discuss with a fitter, and no guarantee against tipping. They assume a
    steady speed on even pavement, with no curbs, hard pushes or sudden stops.
    Turning on a tilt, or changing your bags, can cost several degrees of margin.

    """
  if rider_profile.rider.center is none {
    text += "Your profile gives no center of mass, so a typical adult's was used. Yours may differ.\n"
  }

  text
}
