// The report's sections in their order, and its closing lines.

import ./details { Details }
import ./findings { Findings }
import ./overview
import ./profile { Profile }
import ./scales
import ./score { keeps_margin }
import ./setups { Setup }
import ./verdict { is_verdict }

// Returns the sections, each of which ends with a newline. `shown` is followed stretch by stretch.
pub fn sections(findings: Findings, shown: Setup) -> List<Text> {
  claim result.size > 0 and is_verdict(result[0], findings)

  // Nothing is recommended that needs the bags to keep the margin, without a warning under it.
  spec unloaded = Profile { ..findings.profile, bags: [] }
  claim if findings.ranking.ranked.first() is some(best)
      and not keeps_margin(unloaded, best.setup, findings.stretches, findings.ranking.margin) {
    result[0].contains("  Warning: without your bags, its least margin is ")
  }

  // Nothing is recommended on a guessed center of mass without a warning under it.
  spec recommends = not findings.ranking.ranked.is_empty()
  claim if recommends and findings.profile.rider.center is none and findings.weighed is none {
    result[0].ends_with("center of mass. If yours is further back, it may tip.\n")
  }

  claim if recommends and findings.weighed is some(weighed) and weighed.is_height_typical {
    result[0].ends_with("a typical adult's. If yours is higher, it may tip.\n")
  }

  // A weigh-in's section comes next, and doesn't depend on the setup that's followed.
  claim if findings.weighed is some(weighed) {
    result.size > 1 and result[1] == scales.section(findings, weighed)
  }

  // A weigh-in's file can't show a slip, so nothing is recommended on one without asking for a
  // check.
  claim if recommends and findings.weighed is not none {
    result[1].ends_with(
      "  Before riding, weigh again in the recommended setup. If a total is over 2 kg off, redo the weigh-in.\n"
    )
  }

  // It has all the details of the setup that it follows, which go by the same margin.
  claim every text in Details(
    findings.profile, shown, findings.stretches, findings.ranking.margin, findings.short,
  ).sections() {
    result.has(text)
  }

  Findings { profile, stretches, short, ranking, .. } = findings
  var opening: List<Text> = [verdict.section(findings)]
  if findings.weighed is some(weighed) { opening.push(scales.section(findings, weighed)) }
  opening
    + overview.sections(findings)
    + Details(profile, shown, stretches, ranking.margin, short).sections()
    + [closing_lines(profile)]
}

fn closing_lines(profile: Profile) -> Text {
  var text = """
    These are estimates to discuss with a fitter, and no guarantee against tipping. They assume a
    steady speed on even pavement, with no curbs, hard pushes or sudden stops.
    Turning on a tilt, or changing your bags, can cost several degrees of margin.

    """
  if profile.rider.center is none {
    text += "Your profile gives no center of mass, so a typical adult's was used. Yours may differ.\n"
  }

  text
}
