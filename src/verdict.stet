// The part of the report that recommends a setup, with its warnings.

import ./findings { Findings }
import ./profile { Profile }
import ./score { least_margin }
import ./wording { setup_name }

// The text names the best setup, with each warning that it's due, or says that there is none.
pub spec fn is_verdict(text: [u8], findings: Findings) -> Bool {
  Findings { profile, weighed, stretches, ranking, .. } = findings
  refusal = "No setup is recommended: each one misses the {ranking.margin}° tipping margin.\n"
  best = ranking.ranked.first() else return text == refusal
  (too_hard, slipping) = (best.stretches_beyond_strength, best.slipping_stretches)
  unloaded = least_margin(Profile { ..profile, bags: [] }, best.setup, stretches)
  text
    == "Recommended: {setup_name(best.setup)}\n"
      + (if too_hard > 0 {
        "  Warning: it's beyond your strength on {count(too_hard)}.\n"
      } else {
        ""
      })
      + (if slipping > 0 { "  Warning: its tires slip on {count(slipping)}.\n" } else { "" })
      + (if unloaded < ranking.margin {
        "  Warning: without your bags, its least margin is {unloaded}°, and it may tip.\n"
      } else {
        ""
      })
      + (if profile.rider.center is none {
        "  Warning: this rests on a typical adult's center of mass. If yours is further back, it may tip.\n"
      } else {
        ""
      })
      + (if weighed?.is_height_typical == true {
        "  Warning: your center's height is a typical adult's. If yours is higher, it may tip.\n"
      } else {
        ""
      })
}

pub fn section(findings: Findings) -> Text {
  claim is_verdict(result, findings)

  Findings { profile, weighed, stretches, ranking, .. } = findings
  best = ranking.recommended()
    else return "No setup is recommended: each one misses the {ranking.margin}° tipping margin.\n"

  var text = "Recommended: {setup_name(best.setup)}\n"
  if best.stretches_beyond_strength > 0 {
    text += "  Warning: it's beyond your strength on {count(best.stretches_beyond_strength)}.\n"
  }

  if best.slipping_stretches > 0 {
    text += "  Warning: its tires slip on {count(best.slipping_stretches)}.\n"
  }

  unloaded = least_margin(profile.without_bags(), best.setup, stretches)
  if unloaded < ranking.margin {
    text += "  Warning: without your bags, its least margin is {unloaded}°, and it may tip.\n"
  }

  if profile.rider.center is none {
    text += "  Warning: this rests on a typical adult's center of mass."
    text += " If yours is further back, it may tip.\n"
  }

  if weighed?.is_height_typical == true {
    text += "  Warning: your center's height is a typical adult's. If yours is higher, it may tip.\n"
  }

  text
}

fn count(stretches: Int) -> Text { stretches.with_noun("stretch", "stretches") }
