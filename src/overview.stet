// The part of the report that compares the setups.

import ./profile { Profile }
import ./ranking { Ranking }
import ./route { Route, Stretch }
import ./scales
import ./score { Score, least_margin }
import ./weigh_in { Weighed }
import ./wording { section, setup_name, stretch_name }

// Returns the sections, each of which ends with a newline.
pub fn sections(found: Ranking, me: Profile, weighed: Weighed?, stretches: Route) -> List<Text> {
  claim result.size > 0 and is_verdict(result[0], found, me, weighed, stretches)
  claim if weighed is some(rider) {
    result.size > 1 and result[1] == scales.section(rider, me, found, stretches)
  }

  var parts: List<Text> = [verdict(found, me, weighed, stretches)]
  if weighed is some(rider) { parts.push(scales.section(rider, me, found, stretches)) }
  if not found.ranked.is_empty() { parts.push(ranked_table(found)) }
  if not found.ruled_out.is_empty() { parts.push(ruled_out_table(found, stretches)) }
  parts
}

// The text names the best setup, with each warning that it's due, or says that there is none.
pub spec fn is_verdict(
  text: [u8],
  found: Ranking,
  me: Profile,
  weighed: Weighed?,
  stretches: Route,
) -> Bool {
  refusal = "No setup is recommended: each one misses the {found.margin}° tipping margin.\n"
  best = found.ranked.first() else return text == refusal
  (too_hard, slipping) = (best.stretches_beyond_strength, best.slipping_stretches)
  unloaded = least_margin(Profile { ..me, bags: [] }, best.setup, stretches)
  text
    == "Recommended: {setup_name(best.setup)}\n"
      + (if too_hard > 0 {
        "  Warning: it's beyond your strength on {count(too_hard)}.\n"
      } else {
        ""
      })
      + (if slipping > 0 { "  Warning: its tires slip on {count(slipping)}.\n" } else { "" })
      + (if unloaded < found.margin {
        "  Warning: without your bags, its least margin is {unloaded}°, and it may tip.\n"
      } else {
        ""
      })
      + (if me.rider.center is none {
        "  Warning: this rests on a typical adult's center of mass. If yours is further back, it may tip.\n"
      } else {
        ""
      })
      + (if weighed is some(rider) and rider.is_height_typical {
        "  Warning: your center's height is a typical adult's. If yours is higher, it may tip.\n"
      } else {
        ""
      })
}

fn verdict(found: Ranking, me: Profile, weighed: Weighed?, stretches: Route) -> Text {
  claim is_verdict(result, found, me, weighed, stretches)

  best = found.recommended()
    else return "No setup is recommended: each one misses the {found.margin}° tipping margin.\n"

  var text = "Recommended: {setup_name(best.setup)}\n"
  if best.stretches_beyond_strength > 0 {
    text += "  Warning: it's beyond your strength on {count(best.stretches_beyond_strength)}.\n"
  }

  if best.slipping_stretches > 0 {
    text += "  Warning: its tires slip on {count(best.slipping_stretches)}.\n"
  }

  unloaded = least_margin(me.without_bags(), best.setup, stretches)
  if unloaded < found.margin {
    text += "  Warning: without your bags, its least margin is {unloaded}°, and it may tip.\n"
  }

  if me.rider.center is none {
    text += "  Warning: this rests on a typical adult's center of mass."
    text += " If yours is further back, it may tip.\n"
  }

  if weighed is some(rider) and rider.is_height_typical {
    text += "  Warning: your center's height is a typical adult's. If yours is higher, it may tip.\n"
  }

  text
}

fn count(stretches: Int) -> Text { stretches.with_noun("stretch", "stretches") }

fn ranked_table(found: Ranking) -> Text {
  var rows: List<List<Text>> = [
    ["", "", "", "Least", "Peak", "Average", "Peak", "Peak", "Too", ""],
    ["#", "Axle", "Seat", "margin", "effort", "effort", "left", "right", "hard", "Slips"],
  ]

  for at, scored in found.ranked { rows.push(ranked_row(at + 1, scored)) }
  section("Setups that keep a {found.margin}° tipping margin, best first", rows, [
    :right,
    :left,
    :left,
    :right,
    :right,
    :right,
    :right,
    :right,
    :right,
    :right,
  ])
}

fn ranked_row(place: Int, scored: Score) -> List<Text> {
  claim result.size > 3 and result[3] == "{scored.margin()}°"

  [
    "{place}",
    scored.setup.axle.name,
    scored.setup.seat.name,
    "{scored.margin()}°",
    "{scored.peak_effort}%",
    "{scored.average_effort}%",
    "{scored.peak_hands.left} N",
    "{scored.peak_hands.right} N",
    "{scored.stretches_beyond_strength}",
    "{scored.slipping_stretches}",
  ]
}

fn ruled_out_table(found: Ranking, stretches: [Stretch]) -> Text {
  var rows: List<List<Text>> = [["Axle", "Seat", "Margin", "Would tip", "Where"]]
  for scored in found.ruled_out {
    call = scored.closest_call
    rows.push([
      scored.setup.axle.name,
      scored.setup.seat.name,
      "{call.tipping.margin}°",
      call.tipping.lean.name,
      "{stretch_name(stretches, call.at)}, on the way {call.direction.name}",
    ])
  }

  section("Ruled out, for a margin below {found.margin}°", rows, [:left, :left, :right])
}

pub fn caveats(rider_profile: Profile) -> Text {
  var text = """
    These are estimates to discuss with a fitter, and no guarantee against tipping. They assume a
    steady speed on even pavement, with no curbs, hard pushes or sudden stops.
    Turning on a tilt, or changing your bags, can cost several degrees of margin.

    """
  if rider_profile.rider.center is none {
    text += "Your profile gives no center of mass, so a typical adult's was used. Yours may differ.\n"
  }

  text
}
