// The part of the report that compares the setups.

import ./ranking { Ranking }
import ./route { Stretch }
import ./score { Score }
import ./wording { section, stretch_name }

// Returns the sections, each of which ends with a newline.
pub fn sections(found: Ranking, stretches: [Stretch]) -> List<Text> {
  var parts = List<Text>()
  if not found.ranked.is_empty() { parts.push(ranked_table(found)) }
  if not found.ruled_out.is_empty() { parts.push(ruled_out_table(found, stretches)) }
  parts
}

fn ranked_table(found: Ranking) -> Text {
  var rows: List<List<Text>> = [
    ["", "", "", "Least", "Peak", "Average", "Peak", "Peak", "Too", ""],
    ["#", "Axle", "Seat", "margin", "effort", "effort", "left", "right", "hard", "Slips"],
  ]

  for at, scored in found.ranked { rows.push(ranked_row(at + 1, scored)) }
  section("Setups that keep a {found.margin}° tipping margin, best first", rows, [
    :right,
    :left,
    :left,
    :right,
    :right,
    :right,
    :right,
    :right,
    :right,
    :right,
  ])
}

fn ranked_row(place: Int, scored: Score) -> List<Text> {
  claim result.size > 3 and result[3] == "{scored.margin()}°"

  [
    "{place}",
    scored.setup.axle.name,
    scored.setup.seat.name,
    "{scored.margin()}°",
    "{scored.peak_effort}%",
    "{scored.average_effort}%",
    "{scored.peak_hands.left} N",
    "{scored.peak_hands.right} N",
    "{scored.stretches_beyond_strength}",
    "{scored.slipping_stretches}",
  ]
}

fn ruled_out_table(found: Ranking, stretches: [Stretch]) -> Text {
  var rows: List<List<Text>> = [["Axle", "Seat", "Margin", "Would tip", "Where"]]
  for scored in found.ruled_out {
    call = scored.closest_call
    rows.push([
      scored.setup.axle.name,
      scored.setup.seat.name,
      "{call.tipping.margin}°",
      call.tipping.lean.name,
      "{stretch_name(stretches, call.at)}, on the way {call.direction.name}",
    ])
  }

  section("Ruled out, for a margin below {found.margin}°", rows, [:left, :left, :right])
}
