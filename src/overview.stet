// The part of the report that compares the setups.

import unicode
import ./findings { Findings }
import ./ranking { Ranking }
import ./route { Stretch }
import ./score { Score }
import ./wording { section, stretch_name }

// Returns the sections, each of which ends with a newline.
pub fn sections(findings: Findings) -> List<Text> {
  Findings { stretches, ranking, .. } = findings
  var parts = List<Text>()
  if not ranking.ranked.is_empty() { parts.push(ranked_table(ranking)) }
  if not ranking.ruled_out.is_empty() { parts.push(ruled_out_table(ranking, stretches)) }
  parts
}

// The ranking's columns, whose headings take two lines.
table Column     | upper: Str | lower: Str | alignment: unicode.Align {
  place          | ""         | "#"        | :right
  axle           | ""         | "Axle"     | :left
  seat           | ""         | "Seat"     | :left
  least_margin   | "Least"    | "margin"   | :right
  peak_effort    | "Peak"     | "effort"   | :right
  average_effort | "Average"  | "effort"   | :right
  peak_left      | "Peak"     | "left"     | :right
  peak_right     | "Peak"     | "right"    | :right
  too_hard       | "Too"      | "hard"     | :right
  slips          | ""         | "Slips"    | :right
}

fn ranked_table(ranking: Ranking) -> Text {
  var rows: List<List<Text>> = [
    Column.all.map(column => Text(column.upper)),
    Column.all.map(column => Text(column.lower)),
  ]

  for at, scored in ranking.ranked { rows.push(ranked_row(at + 1, scored)) }
  alignments = Column.all.map(column => column.alignment)
  section("Setups that keep a {ranking.margin}° tipping margin, best first", rows, alignments)
}

fn ranked_row(place: Int, scored: Score) -> List<Text> {
  claim result.get(Int(Column.least_margin)) == "{scored.margin()}°"

  [
    "{place}",
    scored.setup.axle.name,
    scored.setup.seat.name,
    "{scored.margin()}°",
    "{scored.peak_effort}%",
    "{scored.average_effort}%",
    "{scored.peak_hands.left} N",
    "{scored.peak_hands.right} N",
    "{scored.stretches_beyond_strength}",
    "{scored.slipping_stretches}",
  ]
}

fn ruled_out_table(ranking: Ranking, stretches: [Stretch]) -> Text {
  var rows: List<List<Text>> = [["Axle", "Seat", "Margin", "Would tip", "Where"]]
  for scored in ranking.ruled_out {
    call = scored.closest_call
    rows.push([
      scored.setup.axle.name,
      scored.setup.seat.name,
      "{call.tipping.margin}°",
      call.tipping.lean.name,
      "{stretch_name(stretches, call.at)}, on the way {call.direction.name}",
    ])
  }

  section("Ruled out, for a margin below {ranking.margin}°", rows, [:left, :left, :right])
}
