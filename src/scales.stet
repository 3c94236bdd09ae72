// The part of the report that gives a weigh-in's result, and what the scales should read next.

import unicode
import ./findings { Findings }
import ./profile { Profile }
import ./rig { Rig }
import ./score { Score, keeps_margin }
import ./setups { Setup }
import ./weigh_in { Weighed, round_kg, without_float_error }
import ./wording

type Millimeters = Decimal(0)

const alignments: List<unicode.Align> = [:left, :left, :left, :right, :right, :right, :right]

// A slip such as a wrong hole's name gives readings that are just as plausible as the right ones.
const weigh_again = "  Before riding, weigh again in the recommended setup. If a total is over 2 kg off, redo the weigh-in.\n"

pub fn section(findings: Findings, weighed: Weighed) -> Text {
  // What's claimed of the rows holds for the table that's printed.
  claim result
    == wording.section(title(weighed), rows(findings, weighed), alignments)
      + if findings.ranking.ranked.is_empty() { "" } else { weigh_again }

  text = wording.section(title(weighed), rows(findings, weighed), alignments)
  if findings.ranking.recommended() is none { text } else { text + weigh_again }
}

fn title(weighed: Weighed) -> Text {
  center = weighed.center
  place = "{round_mm(center.forward_mm)} mm forward, {round_mm(center.left_mm)} mm left"
  height =
    "{round_mm(center.up_mm)} mm up{if weighed.is_height_typical { " (typical)" } else { "" }}"
  "Weigh-in: you are {round_kg(weighed.kg)} kg, centered {place} and {height}"
}

fn round_mm(mm: F64) -> Millimeters {
  Millimeters.from_float(mm, :half_up) else panic("a center is within its range")
}

fn rows(findings: Findings, weighed: Weighed) -> List<List<Text>> {
  // The label agrees with the ranking, which goes by the same rule.
  claim result.size >= 2
    and result[1][0] == "Weighed"
    and (result[1].get(7) == "ruled out") == not keeps_margin(
      findings.profile, weighed.setup, findings.stretches, findings.ranking.margin,
    )

  claim result.size == if findings.ranking.ranked.is_empty() { 2 } else { 3 }
  claim if findings.ranking.ranked.first() is some(best) {
    result[2].size == 7
      and result[2][0] == "Recommended"
      and result[2][1] == best.setup.axle.name
      and result[2][2] == best.setup.seat.name
  }

  // Each margin is the setup's least on the whole route.
  claim result[1][5] == "{Score(findings.profile, weighed.setup, findings.stretches).margin()}°"
  claim if findings.ranking.ranked.first() is some(best) { result[2][5] == "{best.margin()}°" }

  var lines: List<List<Text>> = [
    ["", "Axle", "Seat", "Rear scales", "Caster scales", "Margin", "Peak effort"],
    row(findings, "Weighed", Score(findings.profile, weighed.setup, findings.stretches)),
  ]

  if findings.ranking.recommended() is some(best) { lines.push(row(findings, "Recommended", best)) }
  lines
}

fn row(findings: Findings, label: Str, scored: Score) -> List<Text> {
  (rear_kg, caster_kg) = totals(findings.profile, scored.setup)
  var cells: List<Text> = [
    label,
    scored.setup.axle.name,
    scored.setup.seat.name,
    "{round_kg(without_float_error(rear_kg))} kg",
    "{round_kg(without_float_error(caster_kg))} kg",
    "{scored.margin()}°",
    "{scored.peak_effort}%",
  ]

  if scored.margin() < findings.ranking.margin { cells.push("ruled out") }
  cells
}

// What the rear scales and the caster scales would total, with no bags. Unlike a stretch's loads,
// these have no rolling resistance, and go below zero if the chair would tip.
fn totals(profile: Profile, setup: Setup) -> (F64, F64) {
  rig = Rig(profile.without_bags(), setup)
  caster_kg = rig.kg * rig.center.forward / rig.wheelbase
  (rig.kg - caster_kg, caster_kg)
}
