// The part of the report that gives a weigh-in's result, and what the scales should read next.

import unicode
import ./findings { Findings }
import ./profile { Profile }
import ./rig { Rig }
import ./score { Score, keeps_margin }
import ./setups { Setup }
import ./weigh_in { Weighed, round_kg, without_float_error }
import ./wording

type Millimeters = Decimal(0)

table Column    | heading: Str    | alignment: unicode.Align {
  label         | ""              | :left
  axle          | "Axle"          | :left
  seat          | "Seat"          | :left
  rear_scales   | "Rear scales"   | :right
  caster_scales | "Caster scales" | :right
  margin        | "Margin"        | :right
  peak_effort   | "Peak effort"   | :right
  note          | ""              | :left
}

const headings: List<Text> = Column.all.map(column => Text(column.heading))
const alignments: List<unicode.Align> = Column.all.map(column => column.alignment)

// A slip such as a wrong hole's name gives readings that are just as plausible as the right ones.
const weigh_again = "  Before riding, weigh again in the recommended setup. If a total is over 2 kg off, redo the weigh-in.\n"

pub fn section(findings: Findings, weighed: Weighed) -> Text {
  // What's claimed of the rows holds for the table that's printed.
  claim result
    == wording.section(title(weighed), rows(findings, weighed), alignments)
      + if findings.ranking.ranked.is_empty() { "" } else { weigh_again }

  text = wording.section(title(weighed), rows(findings, weighed), alignments)
  if findings.ranking.recommended() is none { text } else { text + weigh_again }
}

fn title(weighed: Weighed) -> Text {
  center = weighed.center
  place = "{round_mm(center.forward_mm)} mm forward, {round_mm(center.left_mm)} mm left"
  height =
    "{round_mm(center.up_mm)} mm up{if weighed.is_height_typical { " (typical)" } else { "" }}"
  "Weigh-in: you are {round_kg(weighed.kg)} kg, centered {place} and {height}"
}

fn round_mm(mm: F64) -> Millimeters {
  Millimeters.from_float(mm, :half_up) else panic("a center is within its range")
}

spec fn cell(cells: [Text], column: Column) -> Text? { cells.get(Int(column)) }

fn rows(findings: Findings, weighed: Weighed) -> List<List<Text>> {
  spec ranking = findings.ranking
  claim result.size == if ranking.ranked.is_empty() { 2 } else { 3 }

  // The note agrees with the ranking, which goes by the same rule. Each margin is the setup's least
  // on the whole route.
  claim result is [_, weighed_row, ..]
    and cell(weighed_row, :label) == "Weighed"
    and (cell(weighed_row, :note) == "ruled out")
      == not keeps_margin(findings.profile, weighed.setup, findings.stretches, ranking.margin)
    and cell(weighed_row, :margin)
      == "{Score(findings.profile, weighed.setup, findings.stretches).margin()}°"

  claim if ranking.ranked.first() is some(best) {
    result is [_, _, best_row]
      and cell(best_row, :label) == "Recommended"
      and cell(best_row, :axle) == best.setup.axle.name
      and cell(best_row, :seat) == best.setup.seat.name
      and cell(best_row, :margin) == "{best.margin()}°"
      and cell(best_row, :note) == ""
  }

  as_weighed = Score(findings.profile, weighed.setup, findings.stretches)
  var lines: List<List<Text>> = [headings, row(findings, "Weighed", as_weighed)]
  if findings.ranking.recommended() is some(best) { lines.push(row(findings, "Recommended", best)) }
  lines
}

fn row(findings: Findings, label: Str, scored: Score) -> List<Text> {
  (rear_kg, caster_kg) = totals(findings.profile, scored.setup)
  [
    label,
    scored.setup.axle.name,
    scored.setup.seat.name,
    "{round_kg(without_float_error(rear_kg))} kg",
    "{round_kg(without_float_error(caster_kg))} kg",
    "{scored.margin()}°",
    "{scored.peak_effort}%",
    if scored.margin() < findings.ranking.margin { "ruled out" } else { "" },
  ]
}

// What the rear scales and the caster scales would total, with no bags. Unlike a stretch's loads,
// these have no rolling resistance, and go below zero if the chair would tip.
fn totals(profile: Profile, setup: Setup) -> (F64, F64) {
  rig = Rig(profile.without_bags(), setup)
  caster_kg = rig.kg * rig.center.forward / rig.wheelbase
  (rig.kg - caster_kg, caster_kg)
}
