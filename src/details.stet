// The part of the report that follows one setup along the route.

import unicode
import ./passage { Degrees, Passage }
import ./profile { Newtons, Profile }
import ./rig { Rig }
import ./route { Direction, Stretch }
import ./score { keeps_margin }
import ./setups { Setup }
import ./short_runs { ShortLimit }
import ./trip { Crossing, Leg, comes_before, is_too_hard }
import ./wording { section, setup_name, stretch_name }

// One setup's trip, with what's needed to describe it.
pub type Details {
  setup: Setup,
  stretches: [Stretch],
  crossings: List<Crossing>,
  margin: Degrees,
  short: ShortLimit?,
  pub readonly too_hard: List<Leg>,
}

pub fn Details.new(
  profile: Profile,
  setup: Setup,
  stretches: [Stretch],
  margin: Degrees,
  short: ShortLimit?,
) -> Details {
  from stretches

  // The label agrees with the ranking, which goes by the same rule.
  claim result.title()
    == if keeps_margin(profile, setup, stretches, margin) {
      setup_name(setup)
    } else {
      "{setup_name(setup)} (ruled out)"
    }

  spec rig = Rig(profile, setup)
  claim every at, stretch in stretches {
    result.too_hard.has(Leg { at, direction: :out })
        == is_too_hard(rig, profile.rider, stretch, :out)
      and result.too_hard.has(Leg { at, direction: :back })
        == is_too_hard(rig, profile.rider, stretch, :back)
  }

  claim every leg in result.too_hard { leg.at < stretches.size }
  claim every i in 1..result.too_hard.size {
    comes_before(result.too_hard[i - 1], result.too_hard[i])
  }

  crossings = trip.ride(profile, setup, stretches)
  too_hard = trip.legs_beyond_strength(crossings)
  Details { setup, stretches, crossings, margin, short, too_hard }
}

// Returns the sections, each of which ends with a newline.
pub fn Details.sections(self) -> List<Text> {
  claim result.has(@beyond_strength_table())

  hardest = trip.hardest(@crossings)
  [@stretch_table(hardest), @hardest_table(hardest), @beyond_strength_table()]
}

pub fn Details.title(self) -> Text {
  is_ruled_out = @crossings.any(crossing => @is_tippy(crossing.out) or @is_tippy(crossing.back))
  if is_ruled_out { "{setup_name(@setup)} (ruled out)" } else { setup_name(@setup) }
}

fn Details.is_tippy(self, going: Passage) -> Bool { going.tipping.margin < @margin }

fn Details.stretch_table(self, hardest: [Size]) -> Text {
  var rows: List<List<Text>> = [
    ["", "", "Rear load", "Caster load", "Hand force", "", "Grip"],
    ["Stretch", "Way", "L / R", "L / R", "L / R", "Effort", "used", "Margin"],
  ]

  for at, crossing in @crossings {
    mark = if crossing.is_short { " (short)" } else if hardest.has(at) { " *" } else { "" }

    rows.push(@stretch_row("{stretch_name(@stretches, at)}{mark}", :out, crossing.out))
    rows.push(@stretch_row("", :back, crossing.back))
  }

  alignments: List<unicode.Align> = [:left, :left, :right, :right, :right, :right, :right, :right]
  section("Stretch by stretch, with {@title()}", rows, alignments)
    + "  Loads and forces are in newtons. A negative force brakes. A * marks the hardest stretches.\n"
    + @short_note()
}

fn Details.short_note(self) -> Text {
  if @short is some(limit) and @stretches.any(stretch => stretch.is_short) {
    "  A stretch marked (short) is {limit} m or less, and is left out of the ranking's efforts.\n"
  } else {
    ""
  }
}

fn Details.stretch_row(self, name: Str, direction: Direction, going: Passage) -> List<Text> {
  // A chair that's tipping over has no steady loads to show.
  (loads, stands) = (going.loads, not going.tips())
  [
    name,
    direction.name,
    if stands { pair("{loads.rear_left}", "{loads.rear_right}", 3) } else { "-" },
    if stands { pair("{loads.caster_left}", "{loads.caster_right}", 3) } else { "-" },
    pair("{going.hands.left}", "{going.hands.right}", 5),
    "{going.effort}%",
    if stands { grip_used(going.grip) } else { "-" },
    "{going.tipping.margin}°",
    @warnings(going).join(", "),
  ]
}

fn grip_used(grip: passage.Grip) -> Text {
  match grip {
    :holds(percent) => "{percent}%"
    :slips => ">100%"
  }
}

fn pair(left: Str, right: Str, width: Size) -> Text { "{left} / {right.pad_start(width)}" }

fn Details.warnings(self, going: Passage) -> List<Text> {
  spec tipping = going.tipping
  claim result.has("tips {tipping.lean.name}") == (tipping.margin < 0)
  claim result.has("may tip {tipping.lean.name}") == (0 <= tipping.margin < @margin)
  claim result.has("slips") == (going.grip is :slips)
  claim result.has("too hard") == (going.effort > 100)

  var found = List<Text>()
  if going.tips() {
    found.push("tips {going.tipping.lean.name}")
  } else if @is_tippy(going) {
    found.push("may tip {going.tipping.lean.name}")
  }

  if going.grip is :slips { found.push("slips") }
  if going.is_beyond_strength() { found.push("too hard") }
  found
}

fn Details.hardest_table(self, hardest: [Size]) -> Text {
  rows = hardest.map(at => @leg_row(Leg { at, direction: @crossings[at].harder_way() }))
  effort_section("Hardest stretches", rows)
}

fn Details.beyond_strength_rows(self) -> List<List<Text>> {
  claim result.size == @too_hard.size
  claim every i, leg in @too_hard {
    result[i].size >= 2
      and result[i][0] == stretch_name(@stretches, leg.at)
      and result[i][1] == leg.direction.name
  }

  @too_hard.map(leg => @leg_row(leg))
}

pub fn Details.beyond_strength_table(self) -> Text {
  claim result
    == if @too_hard.is_empty() {
      "No stretch is beyond your strength with {@title()}.\n"
    } else {
      effort_section(
        "Beyond your strength with {@title()}, in route order",
        @beyond_strength_rows(),
      )
    }

  rows = @beyond_strength_rows()
  if rows.is_empty() {
    return "No stretch is beyond your strength with {@title()}.\n"
  }

  effort_section("Beyond your strength with {@title()}, in route order", rows)
}

fn effort_section(title: Str, rows: [List<Text>]) -> Text {
  section(title, rows, [:left, :left, :right])
}

fn Details.leg_row(self, leg: Leg) -> List<Text> {
  going = @crossings[leg.at].going(leg.direction)
  [
    stretch_name(@stretches, leg.at),
    leg.direction.name,
    "{going.effort}%",
    "left {action(going.hands.left)}, right {action(going.hands.right)}",
  ]
}

fn action(force: Newtons) -> Text {
  if force < 0 { "brakes {-force} N" } else { "pushes {force} N" }
}
