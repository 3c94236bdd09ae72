// The part of the report that follows one setup along the route.

import unicode
import ./passage { Degrees, Passage }
import ./profile { Newtons, Profile }
import ./route { Direction, Stretch }
import ./setups { Setup }
import ./trip { Crossing }
import ./wording { section, setup_name, stretch_name }

// One setup's trip, with what's needed to describe it.
pub type Details { setup: Setup, stretches: [Stretch], crossings: List<Crossing>, margin: Degrees }

pub fn Details.new(
  profile: Profile,
  setup: Setup,
  stretches: [Stretch],
  margin: Degrees,
) -> Details {
  from stretches

  Details { setup, stretches, crossings: trip.ride(profile, setup, stretches), margin }
}

// Returns the sections, each of which ends with a newline.
pub fn Details.sections(self) -> List<Text> {
  hardest = trip.hardest(@crossings)
  [@stretch_table(hardest), @hardest_table(hardest), @beyond_strength_table()]
}

fn Details.title(self) -> Text {
  is_ruled_out = @crossings.any(crossing => @is_tippy(crossing.out) or @is_tippy(crossing.back))
  if is_ruled_out { "{setup_name(@setup)} (ruled out)" } else { setup_name(@setup) }
}

fn Details.is_tippy(self, going: Passage) -> Bool { going.tipping.margin < @margin }

fn Details.stretch_table(self, hardest: [Size]) -> Text {
  var rows: List<List<Text>> = [
    ["", "", "Rear load", "Caster load", "Hand force", "", "Grip"],
    ["Stretch", "Way", "L / R", "L / R", "L / R", "Effort", "used", "Margin"],
  ]

  for at, crossing in @crossings {
    mark = if hardest.has(at) { " *" } else { "" }
    rows.push(@stretch_row("{stretch_name(@stretches, at)}{mark}", :out, crossing.out))
    rows.push(@stretch_row("", :back, crossing.back))
  }

  alignments: List<unicode.Align> = [:left, :left, :right, :right, :right, :right, :right, :right]
  section("Stretch by stretch, with {@title()}", rows, alignments)
    + "  Loads and forces are in newtons. A negative force brakes. A * marks the hardest stretches.\n"
}

fn Details.stretch_row(self, name: Str, direction: Direction, going: Passage) -> List<Text> {
  // A chair that's tipping over has no steady loads to show.
  (loads, stands) = (going.loads, not going.tips())
  [
    name,
    direction.name,
    if stands { pair("{loads.rear_left}", "{loads.rear_right}", 3) } else { "-" },
    if stands { pair("{loads.caster_left}", "{loads.caster_right}", 3) } else { "-" },
    pair("{going.hands.left}", "{going.hands.right}", 5),
    "{going.effort}%",
    if stands { grip_used(going.grip) } else { "-" },
    "{going.tipping.margin}°",
    @warnings(going).join(", "),
  ]
}

fn grip_used(grip: passage.Grip) -> Text {
  match grip {
    :holds(percent) => "{percent}%"
    :slips => ">100%"
  }
}

fn pair(left: Str, right: Str, width: Size) -> Text { "{left} / {right.pad_start(width)}" }

fn Details.warnings(self, going: Passage) -> List<Text> {
  var found = List<Text>()
  if going.tips() {
    found.push("tips {going.tipping.lean.name}")
  } else if @is_tippy(going) {
    found.push("may tip {going.tipping.lean.name}")
  }

  if going.grip is :slips { found.push("slips") }
  if going.is_beyond_strength() { found.push("too hard") }
  found
}

fn Details.hardest_table(self, hardest: [Size]) -> Text {
  rows = hardest.map(at => {
    direction = @crossings[at].harder_way()
    effort_row(stretch_name(@stretches, at), direction, @crossings[at].going(direction))
  })

  effort_section("Hardest stretches", rows)
}

fn Details.beyond_strength_table(self) -> Text {
  var rows = List<List<Text>>()
  for at in trip.beyond_strength(@crossings) {
    for direction in Direction.all {
      going = @crossings[at].going(direction)
      if going.is_beyond_strength() {
        rows.push(effort_row(stretch_name(@stretches, at), direction, going))
      }
    }
  }

  if rows.is_empty() {
    return "No stretch is beyond your strength with {@title()}.\n"
  }

  effort_section("Beyond your strength with {@title()}, in route order", rows)
}

fn effort_section(title: Str, rows: [List<Text>]) -> Text {
  section(title, rows, [:left, :left, :right])
}

fn effort_row(name: Str, direction: Direction, going: Passage) -> List<Text> {
  [
    name,
    direction.name,
    "{going.effort}%",
    "left {action(going.hands.left)}, right {action(going.hands.right)}",
  ]
}

fn action(force: Newtons) -> Text {
  if force < 0 { "brakes {-force} N" } else { "pushes {force} N" }
}
