// What the tests in command/ share. They run the real main on a simulated machine, with a file for
// each feature. A helper or a kept report that only one of those needs goes at the top of that
// file.

import json
import server/scenarios { CommandResult, run_command, write_file }
import ./profile { Bag, Center }
import ./samples

pub const example_route: Str = embed "../examples/route.csv"
pub const example_report: Str = embed "../examples/report.txt"

pub const center_warning =
  "  Warning: this rests on a typical adult's center of mass. If yours is further back, it may tip."

// Runs the scene with the example profile in me.json, and the example route in route.csv.
pub fn with_tool(scene: fn()) {
  files: [(Str, [u8])] = [("me.json", samples.profile_json), ("route.csv", example_route)]
  scenarios.run(main, autostart: false, files: files, scene)
}

pub fn write_profile(me: Profile) { write_file("me.json", json.encode(me)) }

pub fn write_route(rows: Str) {
  write_file("route.csv", "name,length_m,slope_pct,tilt_pct,surface\n{rows}")
}

// Replaces the route with these rows, and runs on it.
pub fn run_on(rows: Str, options: Str = "") -> CommandResult {
  write_route(rows)
  run_command("me.json route.csv {options}")
}

// Runs with a weigh-in's file that holds this text.
pub fn run_weighed(source: Str, options: Str = "") -> CommandResult {
  write_file("weigh-in.json", source)
  run_command("me.json route.csv --weigh-in weigh-in.json {options}")
}

// `kg` has the four readings: the rear wheels' and then the casters', each with left before right.
pub fn weigh_in_json(axle: Str, kg: Str, angle: Str = "", seat: Str = "high") -> Text {
  readings = kg.words().list()
  balance = if angle.is_empty() { "" } else { ", \"balance_deg\": {angle}" }
  """
    \{"axle": "{axle}", "seat": "{seat}",
     "rear_kg": \{"left": {readings[0]}, "right": {readings[1]}},
     "caster_kg": \{"left": {readings[2]}, "right": {readings[3]}}{balance}}
    """
}

pub fn refusal(message: Str) -> CommandResult {
  CommandResult { exit_code: 2, stderr: "wheelfit: {message}\n" }
}

// The example rider, in a chair with two setups.
pub fn two_setups() -> Profile {
  var me = samples.example_profile()
  me.chair.axle_holes.retain(axle => axle.name is "A2" | "A4")
  me.chair.seat_holes.retain(seat => seat.name == "high")
  me
}

// The example rider, with a center of mass this far forward and at the typical height.
pub fn centered_at(forward_mm: F64) -> Profile {
  var me = samples.example_profile()
  me.rider.center = Center { forward_mm, up_mm: 250.0 }
  me
}

// The example rider, whose only bag is on their lap.
pub fn with_lap_load(kg: F64) -> Profile {
  Profile { ..samples.example_profile(), bags: [Bag { kg, forward_mm: 400.0, up_mm: 100.0 }] }
}
