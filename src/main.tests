// These tests run the real main on a simulated machine.
import json
import server/scenarios { CommandResult, run_command, write_file }
import ./model
import ./profile { AxleHole, Bag, Center, HandStrength, SeatHole }
import ./route { Stretch, Surface }
import ./samples

const example_route: Str = embed "../examples/route.csv"
const example_report: Str = embed "../examples/report.txt"

const center_warning =
  "  Warning: this rests on a typical adult's center of mass. If yours is further back, it may tip."

fn with_tool(scene: fn()) {
  files: [(Str, [u8])] = [("me.json", samples.profile_json), ("route.csv", example_route)]
  scenarios.run(main, autostart: false, files: files, scene)
}

fn write_profile(me: Profile) { write_file("me.json", json.encode(me)) }

fn write_route(rows: Str) {
  write_file("route.csv", "name,length_m,slope_pct,tilt_pct,surface\n{rows}")
}

// Replaces the route with these rows, and runs on it.
fn run_on(rows: Str, options: Str = "") -> CommandResult {
  write_route(rows)
  run_command("me.json route.csv {options}")
}

// The example rider, with a center of mass this far forward and at the typical height.
fn centered_at(forward_mm: F64) -> Profile {
  var me = samples.example_profile()
  me.rider.center = Center { forward_mm, up_mm: 250.0 }
  me
}

fn refusal(message: Str) -> CommandResult {
  CommandResult { exit_code: 2, stderr: "wheelfit: {message}\n" }
}

test "the example gives the report that's kept beside it" with scenarios {
  with_tool(() => {
    expect run_command("me.json route.csv") == CommandResult { stdout: example_report }
  })
}

test "a wider margin moves the axle back, until nothing is recommended" with scenarios {
  with_tool(() => {
    expect run_command("me.json route.csv --margin 6.5").stdout.starts_with("Recommended: axle A4,")
    expect run_command("me.json route.csv --margin 6.6").stdout.starts_with("Recommended: axle A3,")

    hopeless = run_command("me.json route.csv --margin 13.4")
    expect hopeless.exit_code == 1
    expect hopeless.stdout.starts_with("No setup is recommended: each one misses the 13.4° tipping")
    expect not hopeless.stdout.contains("best first")
  })
}

test "a recommendation carries its warnings" with scenarios {
  with_tool(() => {
    lines =
      run_on("Glória,50,16,0,wet_calcada\nBica,50,-15,0,asphalt").stdout.lines().map(it => Text(it))
    expect lines[1] == "  Warning: it's beyond your strength on 2 stretches."
    expect lines[2] == "  Warning: its tires slip on 1 stretch."
    expect lines[3] == center_warning and lines[4] == ""
  })
}

test "with nothing to recommend, the nearest miss shows what's too hard" with scenarios {
  with_tool(() => {
    report =
      run_on("Glória,265,17.7,2,wet_calcada\nBaixa,10,0,0,smooth\nBica,50,-35,0,asphalt").stdout
    expect report.contains("""
      Beyond your strength with axle A1, seat low (ruled out), in route order
        1. Glória  out   124%  left pushes 78.9 N, right pushes 92.6 N
        3. Bica    out   195%  left brakes 135.9 N, right brakes 135.9 N
        3. Bica    back  230%  left pushes 149.2 N, right pushes 149.2 N


      """)
  })
}

test "another setup can be followed, which doesn't recommend it" with scenarios {
  with_tool(() => {
    report = run_command("me.json route.csv --axle A5 --seat high").stdout
    expect report.starts_with("Recommended: axle A4, seat high\n")
    expect report.contains("Stretch by stretch, with axle A5, seat high (ruled out)\n")
    expect report.contains("4.5°  may tip backward\n")

    expect run_command("me.json route.csv --axle A5 --seat low")
      == refusal("the chair has no setup with axle A5 and seat low")
    expect run_command("me.json route.csv --axle A5")
      == refusal("--axle and --seat go together (see --help)")
  })
}

test "the labels go by --margin, as the ranking does" with scenarios {
  with_tool(() => {
    // Axle A5 has 4.5° to spare, and A4 has 6.5°.
    lenient = run_command("me.json route.csv --margin 4.5").stdout
    expect lenient.starts_with("Recommended: axle A5, seat high\n")
    expect not lenient.contains("ruled out")
      and not lenient.replace(center_warning, "").contains("may tip")

    strict = run_command("me.json route.csv --margin 6.6 --axle A4 --seat high")
    expect strict.exit_code == 0 and strict.stdout.starts_with("Recommended: axle A3, seat low\n")
    expect strict.stdout.contains("Stretch by stretch, with axle A4, seat high (ruled out)\n")
    expect strict.stdout.contains("6.5°  may tip backward\n")
      and strict.stdout.replace(center_warning, "").count("may tip") == 1
  })
}

test "the report only mentions a typical center of mass when it used one" with scenarios {
  with_tool(() => {
    write_profile(centered_at(150.0))
    report = run_command("me.json route.csv").stdout
    expect report.starts_with("Recommended: axle A3, seat low")
    expect not report.contains("typical")
  })
}

test "a guessed center of mass is warned of, whichever setup is followed" with scenarios {
  with_tool(() => {
    options = each("", "--axle A4 --seat high", "--axle A5 --seat high")
    report = run_command("me.json route.csv {options}").stdout
    expect report.starts_with("Recommended: axle A4, seat high\n{center_warning}\n\n")
    expect report.ends_with("so a typical adult's was used. Yours may differ.\n")
  })
}

test "with nothing recommended, only the last line mentions the center of mass" with scenarios {
  with_tool(() => {
    ran = run_on("Beco,50,30,1,calcada", each("", "--axle A4 --seat high"))
    expect ran.exit_code == 1 and not ran.stdout.contains("Warning")
    expect ran.stdout.ends_with("so a typical adult's was used. Yours may differ.\n")
  })
}

test "a center of mass that's given isn't warned of, even if it's the typical one" with scenarios {
  with_tool(() => {
    write_profile(centered_at(210.0))
    expect run_command("me.json route.csv").stdout.lines()
      == example_report.lines().filter(line => not line.contains("typical adult's"))
  })
}

test "a name can't send control characters to the terminal" with scenarios {
  with_tool(() => {
    write_file("me.json", samples.profile_json.replace(`"high"`, `"\u001b[2J"`))

    // That seat is the one that's recommended, so its name is in the verdict and the titles.
    report = run_command("me.json route.csv").stdout
    expect report.starts_with("Recommended: axle A4, seat \u{fffd}[2J\n")
    expect not report.contains("\u{1b}")

    expect not run_on("\u{1b}[2J,50,12,0,wet_calcada").stdout.contains("\u{1b}")
  })
}

test "a mistake names its file, and gives no advice" with scenarios {
  with_tool(() => {
    expect run_command("nobody.json route.csv") == refusal("nobody.json: no such file or folder")
    expect run_command("me.json nowhere.csv") == refusal("nowhere.csv: no such file or folder")
    expect run_command("route.csv me.json") == refusal("route.csv: line 1: this isn't valid JSON")
    expect run_on("") == refusal("route.csv: the route has no stretches")
    expect run_command("me.json route.csv --margin 5.55")
      == refusal("--margin has to be a number with at most 1 decimal places (see --help)")
    expect run_command("me.json route.csv --margin 90.1")
      == refusal("--margin: must be from 0.1 to 90 degrees (see --help)")
    expect run_command("me.json route.csv --margin 0")
      == refusal("--margin: must be from 0.1 to 90 degrees (see --help)")
  })
}

test "a hill can't vanish between quotes" with scenarios {
  with_tool(() => {
    rows = each(
      "Largo,50,2,0,asphalt,\"narrow\nBeco,50 m,30%,0,calçada,kerb 4\"\n",
      "Largo,50,2,0,asphalt,\"\rBeco,50,30,0,calcada,\"\n",
    )

    write_file("route.csv", "name,length_m,slope_pct,tilt_pct,surface,note\n{rows}")
    expect run_command("me.json route.csv") == refusal(
      "route.csv: a cell on line 2 spans lines. Check its quotes, and keep it on one line"
    )
  })
}

const center_given: Str = embed "reports/center_given.txt"
const three_warnings: Str = embed "reports/three_warnings.txt"
const ruled_out_followed: Str = embed "reports/ruled_out_followed.txt"
const none_recommended: Str = embed "reports/none_recommended.txt"

// The example rider, in a chair with two setups.
fn two_setups() -> Profile {
  var me = samples.example_profile()
  me.chair.axle_holes.retain(axle => axle.name is "A2" | "A4")
  me.chair.seat_holes.retain(seat => seat.name == "high")
  me
}

test "the whole report, with a center of mass and with quoted cells" with scenarios {
  with_tool(() => {
    var me = two_setups()
    me.rider.center = Center { forward_mm: 210.0, up_mm: 250.0 }
    write_profile(me)
    rows = [
      `"Rua da Sé, top",60,6,2,calcada,"cobbles, gravel, 10, 12, kerb 4"""`,
      `Largo,40,-2,1,asphalt,""""`,
    ]
    write_file("route.csv", "name,length_m,slope_pct,tilt_pct,surface,note\n{rows[0]}\n{rows[1]}\n")
    expect run_command("me.json route.csv") == CommandResult { stdout: center_given }
  })
}

const heading_with_commas: Str = embed "reports/heading_with_commas.txt"

test "the whole report, with semicolons and a heading that's full of commas" with scenarios {
  with_tool(() => {
    listing = "notes (holes, curbs, cars, works, cafes, steps, poles)"
    write_file(
      "route.csv",
      """
        name;length_m;slope_pct;tilt_pct;surface;{each("notes", listing, "\"{listing}\"")}
        Rua da Prata;220;1,5;2;calcada;
        Largo da Sé;35;6,5;-6;cobbles;

        """,
    )
    expect run_command("me.json route.csv") == CommandResult { stdout: heading_with_commas }
  })
}

const heading_with_semicolons: Str = embed "reports/heading_with_semicolons.txt"

test "the whole report, with commas and notes that are full of semicolons" with scenarios {
  with_tool(() => {
    write_profile(with_lap_load(6.0))
    heading = each("notes", "notes (holes; curbs; cars; works; cafes; steps)")
    write_file(
      "route.csv",
      """
        name,length_m,slope_pct,tilt_pct,surface,{heading}
        Rua da Prata,220,1.5,2,calcada,holes; cars
        Largo da Sé,35,6.5,-6,cobbles,curbs; steps

        """,
    )
    expect run_command("me.json route.csv --margin 6.5")
      == CommandResult { stdout: heading_with_semicolons }
  })
}

test "the whole report, with all three warnings" with scenarios {
  with_tool(() => {
    var me = two_setups()
    me.rider.push_n = HandStrength { left: 45, right: 50 }
    write_profile(me)
    expect run_on("Largo,40,1,1,smooth\nBica,70,14,3,wet_calcada\n")
      == CommandResult { stdout: three_warnings }
  })
}

test "the whole report, following a setup that's ruled out" with scenarios {
  with_tool(() => {
    write_profile(two_setups())
    expect run_on("Rua da Prata,120,12,2,asphalt\n", "--axle A4 --seat high")
      == CommandResult { stdout: ruled_out_followed }
  })
}

test "the whole report, with nothing to recommend" with scenarios {
  with_tool(() => {
    write_profile(two_setups())
    expect run_on("Beco,50,30,1,calcada\n")
      == CommandResult { exit_code: 1, stdout: none_recommended }
  })
}

const height_warning =
  "  Warning: your center's height is a typical adult's. If yours is higher, it may tip."

// Runs with a weigh-in's file that holds this text.
fn run_weighed(source: Str, options: Str = "") -> CommandResult {
  write_file("weigh-in.json", source)
  run_command("me.json route.csv --weigh-in weigh-in.json {options}")
}

// `kg` has the four readings: the rear wheels' and then the casters', each with left before right.
fn weigh_in_json(axle: Str, kg: Str, angle: Str = "", seat: Str = "high") -> Text {
  readings = kg.words().list()
  balance = if angle.is_empty() { "" } else { ", \"balance_deg\": {angle}" }
  """
    \{"axle": "{axle}", "seat": "{seat}",
     "rear_kg": \{"left": {readings[0]}, "right": {readings[1]}},
     "caster_kg": \{"left": {readings[2]}, "right": {readings[3]}}{balance}}
    """
}

test "after a weigh-in, the figures are those of a profile with the weighed rider" with scenarios {
  with_tool(() => {
    options = each("", "--margin 3", "--margin 20", "--axle A5 --seat high")
    report = run_weighed(samples.weigh_in_json, options)

    // These are worked out by hand, to more places than the report shows.
    var me = samples.example_profile()
    me.rider.kg = 64.5
    me.rider.center = Center { forward_mm: 178.054264, left_mm: 5.767442, up_mm: 271.004145 }
    write_profile(me)
    var sections = report.stdout.split_text("\n\n").list()
    expect sections.remove(1).starts_with("Weigh-in: ")
    expect CommandResult { ..report, stdout: sections.join("\n\n") }
      == run_command("me.json route.csv {options}")
  })
}

test "after a weigh-in, only a typical height is warned of" with scenarios {
  with_tool(() => {
    (has_angle, has_center) = (each(false, true), each(false, true))
    if has_center { write_profile(centered_at(210.0)) }

    source = weigh_in_json("A2", "24.6 23.7 14.4 13.9", if has_angle { "24.8" } else { "" })
    report = run_weighed(source, each("", "--axle A5 --seat high")).stdout
    if has_angle or has_center {
      expect report.starts_with("Recommended: axle A3, seat low\n\n")
      expect not report.contains("typical")
    } else {
      expect report.starts_with("Recommended: axle A3, seat low\n{height_warning}\n\n")
      expect not report.contains("center of mass")
    }

    expect not run_weighed(source, "--margin 20").stdout.contains("Warning")
  })
}

test "a mistake in a weigh-in names its file, and gives no advice" with scenarios {
  with_tool(() => {
    expect run_command("me.json route.csv --weigh-in nothing.json")
      == refusal("nothing.json: no such file or folder")
    expect run_weighed("A2, high") == refusal("weigh-in.json: line 1: this isn't valid JSON")
    expect run_weighed(weigh_in_json("A2", "24.6 23.7 14.4 0"))
      == refusal(`weigh-in.json: "caster_kg.right": must be from 0.1 to 500 kg`)
    expect run_weighed(weigh_in_json("A2", "25.1 24.3 14.6 14.2", "24.8"))
      == refusal("weigh-in.json: the scales make you 66.1 kg, but your profile says 64.0 kg")
    expect run_weighed(weigh_in_json("A4", "27.0 27.0 11.0 11.1", "20", "low"))
      == refusal("weigh-in.json: the chair has no setup with axle A4 and seat low")
    expect run_weighed(weigh_in_json("A2", "14.4 13.9 24.6 23.7", "24.8")) == refusal(
      "weigh-in.json: your center's height comes to an implausible 583.1 mm up, outside 100 to 500"
    )
    expect not run_weighed(weigh_in_json(`\u001b[2J`, "25 24 14 14")).stderr.contains("\u{1b}")
  })
}

const weighed_report: Str = embed "../examples/weighed-report.txt"
const weighed_typical_height: Str = embed "reports/weighed_typical_height.txt"
const weighed_with_center: Str = embed "reports/weighed_with_center.txt"
const weighed_none_recommended: Str = embed "reports/weighed_none_recommended.txt"
const weighed_is_recommended: Str = embed "reports/weighed_is_recommended.txt"

test "the example's weigh-in gives the report that's kept beside it" with scenarios {
  with_tool(() => {
    expect run_weighed(samples.weigh_in_json) == CommandResult { stdout: weighed_report }
  })
}

test "the whole report, after a weigh-in with a typical height" with scenarios {
  with_tool(() => {
    var me = two_setups()
    me.rider.push_n = HandStrength { left: 45, right: 50 }
    write_profile(me)
    write_route("Largo,40,1,1,smooth\nBica,70,11,3,calcada\n")
    expect run_weighed(weigh_in_json("A4", "27.7 27.7 11.3 11.4"))
      == CommandResult { stdout: weighed_typical_height }
  })
}

test "the whole report, after a weigh-in with the profile's height" with scenarios {
  with_tool(() => {
    var me = samples.example_profile()
    me.chair.axle_holes.retain(axle => axle.name is "A1" | "A3" | "A5")
    me.chair.seat_holes = [
      SeatHole { name: "back", forward_mm: -15.0, up_mm: 430.0 },
      SeatHole { name: "front", forward_mm: 20.0, up_mm: 470.0 },
    ]
    me.rider.center = Center { forward_mm: 240.0, up_mm: 300.0, left_mm: 20.0 }
    me.bags = [
      Bag { kg: 5.0, forward_mm: -120.0, up_mm: 200.0 },
      Bag { kg: 2.0, forward_mm: 300.0, up_mm: 80.0, left_mm: 60.0 },
    ]
    write_profile(me)
    write_route("Rua da Prata,120,-10,2,asphalt\n")
    source = weigh_in_json("A5", "27.6 30.2 7.7 8.6", seat: "front")
    expect run_weighed(source, "--margin 6 --axle A1 --seat back")
      == CommandResult { stdout: weighed_with_center }
  })
}

test "the whole report, after a weigh-in with nothing to recommend" with scenarios {
  with_tool(() => {
    write_profile(two_setups())
    write_route("Beco,50,22,1,calcada\n")
    expect run_weighed(weigh_in_json("A2", "24.0 24.1 14.0 13.9"))
      == CommandResult { exit_code: 1, stdout: weighed_none_recommended }
  })
}

test "the whole report, after a weigh-in in the setup that's recommended" with scenarios {
  with_tool(() => {
    var me = two_setups()
    me.rider.center = Center { forward_mm: 150.0, up_mm: 320.0, left_mm: -30.0 }
    me.bags = []
    write_profile(me)
    write_route("Rua da Sé,60,8,-2,concrete\n")
    expect run_weighed(weigh_in_json("A4", "25.3 25.3 12.6 12.6", "23"))
      == CommandResult { stdout: weighed_is_recommended }
  })
}

const weighed_wrong_hole: Str = embed "reports/weighed_wrong_hole.txt"

test "the whole report, after a weigh-in that names the wrong hole" with scenarios {
  with_tool(() => {
    expect run_weighed(samples.weigh_in_json.replace("A2", "A4"))
      == CommandResult { stdout: weighed_wrong_hole }
  })
}

const short_driveway: Str = embed "reports/short_driveway.txt"
const short_none: Str = embed "reports/short_none.txt"
const short_weighed: Str = embed "reports/short_weighed.txt"
const short_slips: Str = embed "reports/short_slips.txt"
const short_reorders: Str = embed "reports/short_reorders.txt"
const short_garage_ramp: Str = embed "reports/short_garage_ramp.txt"
const short_lap_load: Str = embed "reports/short_lap_load.txt"
const short_pieces: Str = embed "reports/short_pieces.txt"
const short_run_too_long: Str = embed "reports/short_run_too_long.txt"

// Puts this row in the example's route, as its third stretch.
fn add_to_route(row: Str) {
  write_file("route.csv", example_route.replace("Rua da Conceição", "{row}\nRua da Conceição"))
}

test "the whole report, with a driveway that's short and with one that isn't" with scenarios {
  with_tool(() => {
    add_to_route("Driveway,2,2,-14,cobbles")
    expect run_command("me.json route.csv --short 2") == CommandResult { stdout: short_driveway }
    expect run_command("me.json route.csv --short 1.9") == CommandResult { stdout: short_none }
    expect run_command("me.json route.csv") == CommandResult { stdout: short_none }
  })
}

test "the whole report, after a weigh-in with a short stretch that's too hard" with scenarios {
  with_tool(() => {
    add_to_route("Driveway,2.5,3,-15,cobbles")
    expect run_weighed(samples.weigh_in_json, "--short 2.5 --margin 4.5")
      == CommandResult { stdout: short_weighed }
  })
}

test "the whole report, following a setup that slips on a short stretch" with scenarios {
  with_tool(() => {
    var me = samples.example_profile()
    me.rider.push_n = HandStrength { left: 110, right: 120 }
    me.rider.brake_n = HandStrength { left: 110, right: 120 }
    me.rider.center = Center { forward_mm: 215.0, up_mm: 245.0 }
    write_profile(me)
    write_route("""
      Wet gutter,0.5,0,-20,wet_calcada
      Rua do Carmo,150,-15,1,asphalt
      Doorway,5,2,1,smooth
      Rossio,5.01,1,2,calcada
      """)
    expect run_command("me.json route.csv --short 5 --margin 3 --axle A2 --seat low")
      == CommandResult { stdout: short_slips }
  })
}

test "the whole report, where leaving out a short stretch changes the order" with scenarios {
  with_tool(() => {
    var me = samples.example_profile()
    me.chair.axle_holes.truncate(3)
    me.rider.push_n = HandStrength { left: 90, right: 100 }
    me.rider.brake_n = HandStrength { left: 90, right: 40 }
    me.rider.center = Center { forward_mm: 170.0, up_mm: 250.0 }
    write_profile(me)
    write_route("""
      Rua Augusta,200,3,0,calcada
      Driveway,3,4,-5,cobbles
      Rua da Madalena,120,5,-1,asphalt
      """)
    expect run_command("me.json route.csv --short 3") == CommandResult { stdout: short_reorders }
  })
}

test "a setup that misses the margin on a short stretch is never recommended" with scenarios {
  with_tool(() => {
    add_to_route("Ramp,1,-14,0,asphalt")
    report = run_command("me.json route.csv --short 2 --axle A4 --seat high").stdout
    expect report.starts_with("Recommended: axle A3, seat low\n")
    expect report.contains("backward   3. Ramp, on the way back\n")
    expect report.contains("Stretch by stretch, with axle A4, seat high (ruled out)\n")

    add_to_route("Ramp,0.1,30,0,asphalt")
    hopeless = run_command("me.json route.csv --short 2")
    expect hopeless.exit_code == 1 and hopeless.stdout.starts_with("No setup is recommended")
  })
}

// Each setup's figures in the ranking, from its least margin on.
fn ranking_on(rows: Str, options: Str = "") -> Map<Text, List<Text>> {
  ranking = run_on(rows, "--margin 1 {options}").stdout.split_text("\n\n").list()[1]
  Map.of(samples.rows_of(ranking)[2..], row => {
    words = row.words().map(word => Text(word))
    ("{words[1]} {words[2]}", copy words[3..])
  })
}

test "a short stretch that keeps the margin changes the ranking's margins, and no other figure"
    with scenarios {
  with_tool(() => {
    // The ramp has every setup's least margin, and isn't too hard.
    with_ramp = ranking_on("Ramp,1,8,0,concrete\nRua,100,1,0,asphalt", "--short 1")
    ramp_alone = ranking_on("Ramp,1,8,0,concrete")
    var without = ranking_on("Rua,100,1,0,asphalt")
    for setup, cells in ramp_alone { without[setup][0] = cells[0] }
    expect with_ramp.size == 8 and with_ramp.entry_list() == without.entry_list()
  })
}

test "the whole report, where a short ramp has the least margin" with scenarios {
  with_tool(() => {
    write_file("route.csv", "{example_route}Garage ramp,2,15,0,concrete\n")
    expect run_weighed(samples.weigh_in_json, "--short 2")
      == CommandResult { stdout: short_garage_ramp }
  })
}

test "the margin on a short stretch breaks a tie" with scenarios {
  with_tool(() => {
    // This rider's efforts are all 1%. The high seat is ahead on the level, and the low one on a
    // tilt.
    var me = samples.example_profile()
    me.chair.axle_holes.retain(axle => axle.name is "A2" | "A3")
    me.chair.seat_holes[0].only_with_axles = ["A3"]
    me.chair.seat_holes[1].only_with_axles = ["A2"]
    me.rider.push_n = HandStrength { left: 2000, right: 2000 }
    me.rider.brake_n = none
    write_profile(me)
    expect run_on("Rua,100,0,0,smooth\n").stdout.starts_with("Recommended: axle A2, seat high\n")
    expect run_on("Rua,100,0,0,smooth\nGutter,1,0,20,concrete\n", "--short 1").stdout
      .starts_with("Recommended: axle A3, seat low\n")
  })
}

test "the whole report, with a hill that's written in short pieces" with scenarios {
  with_tool(() => {
    rows = "Flat,100,1,0,asphalt\n" + "Hill,5,10,0,cobbles\n".repeat(20)
    expect run_on(rows, each("", "--short 5")) == CommandResult { stdout: short_pieces }
  })
}

test "the whole report, with two stretches that are too long together" with scenarios {
  with_tool(() => {
    expect run_on("Driveway,2,2,-14,cobbles\nDoorway,1.5,1,0,smooth\n", "--short 2")
      == CommandResult { stdout: short_run_too_long }
  })
}

test "a route with only short stretches gives no advice" with scenarios {
  with_tool(() => {
    (rows, meters) = each(
      ("Driveway,2,2,-14,cobbles\nDoorway,1.5,1,0,smooth\n", "3.5"),
      ("Sill,0.1,8,0,smooth\nMat,0.2,0,0,smooth\n", "0.3"),
    )

    expect run_on(rows, "--short {meters}")
      == refusal("every stretch is short, so there's nothing to rank by")
  })
}

test "--short takes 0.1 to 5 meters, with at most one decimal place" with scenarios {
  with_tool(() => {
    for meters in ["0.1", "5"] {
      expect run_command("me.json route.csv --short {meters}")
        == CommandResult { stdout: example_report }
    }

    for meters in ["0", "-1", "5.1"] {
      expect run_command("me.json route.csv --short {meters}")
        == refusal("--short: must be from 0.1 to 5 m (see --help)")
    }

    for meters in ["1.25", "0.05", "two", "2m", "nan"] {
      expect run_command("me.json route.csv --short {meters}")
        == refusal("--short has to be a number with at most 1 decimal places (see --help)")
    }

    expect run_command("--help").stdout
      .contains("--short METERS    leave stretches up to this long")
  })
}

// The example rider, whose only bag is on their lap.
fn with_lap_load(kg: F64) -> Profile {
  Profile { ..samples.example_profile(), bags: [Bag { kg, forward_mm: 400.0, up_mm: 100.0 }] }
}

fn bags_warning(margin: Str) -> Text {
  "  Warning: without your bags, its least margin is {margin}°, and it may tip."
}

const weighed_lap_load: Str = embed "reports/weighed_lap_load.txt"

test "a setup that only the shopping holds down is warned of, whichever is followed"
    with scenarios {
  with_tool(() => {
    write_profile(with_lap_load(25.0))
    write_route("Flat,100,1,0,asphalt\n")
    source = weigh_in_json("A1", "30.8 30.8 7.3 7.2", "14.0")
    expect run_weighed(source) == CommandResult { stdout: weighed_lap_load }

    ran = run_weighed(source, "--axle A1 --seat low")
    expect ran.stdout.starts_with("Recommended: axle A5, seat high\n{bags_warning("-1.0")}\n\n")
    expect ran.exit_code == 0
  })
}

const gutter_and_ramp = """
  Rua da Prata,220,1.5,2,calcada
  Gutter,0.5,0,-22,wet_calcada
  Ramp,1.5,-16,0,concrete
  Largo,40,3,1,asphalt
  """

test "the warning about bags counts a short stretch, and has its place among the others"
    with scenarios {
  with_tool(() => {
    write_profile(with_lap_load(15.0))
    write_route(gutter_and_ramp)
    report = run_command("me.json route.csv --short 2").stdout
    expect report.cut_text("\n\n").0 == """
      Recommended: axle A4, seat high
        Warning: it's beyond your strength on 2 stretches.
        Warning: its tires slip on 1 stretch.
      {bags_warning("3.7")}
      {center_warning}
      """

    expect run_command("me.json route.csv --short 2 --axle A1 --seat low")
      == CommandResult { stdout: short_lap_load }
  })
}

test "without the bags, missing the margin by a tenth is warned of, and meeting it isn't"
    with scenarios {
  with_tool(() => {
    // Without the bag, axle A5 has 7.3° on the way back.
    write_profile(with_lap_load(15.0))
    write_route("Rua,100,-6,0,asphalt\n")
    (margin, warning) = each(("7.3", ""), ("7.4", "{bags_warning("7.3")}\n"))
    report = run_command("me.json route.csv --margin {margin}").stdout
    expect report.starts_with("Recommended: axle A5, seat high\n{warning}{center_warning}\n\n")
  })
}

// These have few values, so that setups and stretches often tie.
type Step = Int where 0 <= it <= 3
type Slope = Int where -30 <= it <= 30
type Tilt = Int where -15 <= it <= 15
type Force = Int where 20 <= it <= 150

data Street { length: Step, slope: Slope, tilt: Tilt, surface: Surface }
data Seat { forward: Step, up: Step, only_with_axle: Step? }
type Streets = List<Street> where 1 <= it.size <= 6
type Axles = List<Step> where 1 <= it.size <= 4
type Seats = List<Seat> where 1 <= it.size <= 3

data Outing {
  axles: Axles,
  seats: Seats,
  push: (Force, Force),
  brake: (Force, Force)?,
  center: Step?,
  bag: (Step, Step),
  lap_load: Step,
  streets: Streets,
  margin_of_setup: u8,     // The margin is what this setup has,
  is_margin_missed: Bool,  // or a tenth more.
  follow: u8?,
}

fn strength(forces: (Force, Force)) -> HandStrength {
  HandStrength { left: profile.Newtons(forces.0), right: profile.Newtons(forces.1) }
}

// The holes' names count down, so that the profile's order isn't the alphabet's.
fn Outing.profile(self) -> Profile {
  var me = samples.example_profile()
  me.chair.axle_holes = List.filled_by(@axles.size, at => {
    AxleHole { name: "A{9 - at}", forward_mm: 40.0 * F64(@axles[at]) - 20.0 }
  })

  me.chair.seat_holes = List.filled_by(@seats.size, at => SeatHole {
    name: "S{9 - at}",
    forward_mm: 40.0 * F64(@seats[at].forward),
    up_mm: 400.0 + 40.0 * F64(@seats[at].up),
    only_with_axles: if @seats[at].only_with_axle is some(n) {
      ["A{9 - n % @axles.size}"]
    } else {
      none
    },
  })

  me.rider.push_n = strength(@push)
  me.rider.brake_n = @brake.map(forces => strength(forces))
  me.rider.center =
    @center.map(back => Center { forward_mm: 210.0 - 30.0 * F64(back), up_mm: 250.0 })
  me.bags = [
    Bag {
      kg: 4.0 * F64(@bag.0),
      forward_mm: -110.0,
      up_mm: 220.0,
      left_mm: 150.0 * F64(@bag.1) - 150.0,
    },
    Bag { kg: 8.0 * F64(@lap_load), forward_mm: 400.0, up_mm: 100.0 },
  ]
  me
}

type BodyForward = Int where 140 <= it <= 300
type BodyLeft = Int where -40 <= it <= 40
type BodyUp = Int where 150 <= it <= 450
type TenthsGained = Int where -17 <= it <= 17

// The rider as they really are. With no `up`, the fitter doesn't measure the angle.
data Sitting { setup: u8, gained: TenthsGained, forward: BodyForward, left: BodyLeft, up: BodyUp? }

fn to_tenth(number: F64) -> F64 { (10.0 * number).round() / 10.0 }

// What a fitter would write down. The rear scales take all of the difference between the sides,
// apart from a kilogram at the casters.
fn Sitting.weigh(self, given: Profile) -> model.WeighIn {
  choices = setups.available(given.chair)
  setup = choices[Int(@setup) % choices.size]
  var me = copy given
  me.rider.kg += F64(@gained) / 10.0
  me.rider.center = Center {
    forward_mm: F64(@forward),
    left_mm: F64(@left),
    up_mm: F64(@up else 250),
  }

  (casters, moment, angle) = model.measure(me, setup)
  rear = me.rider.kg + me.chair.frame.kg + me.chair.rear_wheels_kg - casters
  shift = (moment - 0.5 * me.chair.caster_track_mm) / me.chair.rear_track_mm
  kg = [rear / 2.0 + shift, rear / 2.0 - shift, casters / 2.0 + 0.5, casters / 2.0 - 0.5]
  model.WeighIn { setup, kg: kg.map(to_tenth), angle: @up.map(_ => to_tenth(angle)) }
}

type ShortTenths = Int where 10 <= it <= 50
type FewMeters = Int where 1 <= it <= 5

// Streets of a few meters, each with the place where it joins the route, and a limit for --short.
data Driveway { street: Street, meters: FewMeters, place: u8 }
type Driveways = List<Driveway> where 1 <= it.size <= 3
data Shortening { driveways: Driveways, tenths: ShortTenths }

fn expect_report_as_modeled(
  outing: Outing,
  sitting: Sitting? = none,
  shortening: Shortening? = none,
) {
  me = outing.profile()
  var stretches = outing.streets.map(street => Stretch {
    ..samples.stretch(F64(street.slope), F64(street.tilt), street.surface),
    length_m: 10.0 + 45.0 * F64(street.length),
  })

  if shortening is some(added) {
    for Driveway { street, meters, place } in added.driveways {
      stretch = samples.driveway(F64(street.slope), F64(street.tilt), street.surface)
      stretches.insert(Int(place) % (stretches.size + 1), Stretch {
        ..stretch,
        length_m: F64(meters),
      })
    }
  }

  taken = sitting.map(it => it.weigh(me))
  margins = model.margins(model.weighed_profile(me, taken), stretches)
  met = margins[Int(outing.margin_of_setup) % margins.size]
  margin = max(if outing.is_margin_missed { met + 1 } else { met }, 1)
  expected = model.expected(me, taken, stretches, margin, outing.follow, shortening?.tenths else 0)

  rows =
    stretches.map(it => "{it.name},{it.length_m},{it.slope_pct},{it.tilt_pct},{it.surface.name}\n")
  write_profile(me)
  write_route(rows.join(""))
  ran = if taken is some(model.WeighIn { setup, kg, angle }) {
    (readings, degrees) = (kg.map(it => "{it}").join(" "), angle.map(it => "{it}") else "")
    run_weighed(
      weigh_in_json(setup.axle.name, readings, degrees, setup.seat.name),
      expected.options,
    )
  } else {
    run_command("me.json route.csv {expected.options}")
  }

  // With the seat far ahead of the axle, a real rider can balance past the angle's range.
  if taken?.angle is some(degrees) and degrees > 60.0 {
    expect ran == refusal(`weigh-in.json: "balance_deg": must be from 1 to 60 degrees`)
    return
  }

  expect ran.stderr == ""
  expect model.essentials(ran.stdout) == expected.lines
  expect ran.exit_code == expected.exit_code
}

test "the report and the exit code are those of a plain model" (outing: Outing) with scenarios {
  with_tool(() => expect_report_as_modeled(outing))
}

test "after a weigh-in, they're still those of the plain model" (outing: Outing, sitting: Sitting)
    with scenarios {
  with_tool(() => expect_report_as_modeled(outing, sitting))
}

test "with short stretches, they're still those of the plain model" (
  outing: Outing,
  sitting: Sitting?,
  shortening: Shortening,
) with scenarios {
  with_tool(() => expect_report_as_modeled(outing, sitting, shortening))
}
