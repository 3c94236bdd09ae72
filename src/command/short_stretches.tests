// The report with --short, and the limits and routes that it's refused for.

import server/scenarios { CommandResult, run_command, write_file }
import ../main {
  centered_at, example_report, example_route, refusal, run_on, run_weighed, with_tool,
  write_profile, write_route,
}
import ../profile { Center, HandStrength }
import ../samples

const short_breaks_tie: Str = embed "reports/short_breaks_tie.txt"
const short_driveway: Str = embed "reports/short_driveway.txt"
const short_garage_ramp: Str = embed "reports/short_garage_ramp.txt"
const short_mixed_runs: Str = embed "reports/short_mixed_runs.txt"
const short_none: Str = embed "reports/short_none.txt"
const short_pieces: Str = embed "reports/short_pieces.txt"
const short_reorders: Str = embed "reports/short_reorders.txt"
const short_run_too_long: Str = embed "reports/short_run_too_long.txt"
const short_slips: Str = embed "reports/short_slips.txt"
const short_weighed: Str = embed "reports/short_weighed.txt"

// Puts this row in the example's route, as its third stretch.
fn add_to_route(row: Str) {
  write_file("route.csv", example_route.replace("Rua da Conceição", "{row}\nRua da Conceição"))
}

// Each setup's figures in the ranking, from its least margin on.
fn ranking_on(rows: Str, options: Str = "") -> Map<Text, List<Text>> {
  ranking = run_on(rows, "--margin 1 {options}").stdout.split_text("\n\n").list()[1]
  Map.of(samples.rows_of(ranking)[2..], row => {
    words = row.words().map(word => Text(word))
    ("{words[1]} {words[2]}", copy words[3..])
  })
}

test "--short takes 0.1 to 5 meters, with at most one decimal place" with scenarios {
  with_tool(() => {
    for meters in ["0.1", "5"] {
      expect run_command("me.json route.csv --short {meters}")
        == CommandResult { stdout: example_report }
    }

    for meters in ["0", "-1", "5.1"] {
      expect run_command("me.json route.csv --short {meters}")
        == refusal("--short: must be from 0.1 to 5 m (see --help)")
    }

    for meters in ["1.25", "0.05", "two", "2m", "nan"] {
      expect run_command("me.json route.csv --short {meters}")
        == refusal("--short has to be a number with at most 1 decimal places (see --help)")
    }

    expect run_command("--help").stdout
      .contains("--short METERS    leave stretches up to this long")
  })
}

test "a route with only short stretches gives no advice" with scenarios {
  with_tool(() => {
    (rows, meters) = each(
      ("Driveway,2,2,-14,cobbles\nDoorway,1.5,1,0,smooth\n", "3.5"),
      ("Sill,0.1,8,0,smooth\nMat,0.2,0,0,smooth\n", "0.3"),
    )

    expect run_on(rows, "--short {meters}")
      == refusal("every stretch is short, so there's nothing to rank by")
  })
}

test "a setup that misses the margin on a short stretch is never recommended" with scenarios {
  with_tool(() => {
    add_to_route("Ramp,1,-14,0,asphalt")
    report = run_command("me.json route.csv --short 2 --axle A4 --seat high").stdout
    expect report.starts_with("Recommended: axle A3, seat low\n")
    expect report.contains("backward   3. Ramp, on the way back\n")
    expect report.contains("Stretch by stretch, with axle A4, seat high (ruled out)\n")

    add_to_route("Ramp,0.1,30,0,asphalt")
    hopeless = run_command("me.json route.csv --short 2")
    expect hopeless.exit_code == 1 and hopeless.stdout.starts_with("No setup is recommended")
  })
}

test "a short stretch that keeps the margin changes the ranking's margins, and no other figure"
    with scenarios {
  with_tool(() => {
    // The ramp has every setup's least margin, and isn't too hard.
    with_ramp = ranking_on("Ramp,1,8,0,concrete\nRua,100,1,0,asphalt", "--short 1")
    ramp_alone = ranking_on("Ramp,1,8,0,concrete")
    var without = ranking_on("Rua,100,1,0,asphalt")
    for setup, cells in ramp_alone { without[setup][0] = cells[0] }
    expect with_ramp.size == 8 and with_ramp.entry_list() == without.entry_list()
  })
}

test "the margin on a short stretch breaks a tie" with scenarios {
  with_tool(() => {
    // This rider's efforts are all 1%. The high seat is ahead on the level, and the low one on a
    // tilt.
    var me = samples.example_profile()
    me.chair.axle_holes.retain(axle => axle.name is "A2" | "A3")
    me.chair.seat_holes[0].only_with_axles = ["A3"]
    me.chair.seat_holes[1].only_with_axles = ["A2"]
    me.rider.push_n = HandStrength { left: 2000, right: 2000 }
    me.rider.brake_n = none
    write_profile(me)
    expect run_on("Rua,100,0,0,smooth\n").stdout.starts_with("Recommended: axle A2, seat high\n")
    expect run_on("Rua,100,0,0,smooth\nGutter,1,0,20,concrete\n", "--short 1").stdout
      .starts_with("Recommended: axle A3, seat low\n")
  })
}

test "the whole report, with a driveway that's short and with one that isn't" with scenarios {
  with_tool(() => {
    add_to_route("Driveway,2,2,-14,cobbles")
    expect run_command("me.json route.csv --short 2") == CommandResult { stdout: short_driveway }
    expect run_command("me.json route.csv --short 1.9") == CommandResult { stdout: short_none }
    expect run_command("me.json route.csv") == CommandResult { stdout: short_none }
  })
}

test "the whole report, after a weigh-in with a short stretch that's too hard" with scenarios {
  with_tool(() => {
    add_to_route("Driveway,2.5,3,-15,cobbles")
    expect run_weighed(samples.weigh_in_json, "--short 2.5 --margin 4.5")
      == CommandResult { stdout: short_weighed }
  })
}

test "the whole report, following a setup that slips on a short stretch" with scenarios {
  with_tool(() => {
    var me = samples.example_profile()
    me.rider.push_n = HandStrength { left: 110, right: 120 }
    me.rider.brake_n = HandStrength { left: 110, right: 120 }
    me.rider.center = Center { forward_mm: 215.0, up_mm: 245.0 }
    write_profile(me)
    write_route("""
      Wet gutter,0.5,0,-20,wet_calcada
      Rua do Carmo,150,-15,1,asphalt
      Doorway,5,2,1,smooth
      Rossio,5.01,1,2,calcada
      """)
    expect run_command("me.json route.csv --short 5 --margin 3 --axle A2 --seat low")
      == CommandResult { stdout: short_slips }
  })
}

test "the whole report, where leaving out a short stretch changes the order" with scenarios {
  with_tool(() => {
    var me = samples.example_profile()
    me.chair.axle_holes.truncate(3)
    me.rider.push_n = HandStrength { left: 90, right: 100 }
    me.rider.brake_n = HandStrength { left: 90, right: 40 }
    me.rider.center = Center { forward_mm: 170.0, up_mm: 250.0 }
    write_profile(me)
    write_route("""
      Rua Augusta,200,3,0,calcada
      Driveway,3,4,-5,cobbles
      Rua da Madalena,120,5,-1,asphalt
      """)
    expect run_command("me.json route.csv --short 3") == CommandResult { stdout: short_reorders }
  })
}

test "the whole report, where a short ramp has the least margin" with scenarios {
  with_tool(() => {
    write_file("route.csv", "{example_route}Garage ramp,2,15,0,concrete\n")
    expect run_weighed(samples.weigh_in_json, "--short 2")
      == CommandResult { stdout: short_garage_ramp }
  })
}

test "the whole report, with a hill that's written in short pieces" with scenarios {
  with_tool(() => {
    rows = "Flat,100,1,0,asphalt\n" + "Hill,5,10,0,cobbles\n".repeat(20)
    expect run_on(rows, each("", "--short 5")) == CommandResult { stdout: short_pieces }
  })
}

test "the whole report, with two stretches that are too long together" with scenarios {
  with_tool(() => {
    expect run_on("Driveway,2,2,-14,cobbles\nDoorway,1.5,1,0,smooth\n", "--short 2")
      == CommandResult { stdout: short_run_too_long }
  })
}

test "the whole report, where a short gutter breaks a tie" with scenarios {
  with_tool(() => {
    var me = centered_at(210.0)
    me.chair.axle_holes.retain(axle => axle.name is "A2" | "A3")
    me.chair.seat_holes[0].only_with_axles = ["A3"]
    me.chair.seat_holes[1].only_with_axles = ["A2"]
    me.rider.push_n = HandStrength { left: 1500, right: 1500 }
    me.rider.brake_n = none
    write_profile(me)
    expect run_on("Rossio,150,0,0,smooth\nGutter,0.8,0,19,concrete\n", "--short 1")
      == CommandResult { stdout: short_breaks_tie }
  })
}

test "the whole report, with runs on both sides of the limit and the longest stretch"
    with scenarios {
  with_tool(() => {
    var me = samples.example_profile()
    me.chair.axle_holes.retain(axle => axle.name is "A3" | "A4")
    me.chair.seat_holes.retain(seat => seat.name == "high")
    write_profile(me)
    write_route("""
      Sill,0.1,9,0,smooth
      Mat,0.2,1,2,gravel
      Coast road,1000000,2.5,1,asphalt
      Lip,0.2,7,1,concrete
      Drain,0.11,1,-6,cobbles
      Largo,35.25,3,-2,calcada
      Doorway,0.3,8,1,smooth
      """)
    expect run_command("me.json route.csv --short 0.3")
      == CommandResult { stdout: short_mixed_runs }
  })
}
