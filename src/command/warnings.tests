// The warnings under a recommendation: strength, slipping, bags and the center of mass.

import server/scenarios { CommandResult, run_command, write_file }
import ../main {
  center_warning, centered_at, example_report, run_on, run_weighed, two_setups, weigh_in_json,
  with_lap_load, with_tool, write_profile, write_route,
}
import ../profile { HandStrength }

const short_lap_load: Str = embed "reports/short_lap_load.txt"
const three_warnings: Str = embed "reports/three_warnings.txt"
const weighed_lap_load: Str = embed "reports/weighed_lap_load.txt"
const weighed_two_warnings: Str = embed "reports/weighed_two_warnings.txt"

const gutter_and_ramp = """
  Rua da Prata,220,1.5,2,calcada
  Gutter,0.5,0,-22,wet_calcada
  Ramp,1.5,-16,0,concrete
  Largo,40,3,1,asphalt
  """

fn bags_warning(margin: Str) -> Text {
  "  Warning: without your bags, its least margin is {margin}°, and it may tip."
}

test "a recommendation carries its warnings" with scenarios {
  with_tool(() => {
    lines =
      run_on("Glória,50,16,0,wet_calcada\nBica,50,-15,0,asphalt").stdout.lines().map(it => Text(it))
    expect lines[1] == "  Warning: it's beyond your strength on 2 stretches."
    expect lines[2] == "  Warning: its tires slip on 1 stretch."
    expect lines[3] == center_warning and lines[4] == ""
  })
}

test "the whole report, with all three warnings" with scenarios {
  with_tool(() => {
    var me = two_setups()
    me.rider.push_n = HandStrength { left: 45, right: 50 }
    write_profile(me)
    expect run_on("Largo,40,1,1,smooth\nBica,70,14,3,wet_calcada\n")
      == CommandResult { stdout: three_warnings }
  })
}

test "the report only mentions a typical center of mass when it used one" with scenarios {
  with_tool(() => {
    write_profile(centered_at(150.0))
    report = run_command("me.json route.csv").stdout
    expect report.starts_with("Recommended: axle A3, seat low")
    expect not report.contains("typical")
  })
}

test "a guessed center of mass is warned of, whichever setup is followed" with scenarios {
  with_tool(() => {
    options = each("", "--axle A4 --seat high", "--axle A5 --seat high")
    report = run_command("me.json route.csv {options}").stdout
    expect report.starts_with("Recommended: axle A4, seat high\n{center_warning}\n\n")
    expect report.ends_with("so a typical adult's was used. Yours may differ.\n")
  })
}

test "with nothing recommended, only the last line mentions the center of mass" with scenarios {
  with_tool(() => {
    ran = run_on("Beco,50,30,1,calcada", each("", "--axle A4 --seat high"))
    expect ran.exit_code == 1 and not ran.stdout.contains("Warning")
    expect ran.stdout.ends_with("so a typical adult's was used. Yours may differ.\n")
  })
}

test "a center of mass that's given isn't warned of, even if it's the typical one" with scenarios {
  with_tool(() => {
    write_profile(centered_at(210.0))
    expect run_command("me.json route.csv").stdout.lines()
      == example_report.lines().filter(line => not line.contains("typical adult's"))
  })
}

test "a setup that only the shopping holds down is warned of, whichever is followed"
    with scenarios {
  with_tool(() => {
    write_profile(with_lap_load(25.0))
    write_route("Flat,100,1,0,asphalt\n")
    source = weigh_in_json("A1", "30.8 30.8 7.3 7.2", "14.0")
    expect run_weighed(source) == CommandResult { stdout: weighed_lap_load }

    ran = run_weighed(source, "--axle A1 --seat low")
    expect ran.stdout.starts_with("Recommended: axle A5, seat high\n{bags_warning("-1.0")}\n\n")
    expect ran.exit_code == 0
  })
}

test "the warning about bags counts a short stretch, and has its place among the others"
    with scenarios {
  with_tool(() => {
    write_profile(with_lap_load(15.0))
    write_route(gutter_and_ramp)
    report = run_command("me.json route.csv --short 2").stdout
    expect report.cut_text("\n\n").0 == """
      Recommended: axle A4, seat high
        Warning: it's beyond your strength on 2 stretches.
        Warning: its tires slip on 1 stretch.
      {bags_warning("3.7")}
      {center_warning}
      """

    expect run_command("me.json route.csv --short 2 --axle A1 --seat low")
      == CommandResult { stdout: short_lap_load }
  })
}

test "without the bags, missing the margin by a tenth is warned of, and meeting it isn't"
    with scenarios {
  with_tool(() => {
    // Without the bag, axle A5 has 7.3° on the way back.
    write_profile(with_lap_load(15.0))
    write_route("Rua,100,-6,0,asphalt\n")
    (margin, warning) = each(("7.3", ""), ("7.4", "{bags_warning("7.3")}\n"))
    report = run_command("me.json route.csv --margin {margin}").stdout
    expect report.starts_with("Recommended: axle A5, seat high\n{warning}{center_warning}\n\n")
  })
}

test "the whole report, with warnings of the bags and of a typical height" with scenarios {
  with_tool(() => {
    write_profile(with_lap_load(20.0))
    write_file(
      "route.csv",
      """
        name|length_m|slope_pct|tilt_pct|surface
        Rua da Prata|220|1.5|2|calcada
        Rua do Carmo|150|-9|1|asphalt

        """,
    )
    expect run_weighed(weigh_in_json("A2", "24.6 23.7 14.4 13.9"))
      == CommandResult { stdout: weighed_two_warnings }
  })
}
