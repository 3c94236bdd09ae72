// These tests run the real main on a simulated machine.
import server/scenarios { CommandResult, run_command, write_file }
import ./samples

const example_route: Str = embed "../examples/route.csv"
const example_report: Str = embed "../examples/report.txt"

fn with_tool(scene: fn()) {
  files: [(Str, [u8])] = [("me.json", samples.profile_json), ("route.csv", example_route)]
  scenarios.run(main, autostart: false, files: files, scene)
}

// Runs the example profile on a route with these rows.
fn run_on(rows: Str, options: Str = "") -> CommandResult {
  write_file("other.csv", "name,length_m,slope_pct,tilt_pct,surface\n{rows}")
  run_command("me.json other.csv {options}")
}

fn refusal(message: Str) -> CommandResult {
  CommandResult { exit_code: 2, stderr: "wheelfit: {message}\n" }
}

test "the example gives the report that's kept beside it" with scenarios {
  with_tool(() => {
    expect run_command("me.json route.csv") == CommandResult { stdout: example_report }
  })
}

test "a wider margin moves the axle back, until nothing is recommended" with scenarios {
  with_tool(() => {
    expect run_command("me.json route.csv --margin 6.5").stdout.starts_with("Recommended: axle A4,")
    expect run_command("me.json route.csv --margin 6.6").stdout.starts_with("Recommended: axle A3,")

    hopeless = run_command("me.json route.csv --margin 13.4")
    expect hopeless.exit_code == 1
    expect hopeless.stdout.starts_with("No setup is recommended: each one misses the 13.4° tipping")
    expect not hopeless.stdout.contains("best first")
  })
}

test "a recommendation carries its warnings" with scenarios {
  with_tool(() => {
    lines =
      run_on("Glória,50,16,0,wet_calcada\nBica,50,-15,0,asphalt").stdout.lines().map(it => Text(it))
    expect lines[1] == "  Warning: it's beyond your strength on 2 stretches."
    expect lines[2] == "  Warning: its tires slip on 1 stretch."
  })
}

test "with nothing to recommend, the nearest miss shows what's too hard" with scenarios {
  with_tool(() => {
    report =
      run_on("Glória,265,17.7,2,wet_calcada\nBaixa,10,0,0,smooth\nBica,50,-35,0,asphalt").stdout
    expect report.contains("""
      Beyond your strength with axle A1, seat low (ruled out), in route order
        1. Glória  out   124%  left pushes 78.9 N, right pushes 92.6 N
        3. Bica    out   195%  left brakes 135.9 N, right brakes 135.9 N
        3. Bica    back  230%  left pushes 149.2 N, right pushes 149.2 N


      """)
  })
}

test "another setup can be followed, which doesn't recommend it" with scenarios {
  with_tool(() => {
    report = run_command("me.json route.csv --axle A5 --seat high").stdout
    expect report.starts_with("Recommended: axle A4, seat high\n")
    expect report.contains("Stretch by stretch, with axle A5, seat high (ruled out)\n")
    expect report.contains("4.5°  may tip backward\n")

    expect run_command("me.json route.csv --axle A5 --seat low")
      == refusal("the chair has no setup with axle A5 and seat low")
    expect run_command("me.json route.csv --axle A5")
      == refusal("--axle and --seat go together (see --help)")
  })
}

test "the labels go by --margin, as the ranking does" with scenarios {
  with_tool(() => {
    // Axle A5 has 4.5° to spare, and A4 has 6.5°.
    lenient = run_command("me.json route.csv --margin 4.5").stdout
    expect lenient.starts_with("Recommended: axle A5, seat high\n")
    expect not lenient.contains("ruled out") and not lenient.contains("may tip")

    strict = run_command("me.json route.csv --margin 6.6 --axle A4 --seat high")
    expect strict.exit_code == 0 and strict.stdout.starts_with("Recommended: axle A3, seat low\n")
    expect strict.stdout.contains("Stretch by stretch, with axle A4, seat high (ruled out)\n")
    expect strict.stdout.contains("6.5°  may tip backward\n")
      and strict.stdout.count("may tip") == 1
  })
}

test "the report only mentions a typical center of mass when it used one" with scenarios {
  with_tool(() => {
    center = `"kg": 64, "center": {"forward_mm": 150, "up_mm": 250},`
    write_file("me.json", samples.profile_json.replace(`"kg": 64,`, center))
    report = run_command("me.json route.csv").stdout
    expect report.starts_with("Recommended: axle A3, seat low")
    expect not report.contains("typical")
  })
}

test "a name can't send control characters to the terminal" with scenarios {
  with_tool(() => {
    write_file("me.json", samples.profile_json.replace(`"high"`, `"\u001b[2J"`))
    expect not run_on("\u{1b}[2J,50,12,0,wet_calcada").stdout.contains("\u{1b}")
  })
}

test "a mistake names its file, and gives no advice" with scenarios {
  with_tool(() => {
    expect run_command("nobody.json route.csv") == refusal("nobody.json: no such file or folder")
    expect run_command("me.json nowhere.csv") == refusal("nowhere.csv: no such file or folder")
    expect run_command("route.csv me.json") == refusal("route.csv: line 1: this isn't valid JSON")
    expect run_on("") == refusal("other.csv: the route has no stretches")
    expect run_command("me.json route.csv --margin 5.55")
      == refusal("--margin has to be a number with at most 1 decimal places (see --help)")
    expect run_command("me.json route.csv --margin 90.1")
      == refusal("--margin: must be from 0.1 to 90 degrees (see --help)")
    expect run_command("me.json route.csv --margin 0")
      == refusal("--margin: must be from 0.1 to 90 degrees (see --help)")
  })
}
