// How the profile, the route and --margin are read, and how a mistake in them is refused.

import server/scenarios { CommandResult, run_command, write_file }
import ../main { refusal, run_on, two_setups, with_lap_load, with_tool, write_profile }
import ../profile { AxleHole, Center, SeatHole }
import ../samples

const center_given: Str = embed "reports/center_given.txt"
const heading_with_commas: Str = embed "reports/heading_with_commas.txt"
const heading_with_semicolons: Str = embed "reports/heading_with_semicolons.txt"
const tabs_and_ties: Str = embed "reports/tabs_and_ties.txt"

test "a mistake names its file, and gives no advice" with scenarios {
  with_tool(() => {
    expect run_command("nobody.json route.csv") == refusal("nobody.json: no such file or folder")
    expect run_command("me.json nowhere.csv") == refusal("nowhere.csv: no such file or folder")
    expect run_command("route.csv me.json") == refusal("route.csv: line 1: this isn't valid JSON")
    expect run_on("") == refusal("route.csv: the route has no stretches")
    expect run_command("me.json route.csv --margin 5.55")
      == refusal("--margin has to be a number with at most 1 decimal places (see --help)")
    expect run_command("me.json route.csv --margin 90.1")
      == refusal("--margin: must be from 0.1 to 90 degrees (see --help)")
    expect run_command("me.json route.csv --margin 0")
      == refusal("--margin: must be from 0.1 to 90 degrees (see --help)")
  })
}

test "a profile that contradicts itself is refused" with scenarios {
  with_tool(() => {
    var me = samples.example_profile()
    me.chair.seat_holes[0].only_with_axles = ["A1", "A9"]
    write_profile(me)
    expect run_on("Largo,40,1,1,smooth\n")
      == refusal("me.json: seat hole low lists axle hole A9, which the chair doesn't have")
  })
}

test "a route's mistake is given for its own separator, whatever a heading holds" with scenarios {
  with_tool(() => {
    write_file(
      "route.csv",
      """
        name;length_m;slope_pct;tilt_pct;surface;notes (holes, curbs, cars, works, cafes, steps, poles)
        Rua da Prata;220;1,5;2;calcada;
        Beco;35;70,5;-6;cobbles;

        """,
    )
    expect run_command("me.json route.csv")
      == refusal("route.csv: slope_pct: must be from -70 to 70 percent, on line 3")
  })
}

test "a hill can't vanish between quotes" with scenarios {
  with_tool(() => {
    rows = each(
      "Largo,50,2,0,asphalt,\"narrow\nBeco,50 m,30%,0,calçada,kerb 4\"\n",
      "Largo,50,2,0,asphalt,\"\rBeco,50,30,0,calcada,\"\n",
    )

    write_file("route.csv", "name,length_m,slope_pct,tilt_pct,surface,note\n{rows}")
    expect run_command("me.json route.csv") == refusal(
      "route.csv: a cell on line 2 spans lines. Check its quotes, and keep it on one line"
    )
  })
}

test "a name can't send control characters to the terminal" with scenarios {
  with_tool(() => {
    write_file("me.json", samples.profile_json.replace(`"high"`, `"\u001b[2J"`))

    // That seat is the one that's recommended, so its name is in the verdict and the titles.
    report = run_command("me.json route.csv").stdout
    expect report.starts_with("Recommended: axle A4, seat \u{fffd}[2J\n")
    expect not report.contains("\u{1b}")

    expect not run_on("\u{1b}[2J,50,12,0,wet_calcada").stdout.contains("\u{1b}")
  })
}

test "the whole report, with a center of mass and with quoted cells" with scenarios {
  with_tool(() => {
    var me = two_setups()
    me.rider.center = Center { forward_mm: 210.0, up_mm: 250.0 }
    write_profile(me)
    rows = [
      `"Rua da Sé, top",60,6,2,calcada,"cobbles, gravel, 10, 12, kerb 4"""`,
      `Largo,40,-2,1,asphalt,""""`,
    ]
    write_file("route.csv", "name,length_m,slope_pct,tilt_pct,surface,note\n{rows[0]}\n{rows[1]}\n")
    expect run_command("me.json route.csv") == CommandResult { stdout: center_given }
  })
}

test "the whole report, with semicolons and a heading that's full of commas" with scenarios {
  with_tool(() => {
    listing = "notes (holes, curbs, cars, works, cafes, steps, poles)"
    write_file(
      "route.csv",
      """
        name;length_m;slope_pct;tilt_pct;surface;{each("notes", listing, "\"{listing}\"")}
        Rua da Prata;220;1,5;2;calcada;
        Largo da Sé;35;6,5;-6;cobbles;

        """,
    )
    expect run_command("me.json route.csv") == CommandResult { stdout: heading_with_commas }
  })
}

test "the whole report, with commas and notes that are full of semicolons" with scenarios {
  with_tool(() => {
    write_profile(with_lap_load(6.0))
    heading = each("notes", "notes (holes; curbs; cars; works; cafes; steps)")
    write_file(
      "route.csv",
      """
        name,length_m,slope_pct,tilt_pct,surface,{heading}
        Rua da Prata,220,1.5,2,calcada,holes; cars
        Largo da Sé,35,6.5,-6,cobbles,curbs; steps

        """,
    )
    expect run_command("me.json route.csv --margin 6.5")
      == CommandResult { stdout: heading_with_semicolons }
  })
}

test "the whole report, with tabs, shuffled columns and setups that all tie" with scenarios {
  with_tool(() => {
    var me = samples.example_profile()
    me.chair.axle_holes = ["z", "a"].map(name => AxleHole { name, forward_mm: 30.0 })
    me.chair.seat_holes = ["y", "b"].map(name => SeatHole { name, forward_mm: 0.0, up_mm: 440.0 })
    me.rider.brake_n = none
    write_profile(me)
    lines = [
      "\u{feff}surface\tnotes (a|b;c,d)\ttilt_pct\tname\tslope_pct\tlength_m",
      "calcada\ttram; cars\t2\tRua, top\t-7.5\t60",
      "",
      "calcada\t\t2\tRua, top\t-7.5\t60",
      "smooth\tx|y\t1\tSé\t1\t35",
    ]
    write_file("route.csv", "{lines.join("\r\n")}\r\n")
    expect run_command("me.json route.csv") == CommandResult { stdout: tabs_and_ties }
  })
}
