// What's recommended for a margin, and which setup the report follows.

import server/scenarios { CommandResult, run_command }
import ../main {
  center_warning, example_report, refusal, run_on, two_setups, with_tool, write_profile,
}

const none_recommended: Str = embed "reports/none_recommended.txt"
const ruled_out_followed: Str = embed "reports/ruled_out_followed.txt"

test "the example gives the report that's kept beside it" with scenarios {
  with_tool(() => {
    expect run_command("me.json route.csv") == CommandResult { stdout: example_report }
  })
}

test "a wider margin moves the axle back, until nothing is recommended" with scenarios {
  with_tool(() => {
    expect run_command("me.json route.csv --margin 6.5").stdout.starts_with("Recommended: axle A4,")
    expect run_command("me.json route.csv --margin 6.6").stdout.starts_with("Recommended: axle A3,")

    hopeless = run_command("me.json route.csv --margin 13.4")
    expect hopeless.exit_code == 1
    expect hopeless.stdout.starts_with("No setup is recommended: each one misses the 13.4° tipping")
    expect not hopeless.stdout.contains("best first")
  })
}

test "the labels go by --margin, as the ranking does" with scenarios {
  with_tool(() => {
    // Axle A5 has 4.5° to spare, and A4 has 6.5°.
    lenient = run_command("me.json route.csv --margin 4.5").stdout
    expect lenient.starts_with("Recommended: axle A5, seat high\n")
    expect not lenient.contains("ruled out")
      and not lenient.replace(center_warning, "").contains("may tip")

    strict = run_command("me.json route.csv --margin 6.6 --axle A4 --seat high")
    expect strict.exit_code == 0 and strict.stdout.starts_with("Recommended: axle A3, seat low\n")
    expect strict.stdout.contains("Stretch by stretch, with axle A4, seat high (ruled out)\n")
    expect strict.stdout.contains("6.5°  may tip backward\n")
      and strict.stdout.replace(center_warning, "").count("may tip") == 1
  })
}

test "with nothing to recommend, the nearest miss shows what's too hard" with scenarios {
  with_tool(() => {
    report =
      run_on("Glória,265,17.7,2,wet_calcada\nBaixa,10,0,0,smooth\nBica,50,-35,0,asphalt").stdout
    expect report.contains("""
      Beyond your strength with axle A1, seat low (ruled out), in route order
        1. Glória  out   124%  left pushes 78.9 N, right pushes 92.6 N
        3. Bica    out   195%  left brakes 135.9 N, right brakes 135.9 N
        3. Bica    back  230%  left pushes 149.2 N, right pushes 149.2 N


      """)
  })
}

test "the whole report, with nothing to recommend" with scenarios {
  with_tool(() => {
    write_profile(two_setups())
    expect run_on("Beco,50,30,1,calcada\n")
      == CommandResult { exit_code: 1, stdout: none_recommended }
  })
}

test "another setup can be followed, which doesn't recommend it" with scenarios {
  with_tool(() => {
    report = run_command("me.json route.csv --axle A5 --seat high").stdout
    expect report.starts_with("Recommended: axle A4, seat high\n")
    expect report.contains("Stretch by stretch, with axle A5, seat high (ruled out)\n")
    expect report.contains("4.5°  may tip backward\n")

    expect run_command("me.json route.csv --axle A5 --seat low")
      == refusal("the chair has no setup with axle A5 and seat low")
    expect run_command("me.json route.csv --axle A5")
      == refusal("--axle and --seat go together (see --help)")
  })
}

test "the whole report, following a setup that's ruled out" with scenarios {
  with_tool(() => {
    write_profile(two_setups())
    expect run_on("Rua da Prata,120,12,2,asphalt\n", "--axle A4 --seat high")
      == CommandResult { stdout: ruled_out_followed }
  })
}
