// The parts of reports that README.md shows are what the program prints.

import server/scenarios { run_command, write_file }
import ../main { with_tool }

const readme: Str = embed "../../README.md"
const route_with_driveway: Str = embed "../../examples/route-with-driveway.csv"

fn is_shown(lines: [Str]) -> Bool {
  readme.contains(lines.map(line => if line.is_empty() { "\n" } else { "    {line}\n" }).join(""))
}

test "the README shows the start of the example's report" with scenarios {
  with_tool(() => {
    report = run_command("me.json route.csv").stdout
    expect is_shown(report.lines()[..9])
  })
}

test "the README shows the short driveway's row" with scenarios {
  with_tool(() => {
    write_file("route.csv", route_with_driveway)
    report = run_command("me.json route.csv --short 2").stdout
    rows = report.lines().filter(line => line.contains("Driveway (short)"))
    expect rows.size == 1 and is_shown(rows)
  })
}
