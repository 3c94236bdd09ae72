// The report with --weigh-in, and the mistakes that a weigh-in is refused for.

import server/scenarios { CommandResult, run_command }
import ../main {
  centered_at, refusal, run_weighed, two_setups, weigh_in_json, with_tool, write_profile,
  write_route,
}
import ../profile { Bag, Center, HandStrength, SeatHole }
import ../samples

const weighed_report: Str = embed "../../examples/weighed-report.txt"
const weighed_is_recommended: Str = embed "reports/weighed_is_recommended.txt"
const weighed_none_recommended: Str = embed "reports/weighed_none_recommended.txt"
const weighed_typical_height: Str = embed "reports/weighed_typical_height.txt"
const weighed_with_center: Str = embed "reports/weighed_with_center.txt"
const weighed_wrong_hole: Str = embed "reports/weighed_wrong_hole.txt"

const height_warning =
  "  Warning: your center's height is a typical adult's. If yours is higher, it may tip."

test "the example's weigh-in gives the report that's kept beside it" with scenarios {
  with_tool(() => {
    expect run_weighed(samples.weigh_in_json) == CommandResult { stdout: weighed_report }
  })
}

test "after a weigh-in, the figures are those of a profile with the weighed rider" with scenarios {
  with_tool(() => {
    options = each("", "--margin 3", "--margin 20", "--axle A5 --seat high")
    report = run_weighed(samples.weigh_in_json, options)

    // These are worked out by hand, to more places than the report shows.
    var me = samples.example_profile()
    me.rider.kg = 64.5
    me.rider.center = Center { forward_mm: 178.054264, left_mm: 5.767442, up_mm: 271.004145 }
    write_profile(me)
    var sections = report.stdout.split_text("\n\n").list()
    expect sections.remove(1).starts_with("Weigh-in: ")
    expect CommandResult { ..report, stdout: sections.join("\n\n") }
      == run_command("me.json route.csv {options}")
  })
}

test "after a weigh-in, only a typical height is warned of" with scenarios {
  with_tool(() => {
    (has_angle, has_center) = (each(false, true), each(false, true))
    if has_center { write_profile(centered_at(210.0)) }

    source = weigh_in_json("A2", "24.6 23.7 14.4 13.9", if has_angle { "24.8" } else { "" })
    report = run_weighed(source, each("", "--axle A5 --seat high")).stdout
    if has_angle or has_center {
      expect report.starts_with("Recommended: axle A3, seat low\n\n")
      expect not report.contains("typical")
    } else {
      expect report.starts_with("Recommended: axle A3, seat low\n{height_warning}\n\n")
      expect not report.contains("center of mass")
    }

    expect not run_weighed(source, "--margin 20").stdout.contains("Warning")
  })
}

test "a mistake in a weigh-in names its file, and gives no advice" with scenarios {
  with_tool(() => {
    expect run_command("me.json route.csv --weigh-in nothing.json")
      == refusal("nothing.json: no such file or folder")
    expect run_weighed("A2, high") == refusal("weigh-in.json: line 1: this isn't valid JSON")
    expect run_weighed(weigh_in_json("A2", "24.6 23.7 14.4 13.9").replace("23.7},", "23.7}"))
      == refusal("weigh-in.json: line 3: this isn't valid JSON")
    expect run_weighed(weigh_in_json("A2", "24.6 23.7 14.4 0"))
      == refusal(`weigh-in.json: "caster_kg.right": must be from 0.1 to 500 kg`)
    expect run_weighed(weigh_in_json("A2", "25.1 24.3 14.6 14.2", "24.8"))
      == refusal("weigh-in.json: the scales make you 66.1 kg, but your profile says 64.0 kg")
    expect run_weighed(weigh_in_json("A4", "27.0 27.0 11.0 11.1", "20", "low"))
      == refusal("weigh-in.json: the chair has no setup with axle A4 and seat low")
    expect run_weighed(weigh_in_json("A2", "14.4 13.9 24.6 23.7", "24.8")) == refusal(
      "weigh-in.json: your center's height comes to an implausible 583.1 mm up, outside 100 to 500"
    )
    expect not run_weighed(weigh_in_json(`\u001b[2J`, "25 24 14 14")).stderr.contains("\u{1b}")
  })
}

test "the whole report, after a weigh-in with a typical height" with scenarios {
  with_tool(() => {
    var me = two_setups()
    me.rider.push_n = HandStrength { left: 45, right: 50 }
    write_profile(me)
    write_route("Largo,40,1,1,smooth\nBica,70,11,3,calcada\n")
    expect run_weighed(weigh_in_json("A4", "27.7 27.7 11.3 11.4"))
      == CommandResult { stdout: weighed_typical_height }
  })
}

test "the whole report, after a weigh-in with the profile's height" with scenarios {
  with_tool(() => {
    var me = samples.example_profile()
    me.chair.axle_holes.retain(axle => axle.name is "A1" | "A3" | "A5")
    me.chair.seat_holes = [
      SeatHole { name: "back", forward_mm: -15.0, up_mm: 430.0 },
      SeatHole { name: "front", forward_mm: 20.0, up_mm: 470.0 },
    ]
    me.rider.center = Center { forward_mm: 240.0, up_mm: 300.0, left_mm: 20.0 }
    me.bags = [
      Bag { kg: 5.0, forward_mm: -120.0, up_mm: 200.0 },
      Bag { kg: 2.0, forward_mm: 300.0, up_mm: 80.0, left_mm: 60.0 },
    ]
    write_profile(me)
    write_route("Rua da Prata,120,-10,2,asphalt\n")
    source = weigh_in_json("A5", "27.6 30.2 7.7 8.6", seat: "front")
    expect run_weighed(source, "--margin 6 --axle A1 --seat back")
      == CommandResult { stdout: weighed_with_center }
  })
}

test "the whole report, after a weigh-in with nothing to recommend" with scenarios {
  with_tool(() => {
    write_profile(two_setups())
    write_route("Beco,50,22,1,calcada\n")
    expect run_weighed(weigh_in_json("A2", "24.0 24.1 14.0 13.9"))
      == CommandResult { exit_code: 1, stdout: weighed_none_recommended }
  })
}

test "the whole report, after a weigh-in in the setup that's recommended" with scenarios {
  with_tool(() => {
    var me = two_setups()
    me.rider.center = Center { forward_mm: 150.0, up_mm: 320.0, left_mm: -30.0 }
    me.bags = []
    write_profile(me)
    write_route("Rua da Sé,60,8,-2,concrete\n")
    expect run_weighed(weigh_in_json("A4", "25.3 25.3 12.6 12.6", "23"))
      == CommandResult { stdout: weighed_is_recommended }
  })
}

test "the whole report, after a weigh-in that names the wrong hole" with scenarios {
  with_tool(() => {
    expect run_weighed(samples.weigh_in_json.replace("A2", "A4"))
      == CommandResult { stdout: weighed_wrong_hole }
  })
}
