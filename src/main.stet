// wheelfit PROFILE ROUTE [--margin DEGREES] [--axle NAME --seat NAME] [--weigh-in FILE]
//   [--short METERS]

import cli
import io
import system
import ./details { Details }
import ./mistake { Mistake }
import ./passage { Degrees }
import ./profile { Chair, Profile }
import ./ranking { Ranking }
import ./report
import ./route { Route }
import ./route_file
import ./scales
import ./score { keeps_margin }
import ./setups { Setup }
import ./short_runs { ShortLimit }
import ./verdict { is_verdict }
import ./weigh_in { Weighed }

// Ranks a wheelchair's axle and seat positions for a hilly route, out and back.
// Exits with 0 if a setup is recommended, 1 if none keeps the margin, and 2 for a mistake.
data Options {
  profile: cli.File,    // a JSON file with the chair, the rider and the bags
  route: cli.File,      // a CSV file with name, length_m, slope_pct, tilt_pct and surface
  margin: Margin = 5,   // how many degrees from tipping the chair must stay
  axle: Text?,          // with --seat, the setup to follow stretch by stretch, in place of the best
  seat: Text?,          // the seat hole that goes with --axle
  weigh_in: cli.File?,  // a JSON file with four scales' readings, to find your center of mass
  // leave stretches up to this long (0.1 to 5) out of the efforts and peak forces,
  // unless those in a row total more. They still count in every margin, and as
  // too hard or slipping
  short: ShortLimit?,
} where (axle is none) == (seat is none), "--axle and --seat go together"

Options is cli.Cli {
  profile as "PROFILE",
  route as "ROUTE",
  margin as "--margin DEGREES",
  axle as "--axle NAME",
  seat as "--seat NAME",
  weigh_in as "--weigh-in FILE",
  short as "--short METERS"
}

type Margin = Degrees where 0 < it <= 90, "must be from 0.1 to 90 degrees"

// Puts the file's name in front of whatever goes wrong in reading it.
fn naming<T>(file: cli.File, read_file: fn() -> T fails io.Error | Mistake) -> T {
  read_file() catch e {
    fail match e {
      io.Error(unread) => Mistake { message: "{file}: {unread.reason}" }
      Mistake(mistake) => Mistake { message: "{file}: {mistake.message}" }
    }
  }
}

fn read_profile(file: cli.File) -> Profile {
  claim if succeeds {
    any io.read(path, _) returned source {
      path == file.path() and profile.parse(source) returns parsed and identical(parsed, result)
    }
  }

  naming(file, () => profile.parse(io.read(file.path())))
}

fn read_route(file: cli.File) -> Route {
  claim if succeeds {
    any io.read_text(path, _) returned text {
      path == file.path() and route_file.parse(text) returns parsed and identical(parsed, result)
    }
  }

  naming(file, () => route_file.parse(io.read_text(file.path())))
}

fn read_weigh_in(option: cli.File?, given: Profile) -> Weighed? {
  claim if option is none { succeeds and result is none }
  claim if succeeds and option is some(file) {
    any io.read(path, _) returned source {
      path == file.path()
        and weigh_in.parse(source) returns readings
        and weigh_in.work_out(readings, given) returns found
        and result is some(weighed)
        and identical(found, weighed)
    }
  }

  file = try option
  naming(file, () => weigh_in.work_out(weigh_in.parse(io.read(file.path())), given))
}

fn setup_to_follow(chair: Chair, found: Ranking, options: Options) -> Setup {
  if options.axle is some(axle) and options.seat is some(seat) {
    return setups.named(chair, axle, seat)
  }

  // With nothing to recommend, the nearest miss still shows which stretches are the trouble.
  first = found.recommended()
    else found.ruled_out.first()
    else panic("every seat hole fits some axle hole")
  first.setup
}

// The setup is the one that was asked for, or else the best, or else the nearest miss.
spec fn is_followed(setup: Setup, found: Ranking, options: Options) -> Bool {
  if options.axle is some(axle) and options.seat is some(seat) {
    setup.axle.name == axle
      and setup.seat.name == seat
      and any scored in found.ranked + found.ruled_out { identical(scored.setup, setup) }
  } else {
    (found.ranked + found.ruled_out).first() is some(first) and identical(first.setup, setup)
  }
}

// What the rider is told. The sections are printed with a blank line between them.
data Advice { sections: List<Text>, shown: Setup, exit_code: u8 }

fn advise(given: Profile, weighed: Weighed?, written: Route, options: Options) -> Advice {
  // After a weigh-in, all of these claims are about the weighed rider.
  spec me = weigh_in.applied(given, weighed)
  spec marked = short_runs.mark(written, options.short)
  spec has_safe_setup = any setup in setups.available(me.chair) {
    keeps_margin(me, setup, marked, options.margin)
  }

  claim if succeeds {
    result.exit_code == if has_safe_setup { 0 } else { 1 }
  }

  spec is_all_short = every stretch in marked { stretch.is_short }
  claim if is_all_short { fails Mistake(_) }
  claim if options.axle is none and not is_all_short { succeeds }

  // The report opens with the verdict of a ranking that goes by the rider's own margin.
  claim if succeeds {
    result.sections.size > 0
      and is_verdict(
        result.sections[0],
        ranking.rank(me, marked, options.margin),
        me,
        weighed,
        marked,
      )
      and is_followed(result.shown, ranking.rank(me, marked, options.margin), options)
  }

  // Nothing is recommended that needs the bags to keep the margin, without a warning under it.
  claim if succeeds
      and ranking.rank(me, marked, options.margin).ranked.first() is some(best)
      and not keeps_margin(Profile { ..me, bags: [] }, best.setup, marked, options.margin) {
    result.sections[0].contains("  Warning: without your bags, its least margin is ")
  }

  // Nothing is recommended on a guessed center of mass without a warning under it.
  claim if succeeds and result.exit_code == 0 and given.rider.center is none and weighed is none {
    result.sections[0].ends_with("center of mass. If yours is further back, it may tip.\n")
  }

  claim if succeeds
      and result.exit_code == 0
      and weighed is some(found)
      and found.is_height_typical {
    result.sections[0].ends_with("a typical adult's. If yours is higher, it may tip.\n")
  }

  // A weigh-in's section comes next, and doesn't depend on the setup that's followed.
  claim if succeeds and weighed is some(rider) {
    result.sections.size > 1
      and result.sections[1]
        == scales.section(rider, me, ranking.rank(me, marked, options.margin), marked)
  }

  // A weigh-in's file can't show a slip, so nothing is recommended on one without asking for a
  // check.
  claim if succeeds and result.exit_code == 0 and weighed is not none {
    result.sections[1].ends_with(
      "  Before riding, weigh again in the recommended setup. If a total is over 2 kg off, redo the weigh-in.\n"
    )
  }

  // It has all the details of the setup that it follows, which go by the same margin.
  claim if succeeds {
    every text in Details(me, result.shown, marked, options.margin, options.short).sections() {
      result.sections.has(text)
    }
  }

  stretches = short_runs.mark(written, options.short)
  if stretches.all(stretch => stretch.is_short) {
    fail Mistake { message: "every stretch is short, so there's nothing to rank by" }
  }

  rider_profile = weigh_in.applied(given, weighed)
  found = ranking.rank(rider_profile, stretches, options.margin)
  prove if found.ranked.size > 0 { has_safe_setup } by {
    prove setups.available(me.chair).any(setup => identical(setup, found.ranked[0].setup))
  }

  shown = setup_to_follow(rider_profile.chair, found, options)
  sections = report.sections(found, rider_profile, weighed, stretches)
    + Details(rider_profile, shown, stretches, found.margin, options.short).sections()
    + [report.caveats(rider_profile)]
  Advice { sections, shown, exit_code: if found.recommended() is none { 1 } else { 0 } }
}

// Returns the exit code.
fn run(options: Options) -> u8 {
  // It prints the advice for what's in the files, and nothing else.
  claim if succeeds {
    any read_profile(profile_file) returned rider_profile {
      any read_route(route_file) returned stretches {
        any read_weigh_in(weigh_in_file, weighed_profile) returned weighed {
          identical(profile_file, options.profile)
            and identical(route_file, options.route)
            and identical(weigh_in_file, options.weigh_in)
            and identical(weighed_profile, rider_profile)
            and advise(rider_profile, weighed, stretches, options) returns advice
            and io.printed() == advice.sections.join("\n")
            and result == advice.exit_code
        }
      }
    }
  }

  // A file that's refused counts as a mistake, and then nothing is printed.
  claim if read_profile failed _ or read_route failed _ or read_weigh_in failed _ {
    fails Mistake(_)
  }

  claim if fails Mistake(_) { io.printed() == "" }

  given = read_profile(options.profile)
  stretches = read_route(options.route)
  advice = advise(given, read_weigh_in(options.weigh_in, given), stretches, options)
  io.with_stdout(add => add(advice.sections.join("\n")))
  advice.exit_code
}

fn main() -> u8 {
  claim never uses Stdout except [run, cli.read, cli.report]
  claim cli.read called
  claim run.calls.size <= 1
  claim after cli.read<Options>(_, _, _, _, _) returned _ { run called }
  claim before run(options) {
    any cli.read<Options>(_, _, _, _, _) returned given { identical(given, options) }
  }

  claim every run(_) returned exit_code { result == exit_code }
  claim if run failed Mistake(_) { result == 2 }
  claim if run failed io.Error(_) { result == 3 }

  options = cli.read<Options>("wheelfit") catch e { return cli.report(e) }
  run(options) catch e {
    match e {
      Mistake(mistake) => io.report(2, "wheelfit: {system.unquoted_line(mistake.message)}")
      io.Error(unwritten) => io.report(3, "wheelfit: the report is incomplete: {unwritten}")
    }
  }
}
